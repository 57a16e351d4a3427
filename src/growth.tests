// Anyone can make an account, so nothing that they can do over and over may fill the store.
import server/scenarios { stored_rows }
import ./groups
import ./invitations
import ./mail_switch
import ./main { play }
import ./office { monday, Office, weekdays }
import ./people

type Habit = remove_place | remove_ticked_place | rename_place | abandon_group | rejoin | reconfirm

test "nothing that's done and undone all day keeps adding rows" with scenarios {
  set_time_limit(5m)
  habit = each(Habit.all)
  play(() => {
    office = Office(places: "Pho Cart0")
    [ann, bo] = office.gather(["Pho", "Pho"]) else never
    for round in 0..80 {
      stall: Text = "Stall{round}"
      match habit {
        :remove_place | :remove_ticked_place => {
          office.add_place(stall)
          if habit is :remove_ticked_place { bo.send(office.ticking(stall)) }
          office.remove_place(stall)
        }
        :rename_place => _ = bo.send(office.renaming("Cart{round}", "Cart{round + 1}"))
        :abandon_group => {
          roof = Office { id: bo.send(Server.groups.start("UTC", "Roof")), ann: bo }
          roof.add_place(stall)
          roof.set_schedule(weekdays())
          bo.send(roof.ticking(stall))
          bo.send(Server.mail_switch.set(roof.id, false))
          bo.send(Server.people.leave(roof.id))
        }
        :rejoin => {
          bo.send(Server.mail_switch.set(office.id, false))
          ann.send(Server.people.remove(office.id, office.id_of("Bo")))
          bo.send(Server.invitations.accept(office.id, office.code()))
        }
        :reconfirm => {
          ann.send(office.confirming())
          ann.send(office.reopening())
        }
      }
    }

    sizes = ["names", "groups", "roles", "lunches", "mail_switches", "alarms"].map(
      table => stored_rows(table).size
    )
    expect sizes == [2, 1, 2, 1, 0, 0] and stored_rows("places").size <= 60
  })
}
