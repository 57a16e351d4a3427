// midday_store/ was saved at 11:46 on a scene's Monday, by the last release that sent one request a
// day. Ann and Bo have ticked Pho, Cy hasn't answered, and Ann has had that request. The list also
// has Işık and IŞIK, Subway and Sub Way, and a place whose name is invisible.
import calls { Edit }
import test_tabs { css }
import server/scenarios { Checkpoint, TestClient }
import ./account { signed_in }
import ./groups
import ./mail_switch
import ./mailbox { mailed, mailed_by }
import ./main { play_on }
import ./office { jump_to, Office, skip_to }
import ./places { Details }

with scenarios

const saved = embed "midday_store/"

fn play_upgraded(scene: fn(Office, TestClient)) {
  play_on(saved, () => {
    jump_to("11:47")
    ann = signed_in("Ann")
    office = Office { id: ann.send(Server.groups.mine())[0].id, ann }

    // Every scene numbers its writes alike, so the store takes the first ones for repeats.
    for _ in 0..30 { _ = ann.post_call(Server.mail_switch.set(office.id, true)) }
    scene(office, signed_in("Bo"))
  })
}

test "an upgrade doesn't repeat the day's request" {
  play_upgraded((office, bo) => {
    bo.send(office.ticking("Pho Deli"))
    expect mailed(Checkpoint {}).is_empty()

    skip_to("11:00", day: 2)
    for member in [office.ann, bo] { member.send(office.ticking("Pho")) }
    expect mailed_by("11:45", day: 2) == "Ann"
  })
}

const twins: [(Str, Str)] = [
  ("Işık", "IŞIK"),
  ("IŞIK", "Işık"),
  ("Subway", "Sub Way"),
  ("Sub Way", "Subway"),
]

test "a list keeps names that would now be refused, and each can be ticked, edited or removed"
    with test_tabs {
  name = each("Işık", "IŞIK", "Subway", "Sub Way", "\u{200e}")
  play_upgraded((office, _) => {
    tab = office.open(office.ann)
    expect tab.count(css(".ballot li")) == 8
    for label in [name, "Save changes"] { tab.click(label) }
    expect office.today().my_picks?.ticks.has(office.choice(name)) == true

    place = office.place(name)
    noting = Edit.of(place.details, Details { name: place.details.name, note: "Cash only" })
    expect office.ann.send(Server.places.update(office.id, place.id, noting)).note == "Cash only"
    if each(true, false) {
      expect office.ann.send(office.renaming(name, "Udon")).name == "Udon"
    } else {
      office.remove_place(name)
    }
  })
}

test "such a name can't be given its twin's spelling, or come back beside its twin" {
  (name, twin) = each(twins)
  play_upgraded((office, _) => {
    place = office.place(name)
    taken: Text = "{twin} is already on the list."
    expect office.ann.send(office.renaming(name, twin)) fails e and e.message == taken
    office.remove_place(name)
    expect office.add_place(name) fails e and e.message == taken
    office.remove_place(twin)
    office.add_place(name)
    expect office.place(name) == place
  })
}
