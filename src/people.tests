import tasks
import test_tabs { css }
import server/scenarios { becomes_true }
import ./main { play }
import ./office { Office }

with scenarios

test "someone who is removed loses their seat, their screen and their link" with test_tabs {
  play(() => {
    office = Office(places: "Pho")
    [ann, bo] = office.gather(["Pho", "Pho"]) else never
    ann.send(office.confirming())
    (tab, bos_tab, old_code) = (office.open(ann, "/people"), office.open(bo), office.code())
    for step in ["Manage Bo", "Remove from the group", "Remove"] { tab.click(step) }
    expect tab.texts(css(".members .name")) == ["Ann (you)"]
    expect office.plan().is_empty() and office.today().stage == :upset("Bo")
    expect becomes_true(3s, () => bos_tab.screen().contains("You aren't in this group"))
    expect bo.send(Server.invitations.accept(office.id, old_code)) fails e and e.kind is :not_found
  })
}

test "the only organizer has to promote someone before leaving" with test_tabs {
  play(() => {
    office = Office(places: "Pho")
    [ann, bo] = office.gather(["Pho", "Pho"]) else never
    tab = office.open(ann, "/people")
    expect tab.texts(css(".members .name, .members small")) == ["Ann (you)", "Organizer", "Bo"]
    for step in ["Leave the group", "Leave"] { tab.click(step) }
    expect tab.screen().contains("Make someone else an organizer before you leave.")
    for step in ["Manage Bo", "Make an organizer", "Make organizer", "Leave the group", "Leave"] {
      tab.click(step)
    }

    expect tab.is_visible("Who do you have lunch with?")
    expect office.open(bo).is_visible("You're today's host")
  })
}

test "of two organizers who leave or remove each other at once, one stays" {
  play(() => {
    office = Office()
    (organizers, cy) = ([office.ann, office.hire("Bo")], office.hire("Cy"))
    office.ann.send(Server.people.promote(office.id, office.id_of("Bo")))
    is_leaving = each(true, false)
    requests = ["Bo", "Ann"].map(name => {
      if is_leaving {
        Server.people.leave(office.id)
      } else {
        Server.people.remove(office.id, office.id_of(name))
      }
    })

    simulate(only: [], () => {
      _ = tasks.map_index(2, at => organizers[at].post_call(requests[at]))
      expect cy.send(Server.people.list(office.id)).count(member => member.is_organizer) == 1
    })
  })
}

test "a member isn't offered an organizer's buttons, and the server refuses them too"
    with test_tabs {
  play(() => {
    office = Office()
    bo = office.hire("Bo")
    tab = office.open(bo, "/people")
    expect not tab.is_visible("Manage Ann") and not tab.is_visible("Replace it")
    for request in [
      Server.people.promote(office.id, office.id_of("Bo")),
      Server.people.remove(office.id, office.id_of("Ann")),
      Server.invitations.replace_link(office.id),
    ] {
      expect bo.send(request) fails e and e.message == "Only an organizer can do that."
    }
  })
}

test "a link stops working when it's replaced, or the last person leaves" with test_tabs {
  play(() => {
    office = Office(places: "Pho")
    _ = office.gather(["Pho"])
    (tab, code) = (office.open(office.ann, "/people"), office.code())
    for step in each(["Replace it", "Replace"], ["Leave the group", "Leave"]) { tab.click(step) }
    expect office.ann.send(Server.invitations.preview(office.id, code)) fails e
      and e.kind is :not_found
  })
}
