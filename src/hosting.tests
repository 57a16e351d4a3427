import tasks
import test_tabs { css }
import server/scenarios { becomes_true, Call, wait }
import ./main { play }
import ./office { Office }
import ./people
import ./today { Today }

with scenarios

// Sends two calls at once, in many orders. Exactly one has to get through, and `check` is given the
// lunch that's left.
fn race(office: Office, racers: [Call], check: fn(Today)) {
  head_start = each(0, 1)
  simulate(only: [], () => {
    replies = tasks.map_index(2, at => racers[(at + head_start) % 2].send())
    expect replies.count(reply => reply.status() == 200) == 1
    check(office.today())
  })
}

test "the host confirms, and everyone sees where they're going and with whom" with test_tabs {
  play(() => {
    office = Office(places: "Pho Deli")
    members = office.gather(["Pho", "Deli", "Pho", "Deli", "Deli"])
    (ann, bo) = (office.open(members[0]), office.open(members[1]))
    expect bo.is_visible("Ann is today's host")
      and bo.texts(css(".host-bar button")) == ["Take over"]
    ann.click("Review and confirm")
    ann.type("Note for everyone", "Lobby at noon")
    ann.set_network(each(:ok, :lost_reply(1)))
    ann.click("Confirm the plan")
    wait(10s)
    ticket = css(".destination, .company, .host-note")
    expect ann.texts(ticket) == ["Pho", "with Cy", "Lobby at noon"]
    expect bo.texts(ticket) == ["Deli", "with Di and Ed", "Lobby at noon"]
    expect not ann.screen().contains("already been confirmed")
    expect members[1].send(office.ticking("Pho")) fails e
      and e.message.contains("answers are closed")

    ann.click("Reopen answers")
    ann.click("Reopen")
    expect becomes_true(3s, () => bo.is_visible("Your answer")) and ann.count(css("dialog")) == 0
  })
}

test "a plan that's being reviewed holds still, and can't be confirmed once it's old"
    with test_tabs {
  play(() => {
    office = Office(places: "Pho Deli")
    _ = office.gather(["Pho Deli", "Pho Deli"])
    (cy, tab) = (office.hire("Cy"), office.open(office.ann))
    tab.click("Review and confirm")
    expect tab.is_visible("No answer yet from Cy.")
    cy.send(office.ticking("Deli"))
    wait(4s)
    expect tab.is_disabled("Confirm the plan") and tab.texts(css("dialog h3")) == ["Pho"]
    tab.click("Show the new plan")
    expect tab.texts(css("dialog h3")) == ["Deli"]
    tab.click("Confirm the plan")
    expect tab.texts(css(".destination, .company")) == ["Deli", "with Bo and Cy"]
  })
}

test "a confirmation that an answer overtakes is refused, and the host is told" with test_tabs {
  play(() => {
    office = Office(places: "Pho Deli")
    [ann, bo] = office.gather(["Pho", "Pho"]) else never
    tab = office.open(ann)
    tab.click("Review and confirm")
    tab.set_network(:late_request(1s))
    tab.click("Confirm the plan")
    bo.send(office.ticking("Deli Pho"))
    expect becomes_true(9s, () => tab.screen().contains("so it wasn't confirmed"))
    expect office.today().stage is :choosing
  })
}

test "of a confirmation and a new answer that race, exactly one gets through" {
  play(() => {
    office = Office(places: "Pho Deli")
    _ = office.gather(["Pho", "Pho"])
    racers = [
      office.ann.new_call(office.confirming()),
      office.hire("Cy").new_call(office.ticking("Deli")),
    ]
    race(office, racers, lunch => { expect (lunch.stage is :choosing) == (lunch.going.size == 3) })
  })
}

test "a confirmation is saved once, even if the server crashes or its disk fails" {
  play(() => {
    office = Office(places: "Pho")
    _ = office.gather(["Pho", "Pho"])
    (same_call, confirming) = (office.ann.with_header("idempotency-key", "k1"), office.confirming())
    _ = simulate(() => same_call.post_call(confirming))
    same_call.send(confirming)
    expect office.today().stage is :confirmed(_) and office.plan() == ["Pho: Ann Bo"]
  })
}

test "only the host confirms or reopens, and only they or an organizer change the host"
    with test_tabs {
  play(() => {
    office = Office(places: "Pho")
    [ann, bo, cy] = office.gather(["Pho", "Pho", "Pho"]) else never
    to_cy = office.handing_to("Cy")
    tab = office.open(ann)
    tab.click("Change host")
    tab.click("Hand over to Bo")
    expect ann.send(office.confirming()) fails e and e.kind is :forbidden
    bo.send(office.confirming())
    expect ann.send(office.reopening()) fails e and e.kind is :forbidden
    expect cy.send(to_cy) fails e and e.kind is :forbidden
    (if each(true, false) { ann } else { bo }).send(to_cy)
    expect office.today().host?.name == "Cy"
  })
}

test "nobody confirms a table for one, or yesterday's plan, or hosts without going" {
  play(() => {
    office = Office(places: "Pho")
    _ = office.gather(["Pho"])
    (ann, bo) = (office.ann, office.hire("Bo"))
    expect ann.send(office.confirming()) fails e and e.message.contains("two people share a place")
    expect ann.send(office.handing_to("Bo")) fails e
      and e.message == "The host has to be someone who's going."
    bo.send(office.ticking("Pho"))
    confirming = office.confirming()
    wait(24h)
    expect ann.send(confirming) fails e and e.message.contains("isn't today's")
  })
}

// ## Reopening

test "an old Reopen doesn't undo a newer plan, and the host can ask again" with test_tabs {
  play(() => {
    office = Office(places: "Pho Deli")
    [ann, bo] = office.gather(["Pho Deli", "Pho"]) else never
    ann.send(office.confirming())
    (first, second) = (office.open(ann), office.open(ann))
    first.click("Reopen answers")
    first.hide()
    for step in ["Reopen answers", "Reopen"] { second.click(step) }
    bo.send(office.ticking("Deli"))
    wait(3s)
    second.click("Review and confirm")
    second.type("Note for everyone", "Lobby")
    second.click("Confirm the plan")
    first.show()
    wait(3s)
    first.click("Reopen")
    expect office.today().stage == :confirmed("Lobby") and office.plan() == ["Deli: Ann Bo"]
    expect first.screen().contains("The plan has changed")

    expect first.texts(css(".destination, .host-note")) == ["Deli", "Lobby"]
    for step in ["Reopen answers", "Reopen"] { first.click(step) }
    expect office.today().stage is :choosing and first.is_visible("Your answer")
  })
}

table Meanwhile        | changes_plan: Bool {
  seated_drops_out     | true
  left_out_drops_out   | true
  seated_leaves_group  | true
  left_out_joins       | true
  latecomer_joins      | true
  same_seats_confirmed | true
  undecided_stays_in   | false
  reopened             | false
}

test "whatever happens while the question is open, only the plan that was shown is reopened"
    with test_tabs {
  set_time_limit(120s)
  (event, is_hidden) = (each(Meanwhile.all), each(true, false))
  play(() => {
    office = Office(places: "Pho Deli")
    [ann, _, cy, di] = office.gather(["Pho", "Pho", "Pho", "Deli"]) else never
    ed = office.hire("Ed")
    staying_in = office.staying_in()
    joining = office.joining("Pho")
    ann.send(office.confirming())
    tab = office.open(ann)
    tab.click("Reopen answers")
    if is_hidden { tab.hide() }
    match event {
      :seated_drops_out => cy.send(staying_in)
      :left_out_drops_out => di.send(staying_in)
      :seated_leaves_group => cy.send(Server.people.leave(office.id))
      :left_out_joins => di.send(joining)
      :latecomer_joins => ed.send(joining)
      :undecided_stays_in => ed.send(staying_in)
      :reopened => ann.send(office.reopening())
      :same_seats_confirmed => {
        ann.send(office.reopening())
        wait(3s)
        ann.send(office.confirming())
      }
    }

    if is_hidden { tab.show() }
    wait(3s)
    before = office.today()

    // A tab that sees the answers open withdraws the question.
    if event is :reopened or (event is :same_seats_confirmed and not is_hidden) {
      expect tab.count(css("dialog")) == 0
        and tab.screen().contains("changed before you could answer")
    } else {
      tab.click("Reopen")
      expect tab.screen().contains("The plan has changed") == event.changes_plan
    }

    if event.changes_plan {
      expect office.today() == before and before.stage is :confirmed(_)
    } else {
      expect office.today().stage is :choosing
    }
  })
}

test "a Reopen that arrives once the lunch is open does nothing" {
  play(() => {
    office = Office(places: "Pho Deli")
    [ann, bo] = office.gather(["Pho Deli", "Pho"]) else never
    ann.send(office.confirming())
    reopening = office.reopening()
    ann.send(reopening)
    bo.send(office.ticking("Deli"))
    before = office.today()
    ann.send(reopening)
    expect office.today() == before
  })
}

test "of a Reopen and a late join that race, exactly one gets through" {
  play(() => {
    office = Office(places: "Pho")
    _ = office.gather(["Pho", "Pho"])
    office.ann.send(office.confirming())
    racers = [
      office.ann.new_call(office.reopening()),
      office.hire("Cy").new_call(office.joining("Pho")),
    ]
    race(office, racers, lunch => { expect (lunch.stage is :choosing) == (lunch.going.size == 2) })
  })
}

// ## Taking over

test "someone who's left out takes over, and the former host's open review can't confirm"
    with test_tabs {
  play(() => {
    office = Office(places: "Pho Deli")
    members = office.gather(["", "Pho", "Pho", "Deli"])
    [ann, bo, _, di] = members.map(member => office.open(member)) else never
    before = office.today()
    bo.click("Review and confirm")

    // His confirmation may already be on its way.
    has_pressed = each(false, true)
    if has_pressed {
      bo.set_network(:late_request(2s))
      bo.click("Confirm the plan")
    }

    di.click("Take over")
    wait(10s)
    expect [ann, bo].all(tab => tab.is_visible("Di is today's host"))
    expect bo.count(css("dialog")) == 0
    expect bo.screen().contains("Only today's host can confirm") == has_pressed
    after = office.today()
    expect after.stage is :choosing and after.plan == before.plan and after.ballot == before.ballot

    for step in ["Review and confirm", "Confirm the plan"] { di.click(step) }
    expect office.today().stage is :confirmed(_) and office.plan() == ["Pho: Bo Cy"]
  })
}

test "a former host who takes the job back starts with their review closed" with test_tabs {
  play(() => {
    office = Office(places: "Pho")
    [_, bo, cy] = office.gather(["", "Pho", "Pho"]) else never
    tab = office.open(bo)
    tab.click("Review and confirm")
    cy.send(office.handing_to("Cy"))
    wait(4s)
    tab.click("Take over")
    expect tab.texts(css(".host-bar button")) == ["Change host", "Review and confirm"]
    expect tab.count(css("dialog")) == 0
  })
}

test "nobody takes over without going, or on someone else's behalf" with test_tabs {
  play(() => {
    office = Office(places: "Pho")
    [_, _, cy, _, ed, flo] = office.gather(["", "Pho", "Pho", "Pho", "", ""]) else never
    flo.send(office.staying_in())
    for (member, name) in [(ed, "Ed"), (flo, "Flo")] {
      expect office.open(member).texts(css(".host-bar > *")) == ["Bo is today's host"]
      expect member.send(office.handing_to(name)) fails e and e.kind is :forbidden
    }

    expect cy.send(office.handing_to("Di")) fails e and e.kind is :forbidden
    expect office.today().host?.name == "Bo"
  })
}

test "nobody takes over a confirmed plan until it falls through or is reopened" with test_tabs {
  play(() => {
    office = Office(places: "Pho Deli")
    [_, bo, cy, _, ed] = office.gather(["", "Pho", "Pho", "Deli", "Deli"]) else never
    bo.send(office.confirming())
    tab = office.open(cy)
    expect tab.texts(css(".host-bar > *")) == ["Bo is today's host"]
    expect cy.send(office.handing_to("Cy")) fails e and e.kind is :forbidden

    if each(false, true) { bo.send(office.reopening()) }
    ed.send(office.staying_in())
    wait(4s)
    for step in ["Take over", "Review and confirm", "Confirm the plan"] { tab.click(step) }
    expect office.today().stage is :confirmed(_) and office.plan() == ["Pho: Bo Cy"]
  })
}

test "of a confirmation and a takeover that race, exactly one gets through" {
  play(() => {
    office = Office(places: "Pho")
    [_, bo, cy] = office.gather(["", "Pho", "Pho"]) else never
    racers = [bo.new_call(office.confirming()), cy.new_call(office.handing_to("Cy"))]
    race(office, racers, lunch => {
      expect lunch.host?.name == if lunch.stage is :choosing { "Cy" } else { "Bo" }
    })
  })
}
