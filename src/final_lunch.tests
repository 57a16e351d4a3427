// The leaving time, and when a lunch is final.
import tasks
import test_tabs { css }
import server/scenarios { checkpoint, kill, start, wait }
import ./history
import ./mailbox { is_off, mailed }
import ./main { play }
import ./office { jump_to, minute, skip_to, two_tables, weekdays }
import ./people

with scenarios

const final_notice = "The leaving time has come, so this lunch is final."
const four_hours_notice = "It's four hours since the plan was confirmed, so this lunch is final."

test "a leaving time has to be later today, and everyone sees it" with test_tabs {
  play(() => {
    (office, members) = two_tables()
    skip_to("12:20")
    tab = office.open(office.ann)
    tab.click("Review and confirm")
    expect tab.value("Leaving time") == ""
    for past in ["12:10", "12:20"] {
      tab.type("Leaving time", past)
      tab.click("Confirm the plan")
      expect tab.is_visible("Enter a time that's later today, or leave it blank.")
      expect office.today().stage is :choosing
    }

    tab.type("Leaving time", "12:30")
    tab.click("Confirm the plan")
    for member in members {
      expect office.open(member).texts(css(".leaving")) == ["Leaving at 12:30 PM"]
    }
  })
}

test "the review starts with the schedule's time, which the host may change or clear"
    with test_tabs {
  play(() => {
    (office, _) = two_tables()
    tab = office.open(office.ann)
    tab.click("Review and confirm")
    expect tab.value("Leaving time") == "12:15"
    expect tab.screen().contains("If it's blank, it's final four hours after you confirm.")
    (typed, shown) =
      each(("12:15", "Leaving at 12:15 PM"), ("11:31", "Leaving at 11:31 AM"), ("", ""))
    if typed != "12:15" { tab.type("Leaving time", typed) }
    tab.click("Confirm the plan")
    expect tab.is_visible("Lunch is on") and tab.texts(css(".leaving")).join("") == shown
  })
}

test "a time that passes while the review is open is refused, and not left out" with test_tabs {
  play(() => {
    (office, _) = two_tables()
    tab = office.open(office.ann)
    tab.click("Review and confirm")
    skip_to("12:15")
    tab.click("Confirm the plan")
    expect tab.is_visible("Enter a time that's later today, or leave it blank.")
  })
}

test "the leaving time goes when the plan is reopened or falls through" {
  play(() => {
    (office, members) = two_tables()
    [ann, _, cy, di, ..] = members else never
    ann.send(office.confirming(leave_at: "12:15"))
    skip_to("12:00")
    if each(false, true) { ann.send(office.reopening()) } else { di.send(office.staying_in()) }

    skip_to("12:20")
    expect office.today().leaving_time is none and not office.today().is_final
    cy.send(office.ticking("Pho"))
  })
}

test "a plan with no leaving time that's confirmed late can be changed until midnight" {
  play(() => {
    (office, members) = two_tables()
    skip_to("21:00")
    office.ann.send(office.confirming())
    skip_to("23:59")
    members[4].send(office.staying_in())
    office.ann.send(office.reopening())
  })
}

test "a plan with no leaving time is final four hours after it's confirmed" with test_tabs {
  play(() => {
    (office, members) = two_tables()
    [ann, bo, _, di, _, flo] = members else never
    ann.send(office.confirming())
    skip_to("13:00")
    flo.send(office.joining("Pho"))
    kill()
    start([])
    skip_to("15:29")
    tab = office.open(bo)
    expect tab.is_visible("Confirmed") and tab.is_visible("I can't make it")
    skip_to("15:30")
    wait(3s)
    expect tab.is_visible("Final") and tab.is_visible(four_hours_notice)
    expect tab.count(css(".leaving, main button")) == 0
    expect ann.send(office.reopening()) fails e and e.message.starts_with("It's four hours since")

    skip_to("16:00")
    since = checkpoint()
    di.send(Server.people.leave(office.id))
    expect mailed(since).is_empty()
    skip_to("09:00", day: 2)
    visits = ann.send(Server.history.visits(office.id)).map(visit => {
      "{visit.place_name}: {visit.guests.map(guest => guest.name).join(" ")}"
    })

    expect visits == ["Pho: Ann Bo Flo", "Deli: Cy Di"]
  })
}

test "a new host, a dropout and a new zone don't move those four hours, and the host may then leave" {
  play(() => {
    (office, members) = two_tables()
    [ann, _, cy, _, ed, _] = members else never
    ann.send(office.confirming())
    skip_to("13:00")
    ann.send(office.handing_to("Cy"))
    ed.send(office.staying_in())
    skip_to("14:00")
    office.move_to("America/Chicago")
    skip_to("15:29")
    expect not office.today().is_final
    skip_to("15:31")
    expect office.today().is_final
    cy.send(Server.people.leave(office.id))
    expect office.today().host?.name == "Cy" and office.plan() == ["Pho: Ann Bo", "Deli: Cy Di"]
  })
}

test "until then it can fall through, and a new confirmation has four hours of its own" {
  play(() => {
    (office, members) = two_tables()
    office.ann.send(office.confirming())
    skip_to("15:29")
    since = checkpoint()
    members[3].send(Server.people.leave(office.id))
    expect mailed(since).count(mail => mail.contains(is_off)) == 4
    skip_to("15:40")
    office.ann.send(office.confirming())
    skip_to("19:39:50")
    expect not office.today().is_final
    skip_to("19:40:10")
    expect office.today().is_final and office.plan() == ["Pho: Ann Bo"]
  })
}

test "a plan with a leaving time isn't final until then, however far off that is" {
  play(() => {
    (office, _) = two_tables()
    office.ann.send(office.confirming(leave_at: "17:00"))
    skip_to("16:59:50")
    expect not office.today().is_final
    jump_to("17:00")
    expect office.today().is_final
  })
}

test "Today says that lunch is final without a reload, and offers nothing more" with test_tabs {
  play(() => {
    (office, members) = two_tables()
    office.ann.send(office.confirming(leave_at: "12:15"))
    skip_to("12:14")
    tabs = [0, 1, 4, 5].map(at => office.open(members[at]))
    tabs[1].click("I can't make it")
    wait(45s)
    expect tabs.all(tab => not tab.is_visible(final_notice))
    jump_to("12:15")

    // Once his tab has heard, it withdraws the question.
    is_quick = each(true, false)
    if is_quick { tabs[1].click("Drop out") }
    wait(3s)
    told = if is_quick { "so today's lunch is final" } else { "changed before you could answer" }
    expect tabs[1].screen().contains(told) and tabs[1].count(css("dialog")) == 0
    expect office.plan() == ["Pho: Ann Bo", "Deli: Cy Di"]
    for tab in tabs {
      expect tab.is_visible(final_notice) and tab.count(css("main button")) == 0
    }
  })
}

test "the notice about reopening goes when lunch is final" with test_tabs {
  play(() => {
    (office, members) = two_tables()
    [ann, bo, cy, di, ed, flo] = members else never
    for (member, ticks) in [(cy, "Deli Sushi"), (di, "Deli Sushi"), (flo, "Deli")] {
      member.send(office.ticking(ticks))
    }

    ann.send(office.confirming(leave_at: "12:15"))
    flo.send(office.staying_in())
    tab = office.open(bo)
    expect tab.is_visible("Reopening would seat 5 of 5. This plan seats 4.")
    skip_to("12:15")
    expect tab.count(css(".shortfall")) == 0 and tab.is_visible(final_notice)
  })
}

test "nothing changes a final lunch, which reaches History as it was" {
  play(() => {
    (office, members) = two_tables()
    [ann, bo, _, di, ed, flo] = members else never
    ann.send(office.confirming(leave_at: "12:15"))
    staying_in = office.staying_in()
    changes = [
      (bo, staying_in),
      (ed, office.joining("Deli")),
      (flo, staying_in),
      (flo, office.ticking("Pho")),
      (ann, office.reopening()),
      (ann, office.handing_to("Bo")),
      (bo, office.handing_to("Bo")),
    ]

    jump_to("12:15")
    for zone in ["America/New_York", "America/Chicago"] {
      office.move_to(zone)
      if zone == "America/Chicago" { office.set_schedule(weekdays(leave_at: "13:00")) }
      for (member, change) in changes {
        expect member.send(change) fails e and e.message.contains("lunch is final")
      }
    }

    expect office.today().leaving_time == minute("11:15")
    di.send(Server.people.leave(office.id))
    ann.send(Server.people.remove(office.id, office.id_of("Bo")))
    expect office.plan() == ["Pho: Ann Bo", "Deli: Cy Di"] and office.today().host?.name == "Ann"

    skip_to("09:00", day: 2)
    visits = ann.send(Server.history.visits(office.id))
    expect visits.map(visit => "{visit.place_name} {visit.guests.size}") == ["Pho 2", "Deli 2"]
  })
}

test "a dropout that races the leaving time is either refused, or stops the lunch being final" {
  play(() => {
    (office, members) = two_tables()
    office.ann.send(office.confirming(leave_at: "12:15"))
    dropping_out = members[1].new_call(office.staying_in())
    skip_to("12:14")
    simulate(only: [], () => {
      statuses = tasks.map_index(2, at => {
        if at == 0 { return dropping_out.send().status() }
        jump_to("12:15")
        0
      })

      expect office.today().is_final == (statuses[0] != 200)
      expect office.today().going.size == if statuses[0] == 200 { 4 } else { 5 }
    })
  })
}
