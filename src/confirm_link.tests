// What the server does with a request's link.
import calls { ExportCall }
import tasks
import server/scenarios { anonymous, checkpoint, stored_rows, TestClient }
import ./account { joined }
import ./mailbox { mailed }
import ./main { play }
import ./office { jump_to, minute, Office, on_schedule, skip_to, two_tables, weekdays }
import ./people
import ./scheduling

with scenarios

// A link for the plan as it is now.
data Link { group: Text, day: time.Date, revision: Int }

fn Link.new(office: Office) -> Link {
  shown = office.today().plan
  Link { group: office.id, day: shown.day, revision: shown.revision }
}

fn Link.opening(self) -> ExportCall<Offer> { Server.confirm_link.offer(@group, @day, @revision) }

fn Link.pressing(self, leave_at: Str = "12:15") -> ExportCall<()> {
  Server.confirm_link.confirm(@group, @day, @revision, minute(leave_at))
}

// There's no button, and a press gets the same sentence and changes nothing.
fn Link.expect_refusal(self, member: TestClient, words: Str) {
  before = stored_rows("lunches")
  :refusal(why) = member.send(@opening()) else panic("there's a button")
  expect why.contains(words)
  expect member.send(@pressing()) fails e and e.message == why
  expect not before.is_empty() and stored_rows("lunches") == before
}

test "a press confirms for the time that was shown, even if the schedule has just moved" {
  play(() => {
    (office, _) = two_tables()
    link = Link(office)
    expect office.ann.send(link.opening()) == :button(minute("12:15"))
    office.set_schedule(weekdays(leave_at: each("12:00", "12:15", "12:30")))
    office.ann.send(link.pressing())
    expect office.today().stage == :confirmed("") and office.today().leaving_time == minute("12:15")
    expect office.plan() == ["Pho: Ann Bo", "Deli: Cy Di"]
  })
}

test "a time that was shown and has passed is refused, even if the schedule's is still ahead" {
  play(() => {
    (office, _) = two_tables()
    office.set_schedule(weekdays(leave_at: "12:30"))
    jump_to("12:15")
    expect office.ann.send(Link(office).pressing()) fails e and e.message == too_late
    expect office.today().stage is :choosing
  })
}

type Meanwhile =
  | confirmed
  | taken_over
  | cleared
  | day_unticked
  | time_comes
  | time_moved
  | day_ends

test "a link that no longer applies says why" {
  event = each(Meanwhile.all)
  play(() => {
    (office, members) = two_tables()
    link = Link(office)
    skip_to("12:00")
    match event {
      :confirmed => office.ann.send(office.confirming(leave_at: "12:30", note: "Lobby"))
      :taken_over => members[2].send(office.handing_to("Cy"))
      :cleared => office.set_schedule(none)
      :day_unticked => office.set_schedule(scheduling.Details { ..weekdays(), days: [2] })
      :time_comes => jump_to("12:15")
      :time_moved => office.set_schedule(weekdays(leave_at: "11:59"))
      :day_ends => {
        // Tuesday's plan has the same host and the same revision.
        skip_to("10:00", day: 2)
        for member in members[..5] { member.send(office.ticking("Pho")) }
        expect Link(office).revision == link.revision
      }
    }

    link.expect_refusal(office.ann, match event {
      :confirmed => "already confirmed"
      :taken_over => "Cy is the host"
      :cleared | :day_unticked => "no longer scheduled"
      :time_comes | :time_moved => "leaving time has passed"
      :day_ends => "another day"
    })
  })
}

type Change = joins | drops_out | is_removed | same_seats | changed_back | reopened

test "a link never confirms a plan that has changed since its mail" {
  change = each(Change.all)
  play(() => {
    (office, members) = two_tables()
    [ann, bo, _, di, _, flo] = members else never
    link = Link(office)
    match change {
      :joins => flo.send(office.ticking("Sushi"))
      :drops_out => di.send(office.staying_in())
      :is_removed => ann.send(Server.people.remove(office.id, office.id_of("Di")))
      :same_seats => bo.send(office.ticking("Pho Sushi"))
      :changed_back => {
        for ticks in ["Deli", "Pho"] { bo.send(office.ticking(ticks)) }
      }
      :reopened => {
        ann.send(link.pressing())
        ann.send(office.reopening())
      }
    }

    link.expect_refusal(ann, "answers have changed or been reopened")
    ann.send(office.confirming())
  })
}

test "a link names each table's place that's been removed, if it has no other reason" {
  play(() => {
    (office, members) = two_tables()
    link = Link(office)
    office.remove_place("Deli")
    link.expect_refusal(office.ann, "Deli has been removed")
    office.remove_place("Pho")
    link.expect_refusal(office.ann, "Pho and Deli have been removed")
    link.expect_refusal(members[1], "Ann is the host")
    members[5].send(office.ticking("Sushi"))
    link.expect_refusal(office.ann, "answers have changed")
  })
}

test "a link outlasts what doesn't change the plan" {
  play(() => {
    (office, members) = two_tables()
    link = Link(office)
    members[1].send(office.ticking("Pho"))
    members[5].send(office.staying_in())
    _ = office.hire("Gus")
    for name in ["Bo", "Ann"] { office.ann.send(office.handing_to(name)) }
    office.ann.send(link.pressing())
  })
}

test "a link that's made up for a plan that seats nobody has no button" {
  play(() => {
    (office, _) = on_schedule(["Pho"])
    Link(office).expect_refusal(office.ann, "review the plan on Today")
  })
}

test "there's no button for a time that the clocks skip" {
  play(() => {
    (office, members) = on_schedule(["", ""])
    night = weekdays(ask_at: "01:00", answer_by: "01:30", leave_at: "02:30")
    office.set_schedule(scheduling.Details { ..night, days: [7] })
    skip_to("01:40", day: 14)
    for member in members { member.send(office.ticking("Pho")) }
    Link(office).expect_refusal(office.ann, "The clocks skip")
  })
}

test "a link gives no rights to a member, an outsider or a visitor" {
  play(() => {
    (office, members) = two_tables()
    link = Link(office)
    link.expect_refusal(members[1], "Ann is the host")
    members[5].send(Server.people.leave(office.id))
    for outsider in [joined("Gus"), members[5]] {
      for tried in [link, Link { ..link, revision: 0 }, Link { ..link, group: "nowhere" }] {
        expect outsider.send(tried.opening()) fails e and e.message == access.not_in_group().message
        expect outsider.send(tried.pressing()) fails e
          and e.message == access.not_in_group().message
      }
    }

    expect anonymous().send(link.opening()) fails e and e.kind is :signed_out
    expect anonymous().send(link.pressing()) fails e and e.kind is :signed_out
    expect office.today().stage is :choosing
  })
}

test "of two presses and an answer that race, just one is accepted" {
  set_time_limit(5m)
  play(() => {
    (office, members) = on_schedule(["Pho", "Pho", ""])
    (link, since) = (Link(office), checkpoint())
    racers = [
      office.ann.new_call(link.pressing()),
      members[2].new_call(office.ticking("Pho")),
      office.ann.new_call(link.pressing()),
    ]

    simulate(only: [], () => {
      statuses = tasks.map_index(3, at => racers[at].send().status())
      expect statuses.sorted() == [200, 400, 400]
    })

    if office.today().stage is :choosing {
      expect office.plan() == ["Pho: Ann Bo Cy"] and mailed(since).is_empty()
    } else {
      expect office.plan() == ["Pho: Ann Bo"]
      expect mailed(since) == ["Bo: You're going to Pho, with Ann. Leaving at 12:15."]
    }
  })
}
