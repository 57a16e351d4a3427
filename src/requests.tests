// The request to confirm, which goes between "Answer by" and "Leave at".
import random
import tasks
import test_tabs
import server/scenarios { checkpoint, kill, set_peer, start, wait }
import ./invitations
import ./mail_switch
import ./mailbox { asked, is_off, link_mailed, mailed, mailed_by, plan_mailed, request, requested }
import ./main { play }
import ./office { jump_to, on_schedule, skip_to, two_tables, weekdays }
import ./people

with scenarios

// ## What it says

test "the request suggests the plan, and then has its link" {
  play(() => {
    (office, _) = two_tables()
    since = checkpoint()
    skip_to("11:45")
    [mail] = since.outgoing_calls("MAIL") else never
    today: Text = "https://app.example/groups/{office.id}"
    expect mail.header("subject") == "Third floor: Please confirm the lunch plan"
    expect mail.body.lines() == [
      request,
      "The group usually leaves at 12:15.",
      "",
      "Until you do, this is only a suggestion:",
      "At Pho: Ann and Bo",
      "At Deli: Cy and Di",
      "Left out: Ed",
      "No answer yet: Flo",
      "",
      "Confirm this plan: {today}/confirm/2027-03-01/5",
      "",
      "Today's lunch in Third floor: {today}",
      "",
      "To stop these, switch off \"Mail me about lunch\" under People: {today}/people",
    ]

    expect since.places_reached("Ann@example.com") == [:mail("Ann@example.com")]
    expect since.places_reached("Bo@example.com").is_empty()
  })
}

test "the request omits a list with nobody in it" {
  (last_ticks, rest) =
    each(("Not today", ""), ("Sushi", "Left out: Flo"), ("", "No answer yet: Flo"))
  play(() => {
    (office, members) = on_schedule(["Pho", "Pho", "", "", "", ""])
    staying_in = office.staying_in()
    for member in members[2..5] { member.send(staying_in) }
    match last_ticks {
      "" => {}
      "Not today" => members[5].send(staying_in)
      else => members[5].send(office.ticking(last_ticks))
    }

    skip_to("11:44")
    since = checkpoint()
    skip_to("11:45")
    lines = plan_mailed(since)
    expect lines[0] == "At Pho: Ann and Bo" and lines[1..].join("|") == rest
  })
}

// ## Who is asked, and when

test "the host is asked to confirm, once, and nothing is done for them" {
  play(() => {
    (office, members) = on_schedule(["", "Pho", "Pho", ""])
    members[2].send(office.handing_to("Cy"))
    skip_to("11:44")
    since = checkpoint()
    jump_to("11:45")
    expect mailed(since) == ["Cy: {request} The group usually leaves at 12:15."]
    skip_to("11:50")
    members[3].send(office.ticking("Pho"))
    office.set_schedule(weekdays(answer_by: "12:00"))
    expect mailed_by("12:00") == "" and mailed_by("12:15") == ""
    expect office.today().stage is :choosing and office.plan() == ["Pho: Bo Cy Di"]
  })
}

test "nobody is asked to confirm a plan that seats nobody, or before a time that's put off" {
  play(() => {
    (office, members) = on_schedule(["", "Pho"])
    skip_to("11:44")
    expect mailed_by("11:45") == ""
    since = checkpoint()
    office.set_schedule(weekdays(answer_by: "12:00"))
    members[0].send(office.ticking("Pho"))
    expect mailed(since).is_empty() and mailed_by("11:59") == "" and mailed_by("12:00") == "Bo"
  })
}

test "each new host is asked, once, and their link confirms" with test_tabs {
  play(() => {
    (office, members, _) = requested()
    [ann, bo, cy, ..] = members else never
    var since = checkpoint()
    ann.send(office.staying_in())
    expect asked(since) == "Bo"
    expect plan_mailed(since) == ["At Deli: Cy and Di", "Left out: Bo and Ed", "No answer yet: Flo"]
    link = link_mailed(since)

    skip_to("11:48")
    since = checkpoint()
    cy.send(office.handing_to("Cy"))
    expect asked(since) == "Cy"

    since = checkpoint()
    kill()
    start([])
    skip_to("11:50")
    bo.send(office.handing_to("Bo"))
    expect mailed(since).is_empty()
    bo.open_tab(link).click("Confirm the plan")
    expect office.today().stage == :confirmed("")
  })
}

test "after a host who had mail off, whoever takes over is asked, or she is if she switches it on" {
  play(() => {
    (office, members) = two_tables()
    office.ann.send(Server.mail_switch.set(office.id, false))
    expect mailed_by("11:45") == ""
    skip_to("11:46")
    since = checkpoint()
    if each(true, false) {
      members[2].send(office.handing_to("Cy"))
      expect asked(since) == "Cy"
    } else {
      office.ann.send(Server.mail_switch.set(office.id, true))
      expect asked(since) == "Ann"
    }
  })
}

test "the host is asked as soon as there's a plan, until it's time to leave" {
  (at, told) = each(("11:46", "Ann"), ("12:15", ""))
  play(() => {
    (office, members) = on_schedule(["Pho", ""])
    skip_to("11:44")
    expect mailed_by("11:45") == ""
    skip_to(at)
    since = checkpoint()
    members[1].send(office.ticking("Pho"))
    expect asked(since) == told
  })
}

test "a host who gets the job back isn't asked again, and the next is asked once there's a plan" {
  play(() => {
    (office, members, _) = requested()
    [ann, _, _, di, ..] = members else never
    var since = checkpoint()
    ann.send(office.handing_to("Cy"))
    expect asked(since) == "Cy"

    since = checkpoint()
    ann.send(Server.people.remove(office.id, office.id_of("Cy")))
    expect mailed(since).is_empty() and office.today().host?.name == "Ann"
    ann.send(office.staying_in())
    expect mailed(since).is_empty() and office.today().host?.name == "Bo"
    expect office.plan().is_empty()

    di.send(office.ticking("Sushi"))
    expect asked(since) == "Bo"
    expect plan_mailed(since) == ["At Sushi: Di and Ed", "Left out: Bo", "No answer yet: Flo"]
  })
}

test "if the host's dropout undoes the plan, the new host hears that it's off and is asked too" {
  play(() => {
    (office, _) = two_tables()
    office.ann.send(office.confirming(leave_at: "12:15"))
    skip_to("11:50")
    since = checkpoint()
    office.ann.send(office.staying_in())
    expect mailed(since).sorted() == [
      "Bo: {is_off} You're the host.",
      "Bo: {request} The group usually leaves at 12:15.",
      "Cy: {is_off} Bo is the host.",
      "Di: {is_off} Bo is the host.",
      "Ed: {is_off} Bo is the host.",
    ]
  })
}

test "a reopening asks the host, unless they've been asked already" {
  (confirmed_at, told) = each(("11:31", "Ann"), ("11:46", ""))
  play(() => {
    (office, _) = two_tables()
    skip_to(confirmed_at)
    office.ann.send(office.confirming())
    skip_to("11:50")
    since = checkpoint()
    office.ann.send(office.reopening())
    expect asked(since) == told
  })
}

test "a save stops the day's requests just if it moves \"Answer by\" to a time that's past" {
  change = each(0..4)
  play(() => {
    (office, members, _) = requested()
    match change {
      0 => office.set_schedule(weekdays(ask_at: "10:00", leave_at: "12:30"))
      1 => office.move_to("America/Toronto")
      2 => office.set_schedule(weekdays(answer_by: "11:40"))
      else => for wanted in [none, some(weekdays())] { office.set_schedule(wanted) }
    }

    var since = checkpoint()
    members[2].send(office.handing_to("Cy"))
    expect asked(since) == if change < 2 { "Cy" } else { "" }

    skip_to("11:35", day: 2)
    for member in members[..2] { member.send(office.ticking("Pho")) }
    since = checkpoint()
    jump_to("11:45", day: 2)
    expect asked(since) == "Ann"
  })
}

// ## Outages, races and drawn days

test "a late request goes to whoever is the host by then, unless the plan is confirmed" {
  play(() => {
    (office, members) = on_schedule(["Pho", "Pho"])
    set_peer("smtp", :down)
    skip_to("11:45")
    members[1].send(office.handing_to("Bo"))
    is_confirmed = each(false, true)
    if is_confirmed { members[1].send(office.confirming()) }
    back = checkpoint()
    set_peer("smtp", :ok)
    wait(2m)
    [mail] = mailed(back) else never
    expect mail.starts_with(if is_confirmed { "Ann: You're going to Pho" } else { "Bo: {request}" })
  })
}

test "a late request gives the plan as it then stands, and its link is for that one"
    with test_tabs {
  play(() => {
    (office, members) = two_tables()
    set_peer("smtp", :down)
    skip_to("11:45")
    members[5].send(office.ticking("Deli"))
    back = checkpoint()
    set_peer("smtp", :ok)
    wait(2m)
    expect plan_mailed(back) == ["At Pho: Ann and Bo", "At Deli: Cy, Di and Flo", "Left out: Ed"]
    office.ann.open_tab(link_mailed(back)).click("Confirm the plan")
    expect office.today().stage == :confirmed("")
  })
}

test "a request that was dropped unsent doesn't count" {
  play(() => {
    (office, _) = two_tables()
    set_peer("smtp", :down)
    skip_to("11:45")
    office.ann.send(office.confirming())
    set_peer("smtp", :ok)
    wait(2m)
    since = checkpoint()
    office.ann.send(office.reopening())
    expect asked(since) == "Ann"
  })
}

test "if the host changes while a slow relay has the request, each is asked once" {
  (hosts, told) = each(("Bo", "Ann Bo"), ("Bo Ann", "Ann"), ("Bo Ann Cy", "Ann Cy"))
  play(() => {
    (office, _) = two_tables()
    set_peer("smtp", :slow(20s))
    since = checkpoint()
    skip_to("11:45")
    for name in hosts.words() { office.ann.send(office.handing_to(name)) }
    wait(2m)
    expect asked(since) == told
  })
}

test "a new host doesn't wait for the next try of a request that was refused" {
  play(() => {
    (office, members) = two_tables()
    set_peer("smtp", :status(550))
    skip_to("11:45")
    wait(1m)
    set_peer("smtp", :ok)
    since = checkpoint()
    members[1].send(office.handing_to("Bo"))
    expect asked(since) == "Bo"
  })
}

test "if takeovers race with \"Answer by\", nobody is asked twice, and the last host is asked" {
  set_time_limit(5m)
  play(() => {
    (office, members) = on_schedule(["Pho", "Pho", "Pho"])
    racers = [(1, "Bo"), (2, "Cy"), (1, "Bo")].map(((at, name)) => {
      members[at].new_call(office.handing_to(name))
    })

    skip_to("11:44")
    since = checkpoint()
    simulate(only: [], () => {
      _ = tasks.map_index(4, at => if at == 3 { jump_to("11:45") } else { _ = racers[at].send() })
      wait(1m)
    })

    told = asked(since).words().list().map(name => Text(name))
    expect Set.of(told).size == told.size and told.has(office.today().host?.name else "")
  })
}

test "whatever fails as someone takes over, they're asked just if they did" {
  set_time_limit(5m)
  play(() => {
    (office, members) = on_schedule(["Pho", "Pho"])
    skip_to("11:45")
    (taking_over, since) = (office.handing_to("Bo"), checkpoint())
    simulate(() => {
      _ = members[1].post_call(taking_over)
      wait(1s)
    })

    wait(6m)
    mails = mailed(since)
    expect mails.all(mail => mail.starts_with("Bo: {request}"))
    expect mails.is_empty() == (office.today().host?.name == "Ann")
  })
}

type Step =
  | answers
  | stays_in
  | takes_over
  | flips_switch
  | rejoins
  | host_confirms
  | host_reopens
  | leaving_is_put_off
  | relay_flips
  | server_restarts

test "whatever happens, a host is asked just when there's a plan to confirm and they haven't been" (
  seed: u64,
) {
  set_time_limit(5m)
  play(() => {
    (office, members) = on_schedule(["Pho", "Pho", "Pho", "Deli"])
    names: [Str] = ["Ann", "Bo", "Cy", "Di"]
    var dice = random.new(seed), is_relay_up = true, is_put_off = false
    var had = Set<Text>(), switched_off = Set<Text>()

    // A step takes under a minute, so the steps at one time end before the next.
    for (at, step_count) in [("11:30", 3), ("11:45", 20), ("12:15", 5)] {
      var since = checkpoint()
      jump_to(at)
      for steps_left in reverse 0..=step_count {
        lunch = office.today()
        host = lunch.host?.name else "Ann"
        has_plan = lunch.stage is not :confirmed(_) and not lunch.plan.parties.is_empty()
        is_time = at == "11:45" or (at == "12:15" and is_put_off)
        is_due = is_time and has_plan and is_relay_up and not switched_off.has(host)
        expect asked(since) == if is_due and had.add(host) { host } else { "" }
        if steps_left == 0 { break }

        // With `post_call`, a step may be refused.
        since = checkpoint()
        who = dice.below(4)
        (member, name, hosting) = (members[who], names[who], members[names.find(host) else never])
        match Step.all[dice.below(Step.all.size)] {
          :answers => _ = member.post_call(office.ticking(["Pho", "Deli"][dice.below(2)]))
          :stays_in => member.send(office.staying_in())
          :takes_over => _ = member.post_call(office.handing_to(name))
          :flips_switch => {
            is_wanted = switched_off.swap_remove(host)
            if not is_wanted { switched_off.add(host) }
            hosting.send(Server.mail_switch.set(office.id, is_wanted))
          }
          :rejoins => if name != "Ann" {
            member.send(Server.people.leave(office.id))
            member.send(Server.invitations.accept(office.id, office.code()))
            _ = switched_off.swap_remove(name)
          }
          :host_confirms => _ = hosting.post_call(office.confirming())
          :host_reopens => _ = hosting.post_call(office.reopening())
          :leaving_is_put_off => {
            is_put_off = not is_put_off
            office.set_schedule(weekdays(leave_at: if is_put_off { "12:45" } else { "12:15" }))
          }
          :relay_flips => {
            is_relay_up = not is_relay_up
            set_peer("smtp", if is_relay_up { :ok } else { :down }, optional: true)
            wait(45s)
          }
          :server_restarts => {
            kill()
            start([])
          }
        }
      }
    }
  })
}
