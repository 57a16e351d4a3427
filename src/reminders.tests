import test_tabs
import time
import server/scenarios { Checkpoint, checkpoint, kill, move_clock, set_peer, start, wait }
import ./answers
import ./lunch_mail { mailed }
import ./mail_switch
import ./main { play }
import ./office { jump_to, monday, Office, on_schedule, skip_to, two_tables, weekdays }

with scenarios

const reminder = "You haven't said whether you're coming to lunch."
pub const request = "You're today's host, and the plan is waiting for you to confirm it."

// Who is mailed on the way to that time, as in "Ann Bo".
pub fn mailed_by(at: Str, day: Int = 1) -> Text {
  since = checkpoint()
  jump_to(at, day: day)
  mailed(since).map(mail => Text(mail.cut(':').0)).join(" ")
}

// The path of the link in the one mail since then.
pub fn link_mailed(since: Checkpoint) -> Text {
  [mail] = since.outgoing_calls("MAIL") else panic("there isn't just one mail")
  [link] = mail.body.lines().filter_map(line => {
    Text(try line.strip_prefix("Confirm this plan: https://app.example"))
  }) else panic("there isn't just one link")

  link
}

// The lines that give the plan, in the one mail since then.
pub fn plan_mailed(since: Checkpoint) -> List<Text> {
  [mail] = since.outgoing_calls("MAIL") else panic("there isn't just one mail")
  lines = mail.body.lines()
  lines[4..lines.size - 6].map(line => Text(line))
}

test "whoever hasn't answered is reminded, once on each scheduled day" {
  play(() => {
    (office, members) = on_schedule(["Pho", "", "", ""])
    members[1].send(Server.answers.stay_in(office.id, monday))
    members[3].send(Server.mail_switch.set(office.id, false))
    expect mailed_by("10:29:50") == ""
    since = checkpoint()
    wait(5s)
    expect mailed(since) == ["Cy: {reminder} Answer by 11:45."]

    skip_to("10:40")
    if each(false, true) { office.set_schedule(none) }
    office.set_schedule(weekdays(ask_at: "11:00"))
    expect mailed_by("11:00") == ""
    expect mailed_by("10:59", day: 2) == ""
    expect mailed_by("11:00", day: 2) == "Ann Bo Cy"
    expect mailed_by("11:00", day: 6) == ""
  })
}

test "a time that's past when it's saved waits for the next day, and so does one in a new zone" {
  play(() => {
    (office, _) = on_schedule(["Pho", "Pho", ""])
    is_moving = each(false, true)
    if is_moving {
      office.move_to("America/Halifax")
    } else {
      office.set_schedule(weekdays(ask_at: "09:30"))
    }

    expect mailed_by("10:30") == ""
    expect mailed_by(if is_moving { "10:45" } else { "11:45" }) == "Ann"
    expect mailed_by("09:30", day: 2) == "Ann Bo Cy"
  })
}

test "an \"Ask at\" that came with nobody to mail comes again if it's moved later" {
  play(() => {
    (office, _) = on_schedule(["Pho", "Pho"])
    expect mailed_by("10:30") == ""
    skip_to("10:40")
    var since = checkpoint()
    _ = office.hire("Cy")
    office.set_schedule(weekdays(ask_at: "11:00"))
    skip_to("10:59")
    expect not mailed(since).any(mail => mail.contains(reminder))
    since = checkpoint()
    jump_to("11:00")
    expect mailed(since) == ["Cy: {reminder} Answer by 11:45."]
  })
}

test "nobody is mailed once the schedule is cleared" {
  play(() => {
    (office, _) = on_schedule(["Pho", "Pho", ""])
    office.set_schedule(none)
    expect mailed_by("10:30") == "" and mailed_by("11:45") == ""
  })
}

test "a reminder about a confirmed plan says so, and names no place" {
  play(() => {
    (office, _) = on_schedule(["Pho", "Pho", ""])
    office.ann.send(office.confirming(leave_at: "12:15"))
    skip_to("10:29")
    since = checkpoint()
    jump_to("10:30")
    expect mailed(since)
      == ["Cy: {reminder} The plan is confirmed, but you can still join a table. Leaving at 12:15."]
  })
}

test "the host is asked to confirm, once, and nothing is done for them" {
  play(() => {
    (office, members) = on_schedule(["", "Pho", "Pho", ""])
    members[2].send(office.handing_to("Cy"))
    skip_to("11:44")
    since = checkpoint()
    jump_to("11:45")
    expect mailed(since) == ["Cy: {request} The group usually leaves at 12:15."]
    skip_to("11:50")
    members[3].send(office.ticking("Pho"))
    office.set_schedule(weekdays(answer_by: "12:00"))
    expect mailed_by("12:00") == "" and mailed_by("12:15") == ""
    expect office.today().stage is :choosing and office.plan() == ["Pho: Bo Cy Di"]
  })
}

test "the request suggests the plan, and then has its link" {
  play(() => {
    (office, _) = two_tables()
    since = checkpoint()
    skip_to("11:45")
    [mail] = since.outgoing_calls("MAIL") else never
    today: Text = "https://app.example/groups/{office.id}"
    expect mail.header("subject") == "Third floor: Please confirm the lunch plan"
    expect mail.body.lines() == [
      request,
      "The group usually leaves at 12:15.",
      "",
      "Until you do, this is only a suggestion:",
      "At Pho: Ann and Bo",
      "At Deli: Cy and Di",
      "Left out: Ed",
      "No answer yet: Flo",
      "",
      "Confirm this plan: {today}/confirm/2027-03-01/5",
      "",
      "Today's lunch in Third floor: {today}",
      "",
      "To stop these, switch off \"Mail me about lunch\" under People: {today}/people",
    ]

    expect since.places_reached("Ann@example.com") == [:mail("Ann@example.com")]
    expect since.places_reached("Bo@example.com").is_empty()
  })
}

test "the request omits a list with nobody in it" {
  (last_ticks, rest) =
    each(("Not today", ""), ("Sushi", "Left out: Flo"), ("", "No answer yet: Flo"))
  play(() => {
    (office, members) = on_schedule(["Pho", "Pho", "", "", "", ""])
    staying_in = Server.answers.stay_in(office.id, monday)
    for member in members[2..5] { member.send(staying_in) }
    match last_ticks {
      "" => {}
      "Not today" => members[5].send(staying_in)
      else => members[5].send(office.ticking(last_ticks))
    }

    skip_to("11:44")
    since = checkpoint()
    skip_to("11:45")
    lines = plan_mailed(since)
    expect lines[0] == "At Pho: Ann and Bo" and lines[1..].join("|") == rest
  })
}

test "a late request gives the plan as it then stands, and its link is for that one"
    with test_tabs {
  play(() => {
    (office, members) = two_tables()
    set_peer("smtp", :down)
    skip_to("11:45")
    members[5].send(office.ticking("Deli"))
    back = checkpoint()
    set_peer("smtp", :ok)
    wait(2m)
    expect plan_mailed(back) == ["At Pho: Ann and Bo", "At Deli: Cy, Di and Flo", "Left out: Ed"]
    office.ann.open_tab(link_mailed(back)).click("Confirm the plan")
    expect office.today().stage == :confirmed("")
  })
}

test "nobody is asked to confirm a plan that seats nobody, or before a time that's put off" {
  play(() => {
    (office, members) = on_schedule(["", "Pho"])
    skip_to("11:44")
    expect mailed_by("11:45") == ""
    since = checkpoint()
    office.set_schedule(weekdays(answer_by: "12:00"))
    members[0].send(office.ticking("Pho"))
    expect mailed(since).is_empty() and mailed_by("11:59") == "" and mailed_by("12:00") == "Bo"
  })
}

test "after the server or the relay was down, a mail goes only until the next time" {
  (back_at, told) = each(("11:00", "Cy"), ("11:50", "Ann"), ("12:20", ""))
  is_server_down = each(true, false)
  play(() => {
    _ = on_schedule(["Pho", "Pho", ""])
    skip_to("10:15")
    since = checkpoint()
    if is_server_down { kill() } else { set_peer("smtp", :down) }
    for at in ["10:30", "11:45"] {
      if at < back_at { skip_to(at) }
    }

    jump_to(back_at)
    if is_server_down { start([]) } else { set_peer("smtp", :ok) }
    wait(2m)
    expect mailed(since).map(mail => Text(mail.cut(':').0)).join(" ") == told
  })
}

test "a late reminder is dropped for someone who has answered, or if there's no schedule" {
  play(() => {
    (office, members) = on_schedule(["", "", ""])
    set_peer("smtp", :down)
    skip_to("10:30")
    members[0].send(office.ticking("Pho"))
    members[1].send(Server.answers.stay_in(office.id, monday))
    is_cleared = each(false, true)
    office.set_schedule(if is_cleared { none } else { some(weekdays(answer_by: "11:30")) })
    back = checkpoint()
    set_peer("smtp", :ok)
    wait(2m)
    expect mailed(back).join("") == if is_cleared { "" } else { "Cy: {reminder} Answer by 11:30." }
  })
}

test "a late request goes to whoever is the host by then, unless the plan is confirmed" {
  play(() => {
    (office, members) = on_schedule(["Pho", "Pho"])
    set_peer("smtp", :down)
    skip_to("11:45")
    members[1].send(office.handing_to("Bo"))
    is_confirmed = each(false, true)
    if is_confirmed { members[1].send(office.confirming()) }
    back = checkpoint()
    set_peer("smtp", :ok)
    wait(2m)
    [mail] = mailed(back) else never
    expect mail.starts_with(if is_confirmed { "Ann: You're going to Pho" } else { "Bo: {request}" })
  })
}

test "reminders follow a change of the clocks" {
  play(() => {
    _ = on_schedule([""])
    for (day, utc) in [(12, "2027-03-12T15:30:00Z"), (15, "2027-03-15T14:30:00Z")] {
      skip_to("00:00", day: day)
      since = checkpoint()
      move_clock(Duration.from_ms((time.parse(utc) else never).ms() - since.at) - 6s)
      expect mailed(since).is_empty()
      expect mailed(since) == ["Ann: {reminder} Answer by 11:45."]
    }
  })
}

test "whatever fails as the time comes, the reminder is sent" {
  set_time_limit(5m)
  play(() => {
    _ = on_schedule(["Pho", ""])
    since = checkpoint()
    jump_to("10:29:59")
    simulate(() => wait(4s))
    wait(6m)
    mails = mailed(since)
    expect not mails.is_empty() and mails.all(mail => mail == "Bo: {reminder} Answer by 11:45.")
  })
}
