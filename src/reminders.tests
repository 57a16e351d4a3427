// The reminder at "Ask at", and how the schedule's times are kept to.
import time
import server/scenarios { checkpoint, kill, move_clock, set_peer, start, wait }
import ./mail_switch
import ./mailbox { mailed, mailed_by, readers, reminder }
import ./main { play }
import ./office { jump_to, on_schedule, skip_to, weekdays }

with scenarios

test "whoever hasn't answered is reminded, once on each scheduled day" {
  play(() => {
    (office, members) = on_schedule(["Pho", "", "", ""])
    members[1].send(office.staying_in())
    members[3].send(Server.mail_switch.set(office.id, false))
    expect mailed_by("10:29:50") == ""
    since = checkpoint()
    wait(5s)
    expect mailed(since) == ["Cy: {reminder} Answer by 11:45."]

    skip_to("10:40")
    if each(false, true) { office.set_schedule(none) }
    office.set_schedule(weekdays(ask_at: "11:00"))
    expect mailed_by("11:00") == ""
    expect mailed_by("10:59", day: 2) == ""
    expect mailed_by("11:00", day: 2) == "Ann Bo Cy"
    expect mailed_by("11:00", day: 6) == ""
  })
}

test "a time that's past when it's saved waits for the next day, and so does one in a new zone" {
  play(() => {
    (office, _) = on_schedule(["Pho", "Pho", ""])
    is_moving = each(false, true)
    if is_moving {
      office.move_to("America/Halifax")
    } else {
      office.set_schedule(weekdays(ask_at: "09:30"))
    }

    expect mailed_by("10:30") == ""
    expect mailed_by(if is_moving { "10:45" } else { "11:45" }) == "Ann"
    expect mailed_by("09:30", day: 2) == "Ann Bo Cy"
  })
}

test "an \"Ask at\" that came with nobody to mail comes again if it's moved later" {
  play(() => {
    (office, _) = on_schedule(["Pho", "Pho"])
    expect mailed_by("10:30") == ""
    skip_to("10:40")
    var since = checkpoint()
    _ = office.hire("Cy")
    office.set_schedule(weekdays(ask_at: "11:00"))
    skip_to("10:59")
    expect readers(since, saying: reminder) == ""
    since = checkpoint()
    jump_to("11:00")
    expect mailed(since) == ["Cy: {reminder} Answer by 11:45."]
  })
}

test "nobody is mailed once the schedule is cleared" {
  play(() => {
    (office, _) = on_schedule(["Pho", "Pho", ""])
    office.set_schedule(none)
    expect mailed_by("10:30") == "" and mailed_by("11:45") == ""
  })
}

test "a reminder about a confirmed plan says so, and names no place" {
  play(() => {
    (office, _) = on_schedule(["Pho", "Pho", ""])
    office.ann.send(office.confirming(leave_at: "12:15"))
    skip_to("10:29")
    since = checkpoint()
    jump_to("10:30")
    expect mailed(since)
      == ["Cy: {reminder} The plan is confirmed, but you can still join a table. Leaving at 12:15."]
  })
}

test "after the server or the relay was down, a mail goes only until the next time" {
  (back_at, told) = each(("11:00", "Cy"), ("11:50", "Ann"), ("12:20", ""))
  is_server_down = each(true, false)
  play(() => {
    _ = on_schedule(["Pho", "Pho", ""])
    skip_to("10:15")
    since = checkpoint()
    if is_server_down { kill() } else { set_peer("smtp", :down) }
    for at in ["10:30", "11:45"] {
      if at < back_at { skip_to(at) }
    }

    jump_to(back_at)
    if is_server_down { start([]) } else { set_peer("smtp", :ok) }
    wait(2m)
    expect readers(since) == told
  })
}

test "a late reminder is dropped for someone who has answered, or if there's no schedule" {
  play(() => {
    (office, members) = on_schedule(["", "", ""])
    set_peer("smtp", :down)
    skip_to("10:30")
    members[0].send(office.ticking("Pho"))
    members[1].send(office.staying_in())
    is_cleared = each(false, true)
    office.set_schedule(if is_cleared { none } else { some(weekdays(answer_by: "11:30")) })
    back = checkpoint()
    set_peer("smtp", :ok)
    wait(2m)
    expect mailed(back).join("") == if is_cleared { "" } else { "Cy: {reminder} Answer by 11:30." }
  })
}

test "reminders follow a change of the clocks" {
  play(() => {
    _ = on_schedule([""])
    for (day, utc) in [(12, "2027-03-12T15:30:00Z"), (15, "2027-03-15T14:30:00Z")] {
      skip_to("00:00", day: day)
      since = checkpoint()
      move_clock(Duration.from_ms((time.parse(utc) else never).ms() - since.at) - 6s)
      expect mailed(since).is_empty()
      expect mailed(since) == ["Ann: {reminder} Answer by 11:45."]
    }
  })
}

test "whatever fails as the time comes, the reminder is sent" {
  set_time_limit(5m)
  play(() => {
    _ = on_schedule(["Pho", ""])
    since = checkpoint()
    jump_to("10:29:59")
    simulate(() => wait(4s))
    wait(6m)
    mails = mailed(since)
    expect not mails.is_empty() and mails.all(mail => mail == "Bo: {reminder} Answer by 11:45.")
  })
}
