import json
import test_tabs { css }
import server/scenarios
import ./main { play }
import ./office { minute, Office, on_schedule, skip_to, weekdays }

with scenarios

test "an organizer sets a schedule, changes it and clears it" with test_tabs {
  play(() => {
    office = Office()
    expect office.schedule() is none
    tab = office.open(office.ann, "/people")
    for step in ["Keep to a schedule", "Fri", "Mon", "Tue", "Wed", "Thu"] { tab.click(step) }
    tab.type("Ask at", "10:30")
    tab.type("Answer by", "11:45")
    tab.type("Leave at", "12:15")
    tab.click("Save schedule")
    expect office.schedule() == weekdays()

    tab.reload()
    tab.type("Ask at", "11:00")
    for step in ["Tue", "Sun", "Save schedule"] { tab.click(step) }
    expect office.schedule() == Details { ..weekdays(ask_at: "11:00"), days: [1, 3, 4, 5, 7] }

    for step in ["Keep to a schedule", "Save schedule"] { tab.click(step) }
    expect office.schedule() is none
  })
}

test "a schedule needs a day, and each time later than the last" with test_tabs {
  play(() => {
    (office, _) = on_schedule([""])
    tab = office.open(office.ann, "/people")
    reason = match each(0..3) {
      0 => {
        for day in ["Mon", "Tue", "Wed", "Thu", "Fri"] { tab.click(day) }
        "Tick at least one day."
      }
      1 => {
        tab.type("Answer by", "12:15")
        `"Leave at" has to be later than "Answer by".`
      }
      else => {
        tab.type("Ask at", "11:45")
        `"Answer by" has to be later than "Ask at".`
      }
    }

    tab.click("Save schedule")
    expect tab.texts(css(".field-error")) == [Text(reason)] and office.schedule() == weekdays()
  })
}

test "the server takes only whole minutes" {
  play(() => {
    office = Office()
    (ask_at, status) = each(("10:30:00", 200), ("10:30:01", 400))
    typed = json.fill_raw(`{"days":[1],"ask_at":?,"answer_by":"11:45","leave_at":"12:15"}`, ask_at)
    body = json.fill(`{"group":?,"change":{"was":null,"now":?}}`, office.id, typed)
    caller = office.ann.with_header("idempotency-key", "k1")
    expect caller.post("/_calls/scheduling/update", body).status() == status
  })
}

test "a member can't change the schedule" with test_tabs {
  play(() => {
    (office, members) = on_schedule(["", ""])
    expect not office.open(members[1], "/people").is_visible("Save schedule")
    expect members[1].send(office.scheduling(none)) fails e and e.kind is :forbidden
  })
}

test "Today has the times on a scheduled day, while the plan isn't confirmed" with test_tabs {
  play(() => {
    (office, members) = on_schedule(["Pho", "Pho"])
    (tab, times) = (office.open(members[1]), css(".timetable span"))
    expect tab.texts(times) == ["Answer by 11:45 AM", "Leave at 12:15 PM"]
    office.ann.send(office.confirming())
    skip_to("10:01")
    expect tab.count(times) == 0
    office.ann.send(office.reopening())
    skip_to("10:02")
    expect tab.count(times) == 2

    skip_to("10:00", day: 6)
    expect tab.is_visible("Saturday, March 6, 2027") and tab.count(times) == 0
    for member in members { member.send(office.ticking("Pho")) }
    hosts_tab = office.open(office.ann)
    hosts_tab.click("Review and confirm")
    expect hosts_tab.value("Leaving time") == ""
  })
}
