import tzdata
import ./office { minute, new_york }

fn on_sundays(ask_at: Str, answer_by: Str) -> Schedule {
  Schedule {
    days: [7],
    ask_at: minute(ask_at),
    answer_by: minute(answer_by),
    leave_at: minute("23:59"),
  }
}

fn next_in_new_york(weekly: Schedule, now: Str) -> Text {
  next = weekly.next_after(tzdata.load(new_york) else never, time.parse(now) else never)
  zone.format("%b %-d %H:%M", next else never)
}

// The moments are in UTC. The clocks skip 02:30 on March 14, and show 01:30 twice on November 7.
expect next_in_new_york(on_sundays("02:30", "04:00"), "2027-03-14T05:00:00Z") == "Mar 14 07:00"
expect next_in_new_york(on_sundays("01:30", "04:00"), "2027-11-07T04:00:00Z") == "Nov 7 05:30"
expect next_in_new_york(on_sundays("01:30", "04:00"), "2027-11-07T05:30:00Z") == "Nov 7 09:00"
expect next_in_new_york(on_sundays("01:30", "04:00"), "2027-11-07T09:00:00Z") == "Nov 14 06:30"

test "the next time is the one that someone watching the clock would see first" (
  weekday: Weekday,
  ask_hour: u8,
  start: u16,
) {
  clocks = tzdata.load(each(new_york, "Asia/Kathmandu", "Pacific/Kiritimati")) else never
  hour = Int(ask_hour % 19) + 4
  weekly = Schedule { ..on_sundays("{hour.zero_pad(2)}:00", "23:15"), days: [weekday] }
  now = (time.parse("2027-01-01T00:00:00Z") else never) + 15m * Int(start)
  var watched = now + 15m
  loop {
    shown = clocks.to_local(watched)
    if shown.date.weekday() == weekday
        and (shown.time == weekly.ask_at or shown.time == weekly.answer_by) {
      break
    }

    watched += 15m
  }

  expect weekly.next_after(clocks, now) == watched
}
