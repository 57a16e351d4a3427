// The days on which a group has lunch, and its three times.
import time
import zone { Zone }
import ./local_time { first_reached, Minute }

// From Monday to Sunday.
pub type Weekday = Int where 1 <= it <= 7

pub const week: List<Weekday> = [1, 2, 3, 4, 5, 6, 7]

pub data Schedule { days: List<Weekday>, ask_at: Minute, answer_by: Minute, leave_at: Minute }
  where not days.is_empty() and ask_at < answer_by < leave_at

pub fn Schedule.covers(self, day: time.Date) -> Bool { @days.any(it => it == day.weekday()) }

// When the three times come on one day.
pub data Times { ask_at: Moment, answer_by: Moment, leave_at: Moment }

pub fn Schedule.times_on(self, clocks: Zone, day: time.Date) -> Times {
  Times {
    ask_at: first_reached(clocks, day, @ask_at),
    answer_by: first_reached(clocks, day, @answer_by),
    leave_at: first_reached(clocks, day, @leave_at),
  }
}

// The next "Ask at" or "Answer by". It's none only where the calendar ends.
pub fn Schedule.next_after(self, clocks: Zone, now: Moment) -> Moment? {
  claim if result is some(next) { next > now }

  today = clocks.to_local(now).date
  for ahead in 0..=7 {
    day = try today.plus_days(ahead)
    if not @covers(day) { continue }
    times = @times_on(clocks, day)
    if times.ask_at > now { return times.ask_at }
    if times.answer_by > now { return times.answer_by }
  }

  none
}
