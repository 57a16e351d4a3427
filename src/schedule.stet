// The days on which a group has lunch, and its three times.
import time
import ./local_time { Minute }

// From Monday to Sunday.
pub type Weekday = Int where 1 <= it <= 7

pub const week: List<Weekday> = [1, 2, 3, 4, 5, 6, 7]

pub data Schedule { days: List<Weekday>, ask_at: Minute, answer_by: Minute, leave_at: Minute }
  where not days.is_empty() and ask_at < answer_by < leave_at

pub fn Schedule.covers(self, day: time.Date) -> Bool { @days.any(it => it == day.weekday()) }
