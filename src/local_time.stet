// Times of day, and the moments at which a group's clocks show them.
import time
import zone { LocalTime, Zone }

pub type Minute = time.TimeOfDay where it.second == 0 and it.ms == 0, "Enter hours and minutes."

// When the clocks next show this time on this day, or none if they won't.
pub fn still_ahead(clocks: Zone, day: time.Date, at: time.TimeOfDay, now: Moment) -> Moment? {
  claim if result is some(moment) { moment > now }
  claim if 0 < day.year < 9999 {
    wall = LocalTime { date: day, time: at }
    if result is some(moment) {
      clocks.shows(moment, wall)
    } else {
      every later: Moment { later <= now or not clocks.shows(later, wall) }
    }
  }

  match clocks.to_moment(LocalTime { date: day, time: at }) {
    :unique(moment) | :ambiguous(moment, _) if moment > now => moment
    :ambiguous(_, again) if again > now => again
    else => none
  }
}

// When the clocks first show this time on this day, or jump past it.
pub fn first_reached(clocks: Zone, day: time.Date, at: time.TimeOfDay) -> Moment {
  match clocks.to_moment(LocalTime { date: day, time: at }) {
    :unique(moment) | :ambiguous(moment, _) => moment
    :skipped(before, _) =>
      clocks.next_change(before) else panic("the clocks skipped with no change")
  }
}
