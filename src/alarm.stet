// When a group's schedule next needs attention, and which of its mails have been sent.
import time
import server/store
import ./outbox { Topic }
import ./schedule { Times }

// It outlasts the schedule, so that clearing that and setting it again doesn't repeat a mail.
pub type Alarm {
  pub readonly at: Moment? = none,
  reminded_on: time.Date? = none,
  requested_on: time.Date? = none,
}

pub Alarm is store.Row

pub fn Alarm.new() -> Alarm { Alarm {} }

// A change of zone can bring a day back, so these are true of earlier days too.
pub fn Alarm.has_reminded(self, day: time.Date) -> Bool {
  @reminded_on is some(last) and day <= last
}

pub fn Alarm.has_requested(self, day: time.Date) -> Bool {
  @requested_on is some(last) and day <= last
}

pub fn Alarm.remembers(self, earlier: Alarm) -> Bool {
  (earlier.reminded_on is not some(day) or @has_reminded(day))
    and (earlier.requested_on is not some(other_day) or @has_requested(other_day))
}

pub fn Alarm.set(edit self, at: Moment?) { @at = at }

// Returns the mail that's due, if it has anyone to go to, and notes that the day has had it. A time
// from before `at` has been dealt with, or was already past when it was saved.
pub fn Alarm.take_due(
  edit self,
  day: time.Date,
  times: Times,
  now: Moment,
  has_readers: fn(Topic) -> Bool,
) -> Topic? {
  claim if result == :reminder {
    times.ask_at <= now < times.answer_by
      and not (old self).has_reminded(day)
      and @has_reminded(day)
  }

  claim if result == :request {
    times.answer_by <= now < times.leave_at
      and not (old self).has_requested(day)
      and @has_requested(day)
  }

  at = try @at
  if at <= times.ask_at <= now < times.answer_by {
    if @has_reminded(day) or not has_readers(:reminder) { return none }
    @reminded_on = day
    return :reminder
  }

  if at <= times.answer_by <= now < times.leave_at {
    if @has_requested(day) or not has_readers(:request) { return none }
    @requested_on = day
    return :request
  }

  none
}

pub data AlarmIndexes { due: store.Due }

pub AlarmIndexes is store.Indexes<Text, Alarm> {
  fn add_keys(edit self, _group: Text, alarm: Alarm) { @due.add(alarm.at) }
}
