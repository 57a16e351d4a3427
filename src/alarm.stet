// When a group's schedule next needs attention, and which of its mails have been sent.
import time
import server/store
import ./schedule { Times }

// It outlasts the schedule, so that clearing that and setting it again doesn't repeat a mail.
pub type Alarm {
  pub readonly at: Moment? = none,
  reminded_on: time.Date? = none,
  requested_on: time.Date? = none,

  // Who was sent a request that day. It's empty if that was before names were saved.
  asked: List<Text> = [],

  // When a change of schedule or zone last moved that day's "Answer by".
  moved_at: Moment? = none,
}

pub Alarm is store.Row

pub fn Alarm.new() -> Alarm { Alarm {} }

// A change of zone can bring a day back, so these are true of earlier days too.
pub fn Alarm.has_reminded(self, day: time.Date) -> Bool {
  @reminded_on is some(last) and day <= last
}

fn Alarm.has_requested(self, day: time.Date) -> Bool { @requested_on is some(last) and day <= last }

pub fn Alarm.has_asked(self, person: Str, day: time.Date) -> Bool {
  @has_requested(day) and (@requested_on != day or @asked.has(person))
}

pub fn Alarm.remembers(self, earlier: Alarm) -> Bool {
  (earlier.reminded_on is not some(day) or @has_reminded(day))
    and (earlier.requested_on is not some(other_day)
      or (@has_requested(other_day) and earlier.asked.all(person => @has_asked(person, other_day))))
}

pub fn Alarm.set(edit self, at: Moment?) { @at = at }

pub fn Alarm.note_move(edit self, now: Moment) { @moved_at = now }

// Returns whether the reminder is due, and notes that the day has had it. A time from before `at`
// has been dealt with, or was already past when it was saved.
pub fn Alarm.take_reminder(edit self, day: time.Date, times: Times, now: Moment) -> Bool {
  claim if result {
    times.ask_at <= now < times.answer_by
      and not (old self).has_reminded(day)
      and @has_reminded(day)
  }

  at = @at else return false
  if @has_reminded(day) or not (at <= times.ask_at <= now < times.answer_by) { return false }
  @reminded_on = day
  true
}

// Whether a request is due, if this person is the host and has a plan to confirm.
pub fn Alarm.may_ask(self, person: Str, day: time.Date, times: Times, now: Moment) -> Bool {
  claim if result {
    times.answer_by <= now < times.leave_at and not @has_asked(person, day)
  }

  if @moved_at is some(moved) and times.answer_by <= moved { return false }

  // With no names, anyone may be the one who had it.
  if @requested_on == day and @asked.is_empty() { return false }
  times.answer_by <= now < times.leave_at and not @has_asked(person, day)
}

pub fn Alarm.note_request(edit self, person: Str, day: time.Date) {
  claim @has_asked(person, day) and @remembers(old self)

  if not @has_requested(day) {
    @requested_on = day
    @asked.clear()
  }

  if not @has_asked(person, day) { @asked.push(person) }
}

pub data AlarmIndexes { due: store.Due }

pub AlarmIndexes is store.Indexes<Text, Alarm> {
  fn add_keys(edit self, _group: Text, alarm: Alarm) { @due.add(alarm.at) }
}
