// When a group's schedule next needs attention, and which of its mails have been sent.
import time
import server/store
import ./schedule { Times }

// It outlasts the schedule, so that clearing that and setting it again doesn't repeat a mail.
pub type Alarm {
  pub readonly at: Moment? = none,
  reminded_on: time.Date? = none,

  // The latest day on which a request went, and who had one. `request_to` says what they mean.
  requested_on: time.Date? = none,
  asked: List<Text> = [],

  // When a change of schedule or zone last moved that day's "Answer by".
  moved_at: Moment? = none,
}

pub Alarm is store.Row

pub fn Alarm.new() -> Alarm { Alarm {} }

// A change of zone can bring a day back, so a day before the latest counts as having had its mail.
pub fn Alarm.has_reminded(self, day: time.Date) -> Bool {
  @reminded_on is some(last) and day <= last
}

// It's `unknown` if an older release sent that day's request, since those saved no names.
pub type RequestStatus = unsent | sent | unknown

pub fn Alarm.request_to(self, person: Str, day: time.Date) -> RequestStatus {
  last = @requested_on else return :unsent
  if day > last { return :unsent }
  if day < last or @asked.has(person) { return :sent }
  if @asked.is_empty() { :unknown } else { :unsent }
}

pub fn Alarm.remembers(self, earlier: Alarm) -> Bool {
  if earlier.reminded_on is some(day) and not @has_reminded(day) { return false }
  day = earlier.requested_on else return true
  @requested_on is some(last)
    and day <= last
    and earlier.asked.all(person => @request_to(person, day) is :sent)
}

pub fn Alarm.set(edit self, at: Moment?) { @at = at }

pub fn Alarm.note_move(edit self, now: Moment) { @moved_at = now }

pub fn Alarm.has_moved_since(self, moment: Moment) -> Bool {
  @moved_at is some(moved) and moment <= moved
}

// Returns whether the reminder is due, and notes that the day has had it. A time from before `at`
// has been dealt with, or was already past when it was saved.
pub fn Alarm.take_reminder(edit self, day: time.Date, times: Times, now: Moment) -> Bool {
  claim if result {
    times.ask_at <= now < times.answer_by
      and not (old self).has_reminded(day)
      and @has_reminded(day)
  }

  at = @at else return false
  if @has_reminded(day) or not (at <= times.ask_at <= now < times.answer_by) { return false }
  @reminded_on = day
  true
}

pub fn Alarm.note_request(edit self, person: Str, day: time.Date) {
  claim @request_to(person, day) is :sent and @remembers(old self)

  if @request_to(person, day) is :sent { return }
  if @requested_on != day {
    @requested_on = day
    @asked.clear()
  }

  @asked.push(person)
}

pub data AlarmIndexes { due: store.Due }

pub AlarmIndexes is store.Indexes<Text, Alarm> {
  fn add_keys(edit self, _group: Text, alarm: Alarm) { @due.add(alarm.at) }
}
