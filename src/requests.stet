// The request that asks the host to confirm the plan: when one is queued, whether it still applies
// when its try comes, and what's saved once it has gone.
import time
import server/jobs { Queue }
import server/saved_state { Tx }
import ./access { GroupToday, Viewer }
import ./alarm { Alarm }
import ./lunch { Lunch }
import ./outbox { Errand, Outbox }
import ./places { Choice }
import ./schedule { Times }
import ./seating { Party }
import ./state { State }

// ## Queueing it

// Call this after any change that may give the host a plan to confirm, or let them be mailed.
pub fn queue_if_due(db: State, edit tx: Tx, today: GroupToday) {
  GroupToday { id, group, day, lunch } = today
  times = group.times_on(day) else return
  host = lunch.host else return
  alarm = db.alarms.get(id) else return
  if not lunch.awaits_host() or not db.wants_mail(id, host) { return }
  if not is_due(alarm, host, day, times, tx.now) { return }

  // It goes to whoever is the host by then, so a group needs only one to be waiting. With two, both
  // could reach the same person.
  errand = Errand { group: id, day, mail: :request }
  if Outbox {}.count_for(tx, errand.line()) == 0 {
    outbox.add(edit tx, errand)
  } else {
    // A new host shouldn't have to wait because the last one's address was refused.
    Outbox {}.retry_now_for(edit tx, errand.line())
  }
}

// An "Answer by" that was already past when it was saved waits for the next day.
fn is_due(alarm: Alarm, host: Str, day: time.Date, times: Times, now: Moment) -> Bool {
  claim if result {
    times.answer_by <= now < times.leave_at and alarm.request_to(host, day) is not :sent
  }

  times.answer_by <= now < times.leave_at
    and not alarm.has_moved_since(times.answer_by)
    and alarm.request_to(host, day) is :unsent
}

// ## Sending it

// What a request says. Its link names `day` and `revision`, so that it can confirm no other plan.
pub data Suggestion {
  day: time.Date,
  revision: Int,
  leave_at: time.TimeOfDay,
  parties: List<Party>,
  left_out: List<Text>,
  removed: List<Choice>,  // the parties' places that it marks
}

// This is none if the request that's waiting no longer applies.
pub fn to_send(db: State, host: Viewer, today: GroupToday, now: Moment) -> Suggestion? {
  claim if result is some(plan) { plan.day == today.day and plan.is_that_of(today.lunch) }
  claim (result is not none)
    == (today.lunch.awaits_host()
      and today.group.times_on(today.day) is some(times)
      and now < times.leave_at
      and not was_sent(db, today.id, host.person, today.day))

  GroupToday { id, group, day, lunch } = today
  if not lunch.awaits_host() or now >= (try group.times_on(day)).leave_at { return none }
  if was_sent(db, id, host.person, day) { return none }
  Suggestion {
    day,
    revision: lunch.revision,
    leave_at: (try group.schedule).leave_at,
    parties: seating.parties(lunch.plan),
    left_out: seating.sent_to(lunch.plan, none),
    removed: places.removed_tables(db, host, lunch),
  }
}

pub spec fn Suggestion.is_that_of(self, lunch: Lunch) -> Bool {
  has_each_table = @parties.map(party => party.place) == seating.places_in(lunch.plan)

  has_right_people = every party in @parties {
    not party.people.is_empty()
      and every person: Text { party.people.has(person) == lunch.seats(person, party.place) }
  }

  has_left_out = every person: Text {
    @left_out.has(person)
      == any seat in lunch.plan { seat.answer.person == person and seat.place is none }
  }

  @revision == lunch.revision and has_each_table and has_right_people and has_left_out
}

// ## Once it has gone

pub fn was_sent(db: State, group: Str, person: Str, day: time.Date) -> Bool {
  db.alarms.get(group)?.request_to(person, day) == :sent
}

// Call this as a request leaves the outbox. One that's dropped has no `sent_to`, and doesn't count.
pub fn finish(edit db: State, edit tx: Tx, errand: Errand, sent_to: Text?) {
  if sent_to is some(person) {
    _ = db.alarms.update(errand.group, alarm => alarm.note_request(person, errand.day))
  }

  // Another may have become due while this one was on its way.
  if access.unattended(db, errand.group, tx.now) is some(today) { queue_if_due(db, edit tx, today) }
}
