// The request that asks the host to confirm the plan: when one is queued, whether it still applies
// when its try comes, and what's saved once it has gone.
import time
import server/jobs { Queue }
import server/saved_state { Tx }
import ./access { GroupToday }
import ./alarm { Alarm }
import ./outbox { Errand, Outbox }
import ./schedule { Times }
import ./state { State }

// Call this after any change that may give the host a plan to confirm, or let them be mailed.
pub fn queue_if_due(db: State, edit tx: Tx, today: GroupToday) {
  GroupToday { id, group, day, lunch } = today
  times = group.times_on(day) else return
  host = lunch.host else return
  alarm = db.alarms.get(id) else return
  if not (lunch.awaits_host()
      and db.wants_mail(id, host)
      and is_due(alarm, host, day, times, tx.now)) {
    return
  }

  // It goes to whoever is the host by then, so a group needs only one to be waiting. With two, both
  // could reach the same person.
  if Outbox {}.count_for(tx, id) == 0 {
    Outbox {}.add(edit tx, id, Errand { group: id, day, person: host, topic: :request })
  } else {
    // A new host shouldn't have to wait because the last one's address was refused.
    Outbox {}.retry_now_for(edit tx, id)
  }
}

// An "Answer by" that was already past when it was saved waits for the next day.
fn is_due(alarm: Alarm, host: Str, day: time.Date, times: Times, now: Moment) -> Bool {
  claim if result {
    times.answer_by <= now < times.leave_at and alarm.request_to(host, day) is not :sent
  }

  times.answer_by <= now < times.leave_at
    and not alarm.has_moved_since(times.answer_by)
    and alarm.request_to(host, day) is :unsent
}

pub fn was_sent(db: State, group: Str, person: Str, day: time.Date) -> Bool {
  db.alarms.get(group)?.request_to(person, day) == :sent
}

// Call this as a request leaves the outbox. One that's dropped has no `sent_to`, and doesn't count.
pub fn finish(edit db: State, edit tx: Tx, errand: Errand, sent_to: Text?) {
  if sent_to is some(person) {
    _ = db.alarms.update(errand.group, alarm => alarm.note_request(person, errand.day))
  }

  // Another may have become due while this one was on its way.
  if access.unattended(db, errand.group, tx.now) is some(today) { queue_if_due(db, edit tx, today) }
}
