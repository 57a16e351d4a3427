// Keeps each group's alarm set for its next "Ask at" or "Answer by", and reminds those who haven't
// answered.
import server/jobs
import server/saved_state { Tx }
import ./access { GroupToday, Viewer }
import ./alarm { Alarm }
import ./outbox { Errand }
import ./requests
import ./state { database, Group, State }

// Runs until the server stops.
pub fn ring_all() {
  jobs.when_due(database, db => db.alarms.times(it => it.due), ring)
}

// Call this after saving a group whose schedule or zone has changed.
pub fn follow_change(edit db: State, edit tx: Tx, me: Viewer, before: Group, after: Group) {
  claim identical(db, State { ..old db, alarms: db.alarms })

  var alarm = db.alarms.get(me.group) else Alarm()
  if answer_by(before, tx.now) != answer_by(after, tx.now) { alarm.note_move(tx.now) }
  alarm.set(next_time(after, tx.now))
  db.alarms.put(me.group, alarm)
  requests.queue_if_due(db, edit tx, access.group_today(db, me, tx.now))
}

fn ring(edit db: State, edit tx: Tx, id: Str) {
  today = access.unattended(db, id, tx.now) else panic("an alarm goes with its group")
  GroupToday { group, day, lunch, .. } = today
  var alarm = db.alarms.get(id) else panic("a row that's due is there")
  members = db.roles.all().under(id).keys().map(key => key.1)
  readers = members.filter(person => not lunch.has_answered(person) and db.wants_mail(id, person))
  if not readers.is_empty()
      and group.times_on(day) is some(times)
      and alarm.take_reminder(day, times, tx.now) {
    for to in readers {
      outbox.add(edit tx, Errand { group: id, day, mail: :notice(to, :reminder) })
    }
  }

  alarm.set(next_time(group, tx.now))
  db.alarms.put(id, alarm)
  requests.queue_if_due(db, edit tx, today)
}

fn answer_by(group: Group, now: Moment) -> Moment? { group.times_on(group.day_at(now))?.answer_by }

fn next_time(group: Group, now: Moment) -> Moment? {
  (try group.schedule).next_after(group.clocks(), now)
}
