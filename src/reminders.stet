// Sends the schedule's mail to the outbox when it's due.
import server/jobs
import server/saved_state { Tx }
import ./access { Viewer }
import ./alarm { Alarm }
import ./lunch { Lunch }
import ./outbox
import ./state { database, Group, State }

// Runs until the server stops.
pub fn ring_all() {
  jobs.when_due(database, db => db.alarms.times(it => it.due), ring)
}

// Call this after saving a group whose schedule or zone has changed.
pub fn follow_change(edit db: State, edit tx: Tx, me: Viewer, before: Group, after: Group) {
  claim identical(db, State { ..old db, alarms: db.alarms })

  var alarm = db.alarms.get(me.group) else Alarm()
  if answer_by(before, tx.now) != answer_by(after, tx.now) { alarm.note_move(tx.now) }
  alarm.set(next_time(after, tx.now))
  db.alarms.put(me.group, alarm)
  ask_host(db, edit tx, me)
}

// Call this after any change that may give the host a plan to confirm, or let them be mailed.
pub fn ask_host(db: State, edit tx: Tx, me: Viewer) {
  group = access.group(db, me) catch _ { panic("a member's group exists") }
  ask_if_due(db, edit tx, me.group, group, access.lunch_on(db, me, group.day_at(tx.now)))
}

// `lunch` is today's.
pub fn ask_if_due(db: State, edit tx: Tx, id: Str, group: Group, lunch: Lunch) {
  day = group.day_at(tx.now)
  times = group.times_on(day) else return
  host = lunch.host else return
  alarm = db.alarms.get(id) else return
  if lunch.awaits_host() and db.wants_mail(id, host) and alarm.may_ask(host, day, times, tx.now) {
    outbox.add_request(edit tx, id, day, host)
  }
}

fn ring(edit db: State, edit tx: Tx, id: Str) {
  (group, lunch) = access.unattended(db, id, tx.now) else panic("an alarm goes with its group")
  var alarm = db.alarms.get(id) else panic("a row that's due is there")
  day = group.day_at(tx.now)
  members = db.roles.all().under(id).keys().map(key => key.1)
  readers = members.filter(person => not lunch.has_answered(person) and db.wants_mail(id, person))
  if not readers.is_empty()
      and group.times_on(day) is some(times)
      and alarm.take_reminder(day, times, tx.now) {
    outbox.add(edit tx, id, day, :reminder, readers)
  }

  alarm.set(next_time(group, tx.now))
  db.alarms.put(id, alarm)
  ask_if_due(db, edit tx, id, group, lunch)
}

fn answer_by(group: Group, now: Moment) -> Moment? { group.times_on(group.day_at(now))?.answer_by }

fn next_time(group: Group, now: Moment) -> Moment? {
  (try group.schedule).next_after(group.clocks(), now)
}
