// Sends the schedule's mail to the outbox when its time comes.
import server/jobs
import server/saved_state { Tx }
import ./access
import ./alarm { Alarm }
import ./lunch { Lunch }
import ./outbox { Topic }
import ./state { database, Group, State }

// Runs until the server stops.
pub fn ring_all() {
  jobs.when_due(database, db => db.alarms.times(it => it.due), ring)
}

// Call this when a group's schedule or zone changes.
pub fn set_alarm(edit db: State, id: Str, group: Group, now: Moment) {
  claim identical(db, State { ..old db, alarms: db.alarms })

  var alarm = db.alarms.get(id) else Alarm()
  alarm.set(
    if group.schedule is some(weekly) { weekly.next_after(group.clocks(), now) } else { none }
  )
  db.alarms.put(id, alarm)
}

fn ring(edit db: State, edit tx: Tx, id: Str) {
  (group, lunch) = access.unattended(db, id, tx.now) else panic("an alarm goes with its group")
  var alarm = db.alarms.get(id) else panic("a row that's due is there")
  day = group.day_at(tx.now)
  if group.times_on(day) is some(times)
      and alarm.take_due(day, times, tx.now, it => not readers(db, id, lunch, it).is_empty())
        is some(topic) {
    outbox.add(edit tx, id, day, topic, readers(db, id, lunch, topic))
    db.alarms.put(id, alarm)
  }

  set_alarm(edit db, id, group, tx.now)
}

fn readers(db: State, group: Str, lunch: Lunch, topic: Topic) -> List<Text> {
  members = db.roles.all().under(group).keys().map(key => key.1)
  members.filter(person => {
    is_concerned = if topic is :reminder {
      not lunch.has_answered(person)
    } else {
      lunch.host == person and lunch.awaits_host()
    }

    is_concerned and db.wants_mail(group, person)
  })
}
