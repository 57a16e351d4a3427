// The two ends of every change to a lunch: getting one that may be changed, and saving it.
import calls
import time
import server/backend { Tx }
import server/private_rows { Private }
import ./access { Viewer }
import ./lunch { Lunch }
import ./outbox { Errand }
import ./requests
import ./state { State }

// The person is in the group, it's that day there, and its lunch isn't final.
pub spec fn may_change(db: State, person: Str, now: Moment, group: Str, day: time.Date) -> Bool {
  saved = access.saved_group(db, group) else return false
  db.roles.row((group, person)) is not none
    and saved.day_at(now) == day
    and not access.saved_lunch(db, group, day).is_final(now)
}

// A screen that was left open overnight mustn't change yesterday's lunch, or today's by mistake.
pub fn to_change(db: State, me: Viewer, now: Moment, day: time.Date) -> Lunch {
  if day != access.today(db, me, now) {
    fail calls.invalid("That lunch isn't today's, so it can't be changed.")
  }

  todays = access.lunch_on(db, me, day)
  if todays.why_final(now) is some(why) { fail calls.invalid("{why}, so today's lunch is final.") }
  todays
}

// If this confirms a plan, undoes one or leaves one for the host, the mail about it is saved in the
// same change.
pub fn save(edit db: State, edit tx: Tx, me: Viewer, day: time.Date, take changed: Lunch) {
  claim identical(access.saved_lunch(db, me.group, day), changed)
  claim db.lunches.differs_only_at(old db.lunches, (me.group, day))

  if outbox.news_of_change(access.lunch_on(db, me, day), changed, me.person)
      is some((topic, people)) {
    for to in people {
      outbox.add(edit tx, Errand { group: me.group, day, mail: :notice(to, topic) })
    }
  }

  db.lunches.put((me.group, day), Private(me.group, changed))
  requests.queue_if_due(db, edit tx, access.group_today(db, me, tx.now))
}
