// What the day's host does, and how the job changes hands.
import calls
import time
import server/backend { Now, Tx, User }
import ./access
import ./history
import ./local_time { Minute }
import ./lunch { foretells }
import ./seating
import ./state { Note, State }
import ./todays_lunch

// `revision` is that of the plan that the host was shown.
export mutation confirm(
  user: User,
  now: Now,
  edit db: State,
  edit tx: Tx,
  group: Text,
  day: time.Date,
  revision: Int,
  note: Note,
  leave_at: Minute?,
) {
  spec shown = access.saved_lunch(old db, group, day)
  spec leaves_at = leaving_moment(old db, group, day, leave_at, now)
  claim succeeds
    == (todays_lunch.may_change(old db, user.id, now, group, day)
      and (leave_at is none or leaves_at is not none)
      and shown.host == user.id
      and shown.revision == revision
      and not shown.is_confirmed()
      and any seat in shown.plan { seat.place is not none })
  claim if succeeds {
    saved = access.saved_lunch(db, group, day)
    saved.stage == :confirmed(note)
      and saved.leaves_at == leaves_at
      and saved.plan == shown.plan
      and not saved.is_final(now)
  }

  // Every confirmed lunch becomes final, so one that's been eaten can't be undone.
  claim if succeeds {
    every later: Moment {
      access.saved_lunch(db, group, day).is_final(later)
        == if leaves_at is some(at) { later >= at } else { later - now >= 4h }
    }
  }

  me = access.viewer(db, user, group)
  var lunch = todays_lunch.to_change(db, me, now, day)
  clocks = access.group(db, me).clocks()
  moment = if leave_at is some(at) { local_time.still_ahead(clocks, day, at, now) } else { none }
  lunch.confirm(user.id, revision, note, now, leaves_at: moment)
  if leave_at is not none and moment is none {
    fail calls.invalid("Enter a time that's later today, or leave it blank.", field: "leave_at")
  }

  todays_lunch.save(edit db, edit tx, me, day, lunch)
}

pub spec fn leaving_moment(
  db: State,
  group: Str,
  day: time.Date,
  at: Minute?,
  now: Moment,
) -> Moment? {
  local_time.still_ahead((try access.saved_group(db, group)).clocks(), day, try at, now)
}

// `revision` is that of the confirmed plan that the host was shown.
export mutation reopen(
  user: User,
  now: Now,
  edit db: State,
  edit tx: Tx,
  group: Text,
  day: time.Date,
  revision: Int,
) {
  spec before = access.saved_lunch(old db, group, day)
  claim succeeds
    == (todays_lunch.may_change(old db, user.id, now, group, day)
      and before.host == user.id
      and (before.revision == revision or not before.is_confirmed()))
  claim if succeeds {
    after = access.saved_lunch(db, group, day)
    not after.is_confirmed() and foretells(before.shortfall(), before, after)
  }

  // A plan that the host hasn't seen is never touched, and nor is its note.
  claim if before.revision != revision { identical(access.saved_lunch(db, group, day), before) }

  me = access.viewer(db, user, group)
  var lunch = todays_lunch.to_change(db, me, now, day)
  lunch.reopen(user.id, revision, history.last_visits(db, me, day))
  todays_lunch.save(edit db, edit tx, me, day, lunch)
}

// To take over, someone names themselves.
export mutation hand_over(
  user: User,
  now: Now,
  edit db: State,
  edit tx: Tx,
  group: Text,
  day: time.Date,
  new_host: Text,
) {
  spec before = access.saved_lunch(old db, group, day)
  spec is_in_charge = before.host == user.id or (old db).roles.row((group, user.id)) == :organizer
  claim succeeds
    == (todays_lunch.may_change(old db, user.id, now, group, day)
      and (is_in_charge or (new_host == user.id and not before.is_confirmed()))
      and seating.is_going(before.plan, new_host))
  claim if succeeds {
    after = access.saved_lunch(db, group, day)
    after.host == new_host
      and after.plan == before.plan
      and after.staying_in == before.staying_in
      and after.stage == before.stage
  }

  me = access.viewer(db, user, group)
  var lunch = todays_lunch.to_change(db, me, now, day)
  if not me.may_change_host(lunch) {
    if new_host != user.id {
      fail calls.forbidden("Only today's host or an organizer can make someone else the host.")
    }

    if not me.may_take_over(lunch) {
      fail calls.forbidden("You can only take over if you're going and the plan isn't confirmed.")
    }
  }

  lunch.hand_over(new_host)
  todays_lunch.save(edit db, edit tx, me, day, lunch)
}
