// Where a request's link leads. The link names the day and the revision of the plan in its mail,
// and gives no rights.
import calls
import time
import server/backend { Now, Tx, User }
import ./access
import ./hosting
import ./local_time { Minute }
import ./people
import ./places
import ./state { State }
import ./todays_lunch

pub type Offer = button(leave_at: Minute) | refusal(why: Text)

const too_late = "The leaving time has passed, but you can still confirm the plan on Today."

export query offer(
  user: User,
  now: Now,
  db: State,
  group: Text,
  day: time.Date,
  revision: Int,
) -> Offer {
  claim (succeeds and result is :button(_)) == has_button(db, user.id, now, group, day, revision)
  claim if succeeds and result is :button(leave_at) {
    access.saved_group(db, group)?.schedule?.leave_at == leave_at
  }

  me = access.viewer(db, user, group)
  settings = access.group(db, me)
  if day != settings.day_at(now) { return :refusal("This link was for another day.") }

  lunch = access.lunch_on(db, me, day)
  if lunch.is_confirmed() { return :refusal("The plan is already confirmed.") }
  if lunch.host is some(host) and host != user.id {
    name = people.shown(db, me, host).name
    return :refusal("{name} is the host, so only they can confirm the plan.")
  }

  todays = settings.schedule_on(day)
    else return :refusal("Today is no longer scheduled, but you can confirm the plan on Today.")

  clocks = settings.clocks()
  if todays.times_on(clocks, day).leave_at <= now { return :refusal(too_late) }
  if local_time.still_ahead(clocks, day, todays.leave_at, now) is none {
    return :refusal("The clocks skip the leaving time, so choose another on Today.")
  }

  // The host has only read the mail, so they mustn't confirm any other plan from here.
  if revision != lunch.revision or not lunch.awaits_host() {
    return :refusal(
      "The answers have changed or been reopened since the mail, so review the plan on Today."
    )
  }

  removed = places.removed_tables(db, me, lunch).map(place => place.name)
  if not removed.is_empty() {
    verb = if removed.size == 1 { "has" } else { "have" }
    return :refusal(
      "{removed.join(" and ")} {verb} been removed from the list, so review the plan on Today."
    )
  }

  :button(todays.leave_at)
}

// `leave_at` is the time that the page showed, which may no longer be the schedule's.
export mutation confirm(
  user: User,
  now: Now,
  edit db: State,
  edit tx: Tx,
  group: Text,
  day: time.Date,
  revision: Int,
  leave_at: Minute,
) {
  spec mailed = access.saved_lunch(old db, group, day)
  spec leaves_at = hosting.leaving_moment(old db, group, day, leave_at, now)
  claim succeeds
    == (has_button(old db, user.id, now, group, day, revision) and leaves_at is not none)
  claim if succeeds {
    saved = access.saved_lunch(db, group, day)
    saved.stage == :confirmed("") and saved.leaves_at == leaves_at and saved.plan == mailed.plan
  }

  // Its host hasn't seen Today, so it mustn't send anyone to a place that's been removed.
  claim if succeeds {
    places.avoids_removed(old db, group, access.saved_lunch(db, group, day).plan)
  }

  // A link that's forwarded, old or used twice does no harm.
  claim if mailed.host != user.id or mailed.revision != revision or mailed.is_confirmed() {
    identical(access.saved_lunch(db, group, day), mailed)
  }

  if offer(user, now, db, group, day, revision) is :refusal(why) { fail calls.invalid(why) }
  clocks = access.group(db, access.viewer(db, user, group)).clocks()
  if local_time.still_ahead(clocks, day, leave_at, now) is none { fail calls.invalid(too_late) }
  hosting.confirm(user, now, edit db, edit tx, group, day, revision, "", leave_at)
}

spec fn has_button(
  db: State,
  person: Str,
  now: Moment,
  group: Str,
  day: time.Date,
  revision: Int,
) -> Bool {
  settings = access.saved_group(db, group) else return false
  weekly = settings.schedule else return false
  lunch = access.saved_lunch(db, group, day)
  todays_lunch.may_change(db, person, now, group, day)
    and lunch.host == person
    and lunch.revision == revision
    and not lunch.is_confirmed()
    and weekly.covers(day)
    and now < local_time.first_reached(settings.clocks(), day, weekly.leave_at)
    and local_time.still_ahead(settings.clocks(), day, weekly.leave_at, now) is not none
    and places.avoids_removed(db, group, lunch.plan)
    and any seat in lunch.plan { seat.place is not none }
}
