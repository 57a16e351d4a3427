// What a member can say about today's lunch. Each mutation names the day that was on their screen.
import calls
import json { Json }
import time
import server/backend { Now, Tx, User }
import ./access
import ./history
import ./lunch { adds_tick, disturbs_nobody_else }
import ./places { Choice }
import ./seating { Answer }
import ./state { State }
import ./todays_lunch

// The places that someone would accept, and the id of the one they'd like best.
pub data Picks { ticks: List<Choice> = [], favorite: Text? = none }

pub Picks is Json

export mutation go_out(
  user: User,
  now: Now,
  edit db: State,
  edit tx: Tx,
  group: Text,
  day: time.Date,
  picks: Picks,
) {
  spec before = access.saved_lunch(old db, group, day)
  claim if succeeds { todays_lunch.may_change(old db, user.id, now, group, day) }
  claim if succeeds {
    after = access.saved_lunch(db, group, day)
    disturbs_nobody_else(before, after, user.id)
      and any seat in after.plan { says(seat.answer, user.id, picks) }
  }

  claim if succeeds {
    every tick in picks.ticks { places.has_place(db, group, tick.id, tick.name) }
  }

  me = access.viewer(db, user, group)
  var lunch = todays_lunch.to_change(db, me, now, day)
  offered = places.on_offer(db, me, lunch).map(place => place.id)
  answer = checked_answer(user.id, picks, offered)
  for tick in picks.ticks { places.check_not_renamed(db, me, tick) }
  lunch.answer(answer, history.last_visits(db, me, day))
  todays_lunch.save(edit db, edit tx, me, day, lunch)
}

export mutation stay_in(
  user: User,
  now: Now,
  edit db: State,
  edit tx: Tx,
  group: Text,
  day: time.Date,
) {
  spec before = access.saved_lunch(old db, group, day)
  claim succeeds == todays_lunch.may_change(old db, user.id, now, group, day)
  claim if succeeds {
    after = access.saved_lunch(db, group, day)
    after.staying_in.has(user.id) and disturbs_nobody_else(before, after, user.id)
  }

  me = access.viewer(db, user, group)
  var lunch = todays_lunch.to_change(db, me, now, day)
  lunch.stay_in(user.id, history.last_visits(db, me, day))
  todays_lunch.save(edit db, edit tx, me, day, lunch)
}

// For someone who has no seat in a confirmed plan.
export mutation join_table(
  user: User,
  now: Now,
  edit db: State,
  edit tx: Tx,
  group: Text,
  day: time.Date,
  place: Choice,
) {
  spec before = access.saved_lunch(old db, group, day)
  claim if succeeds { todays_lunch.may_change(old db, user.id, now, group, day) }
  claim if succeeds {
    after = access.saved_lunch(db, group, day)
    adds_tick(before, after, user.id, place.id)
      and disturbs_nobody_else(before, after, user.id)
      and (after.seats(user.id, place.id) or not after.is_confirmed())
  }

  claim if succeeds { places.has_place(db, group, place.id, place.name) }

  me = access.viewer(db, user, group)
  var lunch = todays_lunch.to_change(db, me, now, day)
  places.check_not_renamed(db, me, place)
  lunch.join_table(user.id, place.id, history.last_visits(db, me, day))
  todays_lunch.save(edit db, edit tx, me, day, lunch)
}

spec fn says(answer: Answer, person: Str, picks: Picks) -> Bool {
  answer.person == person and answer.favorite == picks.favorite and every place: Text {
    answer.ticks.has(place) == picks.ticks.any(tick => tick.id == place)
  }
}

// The ticks are put in order, so that the same picks always make the same answer.
fn checked_answer(person: Str, picks: Picks, offered: [Text]) -> Answer {
  claim if succeeds { says(result, person, picks) }

  if picks.ticks.is_empty() { fail calls.invalid("Tick at least one place.") }
  if not picks.ticks.all(tick => offered.has(tick.id)) {
    fail calls.invalid("A place that you ticked has been removed. Check your ticks, and try again.")
  }

  ticks = offered.filter(place => picks.ticks.any(tick => tick.id == place)).sorted()
  if picks.favorite is some(favorite) and ticks.has(favorite) {
    return Answer { person, ticks, favorite }
  }

  fail calls.invalid("Star one of the places that you ticked as your favorite.")
}
