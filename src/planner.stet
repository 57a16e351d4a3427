// Finds the best plan for some answers, by comparing every place and every pair of places.
part planner_promises
part planner_tables

import time
import ./seating {
  Answer, has_two_tables_at_most, is_for, keeps_promises, only_uses, party_size, places_in, Seat,
  seated_count,
}

// The day on which the group last ate at each place.
pub type LastVisits = Map<Text, time.Date>

// If no two people share a place, the plan leaves everyone out.
pub fn suggest(answers: [Answer], visits: LastVisits) -> List<Seat> {
  claim is_for(result, answers) and keeps_promises(result) and has_two_tables_at_most(result)
  claim beats_any_table(seated_count(result), answers)
  claim every first: Text {
    every second: Text { beats_pair(seated_count(result), answers, first, second) }
  }

  together = best_table(answers, visits)
  if seated_count(together) == answers.size { return together }
  apart = best_pair(answers, visits)
  if seated_count(apart) > seated_count(together) { apart } else { together }
}

// How many people `suggest` would seat. Each open screen keeps asking, so this builds no plans.
pub fn most_seated(answers: [Answer]) -> Int {
  claim beats_any_plan(result, answers)
  claim every other: Int {
    if beats_any_plan(other, answers) { result <= other }
  }

  places = ticked_places(answers)
  var most = 0
  for place in places {
    seated = takers(answers, place)
    if seated > most and seated >= 2 { most = seated }
  }

  pairs = pairs_of(places)
  for at, (first, second) in pairs {
    invariant beats_any_table(most, answers)
    invariant every tried in pairs[..at] { beats_pair(most, answers, tried.0, tried.1) }
    invariant most >= 0 and every other: Int {
      if beats_any_plan(other, answers) { most <= other }
    }

    seated = takers_of_either(answers, first, second)
    if seated > most and can_split(answers, first, second) { most = seated }
  }

  most
}

fn best_table(answers: [Answer], visits: LastVisits) -> List<Seat> {
  claim is_workable(result, answers) and any place: Text { only_uses(result, place, place) }
  claim beats_any_table(seated_count(result), answers)

  places = ticked_places(answers)
  var best = nobody_seated(answers)
  for place in places {
    invariant is_workable(best, answers) and any only: Text { only_uses(best, only, only) }

    if takers(answers, place) >= 2 { best = better(best, one_table(answers, place), visits) }
  }

  best
}

fn best_pair(answers: [Answer], visits: LastVisits) -> List<Seat> {
  claim is_workable(result, answers)
  claim every first: Text {
    every second: Text { beats_pair(seated_count(result), answers, first, second) }
  }

  pairs = pairs_of(ticked_places(answers))
  var best = nobody_seated(answers)
  for at, (first, second) in pairs {
    invariant is_workable(best, answers)
    invariant every tried in pairs[..at] {
      beats_pair(seated_count(best), answers, tried.0, tried.1)
    }

    if can_split(answers, first, second) {
      best = better(best, two_tables(answers, first, second), visits)
    }
  }

  best
}

fn pairs_of(places: [Text]) -> List<(Text, Text)> {
  claim every later in 0..places.size {
    every earlier in 0..later { result.has((places[earlier], places[later])) }
  }

  var pairs = List<(Text, Text)>()
  for at, second in places {
    for first in places[..at] { pairs.push((first, second)) }
  }

  pairs
}

fn nobody_seated(answers: [Answer]) -> List<Seat> {
  claim is_for(result, answers) and only_uses(result, "", "") and is_workable(result, answers)

  answers.map(answer => Seat { answer, place: none })
}

fn ticked_places(answers: [Answer]) -> List<Text> {
  claim every place: Text {
    if takers(answers, place) > 0 { result.has(place) }
  }

  ticks = answers.flat_map(answer => answer.ticks)
  var places = List<Text>()
  for at, place in ticks {
    invariant every earlier in ticks[..at] { places.has(earlier) }

    if not places.has(place) { places.push(place) }
  }

  places
}

fn takers(answers: [Answer], place: Str) -> Int { answers.count(answer => answer.accepts(place)) }

fn takers_of_either(answers: [Answer], first: Str, second: Str) -> Int {
  answers.count(answer => answer.accepts(first) or answer.accepts(second))
}

// ## Comparing plans

// Returns `best` if they tie.
fn better(take best: List<Seat>, take other: List<Seat>, visits: LastVisits) -> List<Seat> {
  claim identical(result, best) or identical(result, other)
  claim seated_count(result) == max(seated_count(best), seated_count(other))

  gain = seated_count(other) - seated_count(best)
  if gain > 0 or (gain == 0 and appeal(other, visits) > appeal(best, visits)) {
    other
  } else {
    best
  }
}

// Orders plans that seat equally many: more favorites, and then older visits. Of two places, the
// one that was visited later is compared first.
fn appeal(plan: [Seat], visits: LastVisits) -> (Int, List<Int>) {
  favorites = plan.count(seat => seat.place == seat.answer.favorite)
  ages = places_in(plan).map(place => -Int(visits.get(place)?.day_number() else 0))
  (favorites, ages.sorted())
}
