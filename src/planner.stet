// Finds the best plan for some answers, by comparing every place and every pair of places.
part planner_promises

import time
import ./seating {
  Answer, has_two_tables_at_most, is_for, keeps_promises, only_uses, party_size, places_in, Seat,
  seated_count,
}

// The day on which the group last ate at each place.
pub type LastVisits = Map<Text, time.Date>

// If no two people share a place, the plan leaves everyone out.
pub fn suggest(answers: [Answer], visits: LastVisits) -> List<Seat> {
  claim is_for(result, answers) and keeps_promises(result) and has_two_tables_at_most(result)
  claim beats_any_table(seated_count(result), answers)
  claim every first: Text {
    every second: Text { beats_pair(seated_count(result), answers, first, second) }
  }

  together = best_table(answers, visits)
  if seated_count(together) == answers.size { return together }
  apart = best_pair(answers, visits)
  if seated_count(apart) > seated_count(together) { apart } else { together }
}

fn best_table(answers: [Answer], visits: LastVisits) -> List<Seat> {
  claim is_workable(result, answers) and any place: Text { only_uses(result, place, place) }
  claim beats_any_table(seated_count(result), answers)

  places = ticked_places(answers)
  var best = nobody_seated(answers)
  for at, place in places {
    invariant is_workable(best, answers) and any only: Text { only_uses(best, only, only) }
    invariant every tried in places[..at] { beats_table(seated_count(best), answers, tried) }

    if takers(answers, place) >= 2 { best = better(best, one_table(answers, place), visits) }
  }

  best
}

fn best_pair(answers: [Answer], visits: LastVisits) -> List<Seat> {
  claim is_workable(result, answers)
  claim every first: Text {
    every second: Text { beats_pair(seated_count(result), answers, first, second) }
  }

  pairs = pairs_of(ticked_places(answers))
  var best = nobody_seated(answers)
  for at, (first, second) in pairs {
    invariant is_workable(best, answers)
    invariant every tried in pairs[..at] {
      beats_pair(seated_count(best), answers, tried.0, tried.1)
    }

    if can_split(answers, first, second) {
      best = better(best, two_tables(answers, first, second), visits)
    }
  }

  best
}

fn pairs_of(places: [Text]) -> List<(Text, Text)> {
  claim every later in 0..places.size {
    every earlier in 0..later { result.has((places[earlier], places[later])) }
  }

  var pairs = List<(Text, Text)>()
  for at, second in places {
    for first in places[..at] { pairs.push((first, second)) }
  }

  pairs
}

fn nobody_seated(answers: [Answer]) -> List<Seat> {
  claim is_for(result, answers) and only_uses(result, "", "") and is_workable(result, answers)

  answers.map(answer => Seat { answer, place: none })
}

fn ticked_places(answers: [Answer]) -> List<Text> {
  claim every place: Text {
    if takers(answers, place) > 0 { result.has(place) }
  }

  ticks = answers.flat_map(answer => answer.ticks)
  var places = List<Text>()
  for at, place in ticks {
    invariant every earlier in ticks[..at] { places.has(earlier) }

    if not places.has(place) { places.push(place) }
  }

  places
}

fn takers(answers: [Answer], place: Str) -> Int { answers.count(answer => answer.accepts(place)) }

fn takers_of_either(answers: [Answer], first: Str, second: Str) -> Int {
  answers.count(answer => answer.accepts(first) or answer.accepts(second))
}

// ## Comparing plans

// Returns `best` if they tie.
fn better(take best: List<Seat>, take other: List<Seat>, visits: LastVisits) -> List<Seat> {
  claim identical(result, best) or identical(result, other)
  claim seated_count(result) == max(seated_count(best), seated_count(other))

  gain = seated_count(other) - seated_count(best)
  if gain > 0 or (gain == 0 and appeal(other, visits) > appeal(best, visits)) {
    other
  } else {
    best
  }
}

// Orders plans that seat equally many: more favorites, and then older visits.
fn appeal(plan: [Seat], visits: LastVisits) -> (Int, Int) {
  places = places_in(plan)
  favorites = plan.count(seat => seat.place == seat.answer.favorite)
  latest_visit = places.map(place => Int(visits.get(place)?.day_number() else 0)).max() else 0
  (favorites, -latest_visit)
}

// ## Laying the tables

fn one_table(answers: [Answer], place: Str) -> List<Seat> {
  proved require takers(answers, place) >= 2
  claim is_workable(result, answers) and only_uses(result, place, place)
  claim seated_count(result) == takers(answers, place)

  plan =
    answers.map(answer => Seat { answer, place: if answer.accepts(place) { place } else { none } })
  prove only_uses(plan, place, place)
  plan
}

// Whether each of the two places can have a party of at least two.
fn can_split(answers: [Answer], first: Str, second: Str) -> Bool {
  first != second
    and takers(answers, first) >= 2
    and takers(answers, second) >= 2
    and takers_of_either(answers, first, second) >= 4
}

// Seats everyone who ticked either place.
fn two_tables(answers: [Answer], first: Str, second: Str) -> List<Seat> {
  proved require can_split(answers, first, second)
  claim is_workable(result, answers)
  claim seated_count(result) == takers_of_either(answers, first, second)

  // How many more of those who ticked a place can go to the other one, and still leave it two.
  var first_can_spare = takers(answers, first) - 2, second_can_spare = takers(answers, second) - 2
  wants_first = wishes(answers, first, second)
  var plan = List<Seat>()
  for at, answer in answers {
    invariant is_for(plan, answers[..at]) and only_uses(plan, first, second)
    invariant every seat in plan {
      if seat.place is some(sent) { seat.answer.accepts(sent) }
    }

    invariant seated_count(plan) == takers_of_either(answers[..at], first, second)
    invariant seated_count(plan) == party_size(plan, first) + party_size(plan, second)
    invariant 0 <= first_can_spare == party_size(plan, first) + takers(answers[at..], first) - 2
    invariant 0 <= second_can_spare == party_size(plan, second) + takers(answers[at..], second) - 2

    spec rest = answers[at + 1..]
    prove takers_of_either(rest, first, second) <= takers(rest, first) + takers(rest, second)

    var place: Text? = none
    if answer.accepts(first) and answer.accepts(second) {
      if first_can_spare == 0 or (second_can_spare > 0 and wants_first[at]) {
        place = first
        second_can_spare -= 1
      } else {
        place = second
        first_can_spare -= 1
      }
    } else if answer.accepts(first) {
      place = first
    } else if answer.accepts(second) {
      place = second
    }

    plan.push(Seat { answer, place })
  }

  plan
}

type Leaning = first | second | either | neither

fn leaning(answer: Answer, first: Str, second: Str) -> Leaning {
  match (answer.accepts(first), answer.accepts(second)) {
    (true, true) if answer.favorite == first => :first
    (true, true) if answer.favorite == second => :second
    (true, true) => :either
    (true, false) => :first
    (false, true) => :second
    (false, false) => :neither
  }
}

// Says for each answer whether the first place is the better one for it. Those who don't mind even
// out the parties.
fn wishes(answers: [Answer], first: Str, second: Str) -> List<Bool> {
  leanings = answers.map(answer => leaning(answer, first, second))
  var first_lead = leanings.count(it => it is :first) - leanings.count(it => it is :second)
  var wants_first = List<Bool>()
  for lean in leanings {
    wants_first.push(lean is :first or (lean is :either and first_lead <= 0))
    if lean is :either {
      first_lead += if first_lead <= 0 { 1 } else { -1 }
    }
  }

  wants_first
}
