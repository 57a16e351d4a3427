// Finds the best plan for some answers, by comparing every place and every pair of places.
import time
import ./seating { Answer, places_in, Seat, seated_count }

// The day on which the group last ate at each place.
pub type LastVisits = Map<Text, time.Date>

// If no two people share a place, the plan leaves everyone out.
pub fn suggest(answers: [Answer], visits: LastVisits) -> List<Seat> {
  places = ticked_places(answers)
  var best = answers.map(answer => Seat { answer, place: none })
  for place in places {
    if takers(answers, place) >= 2 { best = better(best, one_table(answers, place), visits) }
  }

  if seated_count(best) == answers.size { return best }

  for at, first in places {
    for second in places[at + 1..] {
      if can_split(answers, first, second) {
        best = better(best, two_tables(answers, first, second), visits)
      }
    }
  }

  best
}

fn ticked_places(answers: [Answer]) -> List<Text> {
  var places = List<Text>()
  for place in answers.flat_map(answer => answer.ticks) {
    if not places.has(place) { places.push(place) }
  }

  places
}

fn takers(answers: [Answer], place: Str) -> Int { answers.count(answer => answer.accepts(place)) }

fn takers_of_either(answers: [Answer], first: Str, second: Str) -> Int {
  answers.count(answer => answer.accepts(first) or answer.accepts(second))
}

// ## Comparing plans

// Returns `best` if they tie.
fn better(take best: List<Seat>, take other: List<Seat>, visits: LastVisits) -> List<Seat> {
  gain = seated_count(other) - seated_count(best)
  if gain > 0 or (gain == 0 and appeal(other, visits) > appeal(best, visits)) {
    other
  } else {
    best
  }
}

// Orders plans that seat equally many: fewer tables, then more favorites, then older visits.
fn appeal(plan: [Seat], visits: LastVisits) -> (Int, Int, Int) {
  places = places_in(plan)
  favorites = plan.count(seat => seat.place == seat.answer.favorite)
  latest_visit = places.map(place => Int(visits.get(place)?.day_number() else 0)).max() else 0
  (-places.size, favorites, -latest_visit)
}

// ## Laying the tables

fn one_table(answers: [Answer], place: Str) -> List<Seat> {
  answers.map(answer => Seat { answer, place: if answer.accepts(place) { place } else { none } })
}

// Whether each of the two places can have a party of at least two.
fn can_split(answers: [Answer], first: Str, second: Str) -> Bool {
  first != second
    and takers(answers, first) >= 2
    and takers(answers, second) >= 2
    and takers_of_either(answers, first, second) >= 4
}

// Seats everyone who ticked either place.
fn two_tables(answers: [Answer], first: Str, second: Str) -> List<Seat> {
  require can_split(answers, first, second)

  // How many more of those who ticked a place can go to the other one, and still leave it two.
  var first_can_spare = takers(answers, first) - 2, second_can_spare = takers(answers, second) - 2
  wants_first = wishes(answers, first, second)
  var plan = List<Seat>()
  for at, answer in answers {
    var place: Text? = none
    if answer.accepts(first) and answer.accepts(second) {
      if first_can_spare == 0 or (second_can_spare > 0 and wants_first[at]) {
        place = first
        second_can_spare -= 1
      } else {
        place = second
        first_can_spare -= 1
      }
    } else if answer.accepts(first) {
      place = first
    } else if answer.accepts(second) {
      place = second
    }

    plan.push(Seat { answer, place })
  }

  plan
}

type Leaning = first | second | either | neither

fn leaning(answer: Answer, first: Str, second: Str) -> Leaning {
  match (answer.accepts(first), answer.accepts(second)) {
    (true, true) if answer.favorite == first => :first
    (true, true) if answer.favorite == second => :second
    (true, true) => :either
    (true, false) => :first
    (false, true) => :second
    (false, false) => :neither
  }
}

// Says for each answer whether the first place is the better one for it. Those who don't mind even
// out the parties.
fn wishes(answers: [Answer], first: Str, second: Str) -> List<Bool> {
  leanings = answers.map(answer => leaning(answer, first, second))
  var first_lead = leanings.count(it => it is :first) - leanings.count(it => it is :second)
  var wants_first = List<Bool>()
  for lean in leanings {
    wants_first.push(lean is :first or (lean is :either and first_lead <= 0))
    if lean is :either {
      first_lead += if first_lead <= 0 { 1 } else { -1 }
    }
  }

  wants_first
}
