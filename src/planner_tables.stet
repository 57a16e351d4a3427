// Says who sits where, once the place or the pair of places is given.
part of planner

fn one_table(answers: [Answer], place: Str) -> List<Seat> {
  proved require takers(answers, place) >= 2
  claim is_workable(result, answers) and only_uses(result, place, place)
  claim seated_count(result) == takers(answers, place)

  plan =
    answers.map(answer => Seat { answer, place: if answer.accepts(place) { place } else { none } })
  prove only_uses(plan, place, place)
  plan
}

// Whether each of the two places can have a party of at least two.
fn can_split(answers: [Answer], first: Str, second: Str) -> Bool {
  first != second
    and takers(answers, first) >= 2
    and takers(answers, second) >= 2
    and takers_of_either(answers, first, second) >= 4
}

// Seats everyone who ticked either place.
fn two_tables(answers: [Answer], first: Str, second: Str) -> List<Seat> {
  proved require can_split(answers, first, second)
  claim is_workable(result, answers)
  claim seated_count(result) == takers_of_either(answers, first, second)

  // How many more of those who ticked a place can go to the other one, and still leave it two.
  var first_can_spare = takers(answers, first) - 2, second_can_spare = takers(answers, second) - 2
  wants_first = wishes(answers, first, second)
  var plan = List<Seat>()
  for at, answer in answers {
    invariant is_for(plan, answers[..at]) and only_uses(plan, first, second)
    invariant every seat in plan {
      if seat.place is some(sent) { seat.answer.accepts(sent) }
    }

    invariant seated_count(plan) == takers_of_either(answers[..at], first, second)
    invariant seated_count(plan) == party_size(plan, first) + party_size(plan, second)
    invariant 0 <= first_can_spare == party_size(plan, first) + takers(answers[at..], first) - 2
    invariant 0 <= second_can_spare == party_size(plan, second) + takers(answers[at..], second) - 2

    spec rest = answers[at + 1..]
    prove takers_of_either(rest, first, second) <= takers(rest, first) + takers(rest, second)

    var place: Text? = none
    if answer.accepts(first) and answer.accepts(second) {
      if first_can_spare == 0 or (second_can_spare > 0 and wants_first[at]) {
        place = first
        second_can_spare -= 1
      } else {
        place = second
        first_can_spare -= 1
      }
    } else if answer.accepts(first) {
      place = first
    } else if answer.accepts(second) {
      place = second
    }

    plan.push(Seat { answer, place })
  }

  plan
}

type Leaning = first | second | either | neither

fn leaning(answer: Answer, first: Str, second: Str) -> Leaning {
  match (answer.accepts(first), answer.accepts(second)) {
    (true, true) if answer.favorite == first => :first
    (true, true) if answer.favorite == second => :second
    (true, true) => :either
    (true, false) => :first
    (false, true) => :second
    (false, false) => :neither
  }
}

// Says for each answer whether the first place is the better one for it. Those who don't mind even
// out the parties.
fn wishes(answers: [Answer], first: Str, second: Str) -> List<Bool> {
  leanings = answers.map(answer => leaning(answer, first, second))
  var first_lead = leanings.count(it => it is :first) - leanings.count(it => it is :second)
  var wants_first = List<Bool>()
  for lean in leanings {
    wants_first.push(lean is :first or (lean is :either and first_lead <= 0))
    if lean is :either {
      first_lead += if first_lead <= 0 { 1 } else { -1 }
    }
  }

  wants_first
}
