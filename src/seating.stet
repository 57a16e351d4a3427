// What people answer, where a plan seats them, and what makes a plan fair. People and places go by
// their ids.

pub data Answer { person: Text, ticks: List<Text>, favorite: Text } where ticks.has(favorite)

pub fn Answer.accepts(self, place: Str) -> Bool {
  claim result == any tick in @ticks { tick == place }

  @ticks.has(place)
}

pub fn Answer.with_tick(self, place: Str) -> Answer {
  claim result.person == @person and result.favorite == @favorite
  claim every tick: Text {
    result.ticks.has(tick) == (tick == place or @ticks.has(tick))
  }

  if @accepts(place) { return self }

  // allow(slow-guard): A group has at most 20 places.
  Answer { ..self, ticks: (@ticks + [Text(place)]).sorted() }
}

// A plan is a list of these, with one for everyone who's going. Someone who's left out has no
// place.
pub data Seat { answer: Answer, place: Text? }

pub fn answers_in(plan: [Seat]) -> List<Answer> { plan.map(seat => seat.answer) }

pub fn is_going(plan: [Seat], person: Str) -> Bool {
  claim result == any seat in plan { seat.answer.person == person }

  plan.any(seat => seat.answer.person == person)
}

pub fn party_size(plan: [Seat], place: Str) -> Int { plan.count(seat => seat.place == place) }

pub fn seated_count(plan: [Seat]) -> Int { plan.count(seat => seat.place is not none) }

// The places that a plan sends anyone to.
pub fn places_in(plan: [Seat]) -> List<Text> {
  claim every place: Text {
    result.has(place) == any seat in plan { seat.place == place }
  }

  var places = List<Text>()
  for seat in plan {
    if seat.place is some(place) and not places.has(place) { places.push(place) }
  }

  places
}

// Who is sent to this place, in the order that they answered. For none, it's those who are left
// out.
pub fn sent_to(plan: [Seat], place: Str?) -> List<Text> {
  claim every person: Text {
    result.has(person) == any seat in plan { seat.answer.person == person and seat.place == place }
  }

  plan.filter(seat => seat.place == place).map(seat => seat.answer.person)
}

// The people at one table.
pub data Party { place: Text, people: List<Text> }

pub fn parties(plan: [Seat]) -> List<Party> {
  places_in(plan).map(place => Party { place, people: sent_to(plan, place) })
}

// The brief's promises, in its own terms. `is_fair` is the version that runs.
pub spec fn keeps_promises(plan: [Seat]) -> Bool {
  only_where_ticked = every seat in plan {
    if seat.place is some(place) { seat.answer.ticks.has(place) }
  }

  nobody_alone = every seat in plan {
    if seat.place is some(place) { plan.count(other => other.place == place) >= 2 }
  }

  all_together = every a in plan {
    every b in plan { a.place is not none and a.place == b.place }
  }

  only_where_ticked and nobody_alone and (all_together or not one_suits_all(plan) or plan.size == 1)
}

pub spec fn one_suits_all(plan: [Seat]) -> Bool {
  any place: Text {
    every seat in plan { seat.answer.ticks.has(place) }
  }
}

pub spec fn only_uses(plan: [Seat], first: Str, second: Str) -> Bool {
  every seat in plan {
    seat.place is none or seat.place == first or seat.place == second
  }
}

pub spec fn has_two_tables_at_most(plan: [Seat]) -> Bool {
  any first: Text {
    any second: Text { only_uses(plan, first, second) }
  }
}

pub spec fn lists_each_once(plan: [Seat]) -> Bool {
  every later in 0..plan.size {
    every earlier in 0..later { plan[earlier].answer.person != plan[later].answer.person }
  }
}

// The plan has a seat for each answer, in order, and for nobody else.
pub spec fn is_for(plan: [Seat], answers: [Answer]) -> Bool {
  plan.size == answers.size and every at in 0..plan.size { plan[at].answer == answers[at] }
}

// No other fair way to seat the same people, at one place or two, leaves fewer of them out.
pub spec fn leaves_fewest_out(plan: [Seat]) -> Bool {
  opaque

  every rival: List<Seat> {
    if has_same_answers(rival, plan) and keeps_promises(rival) and has_two_tables_at_most(rival) {
      plan.count(seat => seat.place is none) <= rival.count(seat => seat.place is none)
    }
  }
}

pub spec fn has_same_answers(plan: [Seat], other: [Seat]) -> Bool {
  plan.size == other.size and every at in 0..plan.size { plan[at].answer == other[at].answer }
}

pub fn is_fair(plan: [Seat]) -> Bool {
  claim result == keeps_promises(plan)

  plan.all(seat => is_content(seat, plan)) and not (is_split(plan) and has_common_place(plan))
}

pub fn fits_two_tables(plan: [Seat]) -> Bool {
  claim result == has_two_tables_at_most(plan)

  first = plan.first_where(seat => seat.place is not none)?.place else ""
  second = plan.first_where(seat => seat.place is not none and seat.place != first)?.place else ""
  fits = plan.all(seat => seat.place is none or seat.place == first or seat.place == second)
  prove fits == only_uses(plan, first, second)
  fits
}

fn is_content(seat: Seat, plan: [Seat]) -> Bool {
  place = seat.place else return true
  seat.answer.accepts(place) and party_size(plan, place) >= 2
}

// Leaving someone out splits the group too.
fn is_split(plan: [Seat]) -> Bool {
  plan.size > 1 and plan.any(seat => seat.place is none or seat.place != plan[0].place)
}

fn has_common_place(plan: [Seat]) -> Bool {
  first = plan.first() else return false
  first.answer.ticks.any(place => plan.all(seat => seat.answer.accepts(place)))
}
