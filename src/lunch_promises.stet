// What a lunch promises the people who are going, and the terms that its claims use.
part of lunch

// Whoever is sent to a place has another person with them.
pub proof fn nobody_eats_alone(lunch: Lunch) {
  claim every seat in lunch.plan {
    if seat.place is not none {
      any other in lunch.plan {
        other.place == seat.place and other.answer.person != seat.answer.person
      }
    }
  }
}

// A confirmed plan is let off, since it stands for as long as it's fair.
pub spec fn Lunch.suggests_a_best_plan(self) -> Bool {
  @stage is :confirmed(_) or seating.leaves_fewest_out(@plan)
}

pub spec fn Lunch.has_answer(self, answer: Answer) -> Bool {
  any seat in @plan { seat.answer == answer }
}

pub spec fn Lunch.seats(self, person: Str, place: Str) -> Bool {
  any seat in @plan { seat.answer.person == person and seat.place == place }
}

// ## How a lunch may change

pub spec fn disturbs_nobody_else(before: Lunch, after: Lunch, person: Str) -> Bool {
  keeps_other_answers(before, after, person)
    and (keeps_other_seats(before, after, person) or after.stage is not :confirmed(_))
}

// No answer is added, changed or lost, except for this person's. Staying in counts as an answer.
spec fn keeps_other_answers(before: Lunch, after: Lunch, person: Str) -> Bool {
  none_lost = every seat in before.plan {
    seat.answer.person == person or after.has_answer(seat.answer)
  }

  none_added = every seat in after.plan {
    seat.answer.person == person or before.has_answer(seat.answer)
  }

  same_stay_in = every other: Text {
    other == person or after.staying_in.has(other) == before.staying_in.has(other)
  }

  none_lost and none_added and same_stay_in
}

// Everyone else is at the same table, or is still left out.
spec fn keeps_other_seats(before: Lunch, after: Lunch, person: Str) -> Bool {
  every seat in before.plan { seat.answer.person == person or after.plan.has(seat) }
}

// The person has ticked this place as well as any that they had, and has kept their favorite.
pub spec fn adds_tick(before: Lunch, after: Lunch, person: Str, place: Str) -> Bool {
  is_going(after.plan, person) and every seat in after.plan {
    if seat.answer.person == person {
      earlier = before.seat_of(person)?.answer
      seat.answer.favorite == (earlier?.favorite else place) and every tick: Text {
        seat.answer.ticks.has(tick) == (tick == place or earlier?.ticks.has(tick) == true)
      }
    }
  }
}

// There was a notice just if reopening seated more people, and then its numbers were right.
pub spec fn foretells(notice: Shortfall?, before: Lunch, reopened: Lunch) -> Bool {
  seated = before.plan.count(seat => seat.place is not none)
  now_seated = reopened.plan.count(seat => seat.place is not none)
  said = notice else return now_seated <= seated
  now_seated > seated
    and said.seated == seated
    and said.would_seat == now_seated
    and said.going == before.plan.size
}

// The host keeps the job for as long as they're going. After that, the first in the plan has it.
pub spec fn keeps_or_replaces_host(before: Lunch, after: Lunch) -> Bool {
  if before.host is some(host) and is_going(after.plan, host) { return after.host == host }
  after.host == after.plan.first()?.answer.person
}

// What `adopt` does to the other fields.
spec fn follows_new_plan(before: Lunch, after: Lunch) -> Bool {
  after.revision > before.revision
    and after.confirmations == before.confirmations
    and keeps_or_replaces_host(before, after)
    and every person: Text {
      after.staying_in.has(person)
        == (before.staying_in.has(person) and not is_going(after.plan, person))
    }
}
