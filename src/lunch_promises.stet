// What a lunch promises the people who are going, and the terms that its claims use.
part of lunch

// Whoever is sent to a place has another person with them.
pub proof fn nobody_eats_alone(lunch: Lunch) {
  claim every seat in lunch.plan {
    if seat.place is not none {
      any other in lunch.plan {
        other.place == seat.place and other.answer.person != seat.answer.person
      }
    }
  }
}

// A confirmed plan is let off, since it stands for as long as it's fair.
pub spec fn Lunch.suggests_a_best_plan(self) -> Bool {
  @stage is :confirmed(_) or seating.leaves_fewest_out(@plan)
}
