// What the planner promises the people who use it, and the terms that its proofs use.
part of planner

// If two or more are going and one place suits them all, everyone is seated at one table.
pub proof fn keeps_everyone_together(answers: [Answer], visits: LastVisits, common: Str) {
  require answers.size >= 2 and every answer in answers { answer.ticks.has(common) }

  spec plan = suggest(answers, visits)
  claim every seat in plan { seat.place is not none and seat.place == plan[0].place }
}

// The lemma below, for every rival at once. A lunch claims it in this form.
pub proof fn suggests_a_best_plan(answers: [Answer], visits: LastVisits) {
  claim seating.leaves_fewest_out(suggest(answers, visits))

  prove every rival: List<Seat> {
    every first: Text {
      every second: Text {
        if is_for(rival, answers) and keeps_promises(rival) and only_uses(rival, first, second) {
          suggest(answers, visits).count(seat => seat.place is none)
            <= rival.count(seat => seat.place is none)
        }
      }
    }
  } by {
    leaves_fewest_out(answers, visits, rival, first, second)
  }
}

// No other fair way to seat the same people, at one place or two, leaves fewer of them out.
pub proof fn leaves_fewest_out(
  answers: [Answer],
  visits: LastVisits,
  rival: [Seat],
  first: Str,
  second: Str,
) {
  require is_for(rival, answers) and keeps_promises(rival) and only_uses(rival, first, second)
  require max(first.size, second.size) <= Size.max_items()  // Any text that fits in memory does.
  claim suggest(answers, visits).count(seat => seat.place is none)
    <= rival.count(seat => seat.place is none)

  seats_at_most(seated_count(suggest(answers, visits)), answers, rival, first, second)
}

// Past visits make no difference to how many are seated.
pub proof fn counts_the_suggested_plan(answers: [Answer], visits: LastVisits) {
  spec plan = suggest(answers, visits)
  claim most_seated(answers) == seated_count(plan)

  prove every first: Text {
    every second: Text {
      if only_uses(plan, first, second) { seated_count(plan) <= most_seated(answers) }
    }
  } by {
    seats_at_most(most_seated(answers), answers, plan, first, second)
  }
}

proof fn seats_at_most(seated: Int, answers: [Answer], rival: [Seat], first: Str, second: Str) {
  require is_for(rival, answers) and keeps_promises(rival) and only_uses(rival, first, second)
  require max(first.size, second.size) <= Size.max_items() and beats_any_plan(seated, answers)
  claim seated_count(rival) <= seated

  prove party_size(rival, first) <= takers(answers, first)
  prove party_size(rival, second) <= takers(answers, second)
  prove seated_count(rival) <= takers_of_either(answers, first, second)
  prove if first == second {
    seated_count(rival) == party_size(rival, first)
  } else {
    seated_count(rival) == party_size(rival, first) + party_size(rival, second)
  }

  no_party_of_one(rival, first)
  no_party_of_one(rival, second)

  prove beats_table(seated, answers, first) and beats_table(seated, answers, second)
  prove beats_pair(seated, answers, first, second)
}

proof fn no_party_of_one(plan: [Seat], place: Str) {
  require every seat in plan {
    if seat.place is some(sent) { plan.count(other => other.place == sent) >= 2 }
  }

  claim plan.count(seat => seat.place == place) != 1
}

spec fn is_workable(plan: [Seat], answers: [Answer]) -> Bool {
  is_for(plan, answers) and has_two_tables_at_most(plan) and every seat in plan {
    if seat.place is some(place) { seat.answer.accepts(place) and party_size(plan, place) >= 2 }
  }
}

spec fn beats_table(seated: Int, answers: [Answer], place: Str) -> Bool {
  takers(answers, place) < 2 or seated >= takers(answers, place)
}

spec fn beats_any_table(seated: Int, answers: [Answer]) -> Bool {
  every place: Text { beats_table(seated, answers, place) }
}

spec fn beats_pair(seated: Int, answers: [Answer], first: Str, second: Str) -> Bool {
  not can_split(answers, first, second) or seated >= takers_of_either(answers, first, second)
}

spec fn beats_any_plan(seated: Int, answers: [Answer]) -> Bool {
  seated >= 0 and beats_any_table(seated, answers) and every first: Text {
    every second: Text { beats_pair(seated, answers, first, second) }
  }
}
