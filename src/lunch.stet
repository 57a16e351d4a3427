// One group's lunch on one day, and each way that it can change.
part lunch_promises

import calls
import server/store
import ./planner
import ./planner { LastVisits }
import ./seating { Answer, answers_in, has_two_tables_at_most, is_going, Seat, seated_count }

pub type Stage =
  | choosing
  | confirmed(note: Text)
  | upset(by: Text)  // It was confirmed, but no longer worked once this person came or went.

// The answers are kept in the plan, so the two can't disagree. `revision` goes up whenever either
// changes, which is how the host says which plan they were shown.
pub type Lunch {
  pub readonly plan: List<Seat>,
  pub readonly revision: Int,
  pub readonly stage: Stage,
  pub readonly host: Text?,
  pub readonly staying_in: List<Text>,
  pub readonly leaves_at: Moment? = none,
  pub readonly confirmations: Int = 0,  // how many plans have been confirmed, to tell them apart

  // A plan that was confirmed before this was saved has none.
  pub readonly confirmed_at: Moment? = none,
}
  claim seating.is_fair(@plan) and seating.fits_two_tables(@plan)
  // allow(slow-guard): A group has at most 50 people.
  claim seating.lists_each_once(@plan)
  claim every person in @staying_in { not is_going(@plan, person) }
  claim if @host is some(host) { is_going(@plan, host) } else { @plan.is_empty() }
  claim (@leaves_at is none and @confirmed_at is none) or @stage is :confirmed(_)
  // A new lunch starts with this, so it's true after any number of changes.
  claim every pub method {
    if (old self).suggests_a_best_plan() { @suggests_a_best_plan() }
  }
  // A revision is never used for two plans.
  claim every pub method {
    @revision > old @revision or (@revision == old @revision and @plan == old @plan)
  }
  // Nor is it used for two confirmations, even of the same seats.
  claim every pub method {
    if (old self).is_confirmed() { @revision > old @revision or @stage == old @stage }
  }
  claim every pub method except [confirm] {
    if @stage is :confirmed(_) { @stage == old @stage and @leaves_at == old @leaves_at }
  }
  // Only a new confirmation moves the moment at which it becomes final.
  claim every pub method except [confirm] {
    every now: Moment {
      @is_final(now) == (@is_confirmed() and (old self).is_final(now))
    }
  }
  claim every pub method except [confirm] { @confirmations == old @confirmations }
  claim every pub method except [hand_over] { keeps_or_replaces_host(old self, self) }
  claim every pub method {
    if fails { identical(self, old self) }
  }

pub Lunch is store.Row

pub fn Lunch.new() -> Lunch {
  claim result.plan.is_empty() and result.stage is :choosing and result.suggests_a_best_plan()

  plan = planner.suggest([], LastVisits())
  Lunch { plan, revision: 0, stage: :choosing, host: none, staying_in: [] }
}

pub fn Lunch.is_confirmed(self) -> Bool { @stage is :confirmed(_) }

// Once people have left for lunch, it's never changed again. With no leaving time to go by, they're
// taken to have eaten four hours after the plan was confirmed.
pub fn Lunch.is_final(self, now: Moment) -> Bool {
  if @leaves_at is some(at) { return at <= now }
  @confirmed_at is some(since) and now - since >= 4h
}

// The first half of a sentence that says that it's final.
pub fn Lunch.why_final(self, now: Moment) -> Text? {
  claim (result is not none) == @is_final(now)

  if not @is_final(now) { return none }
  if @leaves_at is none { return "It's four hours since the plan was confirmed" }
  "The leaving time has come"
}

// Staying in counts as an answer.
pub fn Lunch.has_answers(self) -> Bool { not @plan.is_empty() or not @staying_in.is_empty() }

pub fn Lunch.has_answered(self, person: Str) -> Bool {
  is_going(@plan, person) or @staying_in.has(person)
}

// There's a plan that the host could confirm.
pub fn Lunch.awaits_host(self) -> Bool { not @is_confirmed() and seated_count(@plan) > 0 }

pub fn Lunch.seat_of(self, person: Str) -> Seat? {
  claim (result is not none) == is_going(@plan, person)
  claim if result is some(seat) { @plan.has(seat) and seat.answer.person == person }

  @plan.first_where(seat => seat.answer.person == person)
}

// How many a confirmed plan seats, how many reopening would seat, and how many are going.
pub data Shortfall { seated: Int, would_seat: Int, going: Int }

// This is none unless reopening would seat more people.
pub fn Lunch.shortfall(self) -> Shortfall? {
  (seated, going) = (seated_count(@plan), @plan.size)
  if not @is_confirmed() or seated == going { return none }
  would_seat = planner.most_seated(answers_in(@plan))
  if would_seat > seated { Shortfall { seated, would_seat, going } } else { none }
}

// Adds someone's answer, or replaces their earlier one. The first to answer is the host.
pub fn Lunch.answer(edit self, answer: Answer, visits: LastVisits) {
  claim fails == (old self).is_confirmed()
  claim if succeeds { @has_answer(answer) }
  claim if succeeds { @host == ((old self).host else answer.person) }
  claim disturbs_nobody_else(old self, self, answer.person)
  claim if (old self).has_answer(answer) { identical(self, old self) }
  claim @revision > old @revision or identical(self, old self)

  if @is_confirmed() {
    fail calls.invalid(
      "The plan has been confirmed, so answers are closed until the host reopens them."
    )
  }

  var answers = answers_in(@plan)
  if answers.has(answer) { return }
  match answers.find_where(other => other.person == answer.person) {
    some(at) => answers[at] = answer
    none => answers.push(answer)
  }

  @replan(answers, visits)
}

pub fn Lunch.confirm(
  edit self,
  person: Str,
  seen_revision: Int,
  note: Str,
  now: Moment,
  leaves_at: Moment? = none,
) {
  claim succeeds
    == (old @host == person
      and seen_revision == old @revision
      and not (old self).is_confirmed()
      and any seat in old @plan { seat.place is not none })
  claim identical(self, Lunch {
    ..old self,
    stage: @stage,
    leaves_at: @leaves_at,
    confirmations: @confirmations,
    confirmed_at: @confirmed_at,
  })

  claim if succeeds { @confirmations > old @confirmations }
  claim if succeeds {
    @stage is :confirmed(_) and @leaves_at == leaves_at and @confirmed_at == now
  } else {
    @stage == old @stage
  }

  if @host != person {
    fail calls.forbidden("Only today's host can confirm the plan.")
  }

  if @is_confirmed() { fail calls.invalid("The plan has already been confirmed.") }
  if seen_revision != @revision {
    fail calls.invalid("The answers have changed since you saw this plan, so it wasn't confirmed.")
  }

  if seated_count(@plan) == 0 {
    fail calls.invalid("There's no plan until two people share a place.")
  }

  @stage = :confirmed(note)
  @leaves_at = leaves_at
  @confirmations += 1
  @confirmed_at = now
}

pub fn Lunch.reopen(edit self, person: Str, seen_revision: Int, visits: LastVisits) {
  spec was_open = not (old self).is_confirmed()
  claim succeeds == (old @host == person and (was_open or seen_revision == old @revision))
  claim if succeeds { not @is_confirmed() }
  claim if was_open { identical(self, old self) }
  claim if succeeds { foretells((old self).shortfall(), old self, self) }
  claim seating.has_same_answers(@plan, old @plan) and @staying_in == old @staying_in
  claim @revision > old @revision or identical(self, old self)

  if @host != person {
    fail calls.forbidden("Only today's host can reopen the answers.")
  }

  if not @is_confirmed() { return }
  if seen_revision != @revision {
    fail calls.invalid("The plan has changed since you saw it, so the answers weren't reopened.")
  }

  proof planner.counts_the_suggested_plan(answers_in(@plan), visits)
  @stage = :choosing
  @leaves_at = none
  @confirmed_at = none
  @replan(answers_in(@plan), visits)
}

// Records that someone isn't coming, whether or not they had said that they were.
pub fn Lunch.stay_in(edit self, person: Str, visits: LastVisits) {
  spec others = old @plan.filter(seat => seat.answer.person != person)
  claim not is_going(@plan, person) and @staying_in.has(person)
  claim disturbs_nobody_else(old self, self, person)
  claim @is_confirmed() == ((old self).is_confirmed() and seating.keeps_promises(others))
  claim if not is_going(old @plan, person) { @revision == old @revision }
  claim @host == old @host or old @host == person

  if is_going(@plan, person) {
    @amend(@plan.filter(seat => seat.answer.person != person), person, visits)
  }

  if not @staying_in.has(person) { @staying_in.push(person) }
}

// Seats someone who has no seat at one of a confirmed plan's tables, which counts as ticking it.
pub fn Lunch.join_table(edit self, person: Str, place: Str, visits: LastVisits) {
  spec has_table = any seat in old @plan { seat.place == place }
  spec has_seat = any seat in old @plan { seat.answer.person == person and seat.place is not none }
  claim succeeds == ((old self).is_confirmed() and has_table and not has_seat)
  claim if succeeds { adds_tick(old self, self, person, place) }
  claim disturbs_nobody_else(old self, self, person)
  claim @revision > old @revision or identical(self, old self)
  claim @host == old @host

  // The plan only falls through if it would now split a group that one place suits.
  spec is_split = any seat in old @plan { seat.answer.person != person and seat.place != place }
  claim if succeeds {
    @is_confirmed() == not (is_split and seating.one_suits_all(@plan))
  }

  claim if succeeds and @is_confirmed() { @seats(person, place) }

  if not @is_confirmed() or not @plan.any(seat => seat.place == place) {
    fail calls.invalid("The plan has changed, and there's no confirmed table at that place.")
  }

  earlier = @seat_of(person)
  if earlier?.place is not none { fail calls.invalid("You already have a seat.") }

  answer = earlier?.answer else Answer { person, ticks: [place], favorite: place }
  new_seat = Seat { answer: answer.with_tick(place), place }
  var plan = copy @plan
  match plan.find_where(seat => seat.answer.person == person) {
    some(at) => plan[at] = new_seat
    none => plan.push(new_seat)
  }

  @amend(plan, person, visits)
}

pub fn Lunch.hand_over(edit self, new_host: Str) {
  claim succeeds == is_going(old @plan, new_host)
  claim if succeeds { @host == new_host }
  claim identical(self, Lunch { ..old self, host: @host })

  if @seat_of(new_host) is none {
    fail calls.invalid("The host has to be someone who's going.")
  }

  @host = new_host
}

// People may already have set out, so a confirmed plan stands for as long as it's fair.
fn Lunch.amend(edit self, take plan: List<Seat>, person: Str, visits: LastVisits) {
  proved require has_two_tables_at_most(plan) and seating.lists_each_once(plan)
  claim @is_confirmed() == ((old self).is_confirmed() and seating.keeps_promises(plan))
  claim if @is_confirmed() {
    identical(@plan, plan)
      and @stage == old @stage
      and @leaves_at == old @leaves_at
      and @confirmed_at == old @confirmed_at
  } else {
    seating.leaves_fewest_out(@plan)
  }

  claim seating.has_same_answers(@plan, plan) and follows_new_plan(old self, self)

  if @is_confirmed() and seating.is_fair(plan) { return @adopt(plan) }
  if @is_confirmed() { @stage = :upset(person) }
  @leaves_at = none
  @confirmed_at = none
  @replan(answers_in(plan), visits)
}

fn Lunch.replan(edit self, answers: [Answer], visits: LastVisits) {
  proved require answers.all_distinct(answer => answer.person)
  claim seating.is_for(@plan, answers) and seating.leaves_fewest_out(@plan)
  claim @stage == old @stage and follows_new_plan(old self, self)

  @adopt(planner.suggest(answers, visits))
  proof planner.suggests_a_best_plan(answers, visits)
}

// If the host isn't in the new plan, whoever answered earliest takes over.
fn Lunch.adopt(edit self, take plan: List<Seat>) {
  proved require seating.keeps_promises(plan) and has_two_tables_at_most(plan)
  proved require seating.lists_each_once(plan)

  if not (@host is some(host) and is_going(plan, host)) { @host = plan.first()?.answer.person }
  @staying_in.retain(person => not is_going(plan, person))
  @plan = plan
  @revision += 1
}
