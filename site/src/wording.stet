// Phrases that the screens put together.
import locale
import ../../src/people { Person }
import ../../src/places
import ../../src/today { Plan }

pub const removed = "Removed from the list"

pub fn about_place(place: places.Details) -> Text {
  var parts = List<Text>()
  if place.walk_minutes is some(minutes) { parts.push("{minutes} min walk") }
  if not place.note.is_blank() { parts.push(place.note) }
  parts.join(" · ")
}

// The reader comes first, as in "You, Ann, and Bo".
pub fn names(people: [Person]) -> Text {
  ordered = people.sorted_by(person => not person.is_me)
  locale.list(ordered.map(person => if person.is_me { "You" } else { person.name }))
}

pub fn headline(plan: Plan) -> Str {
  match plan.parties.size {
    0 => "No plan yet"
    1 if plan.left_out.is_empty() => "One table for everyone"
    1 => "One table"
    else => "Two tables"
  }
}

// Says why the plan is what it is.
pub fn reason(plan: Plan) -> Text {
  seated = plan.parties.sum(party => party.guests.size)
  going = seated + plan.left_out.size
  match plan.parties {
    [] if going == 0 => "Nobody is going yet. The first to answer is today's host."
    [] if going == 1 => "It takes two to make a table."
    [] => "No two people have ticked the same place, and nobody is sent to eat alone."
    [only] if seated == going => "{only.place.details.name} suits everyone who's going."
    [_] => "No place suits everyone. This one seats {seated} of {going}, and splitting up wouldn't seat any more."
    _ if seated == going => "No place suits everyone, but these two seat all {going}."
    else => "No place suits everyone. These two seat {seated} of {going}, and no pair seats more."
  }
}

pub fn left_out(plan: Plan) -> Text {
  missed = if plan.parties is [only] { only.place.details.name } else { "either place" }
  "Left out: {names(plan.left_out)} didn't tick {missed}."
}
