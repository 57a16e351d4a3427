// A group's short list of places, which any member may edit.
import calls { Edit, Seen }
import json { Json }
import time
import unicode
import server/backend { Now, Tx, User }
import server/private_rows { Private }
import ./access { Viewer }
import ./lunch { Lunch }
import ./seating { Seat }
import ./spelling
import ./state { Note, Place, PlaceName, State, WalkMinutes }

pub data Details { name: PlaceName, note: Note = "", walk_minutes: WalkMinutes? = none }
pub data ShownPlace { key id: Text, details: Details, is_removed: Bool = false }

// A place as someone saw it when they chose it. Its id isn't enough, since it can be renamed.
pub data Choice { id: Text, name: Text }

pub Choice is Json

// The planner compares every pair of places at each answer, so the list has to stay short.
const max_places = 20

// Most requests read all of a group's places, so removed ones mustn't pile up either.
const size_to_tidy_at = 60

fn shown(id: Str, place: Place) -> ShownPlace {
  Place { name, note, walk_minutes, is_removed } = place
  ShownPlace { id, details: Details { name, note, walk_minutes }, is_removed }
}

pub fn with_id(db: State, me: Viewer, id: Str) -> ShownPlace {
  shown(id, access.place(db, me, id) else fail calls.not_found())
}

pub fn check_not_renamed(db: State, me: Viewer, choice: Choice) {
  name = with_id(db, me, choice.id).details.name
  if name != choice.name {
    fail calls.invalid("A place that you chose has been renamed {name}, so nothing was saved.")
  }
}

fn by_name(db: State, me: Viewer, is_wanted: fn(Str, Place) -> Bool) -> List<ShownPlace> {
  var wanted = List<ShownPlace>()
  for id, place in access.places(db, me) {
    if is_wanted(id, place) { wanted.push(shown(id, place)) }
  }

  wanted.sorted_by(place => unicode.name_key(place.details.name))
}

// The places that can be ticked. Removing one changes nobody's answer, so it stays while it's
// ticked.
pub fn on_offer(db: State, me: Viewer, todays: Lunch) -> List<ShownPlace> {
  by_name(
    db,
    me,
    (id, place) => not place.is_removed or todays.plan.any(seat => seat.answer.accepts(id)),
  )
}

// The group has a place with this id and this name.
pub spec fn has_place(db: State, group: Str, id: Str, name: Str) -> Bool {
  access.saved_place(db, group, id)?.name == name
}

// None of the plan's tables is at a place that's been removed from the list.
pub spec fn avoids_removed(db: State, group: Str, plan: [Seat]) -> Bool {
  every seat in plan {
    if seat.place is some(id) { access.saved_place(db, group, id)?.is_removed != true }
  }
}

// The removed places at which the plan has a table.
pub fn removed_tables(db: State, me: Viewer, todays: Lunch) -> List<Choice> {
  claim if me.reads_own_group() {
    result.is_empty() == avoids_removed(db, me.group, todays.plan)
  }

  var removed = List<Choice>()
  tables = seating.places_in(todays.plan)
  for at, id in tables {
    invariant removed.is_empty()
      == every earlier in tables[..at] { access.place(db, me, earlier)?.is_removed != true }

    if access.place(db, me, id) is some(found) and found.is_removed {
      removed.push(Choice { id, name: found.name })
    }
  }

  removed
}

export query list(user: User, db: State, group: Text) -> List<ShownPlace> {
  by_name(db, access.viewer(db, user, group), (_, place) => not place.is_removed)
}

export mutation add(user: User, edit db: State, edit tx: Tx, group: Text, details: Details) {
  me = access.viewer(db, user, group)
  check_is_visible(details.name)
  namesake = namesakes(db, me, details.name).first()
  if namesake is some((_, place)) and not place.is_removed { fail name_taken(place) }
  id = namesake?.0 else tx.new_id()
  if namesake is none and db.places.has((group, id)) { panic("a new id is in use") }
  if on_offer(db, me, todays_lunch(db, me, tx.now)).count(other => other.id != id) >= max_places {
    fail calls.invalid("The list is full at {max_places} places. Remove one first.")
  }

  save(edit db, me, id, details)
  if db.places.count_under(group) > size_to_tidy_at { forget_unused(edit db, me) }
}

export mutation update(
  user: User,
  now: Now,
  edit db: State,
  group: Text,
  id: Text,
  change: Edit<Details>,
) -> Details {
  me = access.viewer(db, user, group)
  saved = listed_place(db, me, id)
  details = change.over(shown(id, saved).details)
  is_renamed = details.name != saved.name
  if is_renamed {
    check_is_visible(details.name)
    for (other_id, other) in namesakes(db, me, details.name) {
      if other_id != id { fail name_taken(other) }
    }
  }

  // Otherwise they could be sent somewhere that they didn't tick.
  others = todays_lunch(db, me, now).plan.filter(seat => seat.answer.person != user.id)
  if is_renamed and others.any(seat => seat.answer.accepts(id)) {
    fail calls.invalid(
      "Someone has ticked {saved.name}, so it can't be renamed today.",
      field: "name",
    )
  }

  save(edit db, me, id, details)
  details
}

export mutation remove(user: User, edit db: State, group: Text, seen: Seen<ShownPlace>) {
  me = access.viewer(db, user, group)
  id = seen.value.id
  saved = listed_place(db, me, id)
  seen.check_unchanged(shown(id, saved))
  db.places.put((group, id), Private(group, Place { ..saved, is_removed: true }))
}

// Deletes the removed places that no lunch names.
fn forget_unused(edit db: State, me: Viewer) {
  claim identical(db.groups, old db.groups) and identical(db.lunches, old db.lunches)
  claim every key: (Text, Text) {
    identical(db.places.row(key), (old db).places.row(key))
      or (key.0 == me.group and every day: time.Date {
        every seat in access.lunch_on(old db, me, day).plan { not seat.answer.ticks.has(key.1) }
      })
  }

  ticked = ever_ticked(db, me)
  for id, place in access.places(db, me) {
    if place.is_removed and not ticked.has(id) { db.places.remove((me.group, id)) }
  }
}

// The ids of the places that are ticked in any of the group's lunches, however old.
fn ever_ticked(db: State, me: Viewer) -> Set<Text> {
  claim every day: time.Date { has_ticks_of(result, access.lunch_on(db, me, day)) }

  keys = db.lunches.all().under(me.group).keys()
  var ticked = Set<Text>()
  for at, (_, day) in keys {
    invariant every key in keys[..at] { has_ticks_of(ticked, access.lunch_on(db, me, key.1)) }

    add_ticks(edit ticked, access.lunch_on(db, me, day))
  }

  ticked
}

fn add_ticks(edit ticked: Set<Text>, saved: Lunch) {
  claim has_ticks_of(ticked, saved) and every id in old ticked { ticked.has(id) }

  for id in saved.plan.flat_map(seat => seat.answer.ticks) { ticked.add(id) }
}

spec fn has_ticks_of(ticked: Set<Text>, saved: Lunch) -> Bool {
  every seat in saved.plan {
    every id in seat.answer.ticks { ticked.has(id) }
  }
}

fn todays_lunch(db: State, me: Viewer, now: Moment) -> Lunch {
  access.lunch_on(db, me, access.today(db, me, now))
}

fn listed_place(db: State, me: Viewer, id: Str) -> Place {
  if access.place(db, me, id) is some(place) and not place.is_removed { return place }
  fail calls.not_found("That place has been removed from the list.")
}

// This isn't part of PlaceName, since a list that was saved with such a name still has to open.
fn check_is_visible(name: Str) {
  if spelling.place_key(name).is_empty() {
    fail calls.invalid("Name the place in up to 40 characters.", field: "name")
  }
}

// An older list may have several. Those that are listed come first, and then one that's spelled
// just so.
fn namesakes(db: State, me: Viewer, name: Str) -> List<(Text, Place)> {
  claim every namesake in result {
    identical(access.place(db, me, namesake.0), some(namesake.1)) and namesake.1.is_called(name)
  }

  var found = List<(Text, Place)>()
  for id, place in access.places(db, me) {
    if place.is_called(name) { found.push((id, place)) }
  }

  found.sorted_by(((_, place)) => (place.is_removed, place.name != name))
}

fn name_taken(place: Place) -> calls.CallError {
  reason = if place.is_removed {
    "was removed. Add it again to bring it back"
  } else {
    "is already on the list"
  }

  calls.invalid("{place.name} {reason}.", field: "name")
}

fn save(edit db: State, me: Viewer, id: Str, details: Details) {
  claim has_place(db, me.group, id, details.name)

  Details { name, note, walk_minutes } = details
  db.places.put((me.group, id), Private(me.group, Place { name, note, walk_minutes }))
}
