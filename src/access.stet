// Who may see and do what. A group's rows are private, and only a Viewer can look inside them. So
// queries and mutations get their rows from here, and don't test the user themselves.
import calls
import sha256
import time
import server/backend { User }
import server/private_rows { Private, Reader }
import ./lunch { Lunch }
import ./seating
import ./state { Group, Place, Role, State }

// Someone who is in a group. Only `viewer` and `recipient` make one.
pub check Viewer { pub readonly group: Text, pub readonly person: Text, role: Role, reader: Reader }

// Every Viewer does, but a claim on a function that's given one has to ask.
pub spec fn Viewer.reads_own_group(self) -> Bool { @reader.owner == @group }

// A stranger is told the same whether or not the group exists.
pub fn viewer(db: State, user: User, group: Str) -> Viewer {
  claim succeeds == (db.roles.row((group, user.id)) is not none)
  claim if succeeds {
    result.reader.owner == result.group == group and result.person == user.id
  }

  role = db.roles.get((group, user.id)) else fail not_in_group()
  Viewer { group, person: user.id, role, reader: private_rows.read_as(group) }
}

pub fn organizer(db: State, user: User, group: Str) -> Viewer {
  claim succeeds == (db.roles.row((group, user.id)) == :organizer)
  claim if succeeds {
    result.reader.owner == result.group == group and result.person == user.id
  }

  me = viewer(db, user, group)
  if not me.is_organizer() { fail calls.forbidden("Only an organizer can do that.") }
  me
}

pub fn Viewer.is_organizer(self) -> Bool { @role is :organizer }

pub fn Viewer.may_change_host(self, todays: Lunch) -> Bool {
  @is_organizer() or todays.host == @person
}

pub fn Viewer.may_take_over(self, todays: Lunch) -> Bool {
  seating.is_going(todays.plan, @person) and todays.host != @person and not todays.is_confirmed()
}

pub fn not_in_group() -> calls.CallError {
  calls.not_found("You aren't in this group. Ask someone who is for its invitation link.")
}

// The ids of the groups that the user is in, oldest first.
pub fn groups_of(db: State, user: User) -> List<Text> {
  db.roles.all_with_key(it => it.person, user.id).keys().map(key => key.0)
}

// Returns the group's name, which is all of it that a link shows.
pub fn invited_to(db: State, group: Str, code: Str) -> Text {
  if db.groups.get(group) is some(stored)
      and stored.read(private_rows.read_as(group)) is some(found)
      and sha256.constant_time_eq(found.invitation_code, code) {
    return found.name
  }

  fail calls.not_found("This invitation link doesn't work. Ask someone in the group for a new one.")
}

// ## A member's view of their group

pub fn group(db: State, me: Viewer) -> Group {
  claim if succeeds and me.reads_own_group() {
    saved_group(db, me.group) is some(saved) and identical(saved, result)
  }

  stored = db.groups.get(me.group) else fail not_in_group()
  stored.read(me.reader) else fail not_in_group()
}

pub fn save_group(edit db: State, me: Viewer, take changed: Group) {
  claim saved_group(db, me.group) is some(saved) and identical(saved, changed)

  db.groups.put(me.group, Private(me.group, changed))
}

pub fn place(db: State, me: Viewer, id: Str) -> Place? {
  stored = try db.places.get((me.group, id))
  stored.read(me.reader)
}

// By id, including those that have been removed.
pub fn places(db: State, me: Viewer) -> Map<Text, Place> {
  claim every id, found in result { identical(place(db, me, id), some(found)) }

  var found = Map<Text, Place>()
  for row in db.places.all().under(me.group) {
    if row.value().read(me.reader) is some(saved) { found[row.key().1] = saved }
  }

  found
}

pub fn today(db: State, me: Viewer, now: Moment) -> time.Date { group(db, me).day_at(now) }

pub fn lunch_on(db: State, me: Viewer, day: time.Date) -> Lunch {
  claim if me.reads_own_group() { identical(result, saved_lunch(db, me.group, day)) }

  db.lunches.get((me.group, day))?.read(me.reader) else Lunch()
}

// A group, the day that it is there, and that day's lunch.
pub data GroupToday { id: Text, group: Group, day: time.Date, lunch: Lunch }

pub fn group_today(db: State, me: Viewer, now: Moment) -> GroupToday {
  found = group(db, me) catch _ { panic("a member's group exists") }
  day = found.day_at(now)
  GroupToday { id: me.group, group: found, day, lunch: lunch_on(db, me, day) }
}

// ## Work that has no caller
// These two don't ask who's there, so main.stet lists what may use them.

// This is none if the group has been deleted.
pub fn unattended(db: State, id: Str, now: Moment) -> GroupToday? {
  claim (result is none) == (saved_group(db, id) is none)
  claim if result is some(today) {
    today.id == id
      and identical(saved_group(db, id), some(today.group))
      and today.day == today.group.day_at(now)
      and identical(today.lunch, saved_lunch(db, id, today.day))
  }

  reader = private_rows.read_as(id)
  found = try db.groups.get(id)?.read(reader)
  day = found.day_at(now)
  GroupToday { id, group: found, day, lunch: db.lunches.get((id, day))?.read(reader) else Lunch() }
}

// Someone who may be sent the group's lunch mail.
pub fn recipient(db: State, group: Str, person: Str) -> Viewer? {
  claim (result is not none) == db.wants_mail(group, person)
  claim if result is some(found) { found.group == group and found.person == person }

  if not db.wants_mail(group, person) { return none }
  Viewer {
    group,
    person,
    role: try db.roles.get((group, person)),
    reader: private_rows.read_as(group),
  }
}

// ## What's saved
// Claims read it this way, since they have no Viewer. None of this runs.

pub spec fn saved_group(db: State, group: Str) -> Group? {
  db.groups.row(group)?.read(private_rows.read_as(group))
}

pub spec fn saved_place(db: State, group: Str, id: Str) -> Place? {
  db.places.row((group, id))?.read(private_rows.read_as(group))
}

pub spec fn saved_lunch(db: State, group: Str, day: time.Date) -> Lunch {
  opaque

  db.lunches.row((group, day))?.read(private_rows.read_as(group)) else Lunch()
}
