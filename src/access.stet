// Who may see and do what. A group's rows are private, and only a Viewer can look inside them. So
// queries and mutations get their rows from here, and don't test the user themselves.
import calls
import sha256
import time
import server/backend { Tx, User }
import server/private_rows { Private, Reader }
import ./lunch { Lunch }
import ./outbox { Errand }
import ./requests
import ./seating { Seat }
import ./state { Group, Place, Role, State }

// Someone who is in a group. Only `viewer` and `recipient` make one.
pub check Viewer { pub readonly group: Text, pub readonly person: Text, role: Role, reader: Reader }

// Every Viewer does, but a claim on a function that's given one has to ask.
pub spec fn Viewer.reads_own_group(self) -> Bool { @reader.owner == @group }

// A stranger is told the same whether or not the group exists.
pub fn viewer(db: State, user: User, group: Str) -> Viewer {
  claim succeeds == (db.roles.row((group, user.id)) is not none)
  claim if succeeds {
    result.reader.owner == result.group == group and result.person == user.id
  }

  role = db.roles.get((group, user.id)) else fail not_in_group()
  Viewer { group, person: user.id, role, reader: private_rows.read_as(group) }
}

pub fn organizer(db: State, user: User, group: Str) -> Viewer {
  claim succeeds == (db.roles.row((group, user.id)) == :organizer)
  claim if succeeds {
    result.reader.owner == result.group == group and result.person == user.id
  }

  me = viewer(db, user, group)
  if not me.is_organizer() { fail calls.forbidden("Only an organizer can do that.") }
  me
}

pub fn Viewer.is_organizer(self) -> Bool { @role is :organizer }

pub fn Viewer.may_change_host(self, todays: Lunch) -> Bool {
  @is_organizer() or todays.host == @person
}

pub fn Viewer.may_take_over(self, todays: Lunch) -> Bool {
  seating.is_going(todays.plan, @person) and todays.host != @person and not todays.is_confirmed()
}

pub fn not_in_group() -> calls.CallError {
  calls.not_found("You aren't in this group. Ask someone who is for its invitation link.")
}

// The ids of the groups that the user is in, oldest first.
pub fn groups_of(db: State, user: User) -> List<Text> {
  db.roles.all_with_key(it => it.person, user.id).keys().map(key => key.0)
}

pub fn group(db: State, me: Viewer) -> Group {
  claim if succeeds and me.reads_own_group() {
    db.groups.row(me.group)?.read(private_rows.read_as(me.group)) is some(saved)
      and identical(saved, result)
  }

  stored = db.groups.get(me.group) else fail not_in_group()
  stored.read(me.reader) else fail not_in_group()
}

pub fn save_group(edit db: State, me: Viewer, take changed: Group) {
  claim db.groups.row(me.group)?.read(private_rows.read_as(me.group)) is some(saved)
    and identical(saved, changed)

  db.groups.put(me.group, Private(me.group, changed))
}

pub fn place(db: State, me: Viewer, id: Str) -> Place? {
  stored = try db.places.get((me.group, id))
  stored.read(me.reader)
}

// What's saved for a place. Claims read it this way, since they have no Viewer.
pub spec fn saved_place(db: State, group: Str, id: Str) -> Place? {
  db.places.row((group, id))?.read(private_rows.read_as(group))
}

// By id, including those that have been removed.
pub fn places(db: State, me: Viewer) -> Map<Text, Place> {
  claim every id, found in result { identical(place(db, me, id), some(found)) }

  var found = Map<Text, Place>()
  for row in db.places.all().under(me.group) {
    if row.value().read(me.reader) is some(saved) { found[row.key().1] = saved }
  }

  found
}

// Returns the group's name, which is all of it that a link shows.
pub fn invited_to(db: State, group: Str, code: Str) -> Text {
  if db.groups.get(group) is some(stored)
      and stored.read(private_rows.read_as(group)) is some(found)
      and sha256.constant_time_eq(found.invitation_code, code) {
    return found.name
  }

  fail calls.not_found("This invitation link doesn't work. Ask someone in the group for a new one.")
}

// ## Lunches

const days_of_history = 90

pub fn today(db: State, me: Viewer, now: Moment) -> time.Date { group(db, me).day_at(now) }

pub fn lunch_on(db: State, me: Viewer, day: time.Date) -> Lunch {
  claim if me.reads_own_group() { identical(result, saved_lunch(db, me.group, day)) }

  db.lunches.get((me.group, day))?.read(me.reader) else Lunch()
}

// A group, the day that it is there, and that day's lunch.
pub data GroupToday { id: Text, group: Group, day: time.Date, lunch: Lunch }

pub fn group_today(db: State, me: Viewer, now: Moment) -> GroupToday {
  found = group(db, me) catch _ { panic("a member's group exists") }
  day = found.day_at(now)
  GroupToday { id: me.group, group: found, day, lunch: lunch_on(db, me, day) }
}

// What's saved for a group. Claims read it this way, since they have no Viewer.
pub spec fn saved_group(db: State, group: Str) -> Group? {
  db.groups.row(group)?.read(private_rows.read_as(group))
}

// What's saved for a group's day.
pub spec fn saved_lunch(db: State, group: Str, day: time.Date) -> Lunch {
  opaque

  db.lunches.row((group, day))?.read(private_rows.read_as(group)) else Lunch()
}

// The person is in the group, it's that day there, and its lunch isn't final.
pub spec fn may_change_lunch(
  db: State,
  person: Str,
  now: Moment,
  group: Str,
  day: time.Date,
) -> Bool {
  saved = db.groups.row(group)?.read(private_rows.read_as(group)) else return false
  db.roles.row((group, person)) is not none
    and saved.day_at(now) == day
    and not saved_lunch(db, group, day).is_final(now)
}

// A screen that was left open overnight mustn't change yesterday's lunch, or today's by mistake.
pub fn lunch_to_change(db: State, me: Viewer, now: Moment, day: time.Date) -> Lunch {
  if day != today(db, me, now) {
    fail calls.invalid("That lunch isn't today's, so it can't be changed.")
  }

  todays = lunch_on(db, me, day)
  if todays.is_final(now) {
    why = if todays.leaves_at is none {
      "It's four hours since the plan was confirmed"
    } else {
      "The leaving time has come"
    }

    fail calls.invalid("{why}, so today's lunch is final.")
  }

  todays
}

// If this confirms a plan, undoes one or leaves one for the host, the mail about it is saved in the
// same change.
pub fn save_lunch(edit db: State, edit tx: Tx, me: Viewer, day: time.Date, take changed: Lunch) {
  claim identical(saved_lunch(db, me.group, day), changed)
  claim db.lunches.differs_only_at(old db.lunches, (me.group, day))

  if outbox.news_of_change(lunch_on(db, me, day), changed, me.person) is some((topic, people)) {
    for to in people {
      outbox.add(edit tx, Errand { group: me.group, day, mail: :notice(to, topic) })
    }
  }

  db.lunches.put((me.group, day), Private(me.group, changed))
  requests.queue_if_due(db, edit tx, group_today(db, me, tx.now))
}

// The recent lunches that were confirmed, oldest first.
pub fn past_lunches(db: State, me: Viewer, before: time.Date) -> List<(time.Date, Lunch)> {
  lunches = recent_days(db, me, before).map(day => (day, lunch_on(db, me, day)))
  lunches.filter(past => past.1.is_confirmed())
}

// The viewer's seat at the latest of those that they answered for.
pub fn last_seat(db: State, me: Viewer, before: time.Date) -> Seat? {
  for day in reverse recent_days(db, me, before) {
    past = lunch_on(db, me, day)
    if past.is_confirmed() and past.seat_of(me.person) is some(seat) { return seat }
  }

  none
}

// The ids of the places that are ticked in any of the group's lunches, however old.
pub fn ever_ticked(db: State, me: Viewer) -> Set<Text> {
  claim every day: time.Date { has_ticks_of(result, lunch_on(db, me, day)) }

  keys = db.lunches.all().under(me.group).keys()
  var ticked = Set<Text>()
  for at, (_, day) in keys {
    invariant every key in keys[..at] { has_ticks_of(ticked, lunch_on(db, me, key.1)) }

    add_ticks(edit ticked, lunch_on(db, me, day))
  }

  ticked
}

fn add_ticks(edit ticked: Set<Text>, saved: Lunch) {
  claim has_ticks_of(ticked, saved) and every id in old ticked { ticked.has(id) }

  for id in saved.plan.flat_map(seat => seat.answer.ticks) { ticked.add(id) }
}

spec fn has_ticks_of(ticked: Set<Text>, saved: Lunch) -> Bool {
  every seat in saved.plan {
    every id in seat.answer.ticks { ticked.has(id) }
  }
}

fn recent_days(db: State, me: Viewer, before: time.Date) -> List<time.Date> {
  first = before.plus_days(-days_of_history) else panic("the date is before the calendar's start")
  db.lunches.all().from((me.group, first)).before((me.group, before)).keys().map(key => key.1)
}

// ## Work that has no caller
// These two don't ask who's there, so main.stet lists what may use them.

// This is none if the group has been deleted.
pub fn unattended(db: State, id: Str, now: Moment) -> GroupToday? {
  claim (result is none) == (saved_group(db, id) is none)
  claim if result is some(today) {
    today.id == id
      and identical(saved_group(db, id), some(today.group))
      and today.day == today.group.day_at(now)
      and identical(today.lunch, saved_lunch(db, id, today.day))
  }

  reader = private_rows.read_as(id)
  found = try db.groups.get(id)?.read(reader)
  day = found.day_at(now)
  GroupToday { id, group: found, day, lunch: db.lunches.get((id, day))?.read(reader) else Lunch() }
}

// Someone who may be sent the group's lunch mail.
pub fn recipient(db: State, group: Str, person: Str) -> Viewer? {
  claim (result is not none) == db.wants_mail(group, person)
  claim if result is some(found) { found.group == group and found.person == person }

  if not db.wants_mail(group, person) { return none }
  Viewer {
    group,
    person,
    role: try db.roles.get((group, person)),
    reader: private_rows.read_as(group),
  }
}
