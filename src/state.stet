// What the server saves. state_rules.stet has the rules that every change has to follow, and
// access.stet says who may see it.
part state_rules

import time
import tzdata
import zone
import server/members
import server/private_rows { Private }
import server/saved_state { Tx }
import server/store
import ./alarm { Alarm, AlarmIndexes }
import ./lunch { Lunch }
import ./schedule { Schedule, Times }
import ./seating { Seat }
import ./spelling { place_key }

// A form shows the message that follows each `where`.
pub type UserName = Text
  where not it.is_blank() and it.char_count() <= 40, "Enter a name of up to 40 characters."

pub type GroupName = Text
  where not it.is_blank() and it.char_count() <= 40, "Name the group in up to 40 characters."

pub type PlaceName = Text
  where not it.is_blank() and it.char_count() <= 40, "Name the place in up to 40 characters."

pub type Note = Text where it.char_count() <= 100, "Keep it to 100 characters."
pub type WalkMinutes = Int where 1 <= it <= 60, "Enter from 1 to 60 minutes."

// A removed place keeps its row if a lunch names it.
pub data Place { name: PlaceName, note: Note, walk_minutes: WalkMinutes?, is_removed: Bool = false }

// Capitals, spaces and invisible characters don't make it another name.
pub fn Place.is_called(self, name: Str) -> Bool { place_key(@name) == place_key(name) }

// A group's days begin and end in its time zone.
pub data Group { name: GroupName, zone: Text, invitation_code: Text, schedule: Schedule? = none }

pub fn Group.day_at(self, now: Moment) -> time.Date {
  tzdata.load(@zone)?.to_local(now).date else time.date(now)
}

pub fn Group.clocks(self) -> zone.Zone { tzdata.load(@zone) else zone.Zone.new_utc() }

pub fn Group.schedule_on(self, day: time.Date) -> Schedule? {
  if @schedule is some(weekly) and weekly.covers(day) { weekly } else { none }
}

pub fn Group.times_on(self, day: time.Date) -> Times? {
  (try @schedule_on(day)).times_on(@clocks(), day)
}

pub type Role = member | organizer

pub data RoleIndexes { person: store.Index<Text> }

pub RoleIndexes is store.Indexes<(Text, Text), Role> {
  fn add_keys(edit self, key: (Text, Text), _role: Role) { @person.add(key.1) }
}

// The owner of each private row is its group.
pub type State {
  pub names: store.Table<Text, UserName> = store.Table(),  // by person
  pub groups: store.Table<Text, Private<Group>> = store.Table(),

  // By group and person. To have a role in a group is to be in it.
  pub roles: store.Table<(Text, Text), Role, store.InMemory, RoleIndexes> = store.Table(),

  pub places: store.Table<(Text, Text), Private<Place>> = store.Table(),        // by group and id
  pub lunches: store.Table<(Text, time.Date), Private<Lunch>> = store.Table(),  // by group and day

  // By group and person. A member who has never touched their switch has no row.
  pub mail_switches: store.Table<(Text, Text), Bool> = store.Table(),

  // By group. One that has never had a schedule needs no row.
  pub alarms: store.Table<Text, Alarm, store.InMemory, AlarmIndexes> = store.Table(),
}

pub State is store.Tables

pub fn State.wants_mail(self, group: Str, person: Str) -> Bool {
  @roles.has((group, person)) and @mail_switches.get((group, person)) != false
}

pub const database = saved_state.Database<State>.new()

// Users sign in with an email address that they've shown is theirs. Their session is in a cookie.
pub const store_options: saved_state.Options = saved_state.Options {
  members: members.Options { token_transport: :cookie, names: :confirmed_emails },
}
