// What the server saves, and the rules that every change has to follow. access.stet says who may
// see it.
import time
import tzdata
import zone
import server/members
import server/private_rows { Private }
import server/saved_state
import server/store
import ./alarm { Alarm, AlarmIndexes }
import ./lunch { Lunch }
import ./schedule { Schedule, Times }
import ./seating { Seat }
import ./spelling { place_key }

// A form shows the message that follows each `where`.
pub type UserName = Text
  where not it.is_blank() and it.char_count() <= 40, "Enter a name of up to 40 characters."

pub type GroupName = Text
  where not it.is_blank() and it.char_count() <= 40, "Name the group in up to 40 characters."

pub type PlaceName = Text
  where not it.is_blank() and it.char_count() <= 40, "Name the place in up to 40 characters."

pub type Note = Text where it.char_count() <= 100, "Keep it to 100 characters."
pub type WalkMinutes = Int where 1 <= it <= 60, "Enter from 1 to 60 minutes."

// A removed place keeps its row if a lunch names it.
pub data Place { name: PlaceName, note: Note, walk_minutes: WalkMinutes?, is_removed: Bool = false }

// Capitals, spaces and invisible characters don't make it another name.
pub fn Place.is_called(self, name: Str) -> Bool { place_key(@name) == place_key(name) }

// A group's days begin and end in its time zone.
pub data Group { name: GroupName, zone: Text, invitation_code: Text, schedule: Schedule? = none }

pub fn Group.day_at(self, now: Moment) -> time.Date {
  tzdata.load(@zone)?.to_local(now).date else time.date(now)
}

pub fn Group.clocks(self) -> zone.Zone { tzdata.load(@zone) else zone.Zone.new_utc() }

pub fn Group.schedule_on(self, day: time.Date) -> Schedule? {
  if @schedule is some(weekly) and weekly.covers(day) { weekly } else { none }
}

pub fn Group.times_on(self, day: time.Date) -> Times? {
  (try @schedule_on(day)).times_on(@clocks(), day)
}

pub type Role = member | organizer

pub data RoleIndexes { person: store.Index<Text> }

pub RoleIndexes is store.Indexes<(Text, Text), Role> {
  fn add_keys(edit self, key: (Text, Text), _role: Role) { @person.add(key.1) }
}

// The owner of each private row is its group.
pub type State {
  pub names: store.Table<Text, UserName> = store.Table(),  // by person
  pub groups: store.Table<Text, Private<Group>> = store.Table(),

  // By group and person. To have a role in a group is to be in it.
  pub roles: store.Table<(Text, Text), Role, store.InMemory, RoleIndexes> = store.Table(),

  pub places: store.Table<(Text, Text), Private<Place>> = store.Table(),        // by group and id
  pub lunches: store.Table<(Text, time.Date), Private<Lunch>> = store.Table(),  // by group and day

  // By group and person. A member who has never touched their switch has no row.
  pub mail_switches: store.Table<(Text, Text), Bool> = store.Table(),

  // By group. One that has never had a schedule needs no row.
  pub alarms: store.Table<Text, Alarm, store.InMemory, AlarmIndexes> = store.Table(),
}

pub State is store.Tables

pub fn State.wants_mail(self, group: Str, person: Str) -> Bool {
  @roles.has((group, person)) and @mail_switches.get((group, person)) != false
}

pub const database = saved_state.Database<State>.new()

// Users sign in with an email address that they've shown is theirs. Their session is in a cookie.
pub const store_options: saved_state.Options = saved_state.Options {
  members: members.Options { token_transport: :cookie, names: :confirmed_emails },
}

pub State is saved_state.Stored {
  keeps_members = true
  keeps_jobs = true

  // This runs after every change. If a rule is broken, nothing is saved.
  fn rules(before: State, after: State, edit tx: saved_state.Tx) {
    State { names, groups, roles, places, lunches, mail_switches, alarms } = after
    me = copy tx.user_id

    only_own_name = names.all_changes(before.names, (person, _, _) => person == me)
    kept_names = tx.keeps_rule("nobody sets someone else's name", only_own_name)
    proved require kept_names

    organizers_edit = groups.all_changes(before.groups, (group, _, _) => before.may_run(group, me))
    kept_groups = tx.keeps_rule("only an organizer changes a group", organizers_edit)
    proved require kept_groups

    organizers_give_roles = roles.all_changes(before.roles, (key, _, role) => {
      before.may_run(key.0, me) or (key.1 == me and role != :organizer)
    })

    kept_roles =
      tx.keeps_rule("only an organizer promotes or removes people", organizers_give_roles)
    proved require kept_roles

    // A switch goes when its member does.
    own_switch = mail_switches.all_changes(before.mail_switches, (key, _, switch) => {
      key.1 == me or (switch is none and not roles.has(key))
    })

    kept_switches = tx.keeps_rule("nobody changes another member's mail switch", own_switch)
    proved require kept_switches

    // Otherwise a day's mail could go twice. An alarm goes when its group does.
    alarms_remember = alarms.all_changes(before.alarms, (group, old_alarm, new_alarm) => {
      was = old_alarm else return true
      if new_alarm is some(is_now) { is_now.remembers(was) } else { not groups.has(group) }
    })

    kept_alarms = tx.keeps_rule("a reminder or a request isn't forgotten", alarms_remember)
    proved require kept_alarms

    members_edit_places =
      places.all_changes(before.places, (key, _, _) => before.roles.has((key.0, me)))
    kept_places = tx.keeps_rule("only a group's members change its places", members_edit_places)
    proved require kept_places

    members_edit_lunches =
      lunches.all_changes(before.lunches, (key, _, _) => before.roles.has((key.0, me)))
    kept_lunches = tx.keeps_rule("only a group's members change its lunches", members_edit_lunches)
    proved require kept_lunches

    only_today =
      all_lunch_changes(before, after, change => change.day == change.group.day_at(tx.now))
    kept_days = tx.keeps_rule("only today's lunch is changed", only_today)
    proved require kept_days

    final_stays = all_lunch_changes(before, after, change => not change.before.is_final(tx.now))
    kept_final = tx.keeps_rule("a lunch that's final never changes", final_stays)
    proved require kept_final

    own_answers = all_lunch_changes(before, after, change => {
      has_only_answers_of(me, change, person => roles.has((change.group_id, person)))
    })

    kept_answers = tx.keeps_rule("nobody answers for someone else", own_answers)
    proved require kept_answers

    own_absence = all_lunch_changes(before, after, change => {
      has_only_absence_of(me, change, person => roles.has((change.group_id, person)))
    })

    kept_absences = tx.keeps_rule("nobody says whether someone else is staying in", own_absence)
    proved require kept_absences

    revised = all_lunch_changes(before, after, change => {
      change.keeps_plan() or change.after.revision > change.before.revision
    })

    kept_revisions = tx.keeps_rule("a changed plan has a new revision", revised)
    proved require kept_revisions

    host_confirms = all_lunch_changes(before, after, change => {
      confirms = change.after.is_confirmed() and not change.before.is_confirmed()
      not confirms or (change.before.host == me and change.keeps_plan())
    })

    kept_confirmations =
      tx.keeps_rule("only the host confirms, and only the plan as it stands", host_confirms)
    proved require kept_confirmations

    // A lunch's own claim adds that its host is going.
    only_takes_over = all_lunch_changes(before, after, change => {
      is_in_charge = change.before.host == me or before.may_run(change.group_id, me)
      takes_over = change.after.host == me and not change.before.is_confirmed()
      change.after.host == change.before.host or is_in_charge or takes_over
    })

    kept_hosts =
      tx.keeps_rule("others change the host only by taking over an open lunch", only_takes_over)
    proved require kept_hosts

    same_answers = groups.all_changes(before.groups, (group, old_row, new_row) => {
      old_group = old_row?.read(private_rows.read_as(group)) else return true
      new_group = new_row?.read(private_rows.read_as(group)) else return true
      (old_day, new_day) = (old_group.day_at(tx.now), new_group.day_at(tx.now))
      if old_group.zone == new_group.zone or old_day == new_day { return true }
      (was, is_now) = (before.lunch_on(group, old_day), after.lunch_on(group, new_day))
      is_now.plan == was.plan and is_now.staying_in == was.staying_in
    })

    kept_zones = tx.keeps_rule("a change of zone leaves today's answers alone", same_answers)
    proved require kept_zones

    // Otherwise their partner would eat alone.
    leavers_drop_out = roles.all_changes(before.roles, (key, _, role) => {
      if role is not none { return true }
      todays = after.todays_lunch(key.0, tx.now) else return true
      todays.is_final(tx.now) or not todays.plan.any(seat => seat.answer.person == key.1)
    })

    kept_seats =
      tx.keeps_rule("whoever leaves drops out of a lunch that isn't final", leavers_drop_out)
    proved require kept_seats

    // Otherwise they could be sent somewhere that they didn't tick.
    same_names = places.all_changes(before.places, (key, old_row, new_row) => {
      (group, id) = key
      was = old_row?.read(private_rows.read_as(group)) else return true
      new_row?.read(private_rows.read_as(group))?.is_called(was.name) == true
        or not after.has_seat_today(
          group,
          tx.now,
          seat => seat.answer.person != me and seat.answer.accepts(id),
        )
    })

    kept_ticks = tx.keeps_rule("a place that someone else has ticked keeps its name", same_names)
    proved require kept_ticks
  }
}

data LunchChange { group_id: Text, group: Group, day: time.Date, before: Lunch, after: Lunch }

fn all_lunch_changes(before: State, after: State, passes: fn(LunchChange) -> Bool) -> Bool {
  after.lunches.all_changes(before.lunches, (key, old_row, new_row) => {
    (group_id, day) = key
    reader = private_rows.read_as(group_id)

    // A deleted group's lunches go with it.
    group = after.groups.get(group_id)?.read(reader) else return true
    was = old_row?.read(reader) else Lunch()
    is_now = new_row?.read(reader) else Lunch()
    passes(LunchChange { group_id, group, day, before: was, after: is_now })
  })
}

fn LunchChange.keeps_plan(self) -> Bool {
  @after.plan == @before.plan and @after.revision == @before.revision
}

// Someone's answer may go with them if they're removed from the group.
fn has_only_answers_of(person: Str, change: LunchChange, is_member: fn(Str) -> Bool) -> Bool {
  (before, after) = (change.before.plan, change.after.plan)
  after.all(
    seat => seat.answer.person == person or before.any(other => other.answer == seat.answer)
  )
    and before.all(
      seat => seat.answer.person == person
        or not is_member(seat.answer.person)
        or after.any(other => other.answer == seat.answer)
    )
}

fn has_only_absence_of(person: Str, change: LunchChange, is_member: fn(Str) -> Bool) -> Bool {
  (before, after) = (change.before.staying_in, change.after.staying_in)
  (before + after).all(
    other => other == person or not is_member(other) or after.has(other) == before.has(other)
  )
}

// A group that doesn't exist yet is run by whoever is starting it.
fn State.may_run(self, group: Str, person: Str) -> Bool {
  not @groups.has(group) or @roles.get((group, person)) == :organizer
}

fn State.lunch_on(self, group: Str, day: time.Date) -> Lunch {
  @lunches.get((group, day))?.read(private_rows.read_as(group)) else Lunch()
}

fn State.todays_lunch(self, group: Str, now: Moment) -> Lunch? {
  saved = try @groups.get(group)?.read(private_rows.read_as(group))
  @lunch_on(group, saved.day_at(now))
}

fn State.has_seat_today(self, group: Str, now: Moment, is_wanted: fn(Seat) -> Bool) -> Bool {
  @todays_lunch(group, now) is some(todays) and todays.plan.any(is_wanted)
}
