// What the server saves, and the rules that every change has to follow. access.stet says who may
// see it.
import time
import tzdata
import server/members
import server/private_rows { Private }
import server/saved_state
import server/store
import ./lunch { Lunch }
import ./seating { answers_in }

// A form shows the message that follows each `where`.
pub type UserName = Text
  where not it.is_blank() and it.char_count() <= 40, "Enter a name of up to 40 characters."

pub type GroupName = Text
  where not it.is_blank() and it.char_count() <= 40, "Name the group in up to 40 characters."

pub type PlaceName = Text
  where not it.is_blank() and it.char_count() <= 40, "Name the place in up to 40 characters."

pub type Note = Text where it.char_count() <= 100, "Keep it to 100 characters."
pub type WalkMinutes = Int where 1 <= it <= 60, "Enter from 1 to 60 minutes."

// A removed place keeps its row, since past lunches name it.
pub data Place { name: PlaceName, note: Note, walk_minutes: WalkMinutes?, is_removed: Bool = false }

// A group's days begin and end in its time zone.
pub data Group { name: GroupName, zone: Text, invitation_code: Text }

pub fn Group.day_at(self, now: Moment) -> time.Date {
  tzdata.load(@zone)?.to_local(now).date else time.date(now)
}

pub type Role = member | organizer

pub data RoleIndexes { person: store.Index<Text> }

pub RoleIndexes is store.Indexes<(Text, Text), Role> {
  fn add_keys(edit self, key: (Text, Text), _role: Role) { @person.add(key.1) }
}

// The owner of each private row is its group.
pub type State {
  pub names: store.Table<Text, UserName> = store.Table(),  // by person
  pub groups: store.Table<Text, Private<Group>> = store.Table(),

  // By group and person. To have a role in a group is to be in it.
  pub roles: store.Table<(Text, Text), Role, store.InMemory, RoleIndexes> = store.Table(),

  pub places: store.Table<(Text, Text), Private<Place>> = store.Table(),        // by group and id
  pub lunches: store.Table<(Text, time.Date), Private<Lunch>> = store.Table(),  // by group and day
}

pub State is store.Tables

pub const database = saved_state.Database<State>.new()

// Users sign in with an email address that they've shown is theirs. Their session is in a cookie.
pub const store_options: saved_state.Options = saved_state.Options {
  members: members.Options { token_transport: :cookie, names: :confirmed_emails },
}

pub State is saved_state.Stored {
  keeps_members = true
  keeps_jobs = true

  // This runs after every change. If a rule is broken, nothing is saved.
  fn rules(before: State, after: State, edit tx: saved_state.Tx) {
    State { names, groups, roles, places, lunches } = after
    me = copy tx.user_id

    only_own_name = names.all_changes(before.names, (person, _, _) => person == me)
    tx.guard_rule("nobody sets someone else's name", only_own_name)

    organizers_edit = groups.all_changes(before.groups, (group, _, _) => before.may_run(group, me))
    kept_groups = tx.keeps_rule("only an organizer changes a group", organizers_edit)
    proved require kept_groups

    organizers_give_roles = roles.all_changes(before.roles, (key, _, role) => {
      before.may_run(key.0, me) or (key.1 == me and role != :organizer)
    })

    kept_roles =
      tx.keeps_rule("only an organizer promotes or removes people", organizers_give_roles)
    proved require kept_roles

    members_edit_places =
      places.all_changes(before.places, (key, _, _) => before.roles.has((key.0, me)))
    kept_places = tx.keeps_rule("only a group's members change its places", members_edit_places)
    proved require kept_places

    members_edit_lunches =
      lunches.all_changes(before.lunches, (key, _, _) => before.roles.has((key.0, me)))
    kept_lunches = tx.keeps_rule("only a group's members change its lunches", members_edit_lunches)
    proved require kept_lunches

    _ = lunches.all_changes(before.lunches, (key, old_row, new_row) => {
      (id, day) = key
      reader = private_rows.read_as(id)

      // A deleted group's lunches go with it.
      group = groups.get(id)?.read(reader) else return true
      tx.guard_rule("only today's lunch is changed", day == group.day_at(tx.now))

      was = old_row?.read(reader) else Lunch()
      is_now = new_row?.read(reader) else Lunch()
      guard_answers(edit tx, was, is_now, person => roles.has((id, person)))
      guard_confirmation(edit tx, was, is_now)
      true
    })
  }
}

// Someone's answer goes with them if they're removed from the group.
fn guard_answers(edit tx: saved_state.Tx, before: Lunch, after: Lunch, is_member: fn(Str) -> Bool) {
  (old_answers, new_answers) = (answers_in(before.plan), answers_in(after.plan))
  added = new_answers.filter(answer => not old_answers.has(answer))
  removed = old_answers.filter(answer => not new_answers.has(answer) and is_member(answer.person))
  is_own = (added + removed).all(answer => answer.person == tx.user_id)
  tx.guard_rule("nobody answers for someone else", is_own)
}

fn guard_confirmation(edit tx: saved_state.Tx, before: Lunch, after: Lunch) {
  is_same_plan = after.plan == before.plan and after.revision == before.revision
  tx.guard_rule(
    "a changed plan has a new revision",
    is_same_plan or after.revision > before.revision,
  )
  if after.is_confirmed() and not before.is_confirmed() {
    is_host = before.host == tx.user_id
    tx.guard_rule(
      "only the host confirms, and only the plan as it stands",
      is_host and is_same_plan,
    )
  }
}

// A group that doesn't exist yet is run by whoever is starting it.
fn State.may_run(self, group: Str, person: Str) -> Bool {
  not @groups.has(group) or @roles.get((group, person)) == :organizer
}
