// What the server saves, and the rules that every change has to follow. access.stet says who may
// see it.
import server/members
import server/private_rows { Private }
import server/saved_state
import server/store

// A form shows the message that follows each `where`.
pub type UserName = Text
  where not it.is_blank() and it.char_count() <= 40, "Enter a name of up to 40 characters."

pub type GroupName = Text
  where not it.is_blank() and it.char_count() <= 40, "Name the group in up to 40 characters."

pub type PlaceName = Text
  where not it.is_blank() and it.char_count() <= 40, "Name the place in up to 40 characters."

pub type Note = Text where it.char_count() <= 100, "Keep it to 100 characters."
pub type WalkMinutes = Int where 1 <= it <= 60, "Enter from 1 to 60 minutes."

// A removed place keeps its row, since past lunches name it.
pub data Place { name: PlaceName, note: Note, walk_minutes: WalkMinutes?, is_removed: Bool = false }

// A group's days begin and end in its time zone.
pub data Group { name: GroupName, zone: Text, invitation_code: Text }

pub type Role = member | organizer

pub data RoleIndexes { person: store.Index<Text> }

pub RoleIndexes is store.Indexes<(Text, Text), Role> {
  fn add_keys(edit self, key: (Text, Text), _role: Role) { @person.add(key.1) }
}

// The owner of each private row is its group.
pub type State {
  pub names: store.Table<Text, UserName> = store.Table(),  // by person
  pub groups: store.Table<Text, Private<Group>> = store.Table(),

  // By group and person. To have a role in a group is to be in it.
  pub roles: store.Table<(Text, Text), Role, store.InMemory, RoleIndexes> = store.Table(),

  pub places: store.Table<(Text, Text), Private<Place>> = store.Table(),  // by group and id
}

pub State is store.Tables

pub const database = saved_state.Database<State>.new()

// Users sign in with an email address that they've shown is theirs. Their session is in a cookie.
pub const store_options: saved_state.Options = saved_state.Options {
  members: members.Options { token_transport: :cookie, names: :confirmed_emails },
}

pub State is saved_state.Stored {
  keeps_members = true
  keeps_jobs = true

  // This runs after every change. If a rule is broken, nothing is saved.
  fn rules(before: State, after: State, edit tx: saved_state.Tx) {
    State { names, groups, roles, places } = after
    me = copy tx.user_id

    only_own_name = names.all_changes(before.names, (person, _, _) => person == me)
    tx.guard_rule("nobody sets someone else's name", only_own_name)

    organizers_edit = groups.all_changes(before.groups, (group, _, _) => before.may_run(group, me))
    kept_groups = tx.keeps_rule("only an organizer changes a group", organizers_edit)
    proved require kept_groups

    organizers_give_roles = roles.all_changes(before.roles, (key, _, role) => {
      before.may_run(key.0, me) or (key.1 == me and role != :organizer)
    })

    kept_roles =
      tx.keeps_rule("only an organizer promotes or removes people", organizers_give_roles)
    proved require kept_roles

    members_edit_places =
      places.all_changes(before.places, (key, _, _) => before.roles.has((key.0, me)))
    kept_places = tx.keeps_rule("only a group's members change its places", members_edit_places)
    proved require kept_places
  }
}

// A group that doesn't exist yet is run by whoever is starting it.
fn State.may_run(self, group: Str, person: Str) -> Bool {
  not @groups.has(group) or @roles.get((group, person)) == :organizer
}
