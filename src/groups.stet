// Starting, listing, changing and deleting lunch groups.
import calls { Edit }
import time
import tzdata
import server/backend { Now, Tx, User }
import server/private_rows { Private }
import ./access
import ./reminders
import ./state { Group, State }

pub type GroupName = state.GroupName

pub data ListedGroup { key id: Text, name: Text, size: Int }

// `zone` is none only while its field is blank.
pub data Details { name: GroupName, zone: Text? }

const max_groups_each = 10

export query mine(user: User, db: State) -> List<ListedGroup> {
  access.groups_of(db, user).map(id => listed(db, access.viewer(db, user, id)))
}

fn listed(db: State, me: access.Viewer) -> ListedGroup {
  ListedGroup {
    id: me.group,
    name: access.group(db, me).name,
    size: db.roles.count_under(me.group),
  }
}

export query details(user: User, db: State, group: Text) -> Details {
  saved = access.group(db, access.viewer(db, user, group))
  Details { name: saved.name, zone: saved.zone }
}

// A page that follows changes would run this every two seconds if it didn't take the store.
export query zones(_user: User, _db: State) -> List<Text> { tzdata.names() }

export mutation update(
  user: User,
  now: Now,
  edit db: State,
  edit tx: Tx,
  group: Text,
  change: Edit<Details>,
) -> Details {
  me = access.organizer(db, user, group)
  saved = access.group(db, me)
  typed = change.over(Details { name: saved.name, zone: saved.zone })
  zone = typed.zone else ""
  if tzdata.load(zone) is none {
    fail calls.invalid("Choose a time zone from the list.", field: "zone")
  }

  // Otherwise today's answers would vanish, or yesterday's lunch would open again.
  changed = Group { ..saved, name: typed.name, zone }
  days = [saved.day_at(now), changed.day_at(now)]
  if days[0] != days[1] and days.any(day => access.lunch_on(db, me, day).has_answers()) {
    fail calls.invalid(
      "It's another day there. Try again when both zones have the same date.",
      field: "zone",
    )
  }

  access.save_group(edit db, me, changed)
  if changed.zone != saved.zone {
    reminders.follow_change(edit db, edit tx, me, saved, changed)
  }

  typed
}

// Returns the new group's id. `zone` comes from the founder's device, so one that isn't known is no
// mistake of theirs, and the group starts in UTC.
export mutation start(
  user: User,
  edit db: State,
  edit tx: Tx,
  zone: Text,
  name: GroupName,
) -> Text {
  check_can_join_another(db, user)
  id = tx.new_id()
  group = Group {
    name,
    zone: if tzdata.load(zone) is none { "UTC" } else { zone },
    invitation_code: tx.new_id(),
  }

  db.groups.insert(id, Private(id, group))
  db.roles.insert((id, user.id), :organizer)
  id
}

pub fn check_can_join_another(db: State, user: User) {
  if access.groups_of(db, user).size >= max_groups_each {
    fail calls.invalid("You're already in {max_groups_each} groups. Leave one first.")
  }
}

// Call this when the group's last member leaves.
pub fn delete(edit db: State, me: access.Viewer) {
  claim db.groups.row(me.group) is none
  claim every day: time.Date { db.lunches.row((me.group, day)) is none }
  claim every id: Text { db.places.row((me.group, id)) is none }

  _ = db.lunches.remove_range(:under(me.group))
  _ = db.places.remove_range(:under(me.group))
  db.mail_switches.remove((me.group, me.person))
  db.roles.remove((me.group, me.person))
  db.alarms.remove(me.group)
  db.groups.remove(me.group)
}
