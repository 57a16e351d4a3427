// Joining a group by its link, which has the group's id and a code.
import calls
import server/backend { Tx, User }
import ./access { Viewer }
import ./groups
import ./state { Group, State }

pub data Invitation { name: Text, size: Int }

const max_group_size = 50

export query code(user: User, db: State, group: Text) -> Text {
  access.group(db, access.viewer(db, user, group)).invitation_code
}

export mutation replace_link(user: User, edit db: State, edit tx: Tx, group: Text) {
  replace_code(edit db, edit tx, access.organizer(db, user, group))
}

pub fn replace_code(edit db: State, edit tx: Tx, me: Viewer) {
  access.save_group(edit db, me, Group { ..access.group(db, me), invitation_code: tx.new_id() })
}

export query preview(_user: User, db: State, group: Text, code: Text) -> Invitation {
  Invitation { name: access.invited_to(db, group, code), size: db.roles.count_under(group) }
}

// Someone who is in the group already keeps their role.
export mutation accept(user: User, edit db: State, group: Text, code: Text) {
  name = access.invited_to(db, group, code)
  if db.roles.has((group, user.id)) { return }
  groups.check_can_join_another(db, user)
  if db.roles.count_under(group) >= max_group_size {
    fail calls.invalid("{name} is full. A group can have up to {max_group_size} people.")
  }

  db.roles.insert((group, user.id), :member)
}
