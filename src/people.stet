// The people in a group.
import unicode
import server/backend { User }
import ./access { Viewer }
import ./account
import ./state { State }

// Someone as the page shows them.
pub data Person { key id: Text, name: Text, is_me: Bool }

pub data Member { person: Person, is_organizer: Bool }

pub fn shown(db: State, me: Viewer, id: Str) -> Person {
  Person { id, name: account.name_of(db, id), is_me: id == me.person }
}

export query list(user: User, db: State, group: Text) -> List<Member> {
  members(db, access.viewer(db, user, group))
}

// In order of name.
pub fn members(db: State, me: Viewer) -> List<Member> {
  everyone = db.roles.all().under(me.group).map(row => Member {
    person: shown(db, me, row.key().1),
    is_organizer: row.value() is :organizer,
  })

  everyone.sorted_by(member => unicode.name_key(member.person.name))
}
