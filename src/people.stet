// The people in a group.
import calls
import unicode
import server/backend { Tx, User }
import ./access { Viewer }
import ./account
import ./groups
import ./history
import ./invitations
import ./spelling
import ./state { State }
import ./todays_lunch

// Someone as a screen or a mail shows them to its reader.
pub data Person { key id: Text, name: Text, avatar_name: Text, is_me: Bool }

pub data Member { person: Person, is_organizer: Bool }

const mark = " (coworker)"

// An avatar takes its initials from words, and "You (coworker)" shouldn't get "Y(". Nor should
// someone who typed that as their name.
const mark_in_avatar = "\u{a0}(coworker)"

// The reader is called "You", so nobody else may be.
pub fn shown(db: State, me: Viewer, id: Str) -> Person {
  var name = account.name_of(db, id)
  is_me = id == me.person
  if not is_me and spelling.reads_as_you(name) { name += mark }
  Person { id, avatar_name: name.replace(mark, mark_in_avatar), name, is_me }
}

export query list(user: User, db: State, group: Text) -> List<Member> {
  members(db, access.viewer(db, user, group))
}

// In order of name.
pub fn members(db: State, me: Viewer) -> List<Member> {
  everyone = db.roles.all().under(me.group).map(row => Member {
    person: shown(db, me, row.key().1),
    is_organizer: row.value() is :organizer,
  })

  everyone.sorted_by(member => unicode.name_key(member.person.name))
}

export mutation promote(user: User, edit db: State, group: Text, person: Text) {
  _ = access.organizer(db, user, group)
  check_is_member(db, group, person)
  db.roles.put((group, person), :organizer)
}

// The link is replaced too, or they could walk straight back in.
export mutation remove(user: User, edit db: State, edit tx: Tx, group: Text, person: Text) {
  me = access.organizer(db, user, group)
  if person == user.id { fail calls.invalid("To remove yourself, leave the group.") }
  check_is_member(db, group, person)
  invitations.replace_code(edit db, edit tx, me)
  see_out(edit db, edit tx, me, person)
}

export mutation leave(user: User, edit db: State, edit tx: Tx, group: Text) {
  me = access.viewer(db, user, group)
  roles = db.roles.all().under(group).values()
  if me.is_organizer() and roles.count(role => role is :organizer) == 1 {
    if roles.size == 1 { return groups.delete(edit db, me) }
    fail calls.invalid("Make someone else an organizer before you leave.")
  }

  see_out(edit db, edit tx, me, user.id)
}

fn check_is_member(db: State, group: Str, person: Str) {
  if not db.roles.has((group, person)) { fail calls.not_found("They're no longer in the group.") }
}

// They drop out of today's lunch too, so that nobody counts on their company, unless it's final.
fn see_out(edit db: State, edit tx: Tx, me: Viewer, person: Str) {
  day = access.today(db, me, tx.now)
  var lunch = access.lunch_on(db, me, day)
  if lunch.seat_of(person) is not none and not lunch.is_final(tx.now) {
    lunch.stay_in(person, history.last_visits(db, me, day))
    todays_lunch.save(edit db, edit tx, me, day, lunch)
  }

  db.mail_switches.remove((me.group, person))
  db.roles.remove((me.group, person))
}
