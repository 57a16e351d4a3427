// Each member's switch for a group's lunch mail.
import server/backend { Tx, User }
import ./access
import ./requests
import ./state { State }

export query is_on(user: User, db: State, group: Text) -> Bool {
  _ = access.viewer(db, user, group)
  db.wants_mail(group, user.id)
}

export mutation set(user: User, edit db: State, edit tx: Tx, group: Text, is_wanted: Bool) {
  claim succeeds == ((old db).roles.row((group, user.id)) is not none)
  claim if succeeds { db.wants_mail(group, user.id) == is_wanted }

  me = access.viewer(db, user, group)
  db.mail_switches.put((group, user.id), is_wanted)
  requests.queue_if_due(db, edit tx, access.group_today(db, me, tx.now))
}
