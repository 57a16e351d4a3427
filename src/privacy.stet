// Proves that someone who isn't in a group learns nothing by asking about it. Nothing calls this.
import calls { Edit, Seen }
import time
import server/backend { Now, Tx, User }
import ./access
import ./answers
import ./confirm_link
import ./groups
import ./history
import ./hosting
import ./invitations
import ./local_time { Minute }
import ./mail_switch
import ./people
import ./places
import ./scheduling
import ./state { Note, State }
import ./today

// Each export that takes a group, with its other arguments. Add a case for each new one. The two
// that take an invitation's code aren't here, since they're meant for outsiders.
pub type Request =
  | go_out(time.Date, answers.Picks)
  | stay_in(time.Date)
  | join_table(time.Date, places.Choice)
  | open_link(time.Date, Int)
  | confirm_by_link(time.Date, Int, Minute)
  | group_details
  | update_group(Edit<groups.Details>)
  | visits
  | confirm(time.Date, Int, Note, Minute?)
  | reopen(time.Date, Int)
  | hand_over(time.Date, Text)
  | code
  | replace_link
  | mail_is_on
  | set_mail(Bool)
  | list_people
  | promote(Text)
  | remove_person(Text)
  | leave
  | list_places
  | add_place(places.Details)
  | update_place(Text, Edit<places.Details>)
  | remove_place(Seen<places.ShownPlace>)
  | schedule
  | update_schedule(Edit<scheduling.Details?>)
  | overview

// The refusal is always the same one, so it doesn't even say whether the group exists.
pub fn refuses_outsiders_alike(
  user: User,
  now: Now,
  edit db: State,
  edit tx: Tx,
  group: Text,
  request: Request,
) -> ProofOnly<Bool> fails nothing {
  claim result

  if db.roles.has((group, user.id)) { return proof_only(true) }
  send(user, now, edit db, edit tx, group, request) catch failure {
    expected = access.not_in_group()
    return proof_only(failure is calls.CallError(refusal) and identical(refusal, expected))
  }

  proof_only(false)
}

fn send(user: User, now: Now, edit db: State, edit tx: Tx, group: Text, request: Request) {
  match request {
    :go_out(day, picks) => answers.go_out(user, now, edit db, edit tx, group, day, picks)
    :stay_in(day) => answers.stay_in(user, now, edit db, edit tx, group, day)
    :join_table(day, place) => answers.join_table(user, now, edit db, edit tx, group, day, place)
    :open_link(day, revision) => _ = confirm_link.offer(user, now, db, group, day, revision)
    :confirm_by_link(day, revision, leave_at) =>
      confirm_link.confirm(user, now, edit db, edit tx, group, day, revision, leave_at)
    :group_details => _ = groups.details(user, db, group)
    :update_group(change) => _ = groups.update(user, now, edit db, edit tx, group, change)
    :visits => _ = history.visits(user, now, db, group)
    :confirm(day, revision, note, leave_at) =>
      hosting.confirm(user, now, edit db, edit tx, group, day, revision, note, leave_at)
    :reopen(day, revision) => hosting.reopen(user, now, edit db, edit tx, group, day, revision)
    :hand_over(day, person) => hosting.hand_over(user, now, edit db, edit tx, group, day, person)
    :code => _ = invitations.code(user, db, group)
    :replace_link => invitations.replace_link(user, edit db, edit tx, group)
    :mail_is_on => _ = mail_switch.is_on(user, db, group)
    :set_mail(is_wanted) => mail_switch.set(user, edit db, edit tx, group, is_wanted)
    :list_people => _ = people.list(user, db, group)
    :promote(person) => people.promote(user, edit db, group, person)
    :remove_person(person) => people.remove(user, edit db, edit tx, group, person)
    :leave => people.leave(user, edit db, edit tx, group)
    :list_places => _ = places.list(user, db, group)
    :add_place(details) => places.add(user, edit db, edit tx, group, details)
    :update_place(id, change) => _ = places.update(user, now, edit db, group, id, change)
    :remove_place(seen) => places.remove(user, edit db, group, seen)
    :schedule => _ = scheduling.details(user, db, group)
    :update_schedule(change) => _ = scheduling.update(user, edit db, edit tx, group, change)
    :overview => _ = today.overview(user, now, db, group)
  }
}
