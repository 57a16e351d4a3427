// Today's lunch, as a member sees it.
import time
import server/backend { Now, User }
import ./access { Viewer }
import ./answers { Picks }
import ./history
import ./local_time
import ./lunch { Lunch, Shortfall }
import ./people { Person }
import ./places { Choice, ShownPlace }
import ./seating { Party, Seat }
import ./state { Group, State }

// A place that can be ticked.
pub data BallotRow { place: ShownPlace, ticked_by: List<Person> }

// Someone at a table, and whether its place is their favorite.
pub data Guest { person: Person, is_favorite: Bool }

pub data ShownParty { place: ShownPlace, guests: List<Guest> }

pub data Plan { day: time.Date, revision: Int, parties: List<ShownParty>, left_out: List<Person> }

pub type Stage = choosing | confirmed(note: Text) | upset(by_name: Text)

// A scheduled day's times. The host's review starts with "Leave at" if that's still ahead.
pub data Timetable { answer_by: time.TimeOfDay, leave_at: time.TimeOfDay, is_leaving_ahead: Bool }

pub data Today {
  plan: Plan,
  stage: Stage,
  timetable: Timetable?,
  leaving_time: time.TimeOfDay?,
  is_final: Bool,
  why_final: Text?,
  shortfall: Shortfall?,
  ballot: List<BallotRow>,
  listed_places: List<Text>,  // the ids of those that haven't been removed
  my_picks: Picks?,
  my_last_picks: Picks?,
  host: Person?,
  may_change_host: Bool,
  may_take_over: Bool,
  going: List<Person>,
  staying_in: List<Person>,
  undecided: List<Person>,
}

export query overview(user: User, now: Now, db: State, group: Text) -> Today {
  claim if succeeds {
    stored = access.saved_lunch(db, group, result.plan.day)
    result.is_final == stored.is_final(now)
      and result.shortfall == (if result.is_final { none } else { stored.shortfall() })
      and result.plan.revision == stored.revision
  }

  me = access.viewer(db, user, group)
  settings = access.group(db, me)
  day = settings.day_at(now)
  saved = access.lunch_on(db, me, day)
  is_final = saved.is_final(now)
  offered = places.on_offer(db, me, saved)
  members = people.members(db, me).map(member => member.person)
  Today {
    plan: shown_plan(db, me, day, saved),
    stage: match saved.stage {
      :choosing => :choosing
      :confirmed(note) => :confirmed(note)
      :upset(person) => :upset(people.shown(db, me, person).name)
    },
    timetable: if saved.is_confirmed() { none } else { timetable(settings, day, now) },
    leaving_time: saved.leaves_at.map(at => settings.clocks().to_local(at).time),
    is_final,
    why_final: saved.why_final(now),
    shortfall: if is_final { none } else { saved.shortfall() },
    ballot: offered.map(place => ballot_row(db, me, place, saved)),
    listed_places: offered.filter(place => not place.is_removed).map(place => place.id),
    my_picks: saved.seat_of(user.id).map(seat => picks_of(db, me, seat)),
    my_last_picks: history.last_seat(db, me, day).map(seat => picks_of(db, me, seat)),
    host: saved.host.map(id => people.shown(db, me, id)),
    may_change_host: me.may_change_host(saved) and not is_final,
    may_take_over: me.may_take_over(saved),
    going: saved.plan.map(seat => people.shown(db, me, seat.answer.person)),
    staying_in: members.filter(person => saved.staying_in.has(person.id)),
    undecided: members.filter(person => not saved.has_answered(person.id)),
  }
}

fn timetable(group: Group, day: time.Date, now: Moment) -> Timetable? {
  todays = try group.schedule_on(day)
  leaves_at = local_time.still_ahead(group.clocks(), day, todays.leave_at, now)
  Timetable {
    answer_by: todays.answer_by,
    leave_at: todays.leave_at,
    is_leaving_ahead: leaves_at is not none,
  }
}

fn picks_of(db: State, me: Viewer, seat: Seat) -> Picks {
  ticks = seat.answer.ticks.map(id => Choice { id, name: places.with_id(db, me, id).details.name })
  Picks { ticks, favorite: seat.answer.favorite }
}

fn ballot_row(db: State, me: Viewer, place: ShownPlace, saved: Lunch) -> BallotRow {
  var ticked_by = List<Person>()
  for seat in saved.plan {
    if seat.answer.accepts(place.id) { ticked_by.push(people.shown(db, me, seat.answer.person)) }
  }

  BallotRow { place, ticked_by }
}

fn shown_plan(db: State, me: Viewer, day: time.Date, saved: Lunch) -> Plan {
  parties = seating.parties(saved.plan).map(party => shown_party(db, me, party, saved))
  left_out = seating.sent_to(saved.plan, none).map(id => people.shown(db, me, id))
  Plan { day, revision: saved.revision, parties, left_out }
}

fn shown_party(db: State, me: Viewer, party: Party, saved: Lunch) -> ShownParty {
  guests = party.people.map(id => Guest {
    person: people.shown(db, me, id),
    is_favorite: saved.seat_of(id)?.answer.favorite == party.place,
  })

  ShownParty { place: places.with_id(db, me, party.place), guests }
}
