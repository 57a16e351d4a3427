// Where a group has eaten lately.
import time
import server/backend { Now, User }
import ./access { Viewer }
import ./lunch { Lunch }
import ./people { Person }
import ./places
import ./planner { LastVisits }
import ./seating { Seat }
import ./state { State }

const days_of_history = 90

// One party's lunch.
pub data Visit { day: time.Date, place_id: Text, place_name: Text, guests: List<Person> }

// Newest first.
export query visits(user: User, now: Now, db: State, group: Text) -> List<Visit> {
  me = access.viewer(db, user, group)
  var found = List<Visit>()
  for (day, lunch) in reverse past_lunches(db, me, access.today(db, me, now)) {
    for party in seating.parties(lunch.plan) {
      guests = party.people.map(id => people.shown(db, me, id))
      place_name = places.with_id(db, me, party.place).details.name
      found.push(Visit { day, place_id: party.place, place_name, guests })
    }
  }

  found
}

pub fn last_visits(db: State, me: Viewer, today: time.Date) -> LastVisits {
  var latest = LastVisits()
  for (day, lunch) in past_lunches(db, me, today) {
    for place in seating.places_in(lunch.plan) { latest[place] = day }
  }

  latest
}

// The viewer's seat at the latest confirmed lunch that they answered for.
pub fn last_seat(db: State, me: Viewer, before: time.Date) -> Seat? {
  for day in reverse recent_days(db, me, before) {
    past = access.lunch_on(db, me, day)
    if past.is_confirmed() and past.seat_of(me.person) is some(seat) { return seat }
  }

  none
}

// The recent lunches that were confirmed, oldest first.
fn past_lunches(db: State, me: Viewer, before: time.Date) -> List<(time.Date, Lunch)> {
  var lunches = recent_days(db, me, before).map(day => (day, access.lunch_on(db, me, day)))
  lunches.retain(past => past.1.is_confirmed())
  lunches
}

fn recent_days(db: State, me: Viewer, before: time.Date) -> List<time.Date> {
  first = before.plus_days(-days_of_history) else panic("the date is before the calendar's start")
  db.lunches.all().from((me.group, first)).before((me.group, before)).keys().map(key => key.1)
}
