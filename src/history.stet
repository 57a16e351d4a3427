// Where a group has eaten lately.
import time
import server/backend { Now, User }
import ./access { Viewer }
import ./people { Person }
import ./places
import ./planner { LastVisits }
import ./seating
import ./state { State }

// One party's lunch.
pub data Visit { day: time.Date, place_id: Text, place_name: Text, guests: List<Person> }

// Newest first.
export query visits(user: User, now: Now, db: State, group: Text) -> List<Visit> {
  me = access.viewer(db, user, group)
  var found = List<Visit>()
  for (day, lunch) in reverse access.past_lunches(db, me, access.today(db, me, now)) {
    for place_id in seating.places_in(lunch.plan) {
      seats = lunch.plan.filter(seat => seat.place == place_id)
      guests = seats.map(seat => people.shown(db, me, seat.answer.person))
      place_name = places.with_id(db, me, place_id).details.name
      found.push(Visit { day, place_id, place_name, guests })
    }
  }

  found
}

pub fn last_visits(db: State, me: Viewer, today: time.Date) -> LastVisits {
  var latest = LastVisits()
  for (day, lunch) in access.past_lunches(db, me, today) {
    for place in seating.places_in(lunch.plan) { latest[place] = day }
  }

  latest
}
