// Where a group has eaten lately.
import time
import ./access { Viewer }
import ./planner { LastVisits }
import ./seating
import ./state { State }

pub fn last_visits(db: State, me: Viewer, today: time.Date) -> LastVisits {
  var visits = LastVisits()
  for (day, lunch) in access.past_lunches(db, me, today) {
    for place in seating.places_in(lunch.plan) { visits[place] = day }
  }

  visits
}
