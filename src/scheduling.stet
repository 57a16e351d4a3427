// Showing and changing a group's schedule.
import calls { Edit }
import server/backend { Tx, User }
import ./access
import ./local_time { Minute }
import ./reminders
import ./schedule { Schedule, Weekday }
import ./state { Group, State }

// A schedule as its form has it, which may not be a valid one.
pub data Details { days: List<Weekday>, ask_at: Minute, answer_by: Minute, leave_at: Minute }

export query details(user: User, db: State, group: Text) -> Details? {
  access.group(db, access.viewer(db, user, group)).schedule.map(shown)
}

// A change to none clears the schedule.
export mutation update(
  user: User,
  edit db: State,
  edit tx: Tx,
  group: Text,
  change: Edit<Details?>,
) -> Details? {
  me = access.organizer(db, user, group)
  saved = access.group(db, me)
  typed = change.over(saved.schedule.map(shown))
  changed = Group { ..saved, schedule: if typed is some(fields) { checked(fields) } else { none } }
  access.save_group(edit db, me, changed)
  if changed != saved {
    reminders.follow_change(edit db, edit tx, me, saved, changed)
  }

  changed.schedule.map(shown)
}

fn shown(saved: Schedule) -> Details {
  Schedule { days, ask_at, answer_by, leave_at } = saved
  Details { days, ask_at, answer_by, leave_at }
}

fn checked(typed: Details) -> Schedule {
  Details { days, ask_at, answer_by, leave_at } = typed
  if days.is_empty() { fail calls.invalid("Tick at least one day.", field: "days") }
  if answer_by <= ask_at {
    fail calls.invalid(`"Answer by" has to be later than "Ask at".`, field: "answer_by")
  }

  if leave_at <= answer_by {
    fail calls.invalid(`"Leave at" has to be later than "Answer by".`, field: "leave_at")
  }

  Schedule { days: schedule.week.filter(day => days.has(day)), ask_at, answer_by, leave_at }
}
