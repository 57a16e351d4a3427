// Puts a letter into words.
import time
import ./access { Viewer }
import ./letters { News }
import ./lunch { Lunch }
import ./people
import ./places
import ./requests { Suggestion }
import ./state { State }

pub data Words { subject: Text, text: Text }

// It has only what its reader could see on the page.
pub fn words_for(db: State, reader: Viewer, news: News, lunch: Lunch, site_url: Href) -> Words {
  group = access.group(db, reader)
  var lines = List<Text>()
  headline: Text = match news {
    :reminder(answer_by) => {
      lines.push("You haven't said whether you're coming to lunch.")
      lines.push(
        if lunch.is_confirmed() {
          "The plan is confirmed, but you can still join a table."
        } else {
          "Answer by {clock_time(answer_by)}."
        }
      )
      "Are you coming to lunch?"
    }
    :request(plan) => {
      lines.push("You're today's host, and the plan is waiting for you to confirm it.")
      lines.push("The group usually leaves at {clock_time(plan.leave_at)}.")
      link: Href = "{site_url}/groups/{reader.group}/confirm/{plan.day}/{plan.revision}"
      lines += ["", "Until you do, this is only a suggestion:"]
      lines += plan_lines(db, reader, plan, lunch)
      lines += ["", "Confirm this plan: {link}"]
      "Please confirm the lunch plan"
    }
    :seat(place, company) => {
      name = place_name(db, reader, place)
      lines.push("You're going to {name}, with {names_of(db, reader, company)}.")
      "Lunch is at {name}"
    }
    :no_seat(tables) => {
      names = listed(tables.map(id => place_name(db, reader, id)))
      lines.push("The plan is confirmed, and you have no seat in it.")
      lines.push(
        if tables.size == 1 { "The table is at {names}." } else { "The tables are at {names}." }
      )
      "You have no seat at lunch"
    }
    :off(host) => {
      lines.push("The plan that was confirmed is off, and answers are open again.")
      lines.push(
        if host == reader.person {
          "You're the host."
        } else {
          "{people.shown(db, reader, host).name} is the host."
        }
      )
      "The lunch plan is off"
    }
  }

  if lunch.leaves_at is some(at) {
    lines.push("Leaving at {clock_time(group.clocks().to_local(at).time)}.")
  }

  if lunch.stage is :confirmed(note) and not note.is_blank() {
    lines.push("The host's note: {note}")
  }

  today: Href = "{site_url}/groups/{reader.group}"
  switch: Href = "{site_url}/groups/{reader.group}/people"
  lines += [
    "",
    "Today's lunch in {group.name}: {today}",
    "",
    "To stop these, switch off \"Mail me about lunch\" under People: {switch}",
    "",
  ]

  Words {
    subject: one_line("{group.name}: {headline}"),
    text: lines.map(line => one_line(line)).join("\n"),
  }
}

// A list with nobody in it is omitted.
fn plan_lines(db: State, reader: Viewer, plan: Suggestion, lunch: Lunch) -> List<Text> {
  members = people.members(db, reader).map(member => member.person.id)
  var lists = List<(Text, List<Text>)>()
  for party in plan.parties {
    is_removed = plan.removed.any(place => place.id == party.place)
    mark = if is_removed { " (Removed from the list)" } else { "" }
    lists.push(("At {place_name(db, reader, party.place)}{mark}", party.people))
  }

  lists.push(("Left out", plan.left_out))
  lists.push(("No answer yet", members.filter(id => not lunch.has_answered(id))))
  lists
    .filter(list => not list.1.is_empty())
    .map(((label, ids)) => { "{label}: {names_of(db, reader, ids)}" })
}

fn clock_time(at: time.TimeOfDay) -> Text { "{at.hour.zero_pad(2)}:{at.minute.zero_pad(2)}" }

fn place_name(db: State, reader: Viewer, id: Str) -> Text {
  places.with_id(db, reader, id).details.name
}

fn names_of(db: State, reader: Viewer, ids: [Text]) -> Text {
  listed(ids.map(id => people.shown(db, reader, id).name))
}

// As in "Ann, Bo and Cy".
fn listed(names: [Text]) -> Text {
  last = names.last() else return ""
  if names.size == 1 { last } else { "{names[..names.size - 1].join(", ")} and {last}" }
}

// A name or a note may have a line break, which would spoil a subject or pass for a line of ours.
fn one_line(text: Str) -> Text {
  var line = ""
  for char in text.chars {
    line.push_char(if char.is_unsafe_to_print() or char.is_space() { ' ' } else { char })
  }

  line
}
