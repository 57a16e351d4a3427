// Sets the stage for other files' scenes.
import calls { Edit, ExportCall, Seen }
import test_tabs { BrowserTab }
import time
import tzdata
import zone { LocalTime }
import server/scenarios { checkpoint, move_clock, TestClient, wait }
import ./account { joined }
import ./answers { Picks }
import ./groups
import ./hosting
import ./invitations
import ./local_time { Minute }
import ./people
import ./places { Choice, Details, ShownPlace }
import ./scheduling
import ./state { Note }
import ./today { Today }

// The day on which each scene starts.
pub const monday = time.Date { year: 2027, month: 3, day: 1 }

// A group called Third floor, which Ann organizes.
pub data Office { id: Text, ann: TestClient }

// Each word in `places` is a place's name.
pub fn Office.new(places: Str = "", zone: Str = "UTC") -> Office {
  ann = joined("Ann")
  office = Office { id: ann.send(Server.groups.start(zone, "Third floor")), ann }
  for name in places.words() { office.add_place(name) }
  office
}

pub fn Office.code(self) -> Text { @ann.send(Server.invitations.code(@id)) }

// Makes someone an account, and brings them into the group.
pub fn Office.hire(self, name: Str) -> TestClient {
  newcomer = joined(name)
  newcomer.send(Server.invitations.accept(@id, @code()))
  newcomer
}

pub fn Office.id_of(self, name: Str) -> Text {
  members = @ann.send(Server.people.list(@id))
  members.first_where(member => member.person.name == name)?.person.id else panic("not a member")
}

pub fn Office.open(self, member: TestClient, screen: Str = "") -> BrowserTab {
  member.open_tab("/groups/{@id}{screen}")
}

pub fn Office.move_to(self, zone_name: Str) {
  saved = @ann.send(Server.groups.details(@id))
  _ = @ann.send(Server.groups.update(@id, Edit.of(saved, groups.Details {
    ..saved,
    zone: zone_name,
  })))
}

// ## Time

pub const new_york = "America/New_York"

pub fn minute(text: Str) -> Minute {
  Minute.of(time.TimeOfDay.parse(text) else panic("not a time")) else panic("not a whole minute")
}

pub fn weekdays(
  ask_at: Str = "10:30",
  answer_by: Str = "11:45",
  leave_at: Str = "12:15",
) -> scheduling.Details {
  scheduling.Details {
    days: [1, 2, 3, 4, 5],
    ask_at: minute(ask_at),
    answer_by: minute(answer_by),
    leave_at: minute(leave_at),
  }
}

pub fn Office.schedule(self) -> scheduling.Details? { @ann.send(Server.scheduling.details(@id)) }

pub fn Office.scheduling(self, wanted: scheduling.Details?) -> ExportCall<scheduling.Details?> {
  Server.scheduling.update(@id, Edit.of(@schedule(), wanted))
}

pub fn Office.set_schedule(self, wanted: scheduling.Details?) { _ = @ann.send(@scheduling(wanted)) }

// Moves the clock on to this time in New York, on a day of March. `monday` is the first.
pub fn jump_to(at: Str, day: Int = 1) {
  clocks = tzdata.load(new_york) else never
  wall = LocalTime { date: monday.with_day(day), time: time.TimeOfDay.parse(at) else never }
  :unique(moment) = clocks.to_moment(wall) else never
  expect moment.ms() >= checkpoint().at
  move_clock(Duration.from_ms(moment.ms() - checkpoint().at))
}

// The same, and then gives the server a moment for whatever is due.
pub fn skip_to(at: Str, day: Int = 1) {
  jump_to(at, day: day)
  wait(5s)
}

// ## Places

pub fn Office.add_place(self, name: Str) { @ann.send(Server.places.add(@id, Details { name })) }

pub fn Office.place(self, name: Str) -> ShownPlace {
  listed = @ann.send(Server.places.list(@id))
  listed.first_where(place => place.details.name == name) else panic("there's no such place")
}

pub fn Office.choice(self, name: Str) -> Choice { Choice { id: @place(name).id, name } }

pub fn Office.remove_place(self, name: Str) {
  @ann.send(Server.places.remove(@id, Seen.of(@place(name))))
}

pub fn Office.renaming(self, name: Str, new_name: Str) -> ExportCall<Details> {
  place = @place(name)
  Server.places.update(@id, place.id, Edit.of(place.details, Details { name: new_name }))
}

// ## Lunch

pub fn Office.today(self) -> Today { @ann.send(Server.today.overview(@id)) }

// Each party, as in "Pho: Ann Bo".
pub fn Office.plan(self) -> List<Text> {
  @today().plan.parties.map(party => {
    "{party.place.details.name}: {party.guests.map(guest => guest.person.name).join(" ")}"
  })
}

// Each word is a place to tick, and the first is the favorite.
pub fn Office.ticking(self, names: Str) -> ExportCall<()> {
  ticks = names.words().list().map(name => @choice(name))
  Server.answers.go_out(@id, @today().plan.day, Picks { favorite: ticks[0].id, ticks })
}

pub fn Office.staying_in(self) -> ExportCall<()> { Server.answers.stay_in(@id, @today().plan.day) }

pub fn Office.joining(self, place: Str) -> ExportCall<()> {
  Server.answers.join_table(@id, @today().plan.day, @choice(place))
}

// Confirms the plan as it is now.
pub fn Office.confirming(self, leave_at: Str = "", note: Note = "") -> ExportCall<()> {
  shown = @today().plan
  leaving_time = if leave_at.is_empty() { none } else { some(minute(leave_at)) }
  Server.hosting.confirm(@id, shown.day, shown.revision, note, leaving_time)
}

// Reopens the plan as it is now.
pub fn Office.reopening(self) -> ExportCall<()> {
  shown = @today().plan
  Server.hosting.reopen(@id, shown.day, shown.revision)
}

pub fn Office.handing_to(self, name: Str) -> ExportCall<()> {
  Server.hosting.hand_over(@id, @today().plan.day, @id_of(name))
}

// Has Ann give the first answer, so that she's the host, and hires someone for each of the others.
// Someone whose ticks are "" doesn't answer.
pub fn Office.gather(self, answers: [Str]) -> List<TestClient> {
  names: [Str] = ["Ann", "Bo", "Cy", "Di", "Ed", "Flo", "Gus"]
  var members = List<TestClient>()
  for at, ticks in answers {
    member = if at == 0 { copy @ann } else { @hire(names[at]) }
    if not ticks.is_empty() { member.send(@ticking(ticks)) }
    members.push(member)
  }

  members
}

// An office in New York that keeps to `weekdays()`. It's 10:00 there, and people have just
// answered.
pub fn on_schedule(answers: [Str]) -> (Office, List<TestClient>) {
  office = Office(places: "Pho Deli Sushi", zone: new_york)
  office.set_schedule(weekdays())
  jump_to("10:00")
  (office, office.gather(answers))
}

// It's 11:30 there. Ann and Bo have a table at Pho, and Cy and Di at Deli. Ed is left out,
// and Flo hasn't answered.
pub fn two_tables() -> (Office, List<TestClient>) {
  (office, members) = on_schedule(["Pho", "Pho", "Deli", "Deli", "Sushi", ""])
  skip_to("11:30")
  (office, members)
}
