// These tests break each rule in `State.rules` on purpose. The mutations never do, so nothing else
// would notice if a rule were weakened or removed.
import calls
import ./planner { LastVisits }
import ./seating { ticking }

const today = time.date(Moment.epoch())

// Ann organizes the group "floor", and Bo, Cy and Ed are in it. Bo and Cy are going, and Bo is the
// host.
fn sample_state() -> State {
  var sample = State {}
  name_group(edit sample, "Third floor")
  sample.roles.put(("floor", "ann"), :organizer)
  for person in ["bo", "cy", "ed"] { sample.roles.put(("floor", person), :member) }
  put_lunch(edit sample, sample_lunch())
  sample
}

fn sample_lunch(cy_ticks: Str = "a") -> Lunch {
  var sample = Lunch()
  sample.answer(ticking("bo", "a"), LastVisits())
  sample.answer(ticking("cy", cy_ticks), LastVisits())
  sample
}

fn put_lunch(edit db: State, saved: Lunch, day: time.Date = today) {
  db.lunches.put(("floor", day), Private("floor", saved))
}

fn name_group(edit db: State, name: GroupName, zone: Str = "UTC") {
  db.groups.put("floor", Private("floor", Group { name, zone, invitation_code: "code" }))
}

fn is_allowed(person: Str, make_edit: fn(edit State)) -> Bool {
  is_allowed_in(sample_state(), person, make_edit)
}

fn is_allowed_in(before: State, person: Str, make_edit: fn(edit State)) -> Bool {
  var after = copy before, tx = saved_state.fake_tx(person, Moment.epoch())
  make_edit(edit after)
  saved_state.run_rules(before, after, edit tx)
  tx.broken_rule is none
}

// ## People and groups

test "nobody sets someone else's name" {
  expect is_allowed("bo", db => db.names.put("bo", "Bo"))
  expect not is_allowed("ann", db => db.names.put("bo", "Bo"))
}

test "only an organizer changes a group" {
  expect is_allowed("ann", db => name_group(edit db, "Roof"))
  expect not is_allowed(each("bo", "stranger"), db => name_group(edit db, "Roof"))
  expect not is_allowed("bo", db => db.groups.remove("floor"))
}

test "only an organizer promotes or removes people" {
  expect is_allowed("di", db => db.roles.put(("floor", "di"), :member))
  expect is_allowed("ann", db => db.roles.put(("floor", "bo"), :organizer))
  expect is_allowed("ann", db => db.roles.remove(("floor", "ed")))
  expect not is_allowed(each("bo", "cy"), db => db.roles.put(("floor", "bo"), :organizer))
  expect not is_allowed("cy", db => db.roles.remove(("floor", "ed")))
}

// At the epoch it's still yesterday in Honolulu.
test "a change of zone leaves today's answers alone" {
  expect is_allowed("ann", db => name_group(edit db, "Roof", zone: "Europe/Paris"))
  expect not is_allowed("ann", db => name_group(edit db, "Roof", zone: "Pacific/Honolulu"))
}

test "nobody who has left the group is still going to lunch" {
  expect not is_allowed(each("ann", "bo"), db => db.roles.remove(("floor", "bo")))
}

// ## Places

test "only a group's members change its places" {
  pho = Private("floor", Place { name: "Pho", note: "", walk_minutes: none })
  expect is_allowed("bo", db => db.places.put(("floor", "pho"), pho))
  expect not is_allowed("stranger", db => db.places.put(("floor", "pho"), pho))
}

test "a place keeps its name while someone else has it ticked" {
  var before = sample_state()
  put_lunch(edit before, sample_lunch(cy_ticks: "ab"))
  name_place(edit before, "b", "Salad")
  expect is_allowed_in(before, "cy", db => name_place(edit db, "b", "Steak"))
  expect is_allowed_in(before, "bo", db => name_place(edit db, "b", "SALAD"))
  expect not is_allowed_in(before, "bo", db => name_place(edit db, "b", "Steak"))
  expect not is_allowed_in(before, "bo", db => db.places.remove(("floor", "b")))
}

fn name_place(edit db: State, id: Str, name: PlaceName) {
  db.places.put(("floor", id), Private("floor", Place { name, note: "", walk_minutes: none }))
}

// ## Lunches

fn may_change_lunch(person: Str, change: fn(edit Lunch) fails calls.CallError) -> Bool {
  var changed = sample_lunch()
  change(edit changed)
  is_allowed(person, db => put_lunch(edit db, changed))
}

test "only a group's members change its lunches" {
  expect not may_change_lunch("mal", it => it.answer(ticking("mal", "a"), LastVisits()))
}

test "only today's lunch is changed" {
  expect not is_allowed("bo", db => put_lunch(edit db, Lunch(), day: today.with_day(2)))
}

test "a lunch that's final never changes, and keeps someone who leaves the group" {
  is_final = each(false, true)
  var before = sample_state(), todays = sample_lunch()
  final_at = Moment.epoch() + if is_final { 0s } else { 1ms }
  todays.confirm("bo", 2, "", final_at - 4h, leaves_at: each(some(final_at), none))
  put_lunch(edit before, todays)
  expect is_allowed_in(before, "cy", db => db.roles.remove(("floor", "cy"))) == is_final
  match each(0..3) {
    0 => todays.stay_in("bo", LastVisits())
    1 => todays.reopen("bo", 2, LastVisits())
    else => todays.hand_over("cy")
  }

  expect is_allowed_in(before, "bo", db => put_lunch(edit db, todays)) == not is_final
}

test "nobody answers for someone else" {
  expect may_change_lunch("cy", it => it.answer(ticking("cy", "b"), LastVisits()))
  expect may_change_lunch("cy", it => it.stay_in("cy", LastVisits()))
  expect not may_change_lunch("bo", it => it.answer(ticking(each("ann", "cy"), "b"), LastVisits()))
  expect not may_change_lunch(each("ann", "bo"), it => it.stay_in("cy", LastVisits()))
}

test "nobody says for someone else that they aren't going, or takes that back" {
  expect may_change_lunch("ann", it => it.stay_in("ann", LastVisits()))
  expect not may_change_lunch("bo", it => it.stay_in("ann", LastVisits()))

  var before = sample_state(), without_ann = sample_lunch()
  without_ann.stay_in("ann", LastVisits())
  put_lunch(edit before, without_ann)
  expect not is_allowed_in(before, "bo", db => put_lunch(edit db, sample_lunch()))
}

test "a changed plan has a new revision" {
  expect not is_allowed("cy", db => put_lunch(edit db, sample_lunch(cy_ticks: "b")))
}

test "only the host confirms, and only the plan as it stands" {
  expect may_change_lunch("bo", it => it.confirm("bo", 2, "", Moment.epoch()))
  expect not may_change_lunch(each("ann", "cy"), it => it.confirm("bo", 2, "", Moment.epoch()))
  expect not may_change_lunch("bo", it => {
    it.answer(ticking("bo", "ab"), LastVisits())
    it.confirm("bo", 3, "", Moment.epoch())
  })
}

test "others change the host only by taking over an open lunch" {
  is_confirmed = each(false, true)
  var before = sample_state(), todays = sample_lunch()
  todays.answer(ticking("ed", "a"), LastVisits())
  if is_confirmed { todays.confirm("bo", 3, "", Moment.epoch()) }
  put_lunch(edit before, todays)
  todays.hand_over("cy")
  expect is_allowed_in(before, each("ann", "bo"), db => put_lunch(edit db, todays))
  expect is_allowed_in(before, "cy", db => put_lunch(edit db, todays)) == not is_confirmed
  expect not is_allowed_in(before, "ed", db => put_lunch(edit db, todays))
}

// ## Mail

test "nobody changes another member's mail switch" {
  var before = sample_state()
  before.mail_switches.put(("floor", "ed"), false)
  expect is_allowed_in(before, "ed", db => db.mail_switches.put(("floor", "ed"), true))
  expect not is_allowed_in(before, "ann", db => db.mail_switches.put(("floor", "ed"), true))
  expect not is_allowed_in(before, "ann", db => db.mail_switches.put(("floor", "bo"), false))
  expect not is_allowed_in(before, "ann", db => db.mail_switches.remove(("floor", "ed")))
  expect is_allowed_in(before, "ann", db => {
    db.mail_switches.remove(("floor", "ed"))
    db.roles.remove(("floor", "ed"))
  })
}

test "a reminder or a request isn't forgotten" {
  start = Moment.epoch()
  var before = sample_state(), alarm = Alarm()
  alarm.set(start)
  times = Times { ask_at: start, answer_by: start + 1h, leave_at: start + 2h }
  if each(false, true) {
    expect alarm.take_reminder(today, times, start)
  } else {
    alarm.note_request("bo", today)
  }

  before.alarms.put("floor", alarm)
  alarm.set(none)
  expect is_allowed_in(before, "ann", db => db.alarms.put("floor", alarm))
  expect not is_allowed_in(before, "ann", db => db.alarms.put("floor", Alarm()))
  expect not is_allowed_in(before, "ann", db => db.alarms.remove("floor"))
}

test "nor is who had a request" {
  var before = sample_state(), alarm = Alarm(), without_bo = Alarm()
  alarm.note_request("bo", today)
  before.alarms.put("floor", alarm)
  alarm.note_request("cy", today)
  without_bo.note_request("cy", today)
  expect is_allowed_in(before, "ann", db => db.alarms.put("floor", alarm))
  expect not is_allowed_in(before, "ann", db => db.alarms.put("floor", without_bo))
}
