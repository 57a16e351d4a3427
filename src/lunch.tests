import ./seating { ticking }

const no_visits = LastVisits()
const names: [Str] = ["ann", "bo", "cy", "di", "ed", "flo", "gus"]

// Each word is one person's ticks, in the order of `names`. So Ann is the host.
fn lunch_of(words: Str) -> Lunch {
  var lunch = Lunch()
  for at, letters in words.words().list() { lunch.answer(ticking(names[at], letters), no_visits) }
  lunch
}

fn confirmed(words: Str) -> Lunch {
  var lunch = lunch_of(words)
  lunch.confirm("ann", lunch.revision, "", Moment.epoch())
  lunch
}

fn places(lunch: Lunch) -> Text { lunch.plan.map(seat => seat.place else "-").join("") }

test "a plan can't be confirmed after any change, even one that leaves it the same" {
  var lunch = lunch_of("a a a")
  seen = copy lunch.revision
  match each(0..4) {
    0 => lunch.answer(ticking("di", "z"), no_visits)
    1 => lunch.answer(ticking("bo", "ab"), no_visits)
    2 => lunch.stay_in("cy", no_visits)
    else => for letters in ["b", "a"] { lunch.answer(ticking("bo", letters), no_visits) }
  }

  expect lunch.confirm("ann", seen, "", Moment.epoch()) fails e
    and e.message.contains("answers have changed")
  lunch.confirm("ann", lunch.revision, "", Moment.epoch())
}

test "the host isn't stopped by an unchanged answer, or by someone who was never going" {
  var lunch = lunch_of("a a")
  seen = copy lunch.revision
  lunch.answer(ticking("bo", "a"), no_visits)
  lunch.stay_in("cy", no_visits)
  lunch.confirm("ann", seen, "", Moment.epoch())
  expect lunch.is_confirmed()
}

test "a confirmed plan stands after a dropout if it's still fair" {
  var lunch = confirmed("ab ab ba")
  lunch.stay_in("ann", no_visits)
  expect lunch.is_confirmed() and places(lunch) == "aa" and lunch.host == "bo"
}

test "a dropout never leaves someone eating alone" {
  var lunch = confirmed("a a ba b")
  lunch.stay_in("cy", no_visits)
  expect lunch.stage == :upset("cy") and places(lunch) == "aa-"
}

test "a dropout never leaves the group split for no reason" {
  var lunch = confirmed("a a ba ba b")
  lunch.stay_in("ed", no_visits)
  expect lunch.stage == :upset("ed") and places(lunch) == "aaaa"
}

test "a dropout never leaves someone out of a lunch that everyone could share" {
  var lunch = confirmed("ab ab a b")
  lunch.stay_in("cy", no_visits)
  expect lunch.stage == :upset("cy") and places(lunch) == "bbb"
}

test "a latecomer, or someone left out, joins a table that exists" {
  var lunch = confirmed("a a b b z")
  expect lunch.join_table("ed", "z", no_visits) fails _
  expect lunch.join_table("bo", "b", no_visits) fails _
  lunch.join_table("ed", "b", no_visits)
  lunch.join_table("flo", "a", no_visits)
  expect lunch.is_confirmed() and places(lunch) == "aabbba"
}

test "joining a table ends a split if that place then suits everybody" {
  var lunch = confirmed("a a ba ba b z")
  lunch.stay_in("ed", no_visits)
  lunch.join_table("flo", "a", no_visits)
  expect lunch.stage == :upset("flo") and places(lunch) == "aaaaa"
}

test "someone who was left out keeps their turn to host when they join a table" {
  var lunch = confirmed("a z a a")
  lunch.join_table("bo", "a", no_visits)
  lunch.stay_in("ann", no_visits)
  expect lunch.host == "bo"
}

test "there's no shortfall if reopening would only give more people their favorite" {
  var lunch = confirmed("a a cb cb b b c")
  lunch.stay_in("flo", no_visits)
  expect lunch.is_confirmed() and places(lunch) == "aabbb-" and lunch.shortfall() is none
  lunch.reopen("ann", copy lunch.revision, no_visits)
  expect places(lunch) == "aacc-c"
}

type Place = a | b | c
type Step = answer(Place, Place) | stay_in | confirm | reopen | join_table(Place) | take_over

fn take_step(edit lunch: Lunch, person: Str, step: Step) {
  host = copy (lunch.host else "")
  match step {
    :answer(one, other) => lunch.answer(ticking(person, "{one.name}{other.name}"), no_visits)
    :stay_in => lunch.stay_in(person, no_visits)
    :confirm => lunch.confirm(host, copy lunch.revision, "", Moment.epoch())
    :reopen => lunch.reopen(host, copy lunch.revision, no_visits)
    :join_table(place) => lunch.join_table(person, place.name, no_visits)
    :take_over => lunch.hand_over(person)
  }
}

test "whatever people do, each is listed once, the host is going, and others' answers stay" (
  steps: List<(u8, Step)>,
) {
  var lunch = lunch_of("a ab b b")
  for (who, step) in steps {
    person = names[who % 6]
    others = answers_in(lunch.plan).filter(answer => answer.person != person)
    take_step(edit lunch, person, step) catch _ {}

    listed = lunch.plan.map(seat => seat.answer.person) + lunch.staying_in
    expect Set.of(listed).size == listed.size
    expect lunch.plan.is_empty() or lunch.seat_of(lunch.host else "") is not none
    expect answers_in(lunch.plan).filter(answer => answer.person != person) == others
  }
}

// Who takes over as host depends on this, and so does who gives up their favorite.
test "whatever people do, they stay in the order that they answered in" (steps: List<(u8, Step)>) {
  var lunch = confirmed("a z a b b")
  for (who, step) in steps {
    before = lunch.plan.map(seat => seat.answer.person)
    take_step(edit lunch, names[who % 6], step) catch _ {}

    after = lunch.plan.map(seat => seat.answer.person)
    newcomers = after.filter(person => not before.has(person))
    expect after == before.filter(person => after.has(person)) + newcomers
  }
}

test "whatever people do, there's a shortfall just when reopening seats more" (
  steps: List<(u8, Step)>,
) {
  var lunch = confirmed(each("a ab b", "a a a bc bc b c"))
  for (who, step) in steps {
    take_step(edit lunch, names[who % 7], step) catch _ {}

    var reopened = copy lunch
    if lunch.is_confirmed() { take_step(edit reopened, "", :reopen) }
    (seated, would_seat) = (seated_count(lunch.plan), seated_count(reopened.plan))
    expected = Shortfall { seated, would_seat, going: lunch.plan.size }
    expect lunch.shortfall() == if would_seat > seated { some(expected) } else { none }
  }
}
