// Each letter is a place that the person ticked, and the first is their favorite.
pub fn ticking(person: Str, letters: Str) -> Answer {
  ticks: List<Text> = letters.bytes.map(letter => "{Char(letter)}")
  Answer { person, favorite: ticks[0], ticks }
}

// Reads a plan such as "ab>a a>a c", in which two people go to a, and the third is left out.
fn plan_of(text: Str) -> List<Seat> {
  var plan = List<Seat>()
  for word in text.words() {
    (letters, place) = word.cut('>')
    plan.push(Seat { answer: ticking("{plan.size}", letters), place: place.map(it => Text(it)) })
  }

  plan
}

test "one table, two tables, and nobody going are all fair" {
  expect is_fair(plan_of(each("ab>a a>a c", "a>a a>a ab>b b>b", "a b", "")))
}

test "it's unfair to send someone where they didn't tick" {
  expect not is_fair(plan_of("a>a a>a b>a"))
}

test "it's unfair to send someone to eat alone" {
  expect not is_fair(plan_of(each("a>a", "a>a a>a b>b")))
}

test "it's unfair to split the group while one place suits everybody" {
  expect not is_fair(plan_of(each("a>a a>a ba>b ba>b", "ac>a ac>a bc>b bc>b")))
}

test "it's unfair to leave someone out while one place suits everybody" {
  expect not is_fair(plan_of(each("ab>a ab>a b", "a a")))
}
