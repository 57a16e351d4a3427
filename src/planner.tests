import ./seating { answers_in, is_fair, ticking }

// Each word is one person's ticks, with their favorite first. The result has the place that each is
// sent to, or a dash.
fn seating_for(words: Str, visited_in_order: Str = "") -> Text {
  var answers = List<Answer>()
  for letters in words.words() { answers.push(ticking("{answers.size}", letters)) }
  suggest(answers, visits_to(visited_in_order)).map(seat => seat.place else "-").join("")
}

// Each letter is the place that the group went to on one day, with the latest last.
fn visits_to(letters: Str) -> LastVisits {
  var visits = LastVisits()
  for at, letter in letters.bytes {
    visits["{Char(letter)}"] = time.Date { year: 2027, month: 2, day: at + 1 }
  }

  visits
}

test "a place that suits everybody wins, though it's nobody's favorite" {
  expect seating_for("ac ac bc bc") == "cccc"
}

test "of several that suit everybody, the most loved wins, and then the longest unvisited" {
  expect seating_for("ab ba ba", visited_in_order: "ab") == "bbb"
  expect seating_for("ab ba", visited_in_order: each("ba", "a")) == "bb"
  expect seating_for("ab ba", visited_in_order: each("ab", "")) == "aa"
}

test "of pairs that seat equally many, the most loved wins, however lately it was visited" {
  expect seating_for("a a bc bc", visited_in_order: each("cb", "cab", "cba")) == "aabb"
}

test "of equally loved pairs, the one whose latest visit is oldest wins" {
  expect seating_for("ab ba cd dc", visited_in_order: each("bdac", "ac")) == "bbdd"
  expect seating_for("ab ba cd dc", visited_in_order: each("adbc", "bc")) == "aadd"

  // Only a with b, or c with d, seats everyone. a has the oldest visit, but b has the newest.
  expect seating_for("ac ca ad da bc cb bd db", visited_in_order: "acdb") == "ccddccdd"
}

test "if two pairs share their latest visit, their other places decide" {
  expect seating_for("a a bc cb", visited_in_order: each("cba", "ba")) == "aacc"
  expect seating_for("a a bc cb", visited_in_order: each("bca", "ca")) == "aabb"
}

// The server puts an answer's ticks in the order in which their places were added to the list.
test "of pairs that tie in every other way, the one whose places rank higher in the answers wins" {
  visited = each("", "a")
  expect seating_for("a a bc cb", visited_in_order: visited) == "aabb"
  expect seating_for("a a cb bc", visited_in_order: visited) == "aacc"
}

// Only a with d, or b with c, seats everyone.
test "a pair ranks by its lower-ranked place first" { expect seating_for("ab ca bd dc") == "bcbc" }

test "the best pair needn't include the most popular place" {
  expect seating_for("pa pa a pb pb b") == "aaabbb"
}

test "the last to answer gives up their favorite so that nobody eats alone" {
  expect seating_for("a ab ab ab b") == "aaabb"
}

test "nobody gives up their favorite while someone else wouldn't mind" {
  expect seating_for("a cab ab ab b") == "abaab"
}

test "those who don't mind even out the parties" {
  expect seating_for("cab dab eab a a b") == "babaab"
}

test "three people can't split, so one is left out" { expect seating_for("a ab b") == "aa-" }

test "the group isn't split when that would seat nobody more" {
  expect seating_for("a a ba ba z") == "aaaa-"
}

test "there are never three parties" { expect seating_for("a a b b b c c c") == "--bbbccc" }

test "nobody is seated until two people share a place" {
  expect seating_for("") == "" and seating_for("ab") == "-" and seating_for("a b c") == "---"
}

// ## Against trying every way to seat everyone

type Place = a | b | c | d
data Taste { favorite: Place, also: Place?, and_also: Place? }

fn every_plan(answers: [Answer]) -> List<List<Seat>> {
  var plans: List<List<Seat>> = [[]]
  for answer in answers {
    var seats = answer.ticks.map(place => Seat { answer, place })
    seats.push(Seat { answer, place: none })
    plans = plans.flat_map(plan => seats.map(seat => plan + [seat]))
  }

  plans
}

// Each day's visit counts for more than all of the earlier ones put together.
fn merit(plan: [Seat], visited: [Place]) -> (Int, Int, Int, Int) {
  places = plan.filter_map(seat => seat.place)
  favorites = plan.count(seat => seat.place == seat.answer.favorite)
  var boredom = 0
  for day, place in visited {
    if places.has(place.name) { boredom += 1 << day }
  }

  (places.size, -Set.of(places).size, favorites, -boredom)
}

fn expect_best_plan(words: [Text], visited: [Place]) {
  var answers = List<Answer>()
  for letters in words { answers.push(ticking("{answers.size}", letters)) }

  plan = suggest(answers, visits_to(visited.map(place => place.name).join("")))
  rivals = every_plan(answers).filter(rival => is_fair(rival) and merit(rival, visited).1 >= -2)
  expect is_fair(plan) and answers_in(plan) == answers
  expect rivals.map(rival => merit(rival, visited)).max() == merit(plan, visited)
}

test "no fair plan seats more people, uses fewer tables, or grants more favorites" (
  tastes: [Taste; 6],
  size: u8,
) {
  words: List<Text> = tastes[..3 + size % 4].map(taste => {
    "{taste.favorite.name}{taste.also?.name else ""}{taste.and_also?.name else ""}"
  })

  expect_best_plan(words, [])
}

// Generated answers seldom tie, so these are chosen to.
test "of the plans that tie, none was visited less recently" (visited: [Place; 5]) {
  words = each("abc bca cab", "ab ba cd dc", "a a bcd cdb dbc", "ac cb bd da")
  expect_best_plan(words.words().list().map(word => Text(word)), visited)
}
