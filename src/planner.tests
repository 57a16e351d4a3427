import ./seating { answers_in, is_fair, ticking }

// Each word is one person's ticks, with their favorite first. The result has the place that each is
// sent to, or a dash.
fn seating_for(words: Str, visited_in_order: Str = "") -> Text {
  var answers = List<Answer>(), visits = LastVisits()
  for letters in words.words() { answers.push(ticking("{answers.size}", letters)) }
  for at, letter in visited_in_order.bytes {
    visits["{Char(letter)}"] = time.Date { year: 2027, month: 2, day: at + 1 }
  }

  suggest(answers, visits).map(seat => seat.place else "-").join("")
}

test "a place that suits everybody wins, though it's nobody's favorite" {
  expect seating_for("ac ac bc bc") == "cccc"
}

test "of several that suit everybody, the most loved wins, and then the longest unvisited" {
  expect seating_for("ab ba ba", visited_in_order: "ab") == "bbb"
  expect seating_for("ab ba", visited_in_order: each("ba", "a")) == "bb"
  expect seating_for("ab ba", visited_in_order: each("ab", "")) == "aa"
}

test "the best pair needn't include the most popular place" {
  expect seating_for("pa pa a pb pb b") == "aaabbb"
}

test "the last to answer gives up their favorite so that nobody eats alone" {
  expect seating_for("a ab ab ab b") == "aaabb"
}

test "nobody gives up their favorite while someone else wouldn't mind" {
  expect seating_for("a cab ab ab b") == "abaab"
}

test "those who don't mind even out the parties" {
  expect seating_for("cab dab eab a a b") == "babaab"
}

test "three people can't split, so one is left out" { expect seating_for("a ab b") == "aa-" }

test "the group isn't split when that would seat nobody more" {
  expect seating_for("a a ba ba z") == "aaaa-"
}

test "there are never three parties" { expect seating_for("a a b b b c c c") == "--bbbccc" }

test "nobody is seated until two people share a place" {
  expect seating_for("") == "" and seating_for("ab") == "-" and seating_for("a b c") == "---"
}

// ## Against trying every way to seat everyone

type Place = a | b | c | d
data Taste { favorite: Place, also: Place?, and_also: Place? }

fn every_plan(answers: [Answer]) -> List<List<Seat>> {
  var plans: List<List<Seat>> = [[]]
  for answer in answers {
    var seats = answer.ticks.map(place => Seat { answer, place })
    seats.push(Seat { answer, place: none })
    plans = plans.flat_map(plan => seats.map(seat => plan + [seat]))
  }

  plans
}

fn merit(plan: [Seat]) -> (Int, Int, Int) {
  places = plan.filter_map(seat => seat.place)
  (places.size, -Set.of(places).size, plan.count(seat => seat.place == seat.answer.favorite))
}

test "no fair plan seats more people, uses fewer tables, or grants more favorites" (
  tastes: [Taste; 6],
  size: u8,
) {
  var answers = List<Answer>()
  for taste in tastes[..3 + size % 4] {
    letters = "{taste.favorite.name}{taste.also?.name else ""}{taste.and_also?.name else ""}"
    answers.push(ticking("{answers.size}", letters))
  }

  plan = suggest(answers, LastVisits())
  rivals = every_plan(answers).filter(rival => is_fair(rival) and merit(rival).1 >= -2)
  expect is_fair(plan) and answers_in(plan) == answers
  expect rivals.map(merit).max() == merit(plan)
}
