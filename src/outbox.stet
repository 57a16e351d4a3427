// Lunch mail that's waiting to go. It's added in the change that causes it, and lunch_mail.stet
// sends it.
import json { Json }
import time
import server/jobs
import server/saved_state { Tx }
import ./lunch { Lunch }
import ./seating

// `round` says which of the day's confirmed plans it's about, as in `Lunch.confirmations`.
pub type Topic = reminder | request | confirmed(round: Int) | off(round: Int)

pub Topic is Json

// This has no words and no address, since each try gives the facts as they then stand.
pub data Errand { group: Text, day: time.Date, person: Text, topic: Topic }

pub Errand is Json { is_saved = true }

pub data Outbox {}

pub Outbox is jobs.Queue {
  name = "lunch mail"
  Value = Errand
}

pub fn add(edit tx: Tx, group: Str, day: time.Date, topic: Topic, people: [Text]) {
  for person in people {
    Outbox {}.add(edit tx, person, Errand { group, day, person, topic })
  }
}

// What a change to a lunch is news of, if anything, and whom to tell.
pub fn news_of_change(before: Lunch, after: Lunch, caused_by: Str) -> (Topic, List<Text>)? {
  claim (result is none) == (before.is_confirmed() == after.is_confirmed())
  claim if result is some((topic, people)) {
    topic
        == (if after.is_confirmed() {
          Topic.confirmed(after.confirmations)
        } else {
          Topic.off(after.confirmations)
        })
      and every person: Text {
        people.has(person) == (seating.is_going(after.plan, person) and person != caused_by)
      }
  }

  if before.is_confirmed() == after.is_confirmed() { return none }
  round = after.confirmations
  topic: Topic = if after.is_confirmed() { :confirmed(round) } else { :off(round) }
  (topic, after.plan.map(seat => seat.answer.person).filter(person => person != caused_by))
}
