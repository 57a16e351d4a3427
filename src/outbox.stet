// Lunch mail that's waiting to go. It's added in the change that causes it, and lunch_mail.stet
// sends it.
import json { Json }
import time
import server/jobs
import server/saved_state { Tx }
import ./lunch { Lunch }
import ./seating

// This has no words and no address, since each try gives the facts as they then stand.
pub data Errand { group: Text, day: time.Date, mail: Mail }

pub Errand is Json {
  is_saved = true
  version = 2

  fn upgrade(take saved: ErrandV1) -> Errand { saved.upgraded() }
}

// A request to confirm names nobody, since it goes to whoever is the host by then.
pub type Mail = notice(to: Text, topic: Topic) | request

pub Mail is Json

// `round` says which of the day's confirmed plans it's about, as in `Lunch.confirmations`.
pub type Topic = reminder | confirmed(round: Int) | off(round: Int)

pub Topic is Json

// Whom it would go to now. `lunch` is today's.
pub fn Errand.reader(self, lunch: Lunch) -> Text? {
  claim (result is none) == (@mail is :request and lunch.host is none)

  match @mail {
    :notice(to, _) => to
    :request => lunch.host
  }
}

// Mail that waits in the same line is sent one at a time.
pub fn Errand.line(self) -> Text {
  match @mail {
    :notice(to, _) => to
    :request => @group
  }
}

pub data Outbox {}

pub Outbox is jobs.Queue {
  name = "lunch mail"
  Value = Errand
}

pub fn add(edit tx: Tx, errand: Errand) { Outbox {}.add(edit tx, errand.line(), errand) }

// What a change to a lunch is news of, if anything, and whom to tell.
pub fn news_of_change(before: Lunch, after: Lunch, caused_by: Str) -> (Topic, List<Text>)? {
  claim (result is none) == (before.is_confirmed() == after.is_confirmed())
  claim if result is some((topic, people)) {
    topic
        == (if after.is_confirmed() {
          Topic.confirmed(after.confirmations)
        } else {
          Topic.off(after.confirmations)
        })
      and every person: Text {
        people.has(person) == (seating.is_going(after.plan, person) and person != caused_by)
      }
  }

  if before.is_confirmed() == after.is_confirmed() { return none }
  round = after.confirmations
  topic: Topic = if after.is_confirmed() { :confirmed(round) } else { :off(round) }
  (topic, after.plan.map(seat => seat.answer.person).filter(person => person != caused_by))
}

// ## Mail that an earlier release left waiting

data ErrandV1 { group: Text, day: time.Date, person: Text, topic: TopicV1 }

pub ErrandV1 is Json

type TopicV1 = reminder | request | confirmed(round: Int) | off(round: Int)

pub TopicV1 is Json

fn ErrandV1.upgraded(self) -> Errand {
  mail: Mail = match @topic {
    :reminder => :notice(@person, :reminder)
    :confirmed(round) => :notice(@person, :confirmed(round))
    :off(round) => :notice(@person, :off(round))
    :request => :request
  }

  Errand { group: @group, day: @day, mail }
}
