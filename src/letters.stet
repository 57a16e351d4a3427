// Whether a waiting mail still applies, and what it has to say. People and places go by their ids.
import time
import ./lunch { Lunch }
import ./outbox { Errand }
import ./seating
import ./state { Group }

pub type News =
  | reminder(answer_by: time.TimeOfDay)
  | request(leave_at: time.TimeOfDay, plan: Suggestion)
  | seat(place: Text, company: List<Text>)
  | no_seat(tables: List<Text>)
  | off(host: Text)

// The request's link names `day` and `revision`, so that it can confirm no other plan.
pub data Suggestion { day: time.Date, revision: Int, parties: List<Party>, left_out: List<Text> }

pub data Party { place: Text, people: List<Text> }

pub data Letter { to: Text, news: News }

// `lunch` is today's. This is none if the mail no longer applies.
pub fn letter_for(errand: Errand, group: Group, lunch: Lunch, now: Moment) -> Letter? {
  claim if result is some(letter) { letter.is_true_of(lunch) }
  claim (result is not none)
    == (errand.day == group.day_at(now)
      and not lunch.is_final(now)
      and still_applies(errand, group, lunch, now))
  claim if result is some(letter) {
    letter.to == if errand.topic is :request { lunch.host } else { some(errand.person) }
  }

  claim if result?.news is some(:request(_, plan)) { plan.day == errand.day }

  if errand.day != group.day_at(now) or lunch.is_final(now) { return none }
  to = errand.person
  match errand.topic {
    :reminder
        if not lunch.has_answered(to) and now < (try group.times_on(errand.day)).answer_by => {
      Letter { to, news: :reminder((try group.schedule).answer_by) }
    }
    // The job may have changed hands since this was queued.
    :request if lunch.awaits_host() and now < (try group.times_on(errand.day)).leave_at => {
      plan = suggestion(errand.day, lunch)
      Letter { to: try lunch.host, news: :request((try group.schedule).leave_at, plan) }
    }
    :confirmed(round) if lunch.is_confirmed() and round == lunch.confirmations => {
      Letter { to, news: try seating_of(to, lunch) }
    }
    :off(round) if not lunch.is_confirmed() and round == lunch.confirmations => {
      _ = try lunch.seat_of(to)
      Letter { to, news: :off(try lunch.host) }
    }
    else => none
  }
}

fn suggestion(day: time.Date, lunch: Lunch) -> Suggestion {
  claim result.day == day and result.is_that_of(lunch)

  parties =
    seating.places_in(lunch.plan).map(place => Party { place, people: sent_to(place, lunch) })

  Suggestion { day, revision: lunch.revision, parties, left_out: sent_to(none, lunch) }
}

fn sent_to(place: Text?, lunch: Lunch) -> List<Text> {
  claim every person: Text {
    result.has(person)
      == any seat in lunch.plan { seat.answer.person == person and seat.place == place }
  }

  lunch.plan.filter(seat => seat.place == place).map(seat => seat.answer.person)
}

fn seating_of(person: Str, lunch: Lunch) -> News? {
  place = (try lunch.seat_of(person)).place else return :no_seat(seating.places_in(lunch.plan))
  others = lunch.plan.filter(seat => seat.place == place and seat.answer.person != person)
  :seat(place, others.map(seat => seat.answer.person))
}

spec fn still_applies(errand: Errand, group: Group, lunch: Lunch, now: Moment) -> Bool {
  is_going = seating.is_going(lunch.plan, errand.person)
  times = group.times_on(errand.day)
  match errand.topic {
    :reminder => not is_going
      and not lunch.staying_in.has(errand.person)
      and times is some(it)
      and now < it.answer_by
    :request => not lunch.is_confirmed()
      and times is some(it)
      and now < it.leave_at
      and any seat in lunch.plan { seat.place is not none }
    :confirmed(round) => is_going and lunch.confirmations == round and lunch.is_confirmed()
    :off(round) => is_going and lunch.confirmations == round and not lunch.is_confirmed()
  }
}

// Whatever it was queued for, a letter mustn't mislead its reader.
pub spec fn Letter.is_true_of(self, lunch: Lunch) -> Bool {
  match @news {
    :reminder(_) => not seating.is_going(lunch.plan, @to) and not lunch.staying_in.has(@to)
    :request(_, plan) => lunch.host == @to and not lunch.is_confirmed() and plan.is_that_of(lunch)
    :seat(place, company) => lunch.is_confirmed()
      and lunch.seats(@to, place)
      and every other: Text {
        company.has(other) == (other != @to and lunch.seats(other, place))
      }
    :no_seat(tables) => lunch.is_confirmed() and every place: Text {
      not lunch.seats(@to, place)
        and tables.has(place) == any seat in lunch.plan { seat.place == place }
    }
    :off(host) => not lunch.is_confirmed() and lunch.host == host
  }
}

spec fn Suggestion.is_that_of(self, lunch: Lunch) -> Bool {
  has_each_table = @parties.map(party => party.place) == seating.places_in(lunch.plan)

  has_right_people = every party in @parties {
    not party.people.is_empty()
      and every person: Text { party.people.has(person) == lunch.seats(person, party.place) }
  }

  has_left_out = every person: Text {
    @left_out.has(person)
      == any seat in lunch.plan { seat.answer.person == person and seat.place is none }
  }

  @revision == lunch.revision and has_each_table and has_right_people and has_left_out
}
