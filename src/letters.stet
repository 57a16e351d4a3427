// Whether a waiting mail still applies, and what it has to say. People and places go by their ids.
import time
import ./access { GroupToday, Viewer }
import ./lunch { Lunch }
import ./outbox { Errand, Topic }
import ./requests { Suggestion }
import ./seating { is_going }
import ./state { Group, State }

pub type News =
  | reminder(answer_by: time.TimeOfDay)
  | request(Suggestion)
  | seat(place: Text, company: List<Text>)
  | no_seat(tables: List<Text>)
  | off(host: Text)

pub data Letter { to: Text, news: News }

// This is none if the mail no longer applies.
pub fn letter_for(
  db: State,
  errand: Errand,
  reader: Viewer,
  today: GroupToday,
  now: Moment,
) -> Letter? {
  proved require errand.reader(today.lunch) == reader.person and today.id == errand.group
  claim if result is some(letter) { letter.is_true_of(today.lunch) }
  claim (result is not none)
    == (errand.day == today.day
      and not today.lunch.is_final(now)
      and still_applies(db, errand, today.group, today.lunch, now))
  claim if result is some(letter) {
    letter.to == reader.person
      and letter.to == if errand.mail is :notice(to, _) { some(to) } else { today.lunch.host }
  }

  claim if result?.news is some(:request(plan)) {
    plan.day == errand.day and not requests.was_sent(db, errand.group, reader.person, errand.day)
  }

  if errand.day != today.day or today.lunch.is_final(now) { return none }
  news: News = match errand.mail {
    :notice(to, topic) => try news_for(to, topic, today, now)
    :request => :request(try requests.to_send(db, reader, today, now))
  }

  Letter { to: reader.person, news }
}

fn news_for(person: Str, topic: Topic, today: GroupToday, now: Moment) -> News? {
  GroupToday { group, day, lunch, .. } = today
  match topic {
    :reminder if not lunch.has_answered(person) and now < (try group.times_on(day)).answer_by =>
      :reminder((try group.schedule).answer_by)
    :confirmed(round) if lunch.is_confirmed() and round == lunch.confirmations =>
      seating_of(person, lunch)
    :off(round) if not lunch.is_confirmed() and round == lunch.confirmations => {
      _ = try lunch.seat_of(person)
      :off(try lunch.host)
    }
    else => none
  }
}

fn seating_of(person: Str, lunch: Lunch) -> News? {
  place = (try lunch.seat_of(person)).place else return :no_seat(seating.places_in(lunch.plan))
  :seat(place, seating.sent_to(lunch.plan, place).filter(other => other != person))
}

spec fn still_applies(db: State, errand: Errand, group: Group, lunch: Lunch, now: Moment) -> Bool {
  times = group.times_on(errand.day)
  match errand.mail {
    :notice(to, :reminder) => not is_going(lunch.plan, to)
      and not lunch.staying_in.has(to)
      and times is some(it)
      and now < it.answer_by
    :notice(to, :confirmed(round)) =>
      is_going(lunch.plan, to) and lunch.confirmations == round and lunch.is_confirmed()
    :notice(to, :off(round)) =>
      is_going(lunch.plan, to) and lunch.confirmations == round and not lunch.is_confirmed()
    :request => not lunch.is_confirmed()
      and times is some(it)
      and now < it.leave_at
      and lunch.host is some(host)
      and not requests.was_sent(db, errand.group, host, errand.day)
      and any seat in lunch.plan { seat.place is not none }
  }
}

// Whatever it was queued for, a letter mustn't mislead its reader.
pub spec fn Letter.is_true_of(self, lunch: Lunch) -> Bool {
  match @news {
    :reminder(_) => not is_going(lunch.plan, @to) and not lunch.staying_in.has(@to)
    :request(plan) => lunch.host == @to and not lunch.is_confirmed() and plan.is_that_of(lunch)
    :seat(place, company) => lunch.is_confirmed()
      and lunch.seats(@to, place)
      and every other: Text {
        company.has(other) == (other != @to and lunch.seats(other, place))
      }
    :no_seat(tables) => lunch.is_confirmed() and every place: Text {
      not lunch.seats(@to, place)
        and tables.has(place) == any seat in lunch.plan { seat.place == place }
    }
    :off(host) => not lunch.is_confirmed() and lunch.host == host
  }
}
