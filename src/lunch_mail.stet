// Sends what's in the outbox.
import error
import smtp
import server/jobs { Queue }
import server/mail
import server/saved_state { Tx }
import ./access { Viewer }
import ./letter_wording
import ./letters { Letter }
import ./lunch { Lunch }
import ./mail_settings { Mailer }
import ./outbox { Errand, Outbox }
import ./requests
import ./state { database, State }

const options = jobs.Options {
  // Lunch can't wait the usual ten minutes for a try.
  waits: [1s, 2s, 5s, 10s, 30s],

  // Even a refusal may pass, and every mail stops applying by midnight.
  give_up: :not_ever,

  // So that "it's off" can't overtake a confirmation that's on its way to the same person.
  max_concurrent_per_owner: 1,
}

// Runs until the server stops. It runs even if mail isn't set up, or the outbox would only grow.
pub fn send_all() {
  settings = some(mail_settings.for_links()) catch _ { none }
  Outbox {}.run(database, :one_peer, job => send(settings, job.value), finish, options: options)
}

// Returns whom it went to, or none if it was dropped. If this fails, it's called again later.
fn send(settings: (Mailer, Href)?, errand: Errand) -> Text? {
  // A try sends at most one mail, which goes only to the reader of a letter that's ready.
  claim mail.try_send_smtp_if.calls.size <= 1
  claim before mail.try_send_smtp_if(m: sent) {
    sent.to.size == 1
      and sent.cc.is_empty()
      and sent.bcc.is_empty()
      and last ready(errand: errand) returned some(found)
      and last address_of(found.letter.to) returned address
      and sent.to[0].address == address
  }

  db = database.state()
  Ready { letter, reader, lunch } = ready(db, errand, Clock.now()) else return none
  (mailer, site_url) = settings else fail error.other("mail isn't set up")
  words = letter_wording.words_for(db, reader, letter.news, lunch, site_url) catch e {
    fail error.other("a letter can't be written: {e}")
  }

  message = smtp.Mail {
    sender: smtp.Mailbox { name: "", address: mailer.sender },
    to: [smtp.Mailbox { name: "", address: address_of(letter.to) }],
    subject: words.subject,
    text: words.text,
  }

  // A relay can be slow, so this looks again before it lets go. Tries may differ, so there's no
  // key.
  verdict = mail.try_send_smtp_if(mailer.relay, "", message, confirm: () => {
    ready(database.state(), errand, Clock.now())?.letter == letter
  })

  jobs.require_sent(verdict)
  letter.to
}

// This is the change that takes a mail out of the outbox.
fn finish(edit db: State, edit tx: Tx, errand: Errand, sent_to: Text?) {
  if errand.mail is :request { requests.finish(edit db, edit tx, errand, sent_to) }
}

fn address_of(person: Str) -> smtp.Address {
  address = database.members().get(person)?.name else ""
  smtp.Address.parse_international(address) else fail error.other("a member has no valid address")
}

data Ready { letter: Letter, reader: Viewer, lunch: Lunch }

fn ready(db: State, errand: Errand, now: Moment) -> Ready? {
  claim if result is some(found) {
    key = (errand.group, found.letter.to)
    db.roles.row(key) is not none
      and db.mail_switches.row(key) != false
      and (found.reader.group, found.reader.person) == key
  }

  claim if result is some(found) {
    identical(found.lunch, access.saved_lunch(db, errand.group, errand.day))
      and found.letter.is_true_of(found.lunch)
      and not found.lunch.is_final(now)
      and access.saved_group(db, errand.group)?.day_at(now) == errand.day
  }

  claim if result is some(found) and found.letter.news is :request(plan) {
    plan.day == errand.day and not requests.was_sent(db, errand.group, found.letter.to, errand.day)
  }

  today = try access.unattended(db, errand.group, now)
  reader = try access.recipient(db, errand.group, try errand.reader(today.lunch))
  letter = try letters.letter_for(db, errand, reader, today, now)
  Ready { letter, reader, lunch: today.lunch }
}
