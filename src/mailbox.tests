// Reads the mail that the server has sent, for other files' scenes.
import server/scenarios { Checkpoint, checkpoint, TestClient, wait }
import ./office { jump_to, Office, skip_to, two_tables }

// The first sentence of three kinds of mail.
pub const reminder = "You haven't said whether you're coming to lunch."
pub const request = "You're today's host, and the plan is waiting for you to confirm it."
pub const is_off = "The plan that was confirmed is off, and answers are open again."

// `opening` is all that comes before the first blank line, as one line.
data Mail { reader: Text, opening: Text }

// Gives the server a moment to send. They're in order of name, and each person's are oldest first.
fn delivered(since: Checkpoint) -> List<Mail> {
  wait(5s)
  mails = since.outgoing_calls("MAIL").map(call => Mail {
    reader: call.header("to").replace("<", "").cut('@').0,
    opening: call.body.replace("\r", "").cut_text("\n\n").0.replace("\n", " "),
  })

  mails.sorted_by(mail => mail.reader[..])
}

// Every mail since then, as in "Bo: You're going to…".
pub fn mailed(since: Checkpoint) -> List<Text> {
  delivered(since).map(mail => "{mail.reader}: {mail.opening}")
}

// The openings of one person's.
pub fn mailed_to(name: Str, since: Checkpoint) -> List<Text> {
  delivered(since).filter(mail => mail.reader == name).map(mail => mail.opening)
}

// Who has been mailed since then, as in "Ann Bo". Someone who had two mails is there twice.
pub fn readers(since: Checkpoint, saying: Str = "") -> Text {
  mails = delivered(since).filter(mail => mail.opening.contains(saying))
  mails.map(mail => mail.reader).join(" ")
}

// Who is mailed on the way to that time.
pub fn mailed_by(at: Str, day: Int = 1) -> Text {
  since = checkpoint()
  jump_to(at, day: day)
  readers(since)
}

// ## The request to confirm

// Who has been mailed one since then.
pub fn asked(since: Checkpoint) -> Text { readers(since, saying: request) }

// The lines that give the plan, in the one mail since then.
pub fn plan_mailed(since: Checkpoint) -> List<Text> {
  paragraph_after("Until you do, this is only a suggestion:\n", since).lines().map(it => Text(it))
}

// The path of the link in the one mail since then.
pub fn link_mailed(since: Checkpoint) -> Text {
  paragraph_after("\nConfirm this plan: https://app.example", since)
}

fn paragraph_after(words: Str, since: Checkpoint) -> Text {
  [mail] = since.outgoing_calls("MAIL") else panic("there isn't just one mail")
  body = mail.body.replace("\r", "")
  [_, rest] = body.split_text(words).list() else panic("the mail doesn't say that just once")
  rest.cut_text("\n\n").0
}

// It's 11:46, and Ann has been asked to confirm `two_tables`. The last part is her link's path.
pub fn requested() -> (Office, List<TestClient>, Text) {
  (office, members) = two_tables()
  since = checkpoint()
  skip_to("11:45")
  jump_to("11:46")
  (office, members, link_mailed(since))
}
