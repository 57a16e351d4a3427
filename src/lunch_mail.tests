// Mail about the plan.
import calls { Edit }
import server/scenarios { checkpoint, wait }
import ./groups
import ./mail_switch
import ./mailbox { is_off, mailed, readers }
import ./main { play }
import ./office { Office, skip_to, two_tables }
import ./people
import ./reset

with scenarios

test "everyone who's going is told of a confirmed plan, except whoever confirmed it" {
  play(() => {
    (office, _) = two_tables()
    since = checkpoint()
    office.ann.send(office.confirming(leave_at: "12:15", note: "Lobby"))
    skip_to("11:31")
    skip_to("11:45")
    details = "Leaving at 12:15. The host's note: Lobby"
    expect mailed(since) == [
      "Bo: You're going to Pho, with Ann. {details}",
      "Cy: You're going to Deli, with Di. {details}",
      "Di: You're going to Deli, with Cy. {details}",
      "Ed: The plan is confirmed, and you have no seat in it. The tables are at Pho and Deli. {details}",
    ]
  })
}

test "a mail needs no schedule, and has one address, the group's name and its links" {
  play(() => {
    office = Office(places: "Pho Deli")
    _ = office.gather(["Pho", "Pho", "Pho", "Pho", "Deli"])
    since = checkpoint()
    office.ann.send(office.confirming())
    expect mailed(since)[2..] == [
      "Di: You're going to Pho, with Ann, Bo and Cy.",
      "Ed: The plan is confirmed, and you have no seat in it. The table is at Pho.",
    ]

    [mail] = since.outgoing_calls("MAIL Bo@example.com") else never
    today: Text = "https://app.example/groups/{office.id}"
    expect mail.header("subject") == "Third floor: Lunch is at Pho"
    expect mail.body.lines() == [
      "You're going to Pho, with Ann, Cy and Di.",
      "",
      "Today's lunch in Third floor: {today}",
      "",
      "To stop these, switch off \"Mail me about lunch\" under People: {today}/people",
    ]

    expect since.places_reached("Ann@example.com").is_empty()
    expect since.places_reached("Bo@example.com") == [:mail("Bo@example.com")]
  })
}

type Undoing = dropout | leaving | removal | reopening

test "everyone who's still going is told that it's off, except whoever caused that" {
  undoing = each(Undoing.all)
  play(() => {
    (office, members) = two_tables()
    [ann, _, _, di, ..] = members else never
    ann.send(office.confirming(leave_at: "12:15", note: "Lobby"))
    wait(5s)
    since = checkpoint()
    (member, call, told) = match undoing {
      :dropout => (di, office.staying_in(), "Ann Bo Cy Ed")
      :leaving => (di, Server.people.leave(office.id), "Ann Bo Cy Ed")
      :removal => (ann, Server.people.remove(office.id, office.id_of("Di")), "Bo Cy Ed")
      :reopening => (ann, office.reopening(), "Bo Cy Di Ed")
    }

    member.send(call)
    expect mailed(since) == told.words().list().map(name => {
      "{name}: {is_off} {if name == "Ann" { "You're" } else { "Ann is" }} the host."
    })
  })
}

test "a latecomer who upsets the plan isn't told that it's off" {
  play(() => {
    office = Office(places: "Pho Deli Sushi")
    members = office.gather(["Pho", "Pho", "Deli Pho", "Deli Pho", "Deli", "Sushi"])
    office.ann.send(office.confirming())
    members[4].send(office.staying_in())
    wait(5s)
    since = checkpoint()
    members[5].send(office.joining("Pho"))
    expect readers(since) == "Ann Bo Cy Di"
  })
}

test "a change that leaves the plan standing mails nobody" {
  play(() => {
    (office, members) = two_tables()
    [ann, _, cy, di, ed, _] = members else never
    ann.send(office.confirming(leave_at: "12:15"))
    wait(5s)
    since = checkpoint()
    ed.send(office.joining("Deli"))
    di.send(office.staying_in())
    ann.send(office.handing_to("Bo"))
    skip_to("12:15")
    cy.send(Server.people.leave(office.id))
    ann.send(Server.people.remove(office.id, office.id_of("Bo")))
    expect mailed(since).is_empty() and office.plan() == ["Pho: Ann Bo", "Deli: Cy Ed"]
  })
}

test "the switch stops lunch mail, and not mail about an account" {
  play(() => {
    office = Office(places: "Pho")
    [ann, bo, _] = office.gather(["Pho", "Pho", "Pho"]) else never
    bo.send(Server.mail_switch.set(office.id, false))
    since = checkpoint()
    ann.send(office.confirming())
    expect mailed(since) == ["Cy: You're going to Pho, with Ann and Bo."]
    bo.send(Server.reset.send_link("bo@example.com"))
    wait(20s)
    expect mailed(since)[0].starts_with("Bo: https://app.example/reset#")
  })
}

test "a line break in a name or a note doesn't stop a mail, or add a line to it" {
  play(() => {
    office = Office(places: "Pho")
    _ = office.gather(["Pho", "Pho"])
    saved = office.ann.send(Server.groups.details(office.id))
    renamed = groups.Details { ..saved, name: "Café\r\nBcc: mal\u{0}" }
    _ = office.ann.send(Server.groups.update(office.id, Edit.of(saved, renamed)))
    since = checkpoint()
    office.ann.send(office.confirming(note: "Hi\nGo\u{2028}to Deli"))
    wait(5s)
    [mail] = since.outgoing_calls("MAIL") else never
    expect mail.header("subject") == "Café  Bcc: mal : Lunch is at Pho"
    expect mail.body.lines()[1] == "The host's note: Hi Go to Deli"
  })
}
