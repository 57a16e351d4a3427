// old_store/ was saved by the last release that had no schedules and no lunch mail. It has one
// group in New York, whose members ann, bo and cy had lunch at Pho on January 8, 2027.
import server/scenarios { anonymous, checkpoint, TestClient }
import ./account { mailed_code, signed_in }
import ./groups
import ./history
import ./mail_switch
import ./mailbox { mailed }
import ./main { play_on }
import ./office { Office, skip_to }
import ./reset

with scenarios

const saved = embed "old_store/"

// A scene can't check a password that a real server hashed.
fn with_new_password(name: Str) -> TestClient {
  since = checkpoint()
  anonymous().send(Server.reset.send_link("{name}@example.com"))
  anonymous().send(Server.reset.set_password(mailed_code(name, since), "a-password"))
  signed_in(name)
}

test "an older group opens with no schedule, and with everyone's mail on" {
  play_on(saved, () => {
    members = ["ann", "bo", "cy"].map(name => with_new_password(name))
    [ann, _, cy] = members else never
    office = Office { id: ann.send(Server.groups.mine())[0].id, ann }
    expect ann.send(Server.history.visits(office.id)).map(visit => visit.guests.size) == [3]
    expect office.schedule() is none
    expect members.all(member => member.send(Server.mail_switch.is_on(office.id)))

    since = checkpoint()
    skip_to("10:30")
    for member in members { member.send(office.ticking("Pho")) }
    ann.send(office.confirming())
    expect mailed(since)
      == ["bo: You're going to Pho, with ann and cy.", "cy: You're going to Pho, with ann and bo."]

    skip_to("14:00")
    cy.send(office.staying_in())
    expect office.plan() == ["Pho: ann bo"]
  })
}
