import test_tabs
import server/scenarios
import ./groups
import ./invitations
import ./main { play }
import ./office { Office }
import ./people

with scenarios

test "a member's switch starts on, and is theirs alone, for that group alone" with test_tabs {
  play(() => {
    office = Office()
    bo = office.hire("Bo")
    roof = bo.send(Server.groups.start("UTC", "Roof"))
    tab = office.open(bo, "/people")
    expect tab.is_checked("Mail me about lunch")
    tab.click("Mail me about lunch")
    tab.reload()
    expect not tab.is_checked("Mail me about lunch")
    expect office.ann.send(Server.mail_switch.is_on(office.id))
    expect bo.send(Server.mail_switch.is_on(roof))
    tab.click("Mail me about lunch")
    expect bo.send(Server.mail_switch.is_on(office.id))
  })
}

test "someone who leaves and comes back starts with their mail on" {
  play(() => {
    office = Office()
    bo = office.hire("Bo")
    bo.send(Server.mail_switch.set(office.id, false))
    bo.send(Server.people.leave(office.id))
    bo.send(Server.invitations.accept(office.id, office.code()))
    expect bo.send(Server.mail_switch.is_on(office.id))
  })
}
