import test_tabs { css, open_tab }
import server/scenarios { anonymous }
import ./account { join_by_form, joined }
import ./main { play }
import ./office { Office }
import ./people

with scenarios

test "a visitor follows a link, makes an account, and joins the group" with test_tabs {
  play(() => {
    office = Office()
    path: Text = "/join/{office.id}/{office.code()}"
    link = office.open(office.ann, "/people").value("Invitation link")
    expect link.starts_with("http") and link.ends_with(path)

    tab = open_tab(path, browser: "phone")
    join_by_form(tab, "abe")
    expect tab.is_visible("Third floor") and tab.is_visible("1 person has joined so far.")
    tab.click("Join the group")
    tab.click("People")
    expect tab.texts(css(".members .name")) == ["abe (you)", "Ann"]
    expect tab.is_visible("2 people in this group")
  })
}

test "a wrong code, or another group's, shows nothing and lets nobody in" {
  play(() => {
    (office, stranger) = (Office(), joined("Mal"))
    own_group = stranger.send(Server.groups.start("UTC", "Basement"))
    code = each("", "guess", stranger.send(Server.invitations.code(own_group)))
    expect stranger.send(Server.invitations.preview(office.id, code)) fails e
      and e.kind is :not_found
    expect stranger.send(Server.invitations.accept(office.id, code)) fails e
      and e.kind is :not_found
    expect stranger.send(Server.people.list(office.id)) fails e and e.kind is :not_found
    expect anonymous().send(Server.invitations.accept(office.id, office.code())) fails e
      and e.kind is :signed_out
  })
}

test "an organizer who follows their own link is still an organizer" {
  play(() => {
    office = Office()
    office.ann.send(Server.invitations.accept(office.id, office.code()))
    expect office.ann.send(Server.people.list(office.id)).map(it => it.is_organizer) == [true]
  })
}

test "a group is full at fifty" {
  set_time_limit(120s)
  play(() => {
    office = Office()
    for number in 2..=50 { _ = office.hire("Temp{number}") }
    expect office.hire("Zed") fails e and e.message.starts_with("Third floor is full.")
  })
}
