import test_tabs { css, open_blank_tab, open_tab }
import server/scenarios { move_clock }
import ./account { join_by_form, joined, sign_in_by_form }
import ./main { play }
import ./office { monday, Office }
import ./invitations

with scenarios

test "a newcomer makes an account and starts a group, which nobody else sees" with test_tabs {
  play(() => {
    tab = open_tab("/")
    join_by_form(tab, "Ann")
    tab.type("Group name", " ")
    tab.click("Start the group")
    expect tab.is_visible("Name the group in up to 40 characters.")
    tab.type("Group name", "Third floor")
    tab.click("Start the group")
    address = tab.address()
    tab.visit("/")
    expect tab.address() == address
    tab.click("Account")
    tab.click("Your groups")
    expect tab.texts(css(".groups small")) == ["1 person"]
    expect joined("Bo").send(Server.groups.mine()).is_empty()
  })
}

test "someone who is in several groups is shown each, with its size" with test_tabs {
  play(() => {
    bo = Office().hire("Bo")
    _ = bo.send(Server.groups.start("UTC", "Roof"))
    expect bo.open_tab("/").texts(css(".groups h2, .groups small"))
      == ["Third floor", "2 people", "Roof", "1 person"]
  })
}

test "nobody is in more than ten groups" {
  play(() => {
    ann = joined("Ann")
    for number in 1..=10 { _ = ann.send(Server.groups.start("UTC", "Floor {number}")) }
    expect ann.send(Server.groups.start("UTC", "Roof")) fails e
      and e.message == "You're already in 10 groups. Leave one first."

    bo = joined("Bo")
    roof = bo.send(Server.groups.start("UTC", "Roof"))
    expect ann.send(Server.invitations.accept(roof, bo.send(Server.invitations.code(roof)))) fails e
      and e.message == "You're already in 10 groups. Leave one first."
  })
}

test "a group starts in its founder's time zone, which an organizer can change" with test_tabs {
  play(() => {
    ann = joined("Ann")
    tab = open_blank_tab()
    tab.set_time_zone("Asia/Tokyo")
    tab.visit("/")
    sign_in_by_form(tab, "Ann", "a-password")
    tab.type("Group name", "Third floor")
    for step in ["Start the group", "People"] { tab.click(step) }
    expect tab.value("Time zone") == "Asia/Tokyo"
    tab.type("Group name", "Roof")
    tab.type("Time zone", "Europe/Paris")
    tab.click("Save settings")
    id = ann.send(Server.groups.mine())[0].id
    expect ann.send(Server.groups.details(id)) == Details { name: "Roof", zone: "Europe/Paris" }
  })
}

// Scenes start at 09:00 UTC, when it's still yesterday in Honolulu.
test "a change of zone is refused if it's made up, would hide today's answers, or is a member's" {
  play(() => {
    office = Office(places: "Pho")
    [ann, bo] = office.gather(["Pho", "Pho"]) else never
    saved = ann.send(Server.groups.details(office.id))
    (member, zone, reason) = each(
      (ann, "Mars/Olympus", "Choose a time zone"),
      (ann, "Pacific/Honolulu", "It's another day there"),
      (bo, "Europe/Paris", "Only an organizer"),
    )

    change = Edit.of(saved, Details { ..saved, zone })
    expect member.send(Server.groups.update(office.id, change)) fails e
      and e.message.starts_with(reason)
  })
}

test "a change of zone can go back a day, but not to a lunch that has answers" {
  play(() => {
    office = Office(places: "Pho")
    _ = office.gather(["Pho", "Pho"])
    saved = office.ann.send(Server.groups.details(office.id))
    change = Edit.of(saved, Details { ..saved, zone: "Pacific/Honolulu" })
    move_clock(24h)
    expect office.ann.send(Server.groups.update(office.id, change)) fails e
      and e.message.starts_with("It's another day there")

    move_clock(24h)
    _ = office.ann.send(Server.groups.update(office.id, change))
    expect office.today().plan.day == monday.with_day(2)
  })
}

test "a change of zone doesn't hide that someone isn't going" {
  play(() => {
    office = Office(places: "Pho")
    office.hire("Bo").send(office.staying_in())
    saved = office.ann.send(Server.groups.details(office.id))
    change = Edit.of(saved, Details { ..saved, zone: "Pacific/Honolulu" })
    expect office.ann.send(Server.groups.update(office.id, change)) fails e
      and e.message.starts_with("It's another day there")
  })
}
