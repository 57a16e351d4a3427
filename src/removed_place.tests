// A place that's removed from the list while people have it ticked.
import calls { Seen }
import test_tabs { BrowserTab, css }
import server/scenarios { checkpoint, wait }
import ./confirm_page { expect_button, expect_no_button }
import ./mailbox { link_mailed, mailed, plan_mailed, requested }
import ./main { play }
import ./office { new_york, Office, on_schedule, skip_to, two_tables }
import ./places

with scenarios, test_tabs

const mark = "Removed from the list"
const pho_is_removed = "Pho has been removed from the list, so review the plan on Today."

// What's marked, as in "ballot Pho, plan Pho".
fn marks(tab: BrowserTab) -> Text {
  var found = List<Text>()
  for place in ["Deli", "Pho", "Sushi"] {
    table: Text = "[aria-label='Table at {place}']"
    for (part, selector) in [
      ("ballot", Text(".ballot li:has([aria-label={place}])")),
      ("plan", Text(".plan > .floor {table}")),
      ("review", Text(".review {table}")),
    ] {
      if tab.texts(css(selector)).any(text => text.contains(mark)) { found.push("{part} {place}") }
    }
  }

  found.join(", ")
}

test "a removed place is marked without a reload, and the link has no button until it's back" {
  play(() => {
    (office, members, link) = requested()
    (today, linked) = (office.open(office.ann), office.ann.open_tab(link))
    today.click("Review and confirm")
    is_pressed = each(false, true)
    if is_pressed {
      linked.set_network(:late_request(5s))
      linked.click("Confirm the plan")
      linked.set_network(:ok)
    }

    since = checkpoint()
    members[1].send(Server.places.remove(office.id, Seen.of(office.place("Pho"))))
    wait(30s)
    expect office.today().stage is :choosing and office.plan() == ["Pho: Ann Bo", "Deli: Cy Di"]
    expect_no_button(linked, pho_is_removed)
    expect marks(today) == "ballot Pho, plan Pho, review Pho"
    expect not today.is_disabled("Confirm the plan")

    office.add_place("Pho")
    expect mailed(since).is_empty() and marks(today) == ""
    if not is_pressed { expect_button(linked, "12:15 PM") }
    linked.click("Confirm the plan")
    expect office.today().stage == :confirmed("")
  })
}

test "a review that's out of date marks a removed place that nobody has ticked any more" {
  play(() => {
    (office, members) = on_schedule(["Pho", "Pho"])
    tab = office.open(office.ann)
    tab.click("Review and confirm")
    for member in members { member.send(office.ticking("Deli")) }
    office.remove_place("Pho")
    wait(3s)
    expect marks(tab) == "review Pho"
  })
}

test "a request marks a removed place, and the host can still confirm it on Today" {
  play(() => {
    (office, _) = on_schedule(["Pho", "Pho", "Deli", "Deli", "Sushi", ""])
    skip_to("11:00")
    office.remove_place("Pho")
    since = checkpoint()
    skip_to("11:45")
    expect plan_mailed(since)[..2] == ["At Pho ({mark}): Ann and Bo", "At Deli: Cy and Di"]
    tab = office.ann.open_tab(link_mailed(since))
    for label in ["Go to Today", "Review and confirm", "Confirm the plan"] { tab.click(label) }
    expect tab.is_visible("Lunch is on") and marks(tab) == "plan Pho"
  })
}

test "a removed place that has no table is only marked on the ballot" {
  play(() => {
    (office, _) = on_schedule(["Pho", "Pho", "Deli", "Deli", "Sushi", ""])
    skip_to("11:00")
    office.remove_place("Sushi")
    since = checkpoint()
    skip_to("11:45")
    expect not plan_mailed(since).join("").contains(mark)
    tab = office.open(office.ann)
    tab.click("Review and confirm")
    expect marks(tab) == "ballot Sushi"
    office.ann.open_tab(link_mailed(since)).click("Confirm the plan")
    expect office.today().stage == :confirmed("")
  })
}

test "a latecomer can join a removed place's table, which is in History but isn't ticked again" {
  play(() => {
    (office, members) = two_tables()
    office.ann.send(office.confirming(leave_at: "12:15"))
    wait(5s)
    since = checkpoint()
    office.remove_place("Pho")
    flo = office.open(members[5])
    flo.click("Go to Pho")
    expect flo.texts(css(".destination, .company")) == ["Pho", "with Ann and Bo"]
    expect marks(flo) == "plan Pho" and mailed(since).is_empty()

    skip_to("09:00", day: 2)
    flo.click("History")
    expect flo.texts(css("tbody td"))[..4] == ["Mar 1, 2027", "Pho", "You, Ann, and Bo", "3"]
    for label in ["Today", "Same as last time"] { flo.click(label) }
    expect flo.count(css(".ticked")) == 0
    expect flo.texts(css(".ballot .alert"))
      == ["Pho has been renamed or removed, so it's no longer ticked."]
  })
}

test "a removed place counts toward the twenty for as long as it's ticked" {
  play(() => {
    office = Office(places: "a b c d e f g h i j k l m n o p q r s t", zone: new_york)
    full = "The list is full at 20 places. Remove one first."
    office.ann.send(office.ticking("a"))
    office.remove_place("a")
    expect office.add_place("u") fails e and e.message == full
    office.ann.send(office.ticking("b"))
    office.add_place("u")
    expect office.add_place("a") fails e and e.message == full
  })
}

test "a removed place's name is kept for it, and it comes back respelled with its visits" {
  play(() => {
    office = Office(places: "Subway Deli", zone: new_york)
    _ = office.gather(["Subway", "Subway"])
    office.ann.send(office.confirming())
    skip_to("09:00", day: 2)
    office.remove_place("Subway")
    expect office.ann.send(office.renaming("Deli", "subway")) fails e
      and e.message == "Subway was removed. Add it again to bring it back."
    office.add_place("SUB WAY")
    expect office.open(office.ann, "/places").texts(css("tbody b, td.visits"))
      == ["Deli", "0", "", "SUB WAY", "1", "Mar 1"]
  })
}
