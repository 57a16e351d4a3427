// A place that's removed from the list while people have it ticked.
import calls { Seen }
import test_tabs { BrowserTab, css }
import server/scenarios { checkpoint, wait }
import ./confirm_page { expect_button, expect_no_button, requested }
import ./lunch_mail { mailed }
import ./main { play }
import ./office { on_schedule, skip_to }
import ./places
import ./reminders { link_mailed, plan_mailed }

with scenarios, test_tabs

const mark = "Removed from the list"
const pho_is_removed = "Pho has been removed from the list, so review the plan on Today."

// What's marked, as in "ballot Pho, plan Pho".
fn marks(tab: BrowserTab) -> Text {
  var found = List<Text>()
  for place in ["Deli", "Pho", "Sushi"] {
    table: Text = "[aria-label='Table at {place}']"
    for (part, selector) in [
      ("ballot", Text(".ballot li:has([aria-label={place}])")),
      ("plan", Text(".plan > .floor {table}")),
      ("review", Text(".review {table}")),
    ] {
      if tab.texts(css(selector)).any(text => text.contains(mark)) { found.push("{part} {place}") }
    }
  }

  found.join(", ")
}

test "a removed place is marked without a reload, and the link has no button until it's back" {
  play(() => {
    (office, members, link) = requested()
    (today, linked) = (office.open(office.ann), office.ann.open_tab(link))
    today.click("Review and confirm")
    is_pressed = each(false, true)
    if is_pressed {
      linked.set_network(:late_request(5s))
      linked.click("Confirm the plan")
      linked.set_network(:ok)
    }

    since = checkpoint()
    members[1].send(Server.places.remove(office.id, Seen.of(office.place("Pho"))))
    wait(30s)
    expect office.today().stage is :choosing and office.plan() == ["Pho: Ann Bo", "Deli: Cy Di"]
    expect_no_button(linked, pho_is_removed)
    expect marks(today) == "ballot Pho, plan Pho, review Pho"
    expect not today.is_disabled("Confirm the plan")

    office.add_place("Pho")
    expect mailed(since).is_empty() and marks(today) == ""
    if not is_pressed { expect_button(linked, "12:15 PM") }
    linked.click("Confirm the plan")
    expect office.today().stage == :confirmed("")
  })
}

test "a review that's out of date marks a removed place that nobody has ticked any more" {
  play(() => {
    (office, members) = on_schedule(["Pho", "Pho"])
    tab = office.open(office.ann)
    tab.click("Review and confirm")
    for member in members { member.send(office.ticking("Deli")) }
    office.remove_place("Pho")
    wait(3s)
    expect marks(tab) == "review Pho"
  })
}

test "a request marks a removed place, and the host can still confirm it on Today" {
  play(() => {
    (office, _) = on_schedule(["Pho", "Pho", "Deli", "Deli", "Sushi", ""])
    skip_to("11:00")
    office.remove_place("Pho")
    since = checkpoint()
    skip_to("11:45")
    expect plan_mailed(since)[..2] == ["At Pho ({mark}): Ann and Bo", "At Deli: Cy and Di"]
    tab = office.ann.open_tab(link_mailed(since))
    for label in ["Go to Today", "Review and confirm", "Confirm the plan"] { tab.click(label) }
    expect tab.is_visible("Lunch is on") and marks(tab) == "plan Pho"
  })
}

test "a removed place that has no table is only marked on the ballot" {
  play(() => {
    (office, _) = on_schedule(["Pho", "Pho", "Deli", "Deli", "Sushi", ""])
    skip_to("11:00")
    office.remove_place("Sushi")
    since = checkpoint()
    skip_to("11:45")
    expect not plan_mailed(since).join("").contains(mark)
    tab = office.open(office.ann)
    tab.click("Review and confirm")
    expect marks(tab) == "ballot Sushi"
    office.ann.open_tab(link_mailed(since)).click("Confirm the plan")
    expect office.today().stage == :confirmed("")
  })
}
