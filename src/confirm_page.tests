// The page that a request's link opens.
import test_tabs { BrowserTab, css, open_tab }
import server/scenarios { checkpoint, stored_rows, wait }
import ./account { joined, sign_in_by_form }
import ./mailbox { mailed, requested }
import ./main { play }
import ./office { jump_to, minute, skip_to, weekdays }

with scenarios, test_tabs

const button = "Confirm the plan"
const too_late = "The leaving time has passed, but you can still confirm the plan on Today."

pub fn expect_button(tab: BrowserTab, leave_at: Str) {
  expect tab.texts(css("h1, p, button"))
    == ["Third floor", "Leave at {leave_at}", button, "Go to Today"]
}

pub fn expect_no_button(tab: BrowserTab, why: Str) {
  expect tab.texts(css("main :is(h1, p, button)")) == ["Third floor", why, "Go to Today"]
}

test "opening the link changes nothing, however often" {
  play(() => {
    (office, _, link) = requested()
    (before, since) = (stored_rows(), checkpoint())
    for _ in 0..2 { expect_button(office.ann.open_tab(link), "12:15 PM") }
    expect mailed(since).is_empty() and stored_rows() == before
    expect office.today().stage is :choosing
  })
}

test "one press confirms the plan and opens Today, even if its reply is lost" {
  play(() => {
    (office, _, link) = requested()
    (tab, since) = (office.ann.open_tab(link), checkpoint())
    if each(false, true) { tab.set_network(:lost_reply(1)) }
    tab.click(button)
    wait(1m)
    expect tab.address() == "/groups/{office.id}" and tab.is_visible("Lunch is on")
    expect tab.is_visible("Leaving at 12:15 PM") and tab.count(css(".host-note")) == 0
    expect office.plan() == ["Pho: Ann Bo", "Deli: Cy Di"]
    expect mailed(since) == [
      "Bo: You're going to Pho, with Ann. Leaving at 12:15.",
      "Cy: You're going to Deli, with Di. Leaving at 12:15.",
      "Di: You're going to Deli, with Cy. Leaving at 12:15.",
      "Ed: The plan is confirmed, and you have no seat in it. The tables are at Pho and Deli. Leaving at 12:15.",
    ]

    skip_to("12:14")
    expect not office.today().is_final
    jump_to("12:15")
    expect office.today().is_final
  })
}

test "someone who's signed out on a phone signs in, and then has the button in view" {
  play(() => {
    (office, _, link) = requested()
    phone = open_tab(link, browser: "phone")
    phone.resize(320, 480)
    expect not phone.screen().contains("Third floor")
    sign_in_by_form(phone, "ann", "a-password")
    expect_button(phone, "12:15 PM")
    box = phone.bounding_box(button)
    expect box.y >= 0.0 and box.y + box.height <= 480.0
    expect not phone.overflows_horizontally(css("html"))
    expect office.today().stage is :choosing
    phone.click(button)
    expect office.today().stage == :confirmed("")
  })
}

test "a forwarded link tells a member who the host is, and an outsider nothing" {
  play(() => {
    (office, members, link) = requested()
    expect_no_button(
      members[1].open_tab(link),
      "Ann is the host, so only they can confirm the plan.",
    )

    gus = joined("Gus")
    [real, made_up] = [office.id, "0123"].map(id => {
      tab = gus.open_tab(link.replace(office.id, id))
      "{tab.title()} {tab.screen().replace(id, "")}"
    }) else never

    expect real == made_up and real.contains("You aren't in this group.")

    members[2].send(office.handing_to("Cy"))
    expect_no_button(
      office.ann.open_tab(link),
      "Cy is the host, so only they can confirm the plan.",
    )
    expect_button(members[2].open_tab(link), "12:15 PM")
  })
}

test "a plan that was confirmed on Today keeps its time and its note" {
  play(() => {
    (office, _, link) = requested()
    office.ann.send(office.confirming(leave_at: "12:30", note: "Lobby"))
    skip_to(each("11:47", "12:20"))
    (tab, since) = (office.ann.open_tab(link), checkpoint())
    expect_no_button(tab, "The plan is already confirmed.")
    tab.click("Go to Today")
    expect tab.is_visible("Leaving at 12:30 PM") and tab.is_visible("Lobby")
    expect mailed(since).is_empty()
  })
}

test "the page follows the schedule, and not the mail" {
  play(() => {
    (office, _, link) = requested()
    skip_to("11:47")
    is_cleared = each(false, true)
    office.set_schedule(if is_cleared { none } else { some(weekdays(leave_at: "12:30")) })
    tab = office.ann.open_tab(link)
    if is_cleared {
      expect_no_button(tab, "Today is no longer scheduled, but you can confirm the plan on Today.")
    } else {
      expect_button(tab, "12:30 PM")
      tab.click(button)
      expect office.today().leaving_time == minute("12:30")
    }
  })
}

test "at the leaving time nothing is confirmed, though it still can be on Today" {
  play(() => {
    (office, _, link) = requested()
    skip_to("12:14")
    tab = office.ann.open_tab(link)
    expect_button(tab, "12:15 PM")
    jump_to("12:15")

    // Once her tab has heard, it withdraws the button.
    if each(true, false) { tab.click(button) }
    wait(3s)
    expect_no_button(tab, too_late)
    expect office.today().stage is :choosing
    for label in ["Go to Today", "Review and confirm", button] { tab.click(label) }
    expect tab.is_visible("Lunch is on")

    skip_to("11:46", day: 2)
    expect_no_button(office.ann.open_tab(link), "This link was for another day.")
  })
}

test "an answer that comes after the mail takes the button away" {
  play(() => {
    (office, members, link) = requested()
    tab = office.ann.open_tab(link)
    is_pressed = each(true, false)
    if is_pressed {
      tab.set_network(:late_request(5s))
      tab.click(button)
    }

    members[5].send(office.ticking("Sushi"))
    wait(30s)
    why = "The answers have changed or been reopened since the mail, so review the plan on Today."
    expect_no_button(tab, why)
    expect_no_button(office.ann.open_tab(link), why)
    expect office.today().stage is :choosing
  })
}
