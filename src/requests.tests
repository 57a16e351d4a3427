// Who is asked to confirm, between "Answer by" and "Leave at".
import test_tabs
import server/scenarios { Checkpoint, checkpoint, kill, set_peer, start, wait }
import ./answers
import ./confirm_page { requested }
import ./lunch_mail { mailed }
import ./mail_switch
import ./main { play }
import ./office { jump_to, monday, on_schedule, skip_to, two_tables, weekdays }
import ./reminders { link_mailed, mailed_by, plan_mailed, request }

with scenarios

// Who has been mailed a request since then, as in "Ann Bo".
fn asked(since: Checkpoint) -> Text {
  mailed(since).filter(mail => mail.contains(request)).map(mail => Text(mail.cut(':').0)).join(" ")
}

test "each new host is asked, once, and their link confirms" with test_tabs {
  play(() => {
    (office, members, _) = requested()
    [ann, bo, cy, ..] = members else never
    var since = checkpoint()
    ann.send(Server.answers.stay_in(office.id, monday))
    expect asked(since) == "Bo"
    expect plan_mailed(since) == ["At Deli: Cy and Di", "Left out: Bo and Ed", "No answer yet: Flo"]
    link = link_mailed(since)

    skip_to("11:48")
    since = checkpoint()
    cy.send(office.handing_to("Cy"))
    expect asked(since) == "Cy"

    since = checkpoint()
    kill()
    start([])
    skip_to("11:50")
    bo.send(office.handing_to("Bo"))
    expect mailed(since).is_empty()
    bo.open_tab(link).click("Confirm the plan")
    expect office.today().stage == :confirmed("")
  })
}

test "after a host who had mail off, whoever takes over is asked, or she is if she switches it on" {
  play(() => {
    (office, members) = two_tables()
    office.ann.send(Server.mail_switch.set(office.id, false))
    expect mailed_by("11:45") == ""
    skip_to("11:46")
    since = checkpoint()
    if each(true, false) {
      members[2].send(office.handing_to("Cy"))
      expect asked(since) == "Cy"
    } else {
      office.ann.send(Server.mail_switch.set(office.id, true))
      expect asked(since) == "Ann"
    }
  })
}

test "the host is asked as soon as there's a plan, until it's time to leave" {
  (at, told) = each(("11:46", "Ann"), ("12:15", ""))
  play(() => {
    (office, members) = on_schedule(["Pho", ""])
    skip_to("11:44")
    expect mailed_by("11:45") == ""
    skip_to(at)
    since = checkpoint()
    members[1].send(office.ticking("Pho"))
    expect asked(since) == told
  })
}

test "a reopening asks the host, unless they've been asked already" {
  (confirmed_at, told) = each(("11:31", "Ann"), ("11:46", ""))
  play(() => {
    (office, _) = two_tables()
    skip_to(confirmed_at)
    office.ann.send(office.confirming())
    skip_to("11:50")
    since = checkpoint()
    office.ann.send(office.reopening())
    expect asked(since) == told
  })
}
