// A member whose name is You mustn't be taken for the reader.
import calls { Edit }
import test_tabs { BrowserTab, css }
import server/scenarios { checkpoint, TestClient, wait }
import ./account { UserName }
import ./mailbox { link_mailed, mailed, plan_mailed }
import ./main { play }
import ./office { Office, skip_to, two_tables }
import ./people

with scenarios, test_tabs

fn rename(member: TestClient, name: UserName) {
  _ = member.send(Server.account.rename(Edit.of(member.send(Server.account.my_name()), name)))
}

test "people who have a seat don't read that they're left out" {
  play(() => {
    (office, members) = two_tables()
    rename(members[4], "You")
    since = checkpoint()
    skip_to("11:45")
    expect plan_mailed(since)[2] == "Left out: You (coworker)"
    (bo, ed) = (office.open(members[1]), office.open(members[4]))
    for is_confirmed in [false, true] {
      if is_confirmed { office.ann.send(office.confirming()) }
      wait(3s)
      expect bo.texts(css(".left-out")) == ["Left out: You (coworker) didn't tick either place."]
      expect ed.texts(css(".left-out")) == ["Left out: You didn't tick either place."]
    }
  })
}

test "just a name that reads as You is marked, and its initial stays" {
  (name, is_marked) = each(
    ("YOU", true),
    ("you", true),
    (" You\u{a0}", true),
    ("Yo\u{200b}u\u{200e}", true),
    ("Young", false),
    ("Yo U", false),
  )
  play(() => {
    office = Office()
    bo = office.hire("Bo")
    rename(bo, name)
    shown = office.ann.send(Server.people.list(office.id))[1].person.name
    expect shown == if is_marked { "{name} (coworker)" } else { "{name}" }
    [hers, his] = [office.ann, bo].map(member => {
      office.open(member, "/people").texts(css(".members .avatar"))
    }) else never

    expect hers == his and hers.size == 2
  })
}

test "someone who types the mark after their name keeps one initial too" {
  play(() => {
    office = Office()
    rename(office.hire("Bo"), "Bo (coworker)")
    expect office.open(office.ann, "/people").texts(css(".members .avatar")) == ["A", "B"]
  })
}

// The app never writes this itself, so wherever it's found, it's the member's name.
const odd_you = "yOU"

fn expect_marked(text: Str) {
  expect text.contains(odd_you) and not text.replace("{odd_you} (coworker)", "").contains(odd_you)
}

fn expect_screen_marked(tab: BrowserTab) {
  // This includes the avatars' labels, which have a no-break space.
  expect_marked(tab.screen().replace("\u{a0}", " "))
  for attribute in ["aria-label", "data-tip"] {
    expect tab.count(
      css("[{attribute}*={odd_you}]:not([{attribute}*='{odd_you} (coworker)'], .avatar)")
    ) == 0
  }
}

test "through a whole lunch, every screen and mail marks the name for all but its owner" {
  set_time_limit(5m)
  play(() => {
    (office, members) = two_tables()
    [ann, bo, cy, di, ..] = members else never
    di.send(office.handing_to("Di"))
    rename(di, odd_you)
    since = checkpoint()
    skip_to("11:45")
    link = link_mailed(since)

    // They're the host, and then they're seated, undo the plan, and go after all.
    for step in 0..4 {
      match step {
        0 => {}
        1 => for call in [office.confirming(), office.reopening()] {
          di.send(call)
          wait(5s)
        }
        2 => {
          di.send(office.confirming())
          di.send(office.staying_in())
        }
        else => {
          di.send(office.ticking("Deli"))
          ann.send(office.confirming())
        }
      }

      for member in [ann, bo, cy] { expect_screen_marked(office.open(member)) }
      if step < 2 { expect_screen_marked(bo.open_tab(link)) }
      expect not office.open(di).screen().contains("coworker)")
    }

    hosting = office.open(ann)
    hosting.click("Change host")
    expect_screen_marked(hosting)
    for choice in ["Make an organizer", "Remove from the group"] {
      tab = office.open(ann, "/people")
      tab.click("Manage {odd_you} (coworker)")
      tab.click(css("[role=menuitem]", text: choice))
      expect_screen_marked(tab)
    }

    expect mailed(since).any(mail => mail.ends_with("{odd_you} (coworker) is the host."))
    mails = since.outgoing_calls("MAIL").filter(mail => mail.body.contains(odd_you))
    for mail in mails {
      if mail.header("to").contains("Di@") {
        expect not mail.body.contains("coworker")
      } else {
        expect_marked(mail.body)
      }
    }

    skip_to("09:00", day: 2)
    expect_screen_marked(office.open(bo, "/history"))
  })
}
