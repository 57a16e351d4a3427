// What today's screen shows, read back and compared with answers that were worked out by hand.
import test_tabs { BrowserTab, css }
import server/scenarios { becomes_true, wait }
import ./main { play }
import ./office { Office }
import ./groups

with scenarios, test_tabs

// ## The ballot

test "a member ticks, stars, changes their answer, and then stays in" {
  play(() => {
    office = Office(places: "Pho Deli Tacos")
    tab = office.open(office.ann)
    tab.click("I'm in")
    expect tab.is_visible("Tick at least one place.")
    for place in ["Deli", "Tacos", "I'm in"] { tab.click(place) }
    expect tab.is_visible("Star one of the places that you ticked as your favorite.")
    tab.click("Make Pho my favorite")
    tab.click("I'm in")
    tab.reload()
    expect tab.texts(css(".ticked b")) == ["Deli", "Pho", "Tacos"] and tab.is_visible("You're in")
    expect tab.attribute("Make Pho my favorite", "aria-pressed") == "true"

    for place in ["Pho", "Deli"] { tab.click(place) }
    expect tab.is_visible("Not saved yet")
    tab.click("Save changes")
    tacos = office.choice("Tacos")
    expect office.today().my_picks == Picks { ticks: [tacos], favorite: tacos.id }

    tab.click("Not today")
    expect tab.is_visible("You're not going") and tab.count(css(".ticked")) == 0
  })
}

test "the ballot counts each place's ticks as they come, and keeps mine that aren't saved" {
  play(() => {
    office = Office(places: "Deli Pho Sushi Tacos")
    [ann, _, cy] = office.gather(["Deli", "Pho Deli Sushi", "Tacos"]) else never
    tab = office.open(ann)
    expect tab.texts(css(".count")) == ["2", "1", "1", "1"] and tab.count(css(".appeal")) == 0
    tab.click("Tacos")
    cy.send(office.ticking("Pho Deli"))
    expect becomes_true(3s, () => tab.texts(css(".count")) == ["3", "2", "1"])
    expect tab.texts(css(".appeal")) == ["Suits everyone", "Everyone but you"]
    expect tab.count(css(`[aria-label="Ticked by Bo and Cy"]`)) == 1 and tab.is_checked("Tacos")
  })
}

test "the keyboard can show who ticked a place" {
  play(() => {
    office = Office(places: "Deli Pho")
    _ = office.gather(["Deli", "Pho", "Pho"])
    tab = office.open(office.ann)
    tab.press_in("Pho", "tab")
    wait(1s)
    expect tab.texts(css("[role=tooltip]")) == ["Ticked by Bo and Cy"]
  })
}

// The star on a chair is let off, since the ballot says in plain sight what a star means.
test "whatever has a tooltip can take the focus" {
  play(() => {
    office = Office(places: "Pho")
    _ = office.gather(["Pho", "Pho"])
    tab = office.open(office.ann, each("", "/places", "/history", "/people"))
    expect tab.count(css("[data-tip]:not(a, button, input, [tabindex='0'], .favorite)")) == 0
  })
}

test "ticks that aren't saved are still there after adding a place that was missing" {
  play(() => {
    office = Office(places: "Deli Pho")
    tab = office.open(office.ann)
    for step in ["Deli", "Make Pho my favorite", "Places"] { tab.click(step) }
    tab.type("Name", "Tacos")
    for step in ["Add to the list", "Today", "Tacos"] { tab.click(step) }
    expect tab.texts(css(".ticked b")) == ["Deli", "Pho", "Tacos"]
  })
}

type Interruption = reload | other_screen | other_group | confirmed_and_reopened

test "no interruption loses a tick or a star that isn't saved" {
  set_time_limit(120s)
  interruptions = [each(Interruption.all), each(Interruption.all)]
  play(() => {
    office = Office(places: "Deli Pho Tacos")
    [ann, _] = office.gather(["Tacos", "Tacos"]) else never
    cy = office.hire("Cy")
    Office { id: cy.send(Server.groups.start("UTC", "Roof")), ann: cy }.add_place("Soup")
    tab = office.open(cy)

    // They may have changed their mind while an earlier answer was on its way.
    if each(false, true) {
      tab.set_network(:late_request(2s))
      tab.click("Not today")
      tab.set_network(:ok)
    }

    for step in ["Deli", "Make Pho my favorite"] { tab.click(step) }
    wait(3s)
    for interruption in interruptions {
      match interruption {
        :reload => tab.reload()
        :other_screen => for step in ["History", "Today"] { tab.click(step) }
        :other_group => {
          for step in ["Account", "Your groups", "Roof", "Soup"] { tab.click(step) }
          for step in ["Account", "Your groups", "Third floor"] { tab.click(step) }
        }
        :confirmed_and_reopened => {
          for call in [office.confirming(), office.reopening()] {
            ann.send(call)
            wait(3s)
          }
        }
      }

      expect tab.texts(css(".ticked b")) == ["Deli", "Pho"] and tab.is_visible("Not saved yet")
      expect tab.attribute("Make Pho my favorite", "aria-pressed") == "true"
    }
  })
}

test "an answer is saved once, whatever the network does" {
  play(() => {
    office = Office(places: "Pho")
    tab = office.open(office.ann)
    tab.click("Pho")
    tab.set_network(each(:lost_request(1), :lost_reply(1), :repeat(5s)))
    tab.click("I'm in")
    wait(15s)
    expect tab.is_visible("You're in") and office.today().plan.revision == 1
  })
}

test "a screen that's open at midnight starts the new day with a blank ballot" {
  play(() => {
    office = Office(places: "Pho Deli", zone: "Pacific/Auckland")
    _ = office.gather(["Pho"])
    wait(2h - 10s)
    tab = office.open(office.ann)
    tab.click("Deli")
    expect tab.is_visible("Monday, March 1, 2027")
    expect becomes_true(20s, () => tab.is_visible("Tuesday, March 2, 2027"))
    expect tab.count(css(".ticked")) == 0 and tab.count(css(".count")) == 0
  })
}

// ## The suggested plan

pub fn seated_at(tab: BrowserTab, place: Str) -> List<Text> {
  tab.texts(css("[aria-label='Table at {place}'] .guest"))
}

test "two tables are drawn with the right people, stars and counts" {
  play(() => {
    office = Office(places: "Deli Pho Sushi")
    members = office.gather(["Pho", "Deli", "Deli", "Deli Pho", "Sushi", "Deli"])
    tab = office.open(members[1])
    expect seated_at(tab, "Pho") == ["Ann", "Di"] and seated_at(tab, "Deli") == ["You", "Cy", "Flo"]
    expect tab.texts(css(".party h3")) == ["Pho", "Deli"] and tab.is_visible("Two tables")
    expect tab.texts(css(".size")) == ["Party of 2", "Party of 3"]
    expect tab.texts(css(".pleased .guest")) == ["Ann", "You", "Cy", "Flo"]
    expect tab.is_visible("No place suits everyone. These two seat 5 of 6, and no pair seats more.")
    expect tab.is_visible("Left out: Ed didn't tick either place.")
  })
}

fn explanation(answers: [Str]) -> Text {
  office = Office(places: "Deli Pho")
  _ = office.gather(answers)
  office.open(office.ann).texts(css(".plan h2, .reason, .left-out")).join(" | ")
}

test "each kind of plan is explained" {
  play(() => {
    match each(0..6) {
      0 => expect explanation([])
        == "No plan yet | Nobody is going yet. The first to answer is today's host."
      1 => expect explanation(["Pho"]) == "No plan yet | It takes two to make a table."
      2 => expect explanation(["Pho", "Deli"])
        .starts_with("No plan yet | No two people have ticked")
      3 => expect explanation(["Pho", "Deli Pho"])
        == "One table for everyone | Pho suits everyone who's going."
      4 => expect explanation(["Pho", "Pho", "Deli", "Deli"])
        == "Two tables | No place suits everyone, but these two seat all 4."
      else => {
        text = explanation(["Deli", "Pho", "Pho"])
        expect text.starts_with("One table | No place suits everyone. This one seats 2 of 3,")
        expect text.ends_with("| Left out: You didn't tick Pho.")
      }
    }
  })
}

test "everyone in the group is listed as going, not going, or yet to answer" {
  play(() => {
    office = Office(places: "Pho")
    members = office.gather(["Pho", "Pho", "Pho"])
    members[1].send(office.staying_in())
    _ = office.hire("Di")
    expect office.open(members[2]).texts(css(".attendance > *"))
      == ["Going (2)", "You and Ann", "No answer yet (1)", "Di", "Not going (1)", "Bo"]
  })
}

// ## The notice that reopening would seat more

fn notices(tab: BrowserTab) -> List<Text> { tab.texts(css(".plan .shortfall")) }

// The best plan for these leaves Gus out.
const seven_answers: [Str] = ["Pho", "Pho", "Pho", "Deli Sushi", "Deli Sushi", "Deli", "Sushi"]

test "after a dropout everyone sees the notice, until the host reopens or Gus joins a table" {
  play(() => {
    office = Office(places: "Pho Deli Sushi")
    members = office.gather(seven_answers)
    office.ann.send(office.confirming())
    (ann, gus) = (office.open(members[0]), office.open(members[6]))
    expect office.plan() == ["Pho: Ann Bo Cy", "Deli: Di Ed Flo"]
    expect notices(ann).is_empty() and notices(gus).is_empty()

    members[5].send(office.staying_in())
    wait(3s)
    for tab in [ann, gus] {
      expect notices(tab) == ["Reopening would seat 6 of 6. This plan seats 5."]
    }

    expect gus.is_visible("Confirmed") and office.plan() == ["Pho: Ann Bo Cy", "Deli: Di Ed"]
    expect not gus.is_visible("Reopen answers")
    if each(true, false) {
      for step in ["Reopen answers", "Reopen"] { ann.click(step) }
      expect office.plan() == ["Pho: Ann Bo Cy", "Sushi: Di Ed Gus"]
    } else {
      gus.click("Go to Deli")
      expect gus.is_visible("Confirmed") and office.plan() == ["Pho: Ann Bo Cy", "Deli: Di Ed Gus"]
    }

    expect becomes_true(3s, () => notices(ann).is_empty() and notices(gus).is_empty())
  })
}

// Without Cy, Sushi would seat as many as Deli does.
test "there's no notice after a dropout if reopening would seat the same number" {
  play(() => {
    office = Office(places: "Pho Deli Sushi")
    members = office.gather(seven_answers)
    office.ann.send(office.confirming())
    members[2].send(office.staying_in())
    tab = office.open(office.ann)
    expect tab.is_visible("Confirmed") and notices(tab).is_empty()
  })
}

test "a late join can bring the notice, which counts those who would still be left out" {
  play(() => {
    office = Office(places: "Pho Deli Sushi")
    (eds_ticks, going) = each(("", 4), ("Sushi", 5))
    [ann, _, _, di, ed] = office.gather(["Pho", "Pho Deli", "Deli", "", eds_ticks]) else never
    ann.send(office.confirming())
    tab = office.open(ed)
    di.send(office.joining("Pho"))
    wait(3s)
    expect notices(tab) == ["Reopening would seat 4 of {going}. This plan seats 3."]
  })
}
