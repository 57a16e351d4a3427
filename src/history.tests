import test_tabs { css }
import server/scenarios { move_clock }
import ./account { signed_in }
import ./main { play }
import ./office { Office }

with scenarios

// It's Friday. They ate at Pho on Monday, split up on Tuesday, and went back to Pho on Wednesday,
// when Di was left out. Thursday's plan, for Deli, was never confirmed.
fn after_a_week() -> Office {
  office = Office(places: "Pho Deli Sushi")
  members = office.gather(["Pho", "Pho", "Pho", "Pho"])
  for answers in [
    ["Pho", "Pho", "Deli", "Deli"],
    ["Pho Sushi", "Pho", "Pho", "Deli"],
    ["Deli", "Deli", "Deli", "Deli"],
  ] {
    office.ann.send(office.confirming())
    move_clock(24h)
    for at, ticks in answers { members[at].send(office.ticking(ticks)) }
  }

  move_clock(24h)
  office
}

test "past lunches are listed and counted, but only those that were confirmed" with test_tabs {
  play(() => {
    office = after_a_week()
    tab = office.open(office.ann, "/history")
    expect tab.texts(css(".stats dd")) == ["3", "2", "1"]
    expect tab.texts(css("tbody td")).chunks(4).map(row => row.join(" | ")) == [
      "Mar 3, 2027 | Pho | You, Bo, and Cy | 3",
      "Mar 2, 2027 | Pho | You and Bo | 2",
      "Mar 2, 2027 | Deli | Cy and Di | 2",
      "Mar 1, 2027 | Pho | You, Bo, Cy, and Di | 4",
    ]

    tab.click("Places")
    expect tab.texts(css("td.visits")) == ["1", "Mar 2", "3", "Mar 3", "0", ""]
  })
}

test "a tie goes to the place that the group has been away from longest" {
  play(() => {
    office = after_a_week()
    office.ann.send(office.ticking("Pho Deli"))
    signed_in("Bo").send(office.ticking("Deli Pho"))
    expect office.plan() == ["Deli: Ann Bo"]
  })
}

test "a tie between pairs counts the visit of a split lunch's second party" {
  play(() => {
    office = after_a_week()
    for (name, ticks) in [
      ("Ann", "Pho"), ("Bo", "Pho"), ("Cy", "Deli Sushi"), ("Di", "Sushi Deli"),
    ] {
      signed_in(name).send(office.ticking(ticks))
    }

    expect office.plan() == ["Pho: Ann Bo", "Sushi: Cy Di"]
  })
}

test "a member can start from their ticks at their last lunch" with test_tabs {
  play(() => {
    office = after_a_week()
    tab = office.open(office.ann)
    tab.click("Same as last time")
    expect tab.texts(css(".ticked b")) == ["Pho", "Sushi"] and office.today().going.is_empty()
    expect tab.attribute("Make Pho my favorite", "aria-pressed") == "true"
  })
}

test "a lunch is listed for 90 days, even if its place is removed" {
  play(() => {
    office = after_a_week()
    office.remove_place("Pho")
    move_clock(24h * 88)
    expect signed_in("Ann").send(Server.history.visits(office.id)).map(it => it.place_name)
      == ["Pho"]
  })
}
