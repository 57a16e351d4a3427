import tasks
import test_tabs { css }
import server/scenarios { becomes_true, kill, start, wait }
import ./main { play }
import ./office { monday, new_york, Office }

with scenarios

test "the plan follows the answers, and survives a restart" {
  play(() => {
    office = Office(places: "Pho Deli Tacos")
    [_, _, cy, di] = office.gather(["Pho Tacos", "Pho Tacos", "Deli Tacos", "Deli"]) else never
    expect office.plan() == ["Pho: Ann Bo", "Deli: Cy Di"]
    di.send(office.ticking("Deli Tacos"))
    kill()
    start([])
    expect office.plan() == ["Tacos: Ann Bo Cy Di"]
    cy.send(office.staying_in())
    expect office.plan() == ["Tacos: Ann Bo Di"]
  })
}

test "an answer needs ticks from the list, and a favorite among them" {
  play(() => {
    office = Office(places: "Pho Deli Gone")
    (pho, deli, gone) = (office.choice("Pho"), office.choice("Deli"), office.choice("Gone"))
    office.remove_place("Gone")
    for (picks, reason) in [
      (Picks {}, "Tick at least one"),
      (Picks { ticks: [pho] }, "Star one"),
      (Picks { ticks: [pho], favorite: deli.id }, "Star one"),
      (Picks { ticks: [pho, gone], favorite: pho.id }, "has been removed"),
      (Picks { ticks: [Choice { ..pho, id: "made-up" }], favorite: "made-up" }, "has been removed"),
    ] {
      expect office.ann.send(Server.answers.go_out(office.id, monday, picks)) fails e
        and e.message.contains(reason)
    }
  })
}

test "the same ticks in another order don't stop the host from confirming" {
  play(() => {
    office = Office(places: "Pho Deli Tacos")
    [ann, bo] = office.gather(["Pho", "Pho Deli Tacos"]) else never
    confirming = office.confirming()
    _ = bo.send(office.renaming("Deli", "Udon"))
    bo.send(office.ticking("Pho Tacos Udon Tacos"))
    ann.send(confirming)
    expect office.today().stage is :confirmed(_)
  })
}

test "a full tie goes to the earliest answer's place that was listed first, whenever it was ticked" {
  (places, winner) = each(("Deli Pho", "Deli"), ("Pho Deli", "Pho"))
  play(() => {
    office = Office(places: places, zone: new_york)
    [ann, bo] = office.gather(["Pho", "Pho"]) else never
    bo.send(office.ticking("Deli Pho"))
    ann.send(office.ticking("Pho Deli"))
    expect office.plan() == ["{winner}: Ann Bo"]
  })
}

test "answers that arrive at once are all counted" {
  play(() => {
    office = Office(places: "Pho")
    (members, answer) = (["Bo", "Cy", "Di"].map(name => office.hire(name)), office.ticking("Pho"))
    simulate(only: [], () => {
      _ = tasks.map_index(members.size, at => members[at].post_call(answer))
      expect office.today().plan.parties[0].guests.size == 3
    })
  })
}

// Scenes start at 09:00 UTC, which is 22:00 in Auckland.
test "the day ends at the group's midnight, and only today can be answered" {
  play(() => {
    office = Office(places: "Pho", zone: "Pacific/Auckland")
    (answer, tuesday) = (office.ticking("Pho"), monday.with_day(2))
    expect office.ann.send(Server.answers.stay_in(office.id, tuesday)) fails e
      and e.kind is :invalid
    wait(119m)
    office.ann.send(answer)
    wait(1m)
    expect office.ann.send(answer) fails e and e.message.contains("isn't today's")
    expect office.today().plan.day == tuesday and office.today().going.is_empty()
  })
}

test "a place can't be turned into another after someone else has ticked it" {
  play(() => {
    office = Office(places: "Salda")
    _ = office.gather(["Salda"])
    expect office.hire("Bo").send(office.renaming("Salda", "Steak")) fails e
      and e.message.contains("can't be renamed")
    _ = office.ann.send(office.renaming("Salda", "Salad"))
  })
}

test "a tick that isn't saved yet doesn't count for what its place is renamed to" with test_tabs {
  play(() => {
    office = Office(places: "Salad Deli")
    _ = office.gather(["Salad"])
    tab = office.open(office.hire("Bo"))
    for step in ["Salad", "Make Deli my favorite"] { tab.click(step) }
    _ = office.ann.send(office.renaming("Salad", "Steak"))

    // He may press the button before his screen has caught up.
    if each(true, false) { tab.click("I'm in") } else { wait(5s) }
    expect tab.is_visible("Salad has been renamed or removed, so it's no longer ticked.")
    expect office.today().going.size == 1
    tab.click("I'm in")
    expect office.plan().is_empty() and tab.texts(css(".ticked b")) == ["Deli"]
    expect tab.is_visible("You're in")
  })
}

test "a removed place stays on the ballot while someone has it ticked" {
  play(() => {
    office = Office(places: "Pho Deli")
    _ = office.gather(["Pho"])
    office.remove_place("Pho")
    expect office.today().ballot.size == 2
    office.ann.send(office.ticking("Deli"))
    expect office.today().ballot.size == 1
  })
}

// ## After the plan is confirmed

test "a latecomer, or someone who was left out, pulls up a chair" with test_tabs {
  play(() => {
    office = Office(places: "Pho Deli Sushi")
    members = office.gather(["Pho", "Pho", "Deli", "Deli", "Sushi"])
    extra = if each(true, false) { members[4] } else { office.hire("Flo") }
    to_deli = office.joining("Deli")
    expect extra.send(to_deli) fails e and e.message.contains("no confirmed table")
    office.ann.send(office.confirming())
    expect office.ann.send(to_deli) fails e and e.message == "You already have a seat."

    tab = office.open(extra)
    tab.click("Go to Deli")
    expect tab.texts(css(".destination, .company")) == ["Deli", "with Cy and Di"]
  })
}

test "a latecomer whose screen is behind isn't seated at what a place has been renamed to"
    with test_tabs {
  play(() => {
    office = Office(places: "Salad")
    [ann, bo] = office.gather(["Salad", "Salad"]) else never
    ann.send(office.confirming())
    tab = office.open(office.hire("Cy"))
    tab.set_network(:offline)
    bo.send(office.staying_in())
    _ = ann.send(office.renaming("Salad", "Steak"))
    bo.send(office.ticking("Steak"))
    ann.send(office.confirming())
    tab.click("Go to Salad")
    tab.set_network(:ok)
    wait(10s)
    expect office.plan() == ["Steak: Ann Bo"]
  })
}

test "whoever a dropout would leave eating alone is told that the plan is off" with test_tabs {
  play(() => {
    office = Office(places: "Pho Deli")
    members = office.gather(["Pho", "Pho", "Deli Pho", "Deli"])
    office.ann.send(office.confirming())
    (cy, di) = (office.open(members[2]), office.open(members[3]))
    di.click("I can't make it")
    di.click("Drop out")
    expect becomes_true(3s, () => cy.screen().contains("Di's plans changed"))
    expect office.plan() == ["Pho: Ann Bo Cy"]
    office.ann.send(office.confirming())
    expect becomes_true(3s, () => cy.texts(css(".destination")) == ["Pho"])
  })
}
