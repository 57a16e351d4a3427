// What today's screen shows, read back and compared with answers that were worked out by hand.
import test_tabs { css }
import server/scenarios { becomes_true, wait }
import ./main { play }
import ./office { Office }

with scenarios, test_tabs

// ## The ballot

test "a member ticks, stars, changes their answer, and then stays in" {
  play(() => {
    office = Office(places: "Pho Deli Tacos")
    tab = office.open(office.ann)
    tab.click("I'm in")
    expect tab.is_visible("Tick at least one place.")
    for place in ["Deli", "Tacos", "I'm in"] { tab.click(place) }
    expect tab.is_visible("Star one of the places that you ticked as your favorite.")
    tab.click("Make Pho my favorite")
    tab.click("I'm in")
    tab.reload()
    expect tab.texts(css(".ticked b")) == ["Deli", "Pho", "Tacos"] and tab.is_visible("You're in")
    expect tab.attribute("Make Pho my favorite", "aria-pressed") == "true"

    for place in ["Pho", "Deli"] { tab.click(place) }
    expect tab.is_visible("Not saved yet")
    tab.click("Save changes")
    tacos = office.place("Tacos").id
    expect office.today().my_picks == Picks { ticks: [tacos], favorite: tacos }

    tab.click("Not today")
    expect tab.is_visible("You're not going") and tab.count(css(".ticked")) == 0
  })
}

test "the ballot counts each place's ticks as they come, and keeps mine that aren't saved" {
  play(() => {
    office = Office(places: "Deli Pho Sushi Tacos")
    [ann, _, cy] = office.gather(["Deli", "Pho Deli Sushi", "Tacos"]) else never
    tab = office.open(ann)
    expect tab.texts(css(".count")) == ["2", "1", "1", "1"] and tab.count(css(".appeal")) == 0
    tab.click("Tacos")
    cy.send(office.ticking("Pho Deli"))
    expect becomes_true(3s, () => tab.texts(css(".count")) == ["3", "2", "1"])
    expect tab.texts(css(".appeal")) == ["Suits everyone", "Everyone but you"]
    expect tab.count(css(`[aria-label="Ticked by Bo and Cy"]`)) == 1 and tab.is_checked("Tacos")
  })
}

test "an answer is saved once, whatever the network does" {
  play(() => {
    office = Office(places: "Pho")
    tab = office.open(office.ann)
    tab.click("Pho")
    tab.set_network(each(:lost_request(1), :lost_reply(1), :repeat(5s)))
    tab.click("I'm in")
    wait(15s)
    expect tab.is_visible("You're in") and office.today().plan.revision == 1
  })
}

test "a screen that's open at midnight starts the new day with a blank ballot" {
  play(() => {
    office = Office(places: "Pho Deli", zone: "Pacific/Auckland")
    _ = office.gather(["Pho"])
    wait(2h - 10s)
    tab = office.open(office.ann)
    tab.click("Deli")
    expect tab.is_visible("Monday, March 1, 2027")
    expect becomes_true(20s, () => tab.is_visible("Tuesday, March 2, 2027"))
    expect tab.count(css(".ticked")) == 0 and tab.count(css(".count")) == 0
  })
}
