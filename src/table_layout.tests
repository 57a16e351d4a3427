// Where a screen puts its two tables. These need a real layout, so they run in Chromium.
import test_tabs { BoundingBox, BrowserTab, css, open_tab }
import server/scenarios
import ./main { play }
import ./office { Office }

with scenarios, test_tabs

// The tinted cards of two tables. Sizes are in pixels.
data Cards { first: BoundingBox, second: BoundingBox }

const gap = 12.0

fn card(tab: BrowserTab, within: Str, place: Str) -> BoundingBox {
  tab.bounding_box(css("{within} [aria-label='Table at {place}']"))
}

fn Cards.are_side_by_side(self) -> Bool {
  @second.y == @first.y and @second.x == @first.x + @first.width + gap
}

fn Cards.are_stacked(self) -> Bool {
  @second.x == @first.x and @second.y == @first.y + @first.height + gap
}

fn Cards.widths(self) -> (F64, F64) { (@first.width, @second.width) }

// ## The welcome page

fn pictured(tab: BrowserTab) -> Cards {
  Cards { first: card(tab, "main", "Noodle Bar"), second: card(tab, "main", "Taqueria") }
}

test "on a desktop, a laptop or a tablet, the welcome page fits with its tables side by side" {
  play(() => {
    (width, height, card_width) = each((1280, 800, 290.0), (1366, 650, 290.0), (768, 1024, 362.0))
    tab = open_tab("/")
    tab.resize(width, height)
    cards = pictured(tab)
    expect cards.are_side_by_side() and cards.widths() == (card_width, card_width)
    expect tab.bounding_box(css("html")).height <= F64(height)
    expect not tab.overflows_horizontally(css("html"))
  })
}

test "on a phone, the welcome page has one table above the other" {
  play(() => {
    tab = open_tab("/")
    tab.resize(390, 800)
    cards = pictured(tab)
    expect cards.are_stacked() and cards.widths() == (358.0, 358.0)
  })
}

fn open_invitation() -> BrowserTab {
  office = Office()
  open_tab("/join/{office.id}/{office.code()}", browser: "visitor")
}

test "a visitor who follows an invitation sees the tables side by side" {
  play(() => {
    tab = open_invitation()
    tab.resize(1280, 800)
    expect tab.has_text(css(".alert"), "You've been invited to a lunch group.")
    cards = pictured(tab)
    expect cards.are_side_by_side() and cards.widths() == (290.0, 290.0)
  })
}

// ## Today and the host's review

// Ann's Today, with tables at Pho and Deli.
fn open_today() -> BrowserTab {
  office = Office(places: "Pho Deli Sushi")
  _ = office.gather(["Pho", "Pho", "Deli", "Deli", "Sushi"])
  office.open(office.ann)
}

fn planned(tab: BrowserTab, within: Str) -> Cards {
  Cards { first: card(tab, within, "Pho"), second: card(tab, within, "Deli") }
}

test "a plan's tables are side by side on Today and in the review, and stacked on a phone" {
  play(() => {
    tab = open_today()
    tab.resize(390, 800)
    expect planned(tab, "main").are_stacked()
    tab.resize(1280, 800)
    expect planned(tab, "main").are_side_by_side()
    tab.click("Review and confirm")
    expect planned(tab, "dialog").are_side_by_side()
  })
}

// ## Every screen that has tables, at every width

type Screen = welcome | invitation | today | review

fn open_screen(screen: Screen) -> BrowserTab {
  match screen {
    :welcome => open_tab("/")
    :invitation => open_invitation()
    :today => open_today()
    :review => {
      tab = open_today()
      tab.click("Review and confirm")
      tab
    }
  }
}

// No card is narrower than this, and these small parties need no more.
const least_width = 224.0

test "wherever two tables are drawn, they're side by side if there's room, and never touch" {
  set_time_limit(120s)
  play(() => {
    screen = each(Screen.all)
    tab = open_screen(screen)
    within = match screen {
      :welcome | :invitation => ".welcome"
      :today => ".plan"
      :review => "dialog"
    }

    for width in 320..=1400 by 20 {
      tab.resize(width, 800)
      [first, second] = tab.bounding_boxes(css("{within} .party")) else panic("not two tables")
      cards = Cards { first, second }

      // The heading spans the column that the tables are in.
      room = tab.bounding_box(css("{within} hgroup")).width
      has_room = room >= 2.0 * least_width + gap
      expect if has_room { cards.are_side_by_side() } else { cards.are_stacked() }
    }
  })
}

test "the tables don't touch or spill out, however many sit at them" {
  set_time_limit(120s)
  play(() => {
    long_name = "W".repeat(40)
    office = Office(places: "Pho {long_name}")
    office.ann.send(office.ticking("Pho"))
    for number in 2..=50 {
      office.hire("Diner{number}")
        .send(office.ticking(if number % 3 == 0 { long_name } else { "Pho" }))
      if number is not 6 | 12 | 24 | 50 { continue }
      tab = office.open(office.ann)
      for width in [320, 768, 960, 1280] {
        tab.resize(width, 800)
        cards = Cards { first: card(tab, "main", "Pho"), second: card(tab, "main", long_name) }
        expect cards.are_side_by_side() or cards.are_stacked()
        expect not tab.overflows_horizontally(css("html"))
      }

      tab.close()
    }
  })
}
