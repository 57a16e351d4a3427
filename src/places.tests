import random
import test_tabs { BrowserTab, css }
import server/scenarios
import ./main { play }
import ./office { Office }
import ./history

with scenarios

fn add_by_form(tab: BrowserTab, name: Str, minutes: Str = "") {
  tab.type("Name", name)
  tab.type("Minutes on foot", minutes)
  tab.click("Add to the list")
}

test "any member adds, edits and removes places" with test_tabs {
  play(() => {
    office = Office()
    tab = office.open(office.hire("Bo"), "/places")
    expect tab.is_visible("No places yet. Add the ones you already go to.")
    add_by_form(tab, "Tacos", minutes: "7")
    add_by_form(tab, "Deli")
    expect tab.texts(css("tbody b")) == ["Deli", "Tacos"] and tab.is_visible("7 min")

    tab.click("Edit Deli")
    tab.type(css("dialog input[required]"), "Udon")
    tab.click("Save")
    tab.click("Remove Tacos")
    tab.click("Remove")
    expect tab.texts(css("tbody b")) == ["Udon"]
  })
}

test "a place's walk and note are shown on the ballot" with test_tabs {
  play(() => {
    office = Office()
    tab = office.open(office.ann)
    tab.click("Add places")
    tab.type("Good to know", "Cash only")
    add_by_form(tab, "Tacos", minutes: "7")
    tab.click("Today")
    expect tab.texts(css(".titled > *")) == ["Tacos", "7 min walk · Cash only"]
  })
}

test "a mistake is explained, and what was typed stays" with test_tabs {
  play(() => {
    office = Office(places: "Pho")
    tab = office.open(office.ann, "/places")
    add_by_form(tab, " PHO ")
    expect tab.is_visible("Pho is already on the list.")
    add_by_form(tab, "Deli", minutes: "500")
    expect tab.is_visible("Enter from 1 to 60 minutes.") and tab.value("Name") == "Deli"
  })
}

test "an extra space doesn't make another place" {
  play(() => {
    office = Office()
    office.add_place("Pho Bar")
    expect office.add_place("Pho  Bar") fails e and e.message == "Pho Bar is already on the list."
  })
}

test "no spacing or spelling of a listed name can be added, or given to another place" {
  play(() => {
    office = Office(places: "Deli")
    office.add_place("Café Bar")
    for word in ["Café", " CAFÉ", "cafe\u{301}"] {
      for gap in ["", " ", "   ", "\t", "\n", "\u{a0}", " \u{3000}"] {
        name: Text = "{word}{gap}Bar"
        expect office.add_place(name) fails e and e.message.starts_with("Café Bar is already")
        expect office.ann.send(office.renaming("Deli", name)) fails e
          and e.message.starts_with("Café Bar is already")
      }
    }
  })
}

test "capitals, spaces and invisible characters don't make another place, but accents do" {
  play(() => {
    office = Office(places: "Işık İpek Subway Tacos Cafe Café")
    for (typed, listed) in [
      ("IŞIK", "Işık"),
      ("ipek", "İpek"),
      ("Sub Way", "Subway"),
      ("Tacos\u{200e}", "Tacos"),
    ] {
      expect office.add_place(typed) fails e and e.message == "{listed} is already on the list."
    }

    expect office.ann.send(office.renaming("Tacos", "SUB WAY")) fails e
      and e.message == "Subway is already on the list."
    expect office.ann.send(office.renaming("Subway", "Sub Way")).name == "Sub Way"
  })
}

test "a name with nothing visible is refused as a blank one is" with test_tabs {
  name = each(" ", "\u{200e}", "\u{a0}\u{200b}")
  is_new = each(true, false)
  play(() => {
    office = Office(places: "Pho")
    tab = office.open(office.ann, "/places")
    if is_new {
      add_by_form(tab, name)
    } else {
      tab.click("Edit Pho")
      tab.type(css("dialog input[required]"), name)
      tab.click("Save")
    }

    expect tab.texts(css("tbody b")) == ["Pho"]
    expect tab.is_visible("Name the place in up to 40 characters.")
  })
}

// Each row is one letter, and has the ways to type it.
const letters: List<List<Text>> = [
  ["i", "I", "ı", "İ", "i\u{307}", "I\u{307}"],
  ["í", "Í", "ı\u{301}", "i\u{200d}\u{301}"],
  ["ş", "Ş", "s\u{327}"],
  ["ß", "ss", "S S"],
  ["'"],
  ["’"],
]

const gaps: List<Text> = [
  "",
  "",
  "",
  " ",
  "\t",
  "\u{a0}",
  "\u{ad}",
  "\u{200e}",
  "\u{2800}",
  "\u{7f}",
]

test "however names are typed, one is refused just if it's blank or another place has its letters" (
  seed: u64,
) {
  set_time_limit(5m)
  play(() => {
    office = Office()
    var dice = random.new(seed), listed = Map<Text, List<Int>>()
    for _ in 0..40 {
      word = List.filled_by(dice.below(3), _ => Int(dice.below(letters.size)))
      var name: Text = "{gaps[dice.below(gaps.size)]}"
      for letter in word {
        name += letters[letter][dice.below(letters[letter].size)] + gaps[dice.below(gaps.size)]
      }

      if name.is_blank() or listed.size == 20 { continue }
      old_name = listed.keys().get(dice.below(2 * listed.size + 1))
      is_free = not word.is_empty() and listed.all((other, its) => its != word or other == old_name)
      reply = if old_name is some(renamed) {
        office.ann.post_call(office.renaming(renamed, name))
      } else {
        office.ann.post_call(Server.places.add(office.id, Details { name }))
      }

      expect reply.status() == if is_free { 200 } else { 400 }
      if is_free {
        listed.retain((other, _) => other != old_name)
        listed[name] = word
      }
    }

    shown_names = office.ann.send(Server.places.list(office.id)).map(it => Text(it.details.name))
    expect shown_names.sorted() == listed.keys().sorted()
  })
}

test "in all of Unicode, a capital, a space or an ignorable character never makes another name" {
  set_time_limit(5m)
  for code in 0..=0x10ffff {
    char = Char.of(code) else continue
    is_unseen = char.is_space() or unicode.is_default_ignorable(char)
    if not is_unseen and not unicode.is_lower(char) { continue }
    typed: Text = "a{char}b"
    place = Place { name: typed, note: "", walk_minutes: none }
    expect place.is_called(unicode.upper(typed)) and place.is_called("ab") == is_unseen
  }
}

test "a screen that's behind can't overwrite, remove or revive a place" {
  play(() => {
    office = Office(places: "Pho Deli")
    (ann, bo, pho) = (office.ann, office.hire("Bo"), office.place("Pho"))
    expect bo.send(office.renaming("Pho", "deli")) fails e
      and e.message == "Deli is already on the list."
    late_edit = office.renaming("Pho", "Soup")
    _ = bo.send(office.renaming("Pho", "Ramen"))
    expect ann.send(late_edit) fails e and e.code == "changed_elsewhere"
    expect ann.send(Server.places.remove(office.id, Seen.of(pho))) fails e
      and e.code == "changed_elsewhere"

    later_edit = office.renaming("Ramen", "Soup")
    office.remove_place("Ramen")
    expect ann.send(later_edit) fails e
      and e.message == "That place has been removed from the list."
  })
}

test "the list is full at twenty, and a removed place comes back as itself" {
  play(() => {
    office = Office(places: "a b c d e f g h i j k l m n o p q r s t")
    expect office.add_place("u") fails e and e.message.starts_with("The list is full")
    before = office.place("a")
    office.remove_place("a")
    office.add_place("a")
    expect office.place("a") == before
  })
}

fn add_and_remove_many(office: Office) {
  for number in 0..70 {
    office.add_place("Stall{number}")
    office.remove_place("Stall{number}")
  }
}

test "removed places don't pile up" {
  set_time_limit(120s)
  play(() => {
    office = Office()
    add_and_remove_many(office)
    expect scenarios.stored_rows("places").size <= 60
  })
}

test "clearing out removed places spares those that are listed, or ticked on any day" {
  set_time_limit(120s)
  play(() => {
    office = Office(places: "Pho Deli Sushi Tacos")
    [ann, bo] = office.gather(["Pho Deli", "Pho"]) else never
    ann.send(office.confirming())
    scenarios.move_clock(24h)
    bo.send(office.ticking("Sushi"))
    for name in ["Pho", "Deli", "Sushi"] { office.remove_place(name) }
    add_and_remove_many(office)

    lunch = office.today()
    expect lunch.ballot.map(option => option.place.details.name) == ["Sushi", "Tacos"]
    expect lunch.my_last_picks?.ticks.map(tick => tick.name) == ["Pho", "Deli"]
    expect ann.send(Server.history.visits(office.id)).map(visit => visit.place_name) == ["Pho"]
  })
}
