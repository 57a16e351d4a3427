// A group's short list of places.
import calls
import fields
import icons { Icon }
import locale
import time
import extra/data_table
import widgets/dialog
import ../../src/history { Visit }
import ../../src/places { ShownPlace }
import ./layout { GroupLayout }
import ./place_forms { NewPlaceForm, PlaceEditor }

data Row { place: ShownPlace, name: Text, walk: Int?, visits: Int, last_visit: time.Date? }

Row is fields.Fields

fn Row.new(place: ShownPlace, visits: [Visit]) -> Row {
  days = visits.filter(visit => visit.place_id == place.id).map(visit => visit.day)
  (name, walk) = (place.details.name, place.details.walk_minutes)
  Row { place, name, walk, visits: days.size, last_visit: days.max() }
}

view PlacesScreen(group: Text) at "/groups/{group}/places" in GroupLayout {
  live listed = await Server.places.list(group)
  live visits = await Server.history.visits(group)
  live rows = @listed.map(place => Row(place, @visits))
  live columns = [
    data_table.column("name", "Place", cell_class: "wrap"),
    data_table.column("walk", "Walk"),
    data_table.column("visits", "Recent visits", cell_class: "visits"),
    data_table.column("last_visit", "Latest", cell_class: "visits"),
    data_table.actions_column("Change", width: 96),
  ]
  live table = data_table.table(@rows, row => row.place.id, @columns, default_sort: "name")

  <title>"Places"</title>
  <hgroup>
    <h1>"Places"</h1>
    <p>"The short list that everyone ticks from. Anyone in the group can change it."</p>
  </hgroup>
  <div class="beside">
    <div class="card">
      <data_table.Table
        table={@table}
        label="Places"
        empty="No places yet. Add the ones you already go to."
      >
        view cell(row, field) {
          match field {
            "name" => <div class="titled">
              <b>{row.name}</b><small>{row.place.details.note}</small>
            </div>
            "walk" => if row.walk is some(minutes) { "{minutes} min" }
            "visits" => "{row.visits}"
            "last_visit" => if row.last_visit is some(day) { {locale.date(day, :month_and_day)} }
            else => <PlaceButtons group={group} place={row.place}/>
          }
        }
      </data_table.Table>
    </div>
    <NewPlaceForm group={group}/>
  </div>
}

view PlaceButtons(group: Text, place: ShownPlace) {
  live name = place.details.name
  live decision = calls.deciding_on(place)
  var is_editing = false

  <div class="row-buttons">
    <button class="ghost icon" aria-label="Edit {@name}" on.click={@is_editing = true}>
      <Icon name={icons.pencil}/>
    </button>
    <button
      class="ghost icon"
      aria-label="Remove {@name}"
      on.click={
        if await dialog.confirm("Remove {@name}?", accept: "Remove", is_destructive: true) {
          await Server.places.remove(group, @decision.seen)
        }
      }
    >
      <Icon name={icons.trash}/>
    </button>
  </div>
  if @is_editing {
    <PlaceEditor group={group} place={place} on.close={@is_editing = false}/>
  }
}
