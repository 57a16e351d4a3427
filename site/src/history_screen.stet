// Where the group has eaten lately, and who went.
import fields
import locale
import time
import extra/data_table
import ../../src/history { Visit }
import ./layout { GroupLayout }
import ./wording

data Row { day: time.Date, place: Text, who: Text, size: Int }

Row is fields.Fields

fn Row.new(visit: Visit) -> Row {
  Row {
    day: visit.day,
    place: visit.place_name,
    who: wording.names(visit.guests),
    size: visit.guests.size,
  }
}

view HistoryScreen(group: Text) at "/groups/{group}/history" in GroupLayout {
  live visits = await Server.history.visits(group)
  live rows = @visits.map(visit => Row(visit))
  live columns = [
    data_table.column("day", "Day"),
    data_table.column("place", "Place"),
    data_table.column("who", "Who went", sortable: false, cell_class: "wrap"),
    data_table.column("size", "Party", cell_class: "wide-only"),
  ]
  live table =
    data_table.table(@rows, row => "{row.day} {row.place}", @columns, default_sort: "-day")

  <title>"Past lunches"</title>
  <hgroup>
    <h1>"Past lunches"</h1>
    <p>"The plans that were confirmed in the 90 days before today."</p>
  </hgroup>
  if not @visits.is_empty() { <Tally visits={@visits}/> }
  <div class="card stack">
    if not @visits.is_empty() { <data_table.Search table={@table}/> }
    <data_table.Table
      table={@table}
      label="Past lunches"
      empty="None yet. Today's lunch will be here tomorrow."
    >
      view cell(row, field) {
        if field == "day" { {locale.date(row.day)} } else { {@table.cell_text(row, field)} }
      }
    </data_table.Table>
    if not @visits.is_empty() { <data_table.Footer table={@table}/> }
  </div>
}

view Tally(visits: [Visit]) {
  live days = Set.of(visits.map(visit => visit.day)).size
  live split_days = visits.size - @days  // A day has one party or two.

  <dl class="stats">
    <div><dt>"Lunches"</dt><dd>{@days}</dd></div>
    <div><dt>"At one table"</dt><dd>{@days - @split_days}</dd></div>
    <div><dt>"At two tables"</dt><dd>{@split_days}</dd></div>
  </dl>
}
