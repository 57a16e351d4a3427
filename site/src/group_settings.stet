// An organizer's form for the group's name and time zone.
import editing { Draft }
import text_search
import widgets/combobox { Option }
import widgets/toasts
import ../../src/groups { Details }
import ./layout { Field }

pub view GroupSettings(group: Text, details: Details, zones: [Text]) {
  var draft = Draft.of(details)
  var search = ""
  live matches =
    zones.map(zone_option).filter(option => text_search.contains(option.label, @search))

  <form
    class="card"
    edits={edit @draft}
    key={group}
    on.submit={
      await Server.groups.update(group, form)
      toasts.show("Settings saved", kind: :success)
    }
  >
    <h2>"Settings"</h2>
    <Field label="Group name" value={edit @draft.name} required autocomplete="off"/>
    <div>
      <label>
        "Time zone"
        <combobox.SelectField
          aria-label="Time zone"
          value={edit @draft.zone}
          options={@matches[..min(@matches.size, 50)]}
          saved={details.zone.map(zone_option)}
          on.search={@search = value}
          required
        />
        <small>"Each day's lunch starts afresh at midnight there."</small>
      </label>
    </div>
    <button>"Save settings"</button>
  </form>
}

fn zone_option(zone: Text) -> Option { Option { value: zone, label: zone.replace("_", " ") } }
