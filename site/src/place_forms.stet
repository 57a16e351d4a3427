// The forms that add a place and edit one.
import editing { Draft }
import widgets/dialog
import ../../src/places { Details, ShownPlace }
import ./layout { Field }

pub view NewPlaceForm(group: Text) {
  var draft = Draft<Details>.blank()

  <form
    class="card"
    edits={edit @draft}
    key={group}
    on.submit={
      await Server.places.add(group, form)
      form.reset()
    }
  >
    <h2>"Add a place"</h2>
    <PlaceFields place={edit @draft}/>
    <button class="primary">"Add to the list"</button>
  </form>
}

pub view PlaceEditor(group: Text, place: ShownPlace, on.close) {
  var draft = Draft.of(place.details)

  <dialog.Dialog aria-label="Edit a place" on.close={on.close()}>
    <form
      edits={edit @draft}
      key={place.id}
      on.submit={
        await Server.places.update(group, place.id, form)
        on.close()
      }
    >
      <h2>"Edit a place"</h2>
      <PlaceFields place={edit @draft}/>
      <footer>
        <button type="button" on.click={on.close()}>"Cancel"</button>
        <button class="primary">"Save"</button>
      </footer>
    </form>
  </dialog.Dialog>
}

view PlaceFields(edit place: Draft<Details>) {
  <Field label="Name" value={edit @place.name} required autocomplete="off"/>
  <Field
    label="Good to know"
    value={edit @place.note}
    placeholder="Noodles, cash only"
    autocomplete="off"
  />
  <Field label="Minutes on foot" value={edit @place.walk_minutes} inputmode="numeric"/>
}
