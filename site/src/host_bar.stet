// Says who today's host is, and has their buttons.
import icons { Icon }
import widgets/dialog
import widgets/menus
import ../../src/hosting
import ../../src/today { Plan, Today }
import ./floor_plan { FloorPlan }
import ./layout { Field }
import ./wording

pub view HostBar(group: Text, lunch: Today) {
  // While this waits for an answer, its `lunch` stays as it was when the button was pressed.
  fn reopen() {
    detail = "The plan may change, and you'll have to confirm it again."
    if await dialog.confirm("Reopen the answers?", detail: detail, accept: "Reopen") {
      await Server.hosting.reopen(group, lunch.plan.day, lunch.plan.revision)
    }
  }

  host = lunch.host else return

  <div class="row host-bar">
    <p>
      <Icon name={icons.concierge_bell}/>
      if host.is_me { "You're today's host" } else { "{host.name} is today's host" }
    </p>
    if lunch.may_change_host and lunch.going.size > 1 {
      <HostMenu group={group} lunch={lunch}/>
    } else if lunch.may_take_over and lunch.going.first_where(person => person.is_me) is some(me) {
      <button on.click={await Server.hosting.hand_over(group, lunch.plan.day, me.id)}>
        "Take over"
      </button>
    }
    if host.is_me and lunch.stage is :confirmed(_) {
      if not lunch.is_final {
        <button on.click={await reopen()}>"Reopen answers"</button>
      }
    } else if host.is_me {
      <ReviewButton group={group} lunch={lunch}/>
    }
  </div>
}

view HostMenu(group: Text, lunch: Today) {
  <menus.Menu class="ghost">
    view label() { "Change host" }
    for person in lunch.going if person != lunch.host {
      <menus.MenuItem on.click={await Server.hosting.hand_over(group, lunch.plan.day, person.id)}>
        if person.is_me { "Take over" } else { "Hand over to {person.name}" }
      </menus.MenuItem>
    }
  </menus.Menu>
}

// The review closes when someone takes over, and stays closed if the job comes back.
view ReviewButton(group: Text, lunch: Today) {
  var is_reviewing = false

  <button class="primary" disabled={lunch.plan.parties.is_empty()} on.click={@is_reviewing = true}>
    "Review and confirm"
  </button>
  if @is_reviewing {
    <Review group={group} lunch={lunch} on.close={@is_reviewing = false}/>
  }
}

// The screen's plan changes as answers come, so it could change just as the host pressed a button.
// This one holds still, and it's the one that they confirm.
view Review(group: Text, lunch: Today, on.close) {
  var shown: Plan = lunch.plan

  // This holds still too, so that a time that passes is refused, and not quietly left out.
  var first_time = if lunch.timetable is some(times) and times.is_leaving_ahead {
    some(times.leave_at)
  } else {
    none
  }

  live is_outdated = (@shown.day, @shown.revision) != (lunch.plan.day, lunch.plan.revision)

  <dialog.Dialog class="review" aria-label="Review the plan" on.close={on.close()}>
    // allow(unchecked-edit): The note and the time are new, and replace nothing.
    <form on.submit={await Server.hosting.confirm(group, @shown.day, @shown.revision, form)}>
      <hgroup>
        // With the focus in the note, a phone's keyboard would cover the plan.
        <h2 tabindex="-1" autofocus>{wording.headline(@shown)}</h2>
        <p>{wording.reason(@shown)}</p>
      </hgroup>
      <div class="stack" class.outdated={@is_outdated}>
        <FloorPlan plan={@shown} listed={lunch.listed_places}/>
      </div>
      if not lunch.undecided.is_empty() {
        <p class="muted">"No answer yet from {wording.names(lunch.undecided)}."</p>
      }
      <div>
        <label>
          "Leaving time"
          <input name="leave_at" type="time" aria-label="Leaving time" value={@first_time}/>
          <small>
            "The lunch is final from then. If it's blank, it's final four hours after you confirm."
          </small>
        </label>
      </div>
      <Field
        label="Note for everyone"
        name="note"
        placeholder="Meet in the lobby"
        autocomplete="off"
      />
      if @is_outdated {
        <div class="alert warning" role="alert">
          <div class="row">
            <p>"The answers have changed since you opened this."</p>
            <button type="button" class="end" on.click={@shown = lunch.plan}>
              "Show the new plan"
            </button>
          </div>
        </div>
      }
      <footer>
        <button type="button" on.click={on.close()}>"Not yet"</button>
        <button class="primary" disabled={@is_outdated or @shown.parties.is_empty()}>
          "Confirm the plan"
        </button>
      </footer>
    </form>
  </dialog.Dialog>
}
