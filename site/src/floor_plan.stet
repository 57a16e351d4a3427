// Draws a plan as tables, with people seated along both sides.
import avatar { Avatar }
import icons { Icon }
import ../../src/today { Guest, Plan, ShownParty }
import ./wording

// A plan may be held still, but its marks go by `listed`, the ids that are on the list now.
pub view FloorPlan(plan: Plan, listed: [Text]) {
  live removed = plan.parties.map(party => party.place.id).filter(id => not listed.has(id))

  if plan.parties.is_empty() {
    <div class="cloth bare"><Icon name={icons.utensils}/></div>
  } else {
    <Tables parties={plan.parties} removed={@removed}/>
    if not plan.left_out.is_empty() {
      <p class="alert warning left-out">{wording.left_out(plan)}</p>
    }
  }
}

// Draw any tables with this, since floor_plan.css lays out only what this file's views create.
pub view Tables(parties: [ShownParty], removed: [Text] = []) {
  <div class="floor">
    for party in parties key party.place.id {
      <PartyTable party={party} is_removed={removed.has(party.place.id)}/>
    }
  </div>
}

view PartyTable(party: ShownParty, is_removed: Bool) {
  live place = party.place.details
  live far_side = party.guests.size.ceil_div(2)

  <div class="party" role="group" aria-label="Table at {@place.name}">
    <Chairs guests={party.guests[..@far_side]} class="far"/>
    <div class="cloth">
      <div class="place-card">
        <h3>{@place.name}</h3>
        if is_removed { <span class="removed warning">{wording.removed}</span> }
        <small class="size">"Party of {party.guests.size}"</small>
      </div>
    </div>
    <Chairs guests={party.guests[@far_side..]}/>
  </div>
}

view Chairs(guests: [Guest], ...ul) {
  <ul ...>
    for guest in guests key guest.person.id {
      <li class.me={guest.person.is_me} class.pleased={guest.is_favorite}>
        <span class="chair">
          <Avatar name={guest.person.avatar_name}/>
          if guest.is_favorite {
            <span class="favorite" role="img" aria-label="Favorite" data-tip="Their favorite">
              <Icon name={icons.star}/>
            </span>
          }
        </span>
        <span class="guest">
          if guest.person.is_me { "You" } else { {guest.person.name} }
        </span>
      </li>
    }
  </ul>
}
