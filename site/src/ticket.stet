// Once the plan is confirmed, this tells each person where they're going and with whom.
import icons { Icon }
import ../../src/today { Party, Today }
import ./wording

pub view Ticket(lunch: Today, note: Str) {
  live my_party =
    lunch.plan.parties.first_where(party => party.guests.any(guest => guest.person.is_me))

  <div class="card stack ticket">
    if @my_party is some(party) {
      <MySeat party={party}/>
    } else {
      <h2>"You don't have a seat"</h2>
    }
    if not note.is_blank() {
      <p class="host-note"><Icon name={icons.megaphone}/>{note}</p>
    }
  </div>
}

view MySeat(party: Party) {
  live others = party.guests.map(guest => guest.person).filter(person => not person.is_me)

  <hgroup>
    <small class="eyebrow">"You're going to"</small>
    <h2 class="destination">{party.place.details.name}</h2>
    <p>{wording.about_place(party.place.details)}</p>
  </hgroup>
  <p class="company">"with {wording.names(@others)}"</p>
}
