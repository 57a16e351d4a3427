// Once the plan is confirmed, this tells each person where they're going and with whom.
import icons { Icon }
import locale
import widgets/dialog
import ../../src/answers
import ../../src/today { Plan, ShownParty, Today }
import ./ballot { choice_of }
import ./wording

pub view Ticket(group: Text, lunch: Today, note: Str) {
  live my_party =
    lunch.plan.parties.first_where(party => party.guests.any(guest => guest.person.is_me))

  fn drop_out() {
    detail = "If the plan doesn't work without you, it goes back to the host."
    if await dialog.confirm("Drop out of today's lunch?", detail: detail, accept: "Drop out") {
      await Server.answers.stay_in(group, lunch.plan.day)
    }
  }

  <div class="card stack ticket">
    if @my_party is some(party) {
      <MySeat party={party}/>
    } else if lunch.is_final {
      <hgroup>
        <small class="eyebrow">"You don't have a seat"</small>
        <h2>"It's too late to join"</h2>
      </hgroup>
    } else {
      <SpareChairs group={group} plan={lunch.plan}/>
    }
    if lunch.leaving_time is some(at) {
      <p class="leaving"><Icon name={icons.clock}/>"Leaving at {locale.time(at)}"</p>
    }
    if not note.is_blank() {
      <p class="host-note"><Icon name={icons.megaphone}/>{note}</p>
    }
    if lunch.why_final is some(why) {
      <p class="muted" role="status">"{why}, so this lunch is final."</p>
    } else if lunch.my_picks is not none {
      <div class="row"><button on.click={await drop_out()}>"I can't make it"</button></div>
    }
  </div>
}

view MySeat(party: ShownParty) {
  live others = party.guests.map(guest => guest.person).filter(person => not person.is_me)

  <hgroup>
    <small class="eyebrow">"You're going to"</small>
    <h2 class="destination">{party.place.details.name}</h2>
    <p>{wording.about_place(party.place.details)}</p>
  </hgroup>
  <p class="company">"with {wording.names(@others)}"</p>
}

view SpareChairs(group: Text, plan: Plan) {
  <hgroup>
    <small class="eyebrow">"You don't have a seat"</small>
    <h2>"Pull up a chair?"</h2>
    <p>
      if plan.left_out.any(person => person.is_me) {
        "There's no table at a place that you ticked, but you're welcome to come along."
      } else {
        "The plan is settled, but you can still come along."
      }
    </p>
  </hgroup>
  <div class="row">
    for party in plan.parties key party.place.id {
      <button
        class="primary"
        on.click={await Server.answers.join_table(group, plan.day, choice_of(party.place))}
      >
        "Go to {party.place.details.name}"
      </button>
    }
  </div>
}
