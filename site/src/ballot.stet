// Where a member ticks the places that they'd accept, and stars their favorite.
import avatar { Avatar }
import icons { Icon }
import locale
import storage
import widgets/toasts
import ../../src/answers { Picks }
import ../../src/people { Person }
import ../../src/places { Choice, ShownPlace }
import ../../src/today { BallotRow, Today }
import ./wording

pub view Ballot(group: Text, lunch: Today) {
  // The tab keeps these, so that they outlast a reload or a visit to another screen.
  live unsaved = storage.slot<Picks?>("picks {group} {lunch.plan.day}", none, area: :session)
  live entered = @unsaved.value else lunch.my_picks else Picks {}
  live picks = tidied(@entered, lunch.ballot)
  live lapsed = @entered.ticks.filter(tick => not @picks.ticks.has(tick))
  live is_saved = lunch.my_picks.map(saved => tidied(saved, lunch.ballot)) == @picks
  live is_going = lunch.my_picks is not none
  live is_staying_in = lunch.staying_in.any(person => person.is_me)

  fn set_ticked(place: Choice, is_ticked: Bool) {
    var ticks = @picks.ticks.filter(other => other != place)
    if is_ticked { ticks.push(place) }
    @unsaved.set(Picks { ticks, favorite: @entered.favorite })
  }

  fn star(place: Choice) {
    @unsaved.set(Picks { ticks: @picks.ticks + [place], favorite: place.id })
  }

  fn save() {
    sent = copy @picks
    await Server.answers.go_out(group, lunch.plan.day, sent)
    finish_with(sent)
    toasts.show("Your answer is saved", kind: :success)
  }

  fn stay_in() {
    abandoned = copy @picks
    await Server.answers.stay_in(group, lunch.plan.day)
    finish_with(abandoned)
  }

  // They may have ticked more while their answer was on its way.
  fn finish_with(earlier: Picks) {
    if @picks == earlier { @unsaved.set(none) }
  }

  <form class="card ballot" on.submit={await save()}>
    <hgroup>
      <h2>"Your answer"</h2>
      <p>"Tick every place you'd accept, and star your favorite."</p>
    </hgroup>
    if not @is_going and lunch.my_last_picks is some(last) {
      <button type="button" on.click={@unsaved.set(copy last)}>
        <Icon name={icons.repeat}/>"Same as last time"
      </button>
    }
    <ul>
      for option in lunch.ballot key option.place.id {
        <Option
          option={option}
          picks={@picks}
          appeal={appeal(option, lunch)}
          on.tick={set_ticked(choice_of(option.place), value)}
          on.star={star(choice_of(option.place))}
        />
      }
    </ul>
    for tick in @lapsed key tick.id {
      <p class="alert warning" role="alert">
        "{tick.name} has been renamed or removed, so it's no longer ticked."
      </p>
    }
    <div class="row">
      <button class.primary={not @is_saved} disabled={@is_saved}>
        if @is_going { "Save changes" } else { "I'm in" }
      </button>
      if not @is_staying_in {
        <button type="button" class="ghost" on.click={await stay_in()}>"Not today"</button>
      }
      if @is_saved {
        <span class="status success end">"You're in"</span>
      } else if @is_going or not @picks.ticks.is_empty() {
        <span class="status warning end">"Not saved yet"</span>
      } else if @is_staying_in {
        <span class="status end">"You're not going"</span>
      }
    </div>
  </form>
}

pub fn choice_of(place: ShownPlace) -> Choice { Choice { id: place.id, name: place.details.name } }

// Leaves out any place that's no longer offered under the name that was ticked. A lone tick is the
// favorite without being starred.
fn tidied(picks: Picks, ballot: [BallotRow]) -> Picks {
  ticks = ballot.map(option => choice_of(option.place)).filter(place => picks.ticks.has(place))
  favorite = ticks.first_where(tick => ticks.size == 1 or picks.favorite == tick.id)
  Picks { favorite: favorite?.id, ticks }
}

type Appeal = everyone | all_but_me | fewer

fn appeal(option: BallotRow, lunch: Today) -> Appeal {
  if lunch.going.size < 2 { return :fewer }
  match lunch.going.filter(person => not option.ticked_by.any(taker => taker.id == person.id)) {
    [] => :everyone
    [holdout] if holdout.is_me => :all_but_me
    else => :fewer
  }
}

view Option(option: BallotRow, picks: Picks, appeal: Appeal, on.tick: Bool, on.star) {
  live place = option.place.details
  live is_ticked = picks.ticks.has(choice_of(option.place))

  <li class.ticked={@is_ticked}>
    <label>
      <input
        type="checkbox"
        aria-label={@place.name}
        checked={@is_ticked}
        on.change={on.tick(checked)}
      />
      <span class="titled">
        <b>{@place.name}</b>
        <small>{wording.about_place(@place)}</small>
        if option.place.is_removed { <span class="removed warning">{wording.removed}</span> }
      </span>
    </label>
    <div class="support">
      if not option.ticked_by.is_empty() { <Takers takers={option.ticked_by}/> }
      match appeal {
        :everyone => <small class="appeal success">"Suits everyone"</small>
        :all_but_me => <small class="appeal warning">"Everyone but you"</small>
        :fewer => {}
      }
    </div>
    <button
      type="button"
      class="plain star"
      aria-label="Make {@place.name} my favorite"
      aria-pressed={picks.favorite == option.place.id}
      on.click={on.star()}
    >
      <Icon name={icons.star}/>
    </button>
  </li>
}

const max_faces = 4

view Takers(takers: [Person]) {
  live description: Text = "Ticked by {locale.list(takers.map(taker => taker.name))}"

  <span class="takers" role="img" tabindex="0" aria-label={@description} data-tip={@description}>
    for taker in takers[..min(takers.size, max_faces)] key taker.id {
      <Avatar class="face" name={taker.avatar_name}/>
    }
    <span class="count">{takers.size}</span>
  </span>
}
