// Today's lunch: the ballot, and the plan that the answers lead to.
import icons { Icon }
import locale
import ../../src/today { Today }
import ./attendance { Attendance }
import ./ballot { Ballot }
import ./floor_plan { FloorPlan }
import ./host_bar { HostBar }
import ./layout { GroupLayout }
import ./ticket { Ticket }
import ./wording

view TodayScreen(group: Text) at "/groups/{group}" in GroupLayout {
  live lunch = await Server.today.overview(group)

  <title>"Today's lunch"</title>
  <hgroup>
    <h1>
      if @lunch.stage is :confirmed(_) { "Lunch is on" } else { "Where's lunch?" }
    </h1>
    <p>{locale.date(@lunch.plan.day, :full)}</p>
  </hgroup>
  if @lunch.timetable is some(times) {
    <p class="row timetable">
      <span><Icon name={icons.clock}/>"Answer by {locale.time(times.answer_by)}"</span>
      <span><Icon name={icons.footprints}/>"Leave at {locale.time(times.leave_at)}"</span>
    </p>
  }
  if @lunch.stage is :upset(name) {
    <p class="alert warning" role="alert">
      "{name}'s plans changed, and the confirmed seating no longer worked. Answers are open until the host confirms again."
    </p>
  }
  if @lunch.ballot.is_empty() {
    <FirstSteps group={group}/>
  } else {
    <div class="beside today">
      if @lunch.stage is :confirmed(note) {
        <Ticket group={group} lunch={@lunch} note={note}/>
      } else {
        <Ballot key={@lunch.plan.day} group={group} lunch={@lunch}/>
      }
      <div class="stack">
        <PlanCard group={group} lunch={@lunch}/>
        <Attendance lunch={@lunch}/>
      </div>
    </div>
  }
}

view PlanCard(group: Text, lunch: Today) {
  live is_confirmed = lunch.stage is :confirmed(_)

  <div class="card stack plan">
    <hgroup aria-live="polite">
      <small class="eyebrow">
        if lunch.is_final {
          "Final"
        } else if @is_confirmed {
          "Confirmed"
        } else {
          "Suggested so far"
        }
      </small>
      <h2>{wording.headline(lunch.plan)}</h2>
      // People can come and go after it's confirmed, and then the reason may not hold.
      if not @is_confirmed { <p class="reason">{wording.reason(lunch.plan)}</p> }
    </hgroup>
    <FloorPlan plan={lunch.plan} listed={lunch.listed_places}/>
    if lunch.shortfall is some(shortfall) {
      <p class="alert shortfall" role="alert">
        "Reopening would seat {shortfall.would_seat} of {shortfall.going}. This plan seats {shortfall.seated}."
      </p>
    }
    // The key closes the host's review once the plan is confirmed, or the day is over.
    <HostBar key={(lunch.plan.day, @is_confirmed)} group={group} lunch={lunch}/>
  </div>
}

view FirstSteps(group: Text) {
  <div class="card stack invitation">
    <div class="cloth"></div>
    <h2>"Let's set the table"</h2>
    <p class="muted">
      "List a few places nearby, and send your coworkers the link. Then everyone ticks where they'd go."
    </p>
    <div class="row">
      <a class="button primary" href="/groups/{group}/places">"Add places"</a>
      <a class="button" href="/groups/{group}/people">"Invite coworkers"</a>
    </div>
  </div>
}
