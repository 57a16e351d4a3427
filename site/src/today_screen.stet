// Today's lunch: the ballot, and the plan that the answers lead to.
import locale
import ../../src/today
import ./ballot { Ballot }
import ./layout { GroupLayout }

view TodayScreen(group: Text) at "/groups/{group}" in GroupLayout {
  live lunch = await Server.today.overview(group)

  <title>"Today's lunch"</title>
  <hgroup>
    <h1>"Where's lunch?"</h1>
    <p>{locale.date(@lunch.plan.day, :full)}</p>
  </hgroup>
  if @lunch.ballot.is_empty() {
    <FirstSteps group={group}/>
  } else {
    <div class="beside today">
      <Ballot key={@lunch.plan.day} group={group} lunch={@lunch}/>
    </div>
  }
}

view FirstSteps(group: Text) {
  <div class="card stack invitation">
    <div class="cloth"></div>
    <h2>"Let's set the table"</h2>
    <p class="muted">
      "List a few places nearby, and send your coworkers the link. Then everyone ticks where they'd go."
    </p>
    <div class="row">
      <a class="button primary" href="/groups/{group}/places">"Add places"</a>
      <a class="button" href="/groups/{group}/people">"Invite coworkers"</a>
    </div>
  </div>
}
