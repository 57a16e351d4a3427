// Where a request's link leads. Someone who's signed out gets the sign-in form first, at the same
// address.
import locale
import router
import time
import ../../src/confirm_link
import ../../src/groups
import ./layout { Layout }

view ConfirmScreen(
  group: Text,
  day: time.Date,
  revision: Int,
) at "/groups/{group}/confirm/{day}/{revision}" in Layout {
  live details = await Server.groups.details(group)
  live offer = await Server.confirm_link.offer(group, day, revision)

  task live { await Server.follow_changes() }

  <title>"Confirm the plan"</title>
  <main class="flow narrow">
    <div class="card stack invitation">
      <div class="cloth"></div>
      <h1>{@details.name}</h1>
      match @offer {
        :button(leave_at) => {
          <p>"Leave at {locale.time(leave_at)}"</p>
          <button
            class="primary"
            on.click={
              await Server.confirm_link.confirm(group, day, revision, leave_at)
              router.replace("/groups/{group}")
            }
          >
            "Confirm the plan"
          </button>
        }
        :refusal(why) => <p role="status">{why}</p>
      }
      <p><a href="/groups/{group}">"Go to Today"</a></p>
    </div>
  </main>
}
