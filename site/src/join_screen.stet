// Where an invitation link leads. A visitor gets the sign-in form first, at the same address.
import router
import ../../src/invitations
import ./layout { HomeLayout }

view JoinScreen(group: Text, code: Text) at "/join/{group}/{code}" in HomeLayout {
  live invitation = await Server.invitations.preview(group, code)

  <title>"Join {@invitation.name}"</title>
  <div class="card stack invitation">
    <div class="cloth"></div>
    <p class="muted">"You're invited to lunch with"</p>
    <h1>{@invitation.name}</h1>
    <p>"{@invitation.size.with_noun("person has", "people have")} joined so far."</p>
    <button
      class="primary"
      on.click={
        await Server.invitations.accept(group, code)
        router.replace("/groups/{group}")
      }
    >
      "Join the group"
    </button>
  </div>
}
