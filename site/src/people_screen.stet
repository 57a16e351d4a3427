// Who is in a group, and the link that brings in more.
import avatar { Avatar }
import browser
import icons { Icon }
import widgets/toasts
import ../../src/invitations
import ../../src/people { Member }
import ./layout { GroupLayout }

view PeopleScreen(group: Text) at "/groups/{group}/people" in GroupLayout {
  live members = await Server.people.list(group)
  live code = await Server.invitations.code(group)

  <title>"People"</title>
  <hgroup>
    <h1>"People"</h1>
    <p>"{@members.size.with_noun("person", "people")} in this group"</p>
  </hgroup>
  <div class="beside">
    <ul class="list card members">
      for member in @members key member.person.id { <MemberRow member={member}/> }
    </ul>
    <div class="stack"><InvitationCard group={group} code={@code}/></div>
  </div>
}

view MemberRow(member: Member) {
  <li>
    <Avatar name={member.person.name}/>
    <div>
      <span class="name">
        {member.person.name} if member.person.is_me { " (you)" }
      </span>
      if member.is_organizer { <small>"Organizer"</small> }
    </div>
  </li>
}

view InvitationCard(group: Text, code: Text) {
  var origin = ""
  live link: Text = "{@origin}/join/{group}/{code}"

  // The server draws a visit's first screen, and has no window to ask.
  task find_origin { @origin = window.origin }

  <div class="card stack">
    <h2>"Invite coworkers"</h2>
    <p class="muted">"Anyone who has this link can join the group and see its lunches."</p>
    <input aria-label="Invitation link" readonly value={@link}/>
    <div class="row">
      <button
        class="primary"
        on.click={
          is_copied = await Clipboard.write(@link)
          toasts.show(
            if is_copied { "Link copied" } else { "Select the link, and copy it by hand." }
          )
        }
      >
        <Icon name={icons.link}/>"Copy the link"
      </button>
    </div>
  </div>
}
