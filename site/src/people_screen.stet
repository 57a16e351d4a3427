// Who is in a group, and the link that brings in more.
import avatar { Avatar }
import browser
import icons { Icon }
import router
import widgets/dialog
import widgets/menus
import widgets/toasts
import ../../src/groups
import ../../src/invitations
import ../../src/mail_switch
import ../../src/people { Member }
import ../../src/scheduling
import ./group_settings { GroupSettings }
import ./layout { GroupLayout }
import ./schedule_form { ScheduleForm }
import ./wording

view PeopleScreen(group: Text) at "/groups/{group}/people" in GroupLayout {
  live members = await Server.people.list(group)
  live code = await Server.invitations.code(group)
  live details = await Server.groups.details(group)
  live zones = await Server.groups.zones()
  live schedule = await Server.scheduling.details(group)
  live wants_mail = await Server.mail_switch.is_on(group)
  live may_manage = @members.any(member => member.person.is_me and member.is_organizer)

  <title>"People"</title>
  <hgroup>
    <h1>"People"</h1>
    <p>"{@members.size.with_noun("person", "people")} in this group"</p>
  </hgroup>
  <div class="beside">
    <ul class="list card members">
      for member in @members key member.person.id {
        <MemberRow group={group} may_manage={@may_manage} member={member}/>
      }
    </ul>
    <div class="stack">
      <MailCard group={group} wants_mail={@wants_mail}/>
      <InvitationCard group={group} code={@code} may_manage={@may_manage}/>
      if @may_manage {
        <ScheduleForm group={group} saved={@schedule}/>
        <GroupSettings group={group} details={@details} zones={@zones}/>
      }
    </div>
  </div>
}

view MemberRow(group: Text, member: Member, may_manage: Bool) {
  <li>
    <Avatar name={member.person.avatar_name}/>
    <div>
      <span class="name">
        {member.person.name} if member.person.is_me { " (you)" }
      </span>
      if member.is_organizer { <small>"Organizer"</small> }
    </div>
    if member.person.is_me {
      <button class="ghost" on.click={leave(group)}>"Leave the group"</button>
    } else if may_manage {
      <MemberMenu group={group} member={member}/>
    }
  </li>
}

// This isn't in a view, since the group's screens go as soon as its member does.
action leave(group: Text) {
  skip if running

  detail = "You'll need the link to come back. If you're the last to leave, the group is deleted."
  if await dialog.confirm(
    "Leave the group?",
    detail: detail,
    accept: "Leave",
    is_destructive: true,
  ) {
    await Server.people.leave(group)
    router.replace("/groups")
  }
}

view MemberMenu(group: Text, member: Member) {
  live person = member.person

  fn promote() {
    detail = "They'll be able to remove anyone, including you."
    if await dialog.confirm(
      "Make {@person.name} an organizer?",
      detail: detail,
      accept: "Make organizer",
    ) {
      await Server.people.promote(group, @person.id)
    }
  }

  fn remove() {
    detail = "They'll drop out of today's lunch unless it's final, and the invitation link will be replaced."
    if await dialog.confirm(
      "Remove {@person.name}?",
      detail: detail,
      accept: "Remove",
      is_destructive: true,
    ) {
      await Server.people.remove(group, @person.id)
    }
  }

  <menus.Menu class="ghost icon" aria-label="Manage {@person.name}">
    view label() { <Icon name={icons.ellipsis}/> }
    if not member.is_organizer {
      <menus.MenuItem on.click={await promote()}>"Make an organizer"</menus.MenuItem>
    }
    <menus.MenuItem on.click={await remove()}>"Remove from the group"</menus.MenuItem>
  </menus.Menu>
}

view MailCard(group: Text, wants_mail: Bool) {
  live is_on = Server.mail_switch.set.pending_for(group)?.is_wanted else wants_mail

  <div class="card stack">
    <label>
      <input
        type="checkbox"
        role="switch"
        checked={@is_on}
        on.change={Server.mail_switch.set(group, checked)}
      />
      "Mail me about lunch"
    </label>
    <small class="muted">"This group's reminders, and news of its plan."</small>
  </div>
}

view InvitationCard(group: Text, code: Text, may_manage: Bool) {
  var origin = ""
  live link: Text = "{@origin}/join/{group}/{code}"

  // The server draws a visit's first screen, and has no window to ask.
  task find_origin { @origin = window.origin }

  fn replace_link() {
    if await dialog.confirm(
      "Replace the link?",
      detail: "The old one will stop working.",
      accept: "Replace",
    ) {
      await Server.invitations.replace_link(group)
      toasts.show("The link has been replaced")
    }
  }

  <div class="card stack">
    <h2>"Invite coworkers"</h2>
    <p class="muted">"Anyone who has this link can join the group and see its lunches."</p>
    <input aria-label="Invitation link" readonly value={@link}/>
    <div class="row">
      <button
        class="primary"
        on.click={
          is_copied = await Clipboard.write(@link)
          toasts.show(
            if is_copied { "Link copied" } else { "Select the link, and copy it by hand." }
          )
        }
      >
        <Icon name={icons.link}/>"Copy the link"
      </button>
      if may_manage {
        <button class="ghost" on.click={await replace_link()}>"Replace it"</button>
      }
    </div>
  </div>
}
