// What the screens share.
import avatar { Avatar }
import icons { Icon }
import router
import widgets/dialog
import widgets/menus
import widgets/toasts
import widgets/tooltips
import ../../src/account
import ../../src/groups
import ./sign_in { SignInAgain }

// Goes around every screen.
pub view Layout(children: view()) {
  <title>"One Table or Two"</title>
  if Server.session_ended { <SignInAgain/> }

  // An invisible screen keeps its typing and its scroll position.
  <div class.signed-out={Server.session_ended}>children()</div>
  <dialog.ConfirmDialog/>
  <toasts.ToastList/>
  <tooltips.Tooltips/>

  // The last title wins, and the screen's may be private.
  if Server.session_ended { <title>"Sign in again"</title> }
}

// Goes around the screens that a visitor may see.
pub view VisitorLayout(children: view()) in Layout {
  <main class="flow narrow">children()</main>
}

// Goes around the screens that need an account but aren't about one group.
pub view HomeLayout(children: view()) in Layout {
  live name = await Server.account.my_name()

  <div class="shell">
    <header>
      <a class="brand" href="/"><img src="/icon.svg" alt=""/><span>"One Table or Two"</span></a>
      <AccountMenu name={@name}/>
    </header>
    <main class="flow narrow">children()</main>
  </div>
}

pub view GroupLayout(group: Text, children: view()) at "/groups/{group}" in Layout {
  live name = await Server.account.my_name()
  live details = await Server.groups.details(group)

  task live { await Server.follow_changes() }

  <div class="shell">
    <header>
      <a class="brand" href="/groups/{group}">
        <img src="/icon.svg" alt=""/>
        <span>{@details.name}</span>
      </a>
      <nav>
        <NavLink href="/groups/{group}" section={none}>
          <Icon name={icons.utensils}/>"Today"
        </NavLink>
        <NavLink href="/groups/{group}/places" section="places">
          <Icon name={icons.map_pin}/>"Places"
        </NavLink>
        <NavLink href="/groups/{group}/history" section="history">
          <Icon name={icons.calendar}/>"History"
        </NavLink>
        <NavLink href="/groups/{group}/people" section="people">
          <Icon name={icons.users}/>"People"
        </NavLink>
      </nav>
      <AccountMenu name={@name}/>
    </header>
    <main class="flow">children()</main>
  </div>
}

view NavLink(section: Str?, children: view(), ...a) {
  <a aria-current={if router.segments().get(2) == section { "page" }} ...>
    children()
  </a>
}

view AccountMenu(name: Str) {
  <div class="row end">
    <menus.Menu aria-label="Account" class="ghost account-menu">
      view label() {
        <Avatar name={name}/><span class="wide-only">{name}</span>
      }
      <menus.MenuLink href="/groups">"Your groups"</menus.MenuLink>
      <menus.MenuLink href="/account">"Your account"</menus.MenuLink>
      <menus.MenuItem on.click={Server.sign_out("/")}>"Sign out"</menus.MenuItem>
    </menus.Menu>
  </div>
}

// An input and its label. If what's typed is refused, Stet puts the reason after the label, inside
// the div.
pub view Field(label: Str, ...input) {<div><label>{label} <input .../></label></div>}
