// What the screens share.
import ../../src/account
import ./sign_in { SignInAgain }

// Goes around every screen.
pub view Layout(children: view()) {
  <title>"One Table or Two"</title>
  if Server.session_ended { <SignInAgain/> }

  // Put any header in here too. An invisible screen keeps its typing and its scroll position.
  <div class.signed-out={Server.session_ended}>
    <main class="flow narrow">children()</main>
  </div>

  // The last title wins, and the screen's may be private.
  if Server.session_ended { <title>"Sign in again"</title> }
}

// Goes around the screens that need an account but aren't about one group.
pub view HomeLayout(children: view()) in Layout {
  live name = await Server.account.my_name()

  <header>
    <a href="/account">{@name}</a>
    <button on.click={Server.sign_out("/")}>"Sign out"</button>
  </header>
  children()
}

// An input and its label. If what's typed is refused, Stet puts the reason after the label, inside
// the div.
pub view Field(label: Str, ...input) {<div><label>{label} <input .../></label></div>}
