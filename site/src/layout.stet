// What the screens share.
import avatar { Avatar }
import icons { Icon }
import router
import widgets/dialog
import widgets/toasts
import ../../src/account
import ./sheep_art { SheepArt }
import ./sign_in { SignInAgain }

// Goes around every screen.
pub view Layout(children: view()) {
  <title>"After You, Sheep"</title>
  if Server.session_ended { <SignInAgain/> }

  // An invisible screen keeps its typing and its scroll position.
  <div class.signed-out={Server.session_ended}>children()</div>

  // The last title wins, and the screen's may be private.
  if Server.session_ended { <title>"Sign in again"</title> }
}

// Goes around the screens that need an account.
pub view Shell(children: view()) in Layout {
  live name = await Server.account.my_name()

  task live { await Server.follow_changes() }

  <div class="shell">
    <header>
      <a class="brand" href="/">
        <span class="logo"><SheepArt color={0}/></span>"After You, Sheep"
      </a>
      <nav>
        <a href="/" aria-current={if router.segments().is_empty() { "page" }}>
          <Icon name={icons.fence}/>"Matches"
        </a>
      </nav>
      <div class="row">
        <a href="/account" aria-label="Your account"><Avatar name={@name}/></a>
        <button class="ghost" on.click={Server.sign_out("/")}>"Sign out"</button>
      </div>
    </header>
    <main class="flow">children()</main>
    <dialog.ConfirmDialog/>
    <toasts.ToastList/>
  </div>
}

// Goes around a screen that's little more than a form.
pub view Narrow(children: view()) in Layout { <main class="flow narrow">children()</main> }

// An input and its label. If what's typed is refused, Stet puts the reason after the label, inside
// the div.
pub view Field(label: Str, ...input) {<div><label>{label} <input .../></label></div>}
