// What the screens share.
import avatar { Avatar }
import icons { Icon }
import router
import widgets/dialog
import widgets/toasts
import ../../src/account
import ./sheep_art { SheepArt }
import ./sign_in { SignInAgain }

// Goes around every screen.
pub view Layout(children: view()) {
  <title>"After You, Sheep"</title>
  if Server.session_ended { <SignInAgain/> }

  // An invisible screen keeps its typing and its scroll position.
  <div class.signed-out={Server.session_ended}>children()</div>

  // The last title wins, and the screen's may be private.
  if Server.session_ended { <title>"Sign in again"</title> }
}

// Goes around the screens that need an account.
pub view Shell(children: view()) in Layout {
  live name = await Server.account.my_name()

  task live { await Server.follow_changes() }

  <div class="shell">
    <TopBar>
      <a href="/account" aria-label="Your account"><Avatar name={@name}/></a>
      <button class="ghost" on.click={Server.sign_out("/")}>"Sign out"</button>
    </TopBar>
    <main class="flow">children()</main>
    <dialog.ConfirmDialog/>
    <toasts.ToastList/>
  </div>
}

// The same, for a screen that visitors can see.
pub view PublicShell(children: view()) in Layout {
  <div class="shell">
    <TopBar><a class="button" href="/">"Play"</a></TopBar>
    <main class="flow">children()</main>
  </div>
}

view TopBar(children: view()) {
  <header>
    <a class="brand" href="/"><span class="logo"><SheepArt color={0}/></span>"After You, Sheep"</a>
    <nav>
      <a href="/" aria-current={if router.segments().is_empty() { "page" }}>
        <Icon name={icons.fence}/>"Matches"
      </a>
      <a href="/how-to-play" aria-current={if router.segments() is ["how-to-play"] { "page" }}>
        <Icon name={icons.book_open}/>"How to play"
      </a>
    </nav>
    <div class="row">children()</div>
  </header>
}

// Goes around a screen that's little more than a form.
pub view Narrow(children: view()) in Layout { <main class="flow narrow">children()</main> }

// An input and its label. If what's typed is refused, Stet puts the reason after the label, inside
// the div.
pub view Field(label: Str, ...input) {<div><label>{label} <input .../></label></div>}
