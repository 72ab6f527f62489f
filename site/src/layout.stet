// What the screens share.
import avatar { Avatar }
import icons { Icon }
import router
import widgets/dialog
import widgets/menus
import widgets/toasts
import ../../src/account
import ./name_text { contained }
import ./sign_in { SignInAgain }

// Goes around every screen.
pub view Layout(children: view()) {
  live name = await Server.account.name_if_signed_in()

  task live { await Server.follow_changes() }

  <title>"Fold, Punch and Send"</title>
  if Server.session_ended { <SignInAgain/> }

  // An invisible screen keeps its typing and its scroll position.
  <div class="shell" class.signed-out={Server.session_ended}>
    <header>
      <Navigation/>
      <div class="row end">
        if @name is some(name) { <AccountMenu name={name}/> }
      </div>
    </header>
    <main class="flow">children()</main>
  </div>
  <dialog.ConfirmDialog/>
  <toasts.ToastList/>

  // The last title wins, and the screen's may be private.
  if Server.session_ended { <title>"Sign in again"</title> }
}

view AccountMenu(name: Str) {
  <menus.Menu class="ghost" aria-label="Your account">
    view label() {
      <Avatar name={name}/>
      <span class="wide-only own-name">{contained(name)}</span>
    }
    <menus.MenuLink href="/account">"Account"</menus.MenuLink>
    <menus.MenuItem on.click={Server.sign_out("/")}>"Sign out"</menus.MenuItem>
  </menus.Menu>
}

view Navigation() {
  <a class="brand" href="/"><Icon name={icons.origami}/>"Fold, Punch and Send"</a>
  <nav>
    <a href="/" aria-current={if router.segments().is_empty() { "page" }}>
      <Icon name={icons.mails}/>"Rounds"
    </a>
    <a href="/practice" aria-current={if router.segments().first() == "practice" { "page" }}>
      <Icon name={icons.lightbulb}/>"Practice"
    </a>
  </nav>
}

pub view BackLink(label: Str, ...a) {
  <a class="back" ...><Icon name={icons.chevron_left}/>{label}</a>
}

// An input and its label. If what's typed is refused, Stet puts the reason after the label, inside
// the div.
pub view Field(label: Str, ...input) {<div><label>{label} <input .../></label></div>}
