// The frames that go around the screens.
import avatar { Avatar }
import drafts
import icons { Icon }
import router
import widgets/dialog
import widgets/menus
import widgets/toasts
import widgets/tooltips
import ../../src/account
import ./sign_in { SignInAgain }

// Goes around every screen.
pub view Layout(children: view()) {
  <title>"Where the Convoy Stops"</title>
  if Server.session_ended { <SignInAgain/> }

  // An invisible screen keeps its typing and its scroll position.
  <div class.signed-out={Server.session_ended}>
    children()
    <dialog.ConfirmDialog/>
    <toasts.ToastList/>
    <tooltips.Tooltips/>
  </div>

  // The last title wins, and the screen's may be private.
  if Server.session_ended { <title>"Sign in again"</title> }
}

// The backdrop for signing in, and for an error.
pub view Porch(children: view()) {
  <div class="porch">
    <main class="flow narrow">
      <a class="road-sign" href="/"><Icon name={icons.truck}/>"Where the Convoy Stops"</a>
      children()
    </main>
  </div>
}

// Goes around the screens that need an account.
pub view Shell(children: view()) in Layout {
  live name = await Server.account.my_name()
  live is_dispatcher = await Server.account.is_dispatcher()

  // Shows what other people do, as they do it.
  task live { await Server.follow_changes() }

  <div class="shell">
    <header>
      <a class="brand" href="/"><Icon name={icons.truck}/>"Where the Convoy Stops"</a>
      <nav>
        <a href="/" aria-current={if is_in("") or is_in("runs") { "page" }}>
          <Icon name={icons.route}/>
          "Runs"
        </a>
        <a href="/history" aria-current={if is_in("history") { "page" }}>
          <Icon name={icons.archive}/>
          "History"
        </a>
        if @is_dispatcher {
          <a href="/people" aria-current={if is_in("people") { "page" }}>
            <Icon name={icons.users}/>
            "People"
          </a>
        }
      </nav>
      <div class="row"><AccountMenu name={@name}/></div>
    </header>
    <main class="flow">
      children()
      <drafts.UnsavedDrafts/>
    </main>
  </div>
}

fn is_in(section: Str) -> Bool { (router.segments().first() else "") == section }

view AccountMenu(name: Str) {
  <menus.Menu class="ghost" aria-label="Account menu">
    view label() {
      <Avatar name={name}/>
      <span class="wide-only">{name}</span>
    }
    <menus.MenuLink href="/account">"Your account"</menus.MenuLink>
    <menus.MenuItem on.click={Server.sign_out("/")}>"Sign out"</menus.MenuItem>
  </menus.Menu>
}

// An input and its label. If what's typed is refused, Stet puts the reason after the label, inside
// the div.
pub view Field(label: Str, ...input) {<div><label>{label} <input .../></label></div>}
