// What the screens share.
import avatar { Avatar }
import icons { Icon }
import router
import widgets/dialog
import widgets/toasts
import ../../src/account
import ./sign_in { SignInAgain }

// Goes around every screen.
pub view Layout(children: view()) {
  task live { await Server.follow_changes() }

  <title>"Ready for Raising Day"</title>
  if Server.session_ended { <SignInAgain/> }

  // An invisible screen keeps its typing and its scroll position.
  <div class.signed-out={Server.session_ended}>children()</div>
  <dialog.ConfirmDialog/>
  <toasts.ToastList/>

  // The last title wins, and the screen's may be private.
  if Server.session_ended { <title>"Sign in again"</title> }
}

// Goes around the screens that have the navigation bar.
pub view Shell(children: view()) in Layout {
  live me = await Server.account.me()

  <div class="shell">
    <header>
      <a class="brand" href="/"><Icon name={icons.house}/>"Raising Day"</a>
      <nav>
        <a href="/" aria-current={current_in("")}><Icon name={icons.layout_grid}/>"Board"</a>
        if @me.may_work {
          <NavLink section="my-work"><Icon name={icons.hammer}/>"My work"</NavLink>
        }
        <NavLink section="timbers"><Icon name={icons.list}/>"Timbers"</NavLink>
        if @me.may_lead {
          <NavLink section="plan"><Icon name={icons.list_ordered}/>"Plan"</NavLink>
          <NavLink section="replay"><Icon name={icons.history}/>"Replay"</NavLink>
          <NavLink section="people"><Icon name={icons.users}/>"Crew"</NavLink>
        }
      </nav>
      <div class="row">
        <a class="row account-link" href="/account" aria-label="Your account">
          <Avatar name={@me.name}/>
          <span class="wide-only">{@me.name}</span>
        </a>
        <button class="ghost small" on.click={Server.sign_out("/")}>"Sign out"</button>
      </div>
    </header>
    children()
  </div>
}

view NavLink(section: Str, children: view()) {
  <a href="/{section}" aria-current={current_in(section)}>children()</a>
}

fn current_in(section: Str) -> Literal? {
  if (router.segments().first() else "") == section { "page" } else { none }
}

// An input and its label. If what's typed is refused, Stet puts the reason after the label, inside
// the div.
pub view Field(label: Str, ...input) {<div><label>{label} <input .../></label></div>}
