// What the screens share.
import avatar { Avatar }
import drafts
import icons { Icon }
import router
import widgets/dialog
import widgets/toasts
import widgets/tooltips
import ../../src/account
import ./sign_in { SignInAgain }

// Goes around every screen.
pub view Layout(children: view()) {
  <title>"Live Closure Permit"</title>
  if Server.session_ended { <SignInAgain/> }

  // An invisible screen keeps its typing and its scroll position.
  <div class.signed-out={Server.session_ended}>children()</div>

  // The last title wins, and the screen's may be private.
  if Server.session_ended { <title>"Sign in again"</title> }
}

// Goes around the screens that a visitor may use.
pub view Plain(children: view()) in Layout { <main class="flow narrow">children()</main> }

// Goes around the screens that need an account.
pub view Shell(children: view()) in Layout {
  live me = await Server.account.profile()

  task live { await Server.follow_changes() }

  <div class="shell">
    <header>
      <a class="brand" href="/"><Icon name={icons.cable}/>"Live Closure Permit"</a>
      <Navigation me={@me}/>
      <div class="row">
        <a class="whoami" href="/account" aria-label="Your account">
          <Avatar name={@me.name}/>
          <span class="wide-only">{@me.name} <small>{@me.company else @me.role.label}</small></span>
        </a>
        <button class="ghost small" on.click={Server.sign_out("/")}>"Sign out"</button>
      </div>
    </header>
    <main class="flow">children() <drafts.UnsavedDrafts/></main>
  </div>
  <dialog.ConfirmDialog/>
  <toasts.ToastList/>
  <tooltips.Tooltips/>
}

view Navigation(me: account.Profile) {
  <nav>
    if me.role is not :customer {
      <NavLink to="/" section=""><Icon name={icons.clipboard_list}/>"Permits"</NavLink>
      <NavLink to="/closed" section="closed"><Icon name={icons.archive}/>"History"</NavLink>
      <NavLink to="/network" section="network"><Icon name={icons.network}/>"Network"</NavLink>
    }
    if me.role is :splicer {
      <NavLink to="/request" section="request"><Icon name={icons.scissors}/>"Request"</NavLink>
    }
    if me.role is :admin {
      <NavLink to="/people" section="people"><Icon name={icons.users}/>"People"</NavLink>
    }
    if me.company is not none {
      <NavLink to="/" section=""><Icon name={icons.inbox}/>"Planned work"</NavLink>
      <NavLink to="/circuits" section="circuits"><Icon name={icons.route}/>"Your circuits"</NavLink>
    }
  </nav>
}

// `section` is the first segment of the addresses at which the link is the current one.
view NavLink(to: Href, section: Str, children: view()) {
  live is_current = (router.segments().first() else "") == section

  <a href={to} aria-current={if @is_current { "page" }}>
    children()
  </a>
}

// An input and its label. If what's typed is refused, Stet puts the reason after the label, inside
// the div.
pub view Field(label: Str, ...input) {<div><label>{label} <input .../></label></div>}

pub view DialogButtons(verb: Str, on.cancel) {
  <footer>
    <button type="button" on.click={on.cancel()}>"Cancel"</button>
    <button class="primary">{verb}</button>
  </footer>
}
