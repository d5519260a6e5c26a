// What the screens share.
import avatar { Avatar }
import icons { Icon }
import router
import widgets/dialog
import widgets/toasts
import ../../src/families
import ./sign_in { SignInAgain }

// Goes around every screen.
pub view Layout(children: view()) {
  <title>"Match That While Away"</title>
  if Server.session_ended { <SignInAgain/> }

  // An invisible screen keeps its typing and its scroll position.
  <div class.signed-out={Server.session_ended}>children()</div>
  <dialog.ConfirmDialog/>
  <toasts.ToastList/>

  // The last title wins, and the screen's may be private.
  if Server.session_ended { <title>"Sign in again"</title> }
}

// Goes around the screens that a visitor may open.
pub view Plain(children: view()) in Layout { <main class="flow narrow">children()</main> }

// Goes around the screens that need an account.
pub view Shell(children: view()) in Layout {
  live me = await Server.families.me()

  // Shows what the rest of the family does, and moves on to the next day at midnight.
  task live { await Server.follow_changes() }

  <div class="shell">
    <header>
      <a class="brand" href="/"><Icon name={icons.pickaxe}/>"Match That"</a>
      if @me.belonging is :member(_) {
        <nav>
          <NavLink href="/" section=""><Icon name={icons.target}/>"Game"</NavLink>
          <NavLink href="/days" section="days"><Icon name={icons.calendar_days}/>"Days"</NavLink>
          <NavLink href="/games" section="games"><Icon name={icons.trophy}/>"History"</NavLink>
          <NavLink href="/family" section="family">
            <Icon name={icons.users}/>
            "Family"
            if @me.people_to_let_in > 0 {
              <span class="knock" role="img" aria-label="{@me.people_to_let_in} waiting"></span>
            }
          </NavLink>
        </nav>
      }
      <div class="row">
        <a class="me" href="/account" aria-label="Your account">
          <Avatar name={@me.name}/>
          <span class="wide-only">{@me.name}</span>
        </a>
        <button class="ghost small" on.click={Server.sign_out("/")}>"Sign out"</button>
      </div>
    </header>
    <main class="flow">children()</main>
  </div>
}

// `section` is the first part of the path of each screen that this link stands for.
view NavLink(section: Str, children: view(), ...a) {
  <a aria-current={if (router.segments().first() else "") == section { "page" }} ...>
    children()
  </a>
}

// An input and its label. If what's typed is refused, Stet puts the reason after the label, inside
// the div.
pub view Field(label: Str, ...input) {<div><label>{label} <input .../></label></div>}
