// What goes around the screens.
import avatar { Avatar }
import icons { Icon }
import router
import widgets/dialog
import widgets/menus
import widgets/toasts
import ../../src/account { Me }
import ./sign_in { SignInAgain }
import ./words

// Goes around every screen.
pub view Layout(children: view()) {
  // Shows what everyone else has done meanwhile, and moves the forecast on at midnight.
  task live { await Server.follow_changes() }

  <title>"Ahead of the Excavators"</title>
  if Server.session_ended { <SignInAgain/> }

  // An invisible screen keeps its typing and its scroll position.
  <div class.signed-out={Server.session_ended}>children()</div>
  <dialog.ConfirmDialog/>
  <toasts.ToastList/>

  // The last title wins, and the screen's may be private.
  if Server.session_ended { <title>"Sign in again"</title> }
}

// Goes around the forms that come before the plan, such as the sign-in form.
pub view Doorway(children: view()) {
  <div class="doorway">
    <header>
      <Icon name={icons.bone}/>
      <p class="name">"Ahead of the Excavators"</p>
      <p>
        "One plan for builders and paleontologists: which fossils can be lifted in time, and what a few more days would save."
      </p>
    </header>
    <main class="stack">children()</main>
  </div>
}

// Goes around the screens that need an account.
pub view Shell(children: view()) in Layout {
  live me = await Server.account.me()

  <div class="shell">
    <header>
      <a class="brand" href="/" aria-label="Ahead of the Excavators">
        <Icon name={icons.bone}/><span>"Ahead of the Excavators"</span>
      </a>
      <nav>
        <Tab section="" href="/"><Icon name={icons.chart_gantt}/>"Plan"</Tab>
        <Tab section="finds" href="/finds"><Icon name={icons.bone}/>"Finds"</Tab>
        <Tab section="zones" href="/zones"><Icon name={icons.land_plot}/>"Zones"</Tab>
        <Tab section="requests" href="/requests">
          <Icon name={icons.hourglass}/>
          "Requests"
          if @me.open_requests > 0 {
            " " <span class="badge waiting-count">{@me.open_requests}</span>
          }
        </Tab>
        <Tab section="activity" href="/activity"><Icon name={icons.scroll_text}/>"Activity"</Tab>
      </nav>
      <AccountMenu me={@me}/>
    </header>
    <main class="flow">children()</main>
  </div>
}

view Tab(section: Str, children: view(), ...a) {
  <a aria-current={if (router.segments().first() else "") == section { "page" }} ...>
    children()
  </a>
}

view AccountMenu(me: Me) {
  <menus.Menu class="ghost account" aria-label="Your account">
    view label() {
      <Avatar name={me.name}/>
      <span class="who">{me.name}<small>{words.role(me.role)}</small></span>
    }
    if me.allowed.has(:manage_people) { <menus.MenuLink href="/people">"People"</menus.MenuLink> }
    <menus.MenuLink href="/settings">"Site and calendar"</menus.MenuLink>
    <menus.MenuLink href="/account">"Change password"</menus.MenuLink>
    // This waits for unfinished saves itself, and holds even if the tab is closed meanwhile.
    <menus.MenuItem on.click={Server.sign_out("/")}>"Sign out"</menus.MenuItem>
  </menus.Menu>
}

// An input and its label. If what's typed is refused, Stet puts the reason after the label, inside
// the div.
pub view Field(label: Str, ...input) {<div><label>{label} <input .../></label></div>}

// A plain Dialog would close at a stray click outside it, and lose what had been typed.
pub view FormDialog(title: Str, on.close, children: view()) {
  <dialog.AlertDialog class="form-dialog" aria-label={title} on.close={on.close()}>
    <h2>{title}</h2>
    children()
  </dialog.AlertDialog>
}

pub view FormButtons(submit: Str, is_ready: Bool = true, on.cancel) {
  <footer>
    <button type="button" on.click={on.cancel()}>"Cancel"</button>
    <button class="primary" disabled={not is_ready}>{submit}</button>
  </footer>
}
