// The frames around the screens.
import avatar { Avatar }
import icons { Icon }
import router
import widgets/dialog
import widgets/toasts
import widgets/tooltips
import ../../src/account
import ../../src/people
import ./sign_in { SignInAgain }

// Goes around every screen.
pub view Layout(children: view()) {
  <title>"No Fix Left Behind"</title>
  if Server.session_ended { <SignInAgain/> }

  // An invisible screen keeps its typing and its scroll position.
  <div class.signed-out={Server.session_ended}>
    children()
    <dialog.ConfirmDialog/>
    <toasts.ToastList/>
    <tooltips.Tooltips/>
  </div>

  // The last title wins, and the screen's may be private.
  if Server.session_ended { <title>"Sign in again"</title> }
}

// Goes around the screens that someone outside the team may see.
pub view Lobby(children: view()) in Layout { <LobbyFrame>children()</LobbyFrame> }

// The error page draws this itself, since it only gets the layouts of the screen that it replaces.
pub view LobbyFrame(children: view()) { <main class="flow lobby"><Brand/> children()</main> }

// Goes around the screens that need an account.
pub view Shell(children: view()) in Layout {
  live me = await Server.account.me()

  task live { await Server.follow_changes() }

  <div class="shell">
    <header>
      <Brand/>
      <nav>
        <NavLink to="/"><Icon name={icons.layout_grid}/>"Grid"</NavLink>
        <NavLink to="/jobs"><Icon name={icons.list_checks}/>"Jobs"</NavLink>
        <NavLink to="/releases"><Icon name={icons.git_fork}/>"Releases"</NavLink>
        if @me.is_lead { <PeopleLink/> }
      </nav>
      <div class="row">
        <a class="row me" href="/account" aria-label="Your account">
          <Avatar name={@me.name}/><span class="wide-only">{@me.name}</span>
        </a>
        <button class="ghost icon" aria-label="Sign out" on.click={Server.sign_out("/")}>
          <Icon name={icons.log_out}/>
        </button>
      </div>
    </header>
    <main class="flow">children()</main>
  </div>
}

view Brand() {
  <a class="brand" href="/"><Icon name={icons.git_pull_request_arrow}/>"No Fix Left Behind"</a>
}

view NavLink(to: Href, children: view()) {
  live section: Text = "/{router.segments().first() else ""}"

  <a href={to} aria-current={if to.text() == @section { "page" }}>
    children()
  </a>
}

view PeopleLink() {
  live everyone = Server.people.list()
  live waiting = @everyone?.count(it => it.role is :waiting and not it.is_disabled) else 0

  <NavLink to="/people">
    <Icon name={icons.users}/>
    "People"
    if @waiting > 0 { <span class="badge warning">"{@waiting} waiting"</span> }
  </NavLink>
}

// An input and its label. If what's typed is refused, Stet puts the reason after the label, inside
// the div.
pub view Field(label: Str, ...input) {<div><label>{label} <input .../></label></div>}
