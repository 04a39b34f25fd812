// What the screens share.
import avatar { Avatar }
import icons { Icon }
import router
import widgets/dialog
import widgets/toasts
import ../../src/account
import ../../src/port
import ../../src/port_zone
import ./in_touch { keep_in_touch }
import ./port_time { InPortZone }
import ./sign_in { SignInAgain }

// Goes around every screen, including the sign-in form.
pub view Layout(children: view()) {
  <title>"Which Shoal to Survey First"</title>
  if Server.session_ended { <SignInAgain/> }

  // An invisible screen keeps its typing and its scroll position.
  <div class.signed-out={Server.session_ended}>children()</div>

  // The last title wins, and the screen's may be private.
  if Server.session_ended { <title>"Sign in again"</title> }
}

// Goes around the forms for someone who can't sign in yet.
pub view Doorway(children: view()) in Layout { <main class="flow narrow">children()</main> }

// Goes around the screens that need an account.
pub view Shell(children: view()) in Layout {
  live me = await Server.account.me()
  live last_heard = await Server.port.minute()
  live time_zone = await Server.port_zone.get()
  live contact = keep_in_touch()

  // A depth that's out of date could put a ship aground, so every screen follows others' changes.
  task live { await Server.follow_changes() }

  <div class="shell">
    <header>
      <a class="brand" href="/"><Icon name={icons.waves}/>"Which Shoal"</a>
      <nav>
        <NavLink href="/" section=""><Icon name={icons.list_ordered}/>"Desk"</NavLink>
        <NavLink href="/ships" section="ships"><Icon name={icons.ship}/>"Ships"</NavLink>
        <NavLink href="/berths" section="berths"><Icon name={icons.anchor}/>"Berths"</NavLink>
        <NavLink href="/reports" section="reports"><Icon name={icons.flag}/>"Reports"</NavLink>
        <NavLink href="/channel" section="channel"><Icon name={icons.git_fork}/>"Channel"</NavLink>
        <NavLink href="/log" section="log"><Icon name={icons.scroll_text}/>"Log"</NavLink>
        if @me.allowed.has(:manage_people) {
          <NavLink href="/people" section="people"><Icon name={icons.users}/>"People"</NavLink>
        }
      </nav>
      <div class="row">
        <a class="me" href="/account" aria-label="Your account">
          <Avatar name={@me.name}/>
          <span class="wide-only">{@me.name}<small>{@me.role.title}</small></span>
        </a>
        // This waits for unfinished saves itself, and holds even if the tab is closed meanwhile.
        <button class="ghost icon" aria-label="Sign out" on.click={Server.sign_out("/")}>
          <Icon name={icons.log_out}/>
        </button>
      </div>
    </header>
    <InPortZone sent={@time_zone}>
      if @contact.should_warn { <OutOfDateWarning last_heard={@last_heard}/> }
      children()
    </InPortZone>
  </div>
  <dialog.ConfirmDialog/>
  <toasts.ToastList/>
}

// `last_heard` is by the server's clock, since the device's may be wrong.
view OutOfDateWarning(last_heard: Moment) {
  <p class="alert danger out-of-date" role="alert">
    <span>
      <strong>"These figures may be out of date."</strong>
      " This page last heard from the server on {port_time.date_time(last_heard)}."
    </span>
  </p>
}

// `section` is the first part of the addresses for which the link is marked as current.
view NavLink(section: Str, children: view(), ...a) {
  live is_current = (router.segments().first() else "") == section

  <a aria-current={if @is_current { "page" }} ...>
    children()
  </a>
}

// An input and its label. If what's typed is refused, Stet puts the reason after the label, inside
// the div.
pub view Field(label: Str, ...input) {<div><label>{label} <input .../></label></div>}
