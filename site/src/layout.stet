// What the screens share.
import avatar { Avatar }
import icons { Icon }
import router
import widgets/dialog
import widgets/menus
import widgets/toasts
import widgets/tooltips
import ../../src/account
import ./sign_in { SignInAgain }

// Goes around every screen.
pub view Layout(children: view()) {
  <title>"Choose Your Opponent"</title>
  if Server.session_ended { <SignInAgain/> }

  // An invisible screen keeps its typing and its scroll position.
  <div class.signed-out={Server.session_ended}>children()</div>

  // The last title wins, and the screen's may be private.
  if Server.session_ended { <title>"Sign in again"</title> }
}

// Goes around the forms that a visitor may use.
pub view VisitorLayout(children: view()) in Layout { <main class="flow narrow">children()</main> }

// Goes around the screens that need an account.
pub view MemberLayout(children: view()) in Layout {
  live is_staff = await Server.account.is_staff()
  live section = router.segments().first() else "tournaments"

  // Shows each choice and result as it's made.
  task live { await Server.follow_changes() }

  <div class="shell">
    <header>
      <a class="brand" href="/"><Icon name={icons.swords}/>"Choose Your Opponent"</a>
      <nav>
        <a href="/" aria-current={if @section == "tournaments" { "page" }}>
          <Icon name={icons.trophy}/>"Tournaments"
        </a>
        <a href="/records" aria-current={if @section == "records" { "page" }}>
          <Icon name={icons.medal}/>"Records"
        </a>
        if @is_staff {
          <a href="/people" aria-current={if @section == "people" { "page" }}>
            <Icon name={icons.users}/>"People"
          </a>
        }
      </nav>
      <div class="row"><AccountMenu/></div>
    </header>
    <main class="flow" class.narrow={@section == "account"}>children()</main>
  </div>
  <dialog.ConfirmDialog/>
  <toasts.ToastList/>
  <tooltips.Tooltips/>
}

view AccountMenu() {
  live name = Server.account.my_name()

  <menus.Menu aria-label="Your menu" class="ghost">
    view label() {
      <Avatar name={@name else ""}/>
      <span class="wide-only">{@name else ""}</span>
    }
    <menus.MenuLink href="/account">"Your account"</menus.MenuLink>
    <menus.MenuItem on.click={Server.sign_out("/")}>"Sign out"</menus.MenuItem>
  </menus.Menu>
}

// An input and its label. If what's typed is refused, Stet puts the reason after the label, inside
// the div.
pub view Field(label: Str, ...input) {<div><label>{label} <input .../></label></div>}
