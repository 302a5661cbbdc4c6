// The frame around the screens.
import avatar { Avatar }
import icons { Icon }
import router
import widgets/menus
import widgets/toasts
import widgets/tooltips
import ../../src/account
import ./sign_in { SignInAgain }

// Goes around every screen, including the sign-in form.
pub view Layout(children: view()) {
  <title>"Who Introduced This Candidate"</title>
  if Server.session_ended { <SignInAgain/> }

  // An invisible screen keeps its typing and its scroll position.
  <div class.signed-out={Server.session_ended}>
    children()
    <toasts.ToastList/>
    <tooltips.Tooltips/>
  </div>

  // The last title wins, and the screen's may be private.
  if Server.session_ended { <title>"Sign in again"</title> }
}

// Goes around the screens that need no account.
pub view Lobby(children: view()) in Layout {
  <main class="flow narrow lobby">children()</main>
}

// Goes around the screens that need an account.
pub view Shell(children: view()) in Layout {
  live me = await Server.account.me()

  task live { await Server.follow_changes() }

  <div class="shell">
    <header>
      <a class="brand" href="/"><Icon name={icons.handshake}/>"Who Introduced"</a>
      <nav>
        if @me.is_staff {
          <NavLink section="candidates"><Icon name={icons.book_user}/>"Candidates"</NavLink>
          <NavLink section="fees"><Icon name={icons.receipt_text}/>"Fees"</NavLink>
          <NavLink section="agencies"><Icon name={icons.briefcase}/>"Agencies"</NavLink>
          <NavLink section="people"><Icon name={icons.users}/>"People"</NavLink>
          <NavLink section="terms"><Icon name={icons.scale}/>"Terms"</NavLink>
        } else {
          <NavLink section="submissions"><Icon name={icons.send}/>"Submissions"</NavLink>
          <NavLink section="earnings"><Icon name={icons.receipt_text}/>"Earnings"</NavLink>
        }
      </nav>
      <menus.Menu aria-label="Your account" class="ghost">
        view label() {
          <Avatar name={@me.name}/><span class="wide-only">{@me.name}</span>
        }
        <menus.MenuLink href="/account">"Account settings"</menus.MenuLink>
        <menus.MenuItem on.click={Server.sign_out("/")}>"Sign out"</menus.MenuItem>
      </menus.Menu>
    </header>
    <main class="flow">children()</main>
  </div>
}

view NavLink(section: Str, children: view()) {
  <a href="/{section}" aria-current={if router.segments().first() == section { "page" }}>
    children()
  </a>
}
