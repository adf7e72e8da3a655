// The frames that go around the screens.
import avatar { Avatar }
import icons { Icon }
import router
import widgets/dialog
import widgets/toasts
import widgets/tooltips
import ../../src/account
import ../../src/overview
import ./sign_in { SignInAgain }

// Goes around every screen, including the sign-in form.
pub view Layout(children: view()) {
  <title>"Papers for the Next Hitch"</title>
  if Server.session_ended { <SignInAgain/> }

  // An invisible screen keeps its typing and its scroll position.
  <div class.signed-out={Server.session_ended}>children()</div>

  // The last title wins, and the screen's may be private.
  if Server.session_ended { <title>"Sign in again"</title> }
}

// Goes around a form that a visitor may use.
pub view Narrow(children: view()) in Layout { <main class="flow narrow">children()</main> }

// Goes around the screens that need an account.
pub view Shell(children: view()) in Layout {
  live me = await Server.account.me()

  task live { await Server.follow_changes() }

  // Plans change at midnight, though nothing has been saved.
  task follow_the_date {
    loop {
      await sleep(5m)
      Server.refresh()
    }
  }

  <div class="shell">
    <header>
      <a class="brand" href="/"><Icon name={icons.life_buoy}/>"Next Hitch"</a>
      if @me.is_coordinator {
        <nav>
          <NavLink section="chasing"><Icon name={icons.list_ordered}/>"Chasing"</NavLink>
          <NavLink section="verify">
            <Icon name={icons.badge_check}/>"To verify" <WaitingCount/>
          </NavLink>
          <NavLink section="crew"><Icon name={icons.hard_hat}/>"Crew"</NavLink>
          <NavLink section="certificates"><Icon name={icons.file_badge}/>"Certificates"</NavLink>
          <NavLink section="people"><Icon name={icons.key_round}/>"People"</NavLink>
          if @me.is_on_crew {
            <NavLink section=""><Icon name={icons.id_card}/>"My papers"</NavLink>
          }
        </nav>
      }
      <div class="row end">
        <a class="account-link" href="/account" aria-label="Your account">
          <Avatar name={@me.name}/>
          <span class="wide-only">{@me.name}</span>
        </a>
        <button class="ghost small" on.click={Server.sign_out("/")}>"Sign out"</button>
      </div>
    </header>
    <main class="flow">children()</main>
  </div>
  <dialog.ConfirmDialog/>
  <toasts.ToastList/>
  <tooltips.Tooltips/>
}

view NavLink(section: Str, children: view()) {
  <a href="/{section}" aria-current={if (router.segments().first() else "") == section { "page" }}>
    children()
  </a>
}

view WaitingCount() {
  live waiting = Server.overview.to_verify()

  if @waiting is some(dates) and not dates.is_empty() {
    <span class="badge warning">"{dates.size}"</span>
  }
}
