// The frames around the screens.
import avatar { Avatar }
import icons { Icon }
import router
import widgets/dialog
import widgets/toasts
import ../../src/account
import ./sign_in { SignInAgain }

// Goes around every screen.
pub view Layout(children: view()) {
  <title>"Family Visits Owed"</title>
  if Server.session_ended { <SignInAgain/> }

  // An invisible screen keeps its typing and its scroll position.
  <div class.signed-out={Server.session_ended}>children()</div>

  // The last title wins, and the screen's may be private.
  if Server.session_ended { <title>"Sign in again"</title> }
}

// Goes around the screens that need no account.
pub view PorchLayout(children: view()) in Layout { <Porch>children()</Porch> }

pub view Porch(children: view()) {
  <main class="flow narrow porch">
    <Brand/>
    children()
  </main>
}

// Goes around the screens of someone who is signed in.
pub view Shell(children: view()) in Layout {
  live me = await Server.account.me()

  task live { await Server.follow_changes() }

  // Sessions start and deadlines pass without anything being saved.
  task follow_clock {
    loop {
      await sleep(5m)
      Server.refresh()
    }
  }

  <div class="shell" class.side={@me.is_staff}>
    <header>
      <Brand/>
      if @me.is_staff { <StaffNav/> }
      <div class="row end whoami">
        <a href="/account" aria-label="Your account">
          <Avatar name={@me.name}/>
          <span class="wide-only">{@me.name}</span>
        </a>
        <button class="ghost small" on.click={Server.sign_out("/")}>"Sign out"</button>
      </div>
    </header>
    <main class="flow">children()</main>
  </div>
  <dialog.ConfirmDialog/>
  <toasts.ToastList/>
}

view Brand() {
  <a class="brand" href="/"><Icon name={icons.heart_handshake}/>"Visits Owed"</a>
}

view StaffNav() {
  live section = router.segments().first() else ""

  <nav>
    <a href="/queue" aria-current={if @section == "queue" { "page" }}>
      <Icon name={icons.list_ordered}/>
      "Queue"
    </a>
    <a href="/sessions" aria-current={if @section == "sessions" { "page" }}>
      <Icon name={icons.calendar_days}/>
      "Sessions"
    </a>
    <a href="/visits" aria-current={if @section == "visits" { "page" }}>
      <Icon name={icons.book_open}/>
      "All visits"
    </a>
    <a href="/families" aria-current={if @section == "families" { "page" }}>
      <Icon name={icons.users}/>
      "Families"
    </a>
    <a href="/people" aria-current={if @section == "people" { "page" }}>
      <Icon name={icons.key_round}/>
      "People"
    </a>
  </nav>
}
