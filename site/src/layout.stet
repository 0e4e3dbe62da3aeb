// The frames that go around the screens.
import avatar { Avatar }
import drafts
import icons { Icon }
import router
import widgets/dialog
import widgets/toasts
import ../../src/account
import ./sign_in { SignInAgain }

// Goes around every screen.
view Layout(children: view()) {
  <title>"In Whose Reign"</title>
  if Server.session_ended { <SignInAgain/> }

  // An invisible screen keeps its typing and its scroll position.
  <div class.signed-out={Server.session_ended}>children()</div>

  // The last title wins, and the screen's may be private.
  if Server.session_ended { <title>"Sign in again"</title> }
}

// Goes around the screens that need no account.
pub view Doorway(children: view()) in Layout { <main class="flow narrow">children()</main> }

// Goes around the screens that need an account.
pub view Shell(children: view()) in Layout {
  live me = await Server.account.me()
  live section = router.segments().first() else ""

  task live { await Server.follow_changes() }

  <div class="shell">
    <header>
      <a class="brand" href="/"><Icon name={icons.pyramid}/>"In Whose Reign"</a>
      <nav>
        <a href="/" aria-current={current(@section is "" | "objects")}>
          <Icon name={icons.amphora}/>"Catalog"
        </a>
        <a href="/compare" aria-current={current(@section == "compare")}>
          <Icon name={icons.scale}/>"Compare"
        </a>
        <a href="/convert" aria-current={current(@section == "convert")}>
          <Icon name={icons.arrow_left_right}/>"Convert"
        </a>
        <a href="/chronologies" aria-current={current(@section == "chronologies")}>
          <Icon name={icons.book_open}/>"Chronologies"
        </a>
        <a href="/rulers" aria-current={current(@section == "rulers")}>
          <Icon name={icons.crown}/>"Rulers"
        </a>
        if @me.may.has(:run_storeroom) {
          <a href="/people" aria-current={current(@section == "people")}>
            <Icon name={icons.users}/>"People"
          </a>
        }
      </nav>
      <div class="row">
        <a class="account" href="/account" aria-label="Your account"><Avatar name={@me.name}/></a>
        <button class="ghost small" on.click={Server.sign_out("/")}>"Sign out"</button>
      </div>
    </header>
    <main class="flow">children()<drafts.UnsavedDrafts/></main>
  </div>
  <dialog.ConfirmDialog/>
  <toasts.ToastList/>
}

fn current(is_current: Bool) -> Literal? {
  if is_current { "page" } else { none }
}
