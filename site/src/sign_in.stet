// Signing in, which loads the page afresh at the same address.
import ../../src/account
import ./form_parts { Field }
import ./parts { Cartouche }

pub view SignInForm() {
  <div class="sign-in stack">
    <hgroup>
      <h1><Cartouche name="In Whose Reign"/></h1>
      <p>"The storeroom's dates, as they were inscribed and as each chronology reads them."</p>
    </hgroup>
    <form class="card" on.submit={await Server.account.sign_in(form)}>
      <Field label="Email" name="email" type="email" required autocomplete="username"/>
      <Field
        label="Password"
        name="password"
        type="password"
        required
        autocomplete="current-password"
      />
      <button class="primary">"Sign in"</button>
      // This loads a new page, so that SignInAgain doesn't stay over it.
      <a href="/forgot-password" rel="external">"Forgot your password?"</a>
    </form>
    <p class="muted">"If you have no account, ask the storeroom's admin to invite you."</p>
  </div>
}

// For a session that ends while a screen is open. The same member signs in with no reload.
pub view SignInAgain() {
  // Escape does nothing, since there's no screen to go back to.
  <dialog aria-label="Sign in again" class="sign-in-again" on.cancel={}>
    <SignInForm/>

    // This follows the form so that it doesn't get the focus, where a typed space would press it.
    <div class="row">
      <p>"Your session has ended."</p>
      <button class="end" on.click={Nav.reload()}>"Start over"</button>
    </div>
  </dialog>
}
