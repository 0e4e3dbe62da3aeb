// A form that asks for a link by email, and the form that a reset link or an invitation opens.
import router
import ../../src/reset
import ./form_parts { Field }
import ./layout { Doorway }

view ForgotPassword() at "/forgot-password" in Doorway {
  var is_sent = false

  <title>"Forgot your password?"</title>
  <h1>"Forgot your password?"</h1>
  <form
    class="card"
    on.submit={
      @is_sent = false
      await Server.reset.send_link(form)
      @is_sent = true
    }
  >
    <Field label="Email" name="email" type="email" required autocomplete="email" autofocus/>
    <button class="primary">"Send a link"</button>
    <p role="status">
      if @is_sent {
        "If that address has an account, a link is on its way. We send at most one every ten minutes. If your invitation has expired, ask to be invited again."
      }
    </p>
    <a href="/">"Back"</a>
  </form>
}

// The mailed link is /reset#CODE. Opening a second one in the same tab changes only the code.
view ChoosePassword() at "/reset" in Doorway {
  var is_set = false

  <title>"Choose a password"</title>
  <h1>"Choose a password"</h1>
  if @is_set and router.fragment().is_empty() {
    <p role="status">"Your password has been set."</p>
    // Someone else may be signed in on this browser.
    <button class="primary" autofocus on.click={Server.sign_out("/")}>"Sign in with it"</button>
  } else {
    <form
      class="card"
      on.submit={
        await Server.reset.set_password(router.fragment(), form)
        @is_set = true
        router.replace("/reset")
      }
    >
      <Field label="Password" name="password" type="password" required autocomplete="new-password"/>
      <button class="primary">"Set password"</button>
      <a href="/forgot-password">"Get a new link"</a>
    </form>
  }
}
