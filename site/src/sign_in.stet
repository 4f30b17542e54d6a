// Signing in, which loads the page afresh at the same address.
import icons { Icon }
import ../../src/account
import ./layout { Field }

pub view SignInForm() {
  live has_accounts = Server.account.has_accounts()

  <div class="card stack sign-in">
    <Icon name={icons.snowflake} class="emblem"/>
    <hgroup>
      <h1>"Blackout Restart"</h1>
      <p>"Which circuit to restore next, before a building freezes."</p>
    </hgroup>
    if @has_accounts == false {
      <p class="alert warning">
        "This server has no accounts yet. Start it with ADMIN_EMAIL and ADMIN_PASSWORD set, to add the station's engineer."
      </p>
    }
    <form on.submit={await Server.account.sign_in(form)}>
      <Field label="Email" name="email" type="email" required autocomplete="username"/>
      <Field
        label="Password"
        name="password"
        type="password"
        required
        autocomplete="current-password"
      />
      <button class="primary">"Sign in"</button>
    </form>
    <p class="muted">"New here, or forgot your password? Ask the station's engineer for a link."</p>
  </div>
}

// For a session that ends while a screen is open. The same member signs in with no reload.
pub view SignInAgain() {
  // Escape does nothing, since there's no screen to go back to.
  <dialog aria-label="Sign in again" class="sign-in-again" on.cancel={}>
    <SignInForm/>

    // This follows the form so that it doesn't get the focus, where a typed space would press it.
    <div class="row">
      <p>"Your session has ended."</p>
      <button class="end" on.click={Nav.reload()}>"Start over"</button>
    </div>
  </dialog>
}
