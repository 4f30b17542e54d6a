// The form that an engineer's link opens.
import router
import ../../src/account
import ./layout { Field, Layout }

// The link is /welcome#CODE. A browser doesn't send what follows the # to any server, so the code
// stays out of access logs.
view WelcomeScreen() at "/welcome" in Layout {
  var is_set = false

  <title>"Choose a password"</title>
  <div class="card stack sign-in">
    <h1>"Choose a password"</h1>
    if @is_set and router.fragment().is_empty() {
      <p role="status">"Your password has been set."</p>
      // Someone else may be signed in on this browser.
      <button class="primary" autofocus on.click={Server.sign_out("/")}>"Sign in with it"</button>
    } else {
      <form
        on.submit={
          await Server.account.choose_password(router.fragment(), form)
          @is_set = true
          router.replace("/welcome")
        }
      >
        <Field
          label="Password"
          name="password"
          type="password"
          required
          autocomplete="new-password"
        />
        <button class="primary">"Set password"</button>
      </form>
    }
  </div>
}
