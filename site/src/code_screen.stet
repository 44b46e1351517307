// Choosing a password, with a code from the coordinator.
import messages
import router
import ../../src/account
import ./layout { Field, Layout }
import ./sign_in { Doorway }

table Say  | text: Literal? {
  title    | `Choose a password`
  code     | `Code`
  password | `New password`
  set      | `Set password`
  is_set   | `Your password has been set.`
  sign_in  | `Sign in with it`
  back     | `Back`
}

Say is translated

// A link is /code#CODE. A browser doesn't send what follows the #, so it stays out of logs.
view CodeScreen() at "/code" in Layout {
  var is_set = false

  <title>{say(:title)}</title>
  <main>
    <Doorway>
      <h2>{say(:title)}</h2>
      if @is_set and router.fragment().is_empty() {
        <p role="status">{say(:is_set)}</p>

        // Someone else may be signed in on this browser.
        <button class="primary" autofocus on.click={Server.sign_out("/")}>{say(:sign_in)}</button>
      } else {
        // allow(unchecked-edit): the code comes from the link, and isn't a saved value.
        <form
          data-never-store=""
          on.submit={
            await Server.account.choose_password(form)
            @is_set = true
            router.replace("/code")
          }
        >
          <Field
            label={say(:code)}
            name="code"
            value={router.fragment()}
            required
            autocomplete="one-time-code"
          />
          <Field
            label={say(:password)}
            name="password"
            type="password"
            required
            autocomplete="new-password"
          />
          <button class="primary">{say(:set)}</button>
        </form>
        <a href="/">{say(:back)}</a>
      }
    </Doorway>
  </main>
}
