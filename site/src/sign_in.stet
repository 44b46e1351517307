// Signing in, which loads the page afresh at the same address.
import messages
import ../../share/descriptions { Shape, Tint }
import ../../src/account
import ./layout { Field }
import ./pictures { Picture }

table Say       | text: Literal? {
  app_name      | `How Many Piles`
  motto         | `The fewest piles that every buyer will take.`
  username      | `Username`
  password      | `Password`
  sign_in       | `Sign in`
  no_password   | `New here, or forgot your password? Ask the coordinator for a code.`
  have_code     | `I have a code`
  not_set_up    | `There are no accounts yet. To add the first coordinator, start the server with ADMIN_EMAIL and ADMIN_PASSWORD.`
  sign_in_again | `Sign in again`
  session_ended | `Your session has ended.`
  leave         | `Leave`
}

Say is translated

const parade: List<(Shape, Tint)> = [
  (:bottle, :green), (:box, :brown), (:can, :red), (:tub, :mixed), (:jug, :blue), (:jar, :clear),
]

// Goes around what a visitor can see.
pub view Doorway(children: view()) {
  <div class="doorway stack">
    <div class="parade">
      for i, (shape, tint) in parade key i { <Picture shape={shape} tint={tint}/> }
    </div>
    <hgroup><h1>{say(:app_name)}</h1><p>{say(:motto)}</p></hgroup>
    <div class="card stack">children()</div>
    <a class="language" href={layout.other_language().address}>{layout.other_language().name}</a>
  </div>
}

pub view SignInForm() {
  live is_set_up = Server.account.is_set_up()

  <Doorway>
    if @is_set_up == false { <p class="alert warning">{say(:not_set_up)}</p> }
    <form on.submit={await Server.account.sign_in(form)}>
      <Field
        label={say(:username)}
        name="username"
        required
        autocomplete="username"
        autocapitalize="none"
      />
      <Field
        label={say(:password)}
        name="password"
        type="password"
        required
        autocomplete="current-password"
      />
      <button class="primary">{say(:sign_in)}</button>
    </form>
    <p class="muted">{say(:no_password)}</p>

    // This loads a new page, so that SignInAgain doesn't stay over it.
    <a class="button" href="/code" rel="external">{say(:have_code)}</a>
  </Doorway>
}

// For a session that ends while a screen is open. The same member signs in with no reload.
pub view SignInAgain() {
  // Escape does nothing, since there's no screen to go back to.
  <dialog aria-label={say(:sign_in_again)} class="sign-in-again" on.cancel={}>
    <SignInForm/>

    // This follows the form so that it doesn't get the focus, where a typed space would press it.
    <div class="row">
      <p>{say(:session_ended)}</p>
      <button class="end" on.click={Nav.reload()}>{say(:leave)}</button>
    </div>
  </dialog>
}
