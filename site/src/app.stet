// The page. Each screen is a view with an address, in one of the files that's imported here.
import calls { CallError }
import messages
import site
import ./account_screen
import ./bale_form
import ./bale_screen
import ./buyer_screen
import ./buyers_screen
import ./code_screen
import ./item_form
import ./item_screen
import ./items_screen
import ./layout { Layout }
import ./month_screen
import ./people_screen
import ./piles_screen
import ./questions_screen
import ./sale_screen
import ./sales_screen
import ./sell_screen
import ./signs_screen
import ./stock_screen
import ./sign_in { Doorway, SignInForm }

const config = site.Config {}

table Say | text: Literal? {
  start   | `Go to the start`
}

Say is translated

// This takes a screen's place if there's no such address, or if a query that the screen awaits is
// refused.
view ErrorPage(error: CallError) at else in Layout {
  <main>
    // If a session has just ended, the layout is already offering a sign-in.
    if error.kind is :signed_out and not Server.session_ended {
      <SignInForm/>
    } else {
      <Doorway>
        <h2>{error.message}</h2>
        <a class="button" href="/">{say(:start)}</a>
      </Doorway>
    }
  </main>
}
