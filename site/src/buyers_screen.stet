// Every buyer.
import icons { Icon }
import messages
import ../../src/account
import ../../src/buyers
import ./buyer_form { NewBuyerDialog }
import ./layout { Shell }

table Say | text: Literal? {
  title   | `Buyers`
  add     | `Add a buyer`
  empty   | `There are no buyers yet. Those who deal with buyers add them here.`
}

Say is translated

view BuyersScreen() at "/buyers" in Shell {
  live me = await Server.account.me()
  live everyone = await Server.buyers.list()
  var is_adding = false

  <title>{say(:title)}</title>
  <header>
    <h1>{say(:title)}</h1>
    if @me.may.has(:deal_with_buyers) {
      <button class="primary" on.click={@is_adding = true}>
        <Icon name={icons.plus}/>{say(:add)}
      </button>
    }
  </header>
  if @everyone.is_empty() { <p class="empty">{say(:empty)}</p> }
  <ul class="cards">
    for buyer in @everyone {
      <li class="card stack">
        <h2><a class="covering" href="/buyers/{buyer.id}">{buyer.name}</a></h2>
      </li>
    }
  </ul>
  if @is_adding { <NewBuyerDialog on.close={@is_adding = false}/> }
}
