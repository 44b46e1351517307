// One bale in stock, with who takes it and why the others don't.
import locale
import messages
import time
import ../../src/offers { Offer, Reason, Refusal }
import ../../src/stock
import ./figures
import ./layout { Shell }
import ./pile_card { ItemTiles }
import ./stock_screen { bale_name, worth_text }

table Say                                   | text: Literal? {
  baled(pile: Int, by: Text, on: time.Date) | `Baled from pile {pile} by {by} on {on, date, long}.`
  write(number: Text)                       | `Write {number} on the bale.`
  takers                                    | `Who takes it`
  nobody                                    | `No buyer puts all of it in one grade.`
  others                                    | `Who doesn't`
  not_bought(items: Text)                   | `Doesn't buy {items}.`
  split(grades: Text)                       | `Would split it into {grades}.`
  not_asked(items: Text)                    | `Hasn't been asked about {items}.`
}

Say is translated

view BaleScreen(number: Int, is_new: Bool = false) at "/stock/bales/{number}" in Shell {
  live bale = await Server.stock.one(number)

  <title>{bale_name(number)}</title>
  <header>
    <hgroup>
      <h1>{bale_name(number)}</h1>
      <p>{say(:baled(@bale.pile, @bale.by, @bale.on))}</p>
    </hgroup>
  </header>
  if is_new {
    <p class="alert success" role="status">{say(:write("{number}"))}</p>
  }
  <div class="card stack">
    <h2 class="weight">{figures.kilos(@bale.weight)}</h2>
    <ItemTiles items={@bale.items}/>
  </div>
  <div class="columns">
    <Offers offers={@bale.offers}/>
    if not @bale.refusals.is_empty() { <Refusals refusals={@bale.refusals}/> }
  </div>
}

view Offers(offers: List<Offer>) {
  <div class="card stack">
    <h2>{say(:takers)}</h2>
    if offers.is_empty() { <p class="warning">{say(:nobody)}</p> }
    <ul class="list offers">
      for offer in offers key offer.buyer.id {
        <li>
          <div>
            <a href="/buyers/{offer.buyer.id}">{offer.buyer.name}</a>
            <small>
              {offer.grade.name}
              if offer.quote is some(quote) { " · {figures.per_kilo(quote.price)}" }
            </small>
          </div>
          <strong class.muted={offer.quote is none}>{worth_text(offer)}</strong>
        </li>
      }
    </ul>
  </div>
}

view Refusals(refusals: List<Refusal>) {
  <div class="card stack">
    <h2>{say(:others)}</h2>
    <ul class="list refusals">
      for refusal in refusals key refusal.buyer.id {
        <li>
          <div>
            <a href="/buyers/{refusal.buyer.id}">{refusal.buyer.name}</a>
            <small>{explain(refusal.reason)}</small>
          </div>
        </li>
      }
    </ul>
  </div>
}

fn explain(reason: Reason) -> Text {
  match reason {
    :not_bought(items) => say(:not_bought(locale.list(items)))
    :split(grades) => say(:split(locale.list(grades)))
    :not_asked(items) => say(:not_asked(locale.list(items)))
  }
}
