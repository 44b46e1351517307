// One bale in stock, with who takes it and why the others don't.
import calls
import icons { Icon }
import locale
import messages
import router
import time
import widgets/dialog
import ../../src/account
import ../../src/bales { Weighing }
import ../../src/offers { Offer, Reason, Refusal }
import ../../src/stock
import ./bale_form { WeightField }
import ./figures
import ./join_dialog { JoinDialog }
import ./layout { SaveOrCancel, Shell }
import ./pile_card { ItemTiles }
import ./stock_screen { bale_name, worth_text }

table Say                                   | text: Literal? {
  baled(pile: Int, by: Text, on: time.Date) | `Baled from pile {pile} by {by} on {on, date, long}.`
  write(number: Text)                       | `Write {number} on the bale.`
  correct                                   | `Correct the weight`
  weight_now(weight: Text)                  | `Now: {weight}`
  join                                      | `Join another bale`
  delete                                    | `Delete`
  ask_delete(number: Text)                  | `Delete bale {number}?`
  delete_detail                             | `Its number won't be used again, and this can't be undone.`
  delete_bale                               | `Delete bale`
  takers                                    | `Who takes it`
  nobody                                    | `No buyer puts all of it in one grade.`
  others                                    | `Who doesn't`
  not_bought(items: Text)                   | `Doesn't buy {items}.`
  split(grades: Text)                       | `Would split it into {grades}.`
  not_asked(items: Text)                    | `Hasn't been asked about {items}.`
}

Say is translated

view BaleScreen(number: Int, is_new: Bool = false) at "/stock/bales/{number}" in Shell {
  live me = await Server.account.me()
  live bale = await Server.stock.one(number)

  <title>{bale_name(number)}</title>
  <header>
    <hgroup>
      <h1>{bale_name(number)}</h1>
      <p>{say(:baled(@bale.pile, @bale.by, @bale.on))}</p>
    </hgroup>
    if @me.may.has(:sell) {
      <BaleButtons weighing={Weighing { number, weight: @bale.weight }}/>
    }
  </header>
  if is_new {
    <p class="alert success" role="status">{say(:write("{number}"))}</p>
  }
  <div class="card stack">
    <h2 class="weight">{figures.kilos(@bale.weight)}</h2>
    <ItemTiles items={@bale.items}/>
  </div>
  <div class="columns">
    <Offers offers={@bale.offers}/>
    if not @bale.refusals.is_empty() { <Refusals refusals={@bale.refusals}/> }
  </div>
}

view BaleButtons(weighing: Weighing) {
  live decision = calls.deciding_on(weighing)
  var is_correcting = false
  var is_joining = false

  <div class="row">
    <button class="ghost" on.click={@is_correcting = true}>
      <Icon name={icons.pencil}/>{say(:correct)}
    </button>
    <button class="ghost" on.click={@is_joining = true}>
      <Icon name={icons.merge}/>{say(:join)}
    </button>
    <button
      class="ghost"
      on.click={
        if await dialog.confirm(
          say(:ask_delete("{weighing.number}")),
          say(:delete_detail),
          accept: say(:delete_bale),
          is_destructive: true,
        ) {
          await Server.bales.delete(@decision.seen)
          router.replace("/stock")
        }
      }
    >
      <Icon name={icons.trash_2}/>
      {say(:delete)}
    </button>
  </div>
  if @is_correcting {
    <WeightDialog weighing={weighing} on.close={@is_correcting = false}/>
  }
  if @is_joining {
    <JoinDialog kept={weighing} on.close={@is_joining = false}/>
  }
}

view WeightDialog(weighing: Weighing, on.close) {
  live decision = calls.deciding_on(weighing)

  <dialog.Dialog aria-label={say(:correct)} on.close={on.close()}>
    <form
      on.submit={
        await Server.bales.correct(@decision.seen, form)
        on.close()
      }
    >
      <hgroup>
        <h2>{bale_name(weighing.number)}</h2>
        <p>{say(:weight_now(figures.kilos(weighing.weight)))}</p>
      </hgroup>
      <WeightField typed={figures.as_typed(weighing.weight)}/>
      <SaveOrCancel on.cancel={on.close()}/>
    </form>
  </dialog.Dialog>
}

view Offers(offers: List<Offer>) {
  <div class="card stack">
    <h2>{say(:takers)}</h2>
    if offers.is_empty() { <p class="warning">{say(:nobody)}</p> }
    <ul class="list offers">
      for offer in offers key offer.buyer.id {
        <li>
          <div>
            <a href="/buyers/{offer.buyer.id}">{offer.buyer.name}</a>
            <small>
              {offer.grade.name}
              if offer.quote is some(quote) { " · {figures.per_kilo(quote.price)}" }
            </small>
          </div>
          <strong class.muted={offer.quote is none}>{worth_text(offer)}</strong>
        </li>
      }
    </ul>
  </div>
}

view Refusals(refusals: List<Refusal>) {
  <div class="card stack">
    <h2>{say(:others)}</h2>
    <ul class="list refusals">
      for refusal in refusals key refusal.buyer.id {
        <li>
          <div>
            <a href="/buyers/{refusal.buyer.id}">{refusal.buyer.name}</a>
            <small>{explain(refusal.reason)}</small>
          </div>
        </li>
      }
    </ul>
  </div>
}

fn explain(reason: Reason) -> Text {
  match reason {
    :not_bought(items) => say(:not_bought(locale.list(items)))
    :split(grades) => say(:split(locale.list(grades)))
    :not_asked(items) => say(:not_asked(locale.list(items)))
  }
}
