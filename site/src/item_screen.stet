// One item, with its pile and the reasons for it.
import calls
import icons { Icon }
import locale
import messages
import router
import time
import widgets/dialog
import ../../src/account
import ../../src/items { Dossier }
import ../../src/lookup { Lookup }
import ../../src/piles { Pile }
import ./layout { Shell }
import ./opinions { Opinions }
import ./photo_card { PhotoCard }
import ./pictures { MaterialTag, Picture }
import ./pile_card { ItemTiles, PileNumber }
import ./separations { Separations }

table Say                            | text: Literal? {
  goes_in(number: Int)               | `Goes in pile {number}`
  was_in(number: Int, on: time.Date) | `It was in pile {number} until {on, date, long}.`
  together                           | `Every buyer this month grades it like these:`
  alone                              | `Nothing else goes in this pile.`
  no_buyer                           | `None of this month's buyers takes it.`
  set_aside                          | `Set it aside`
  waiting_for(names: Text)           | `It has no pile until we've asked {names} about it.`
  change                             | `Edit`
  remove                             | `Remove`
  ask_remove(name: Text)             | `Remove {name}?`
  remove_detail                      | `Its grades will be removed too, and this can't be undone.`
  remove_item                        | `Remove item`
  no_pile                            | `No pile yet`
  no_buyers                          | `The coordinator hasn't ticked this month's buyers.`
}

Say is translated

view ItemScreen(id: Text) at "/items/{id}" in Shell {
  live me = await Server.account.me()
  live found = await Server.lookup.item(id)
  live about = @found.item.description

  <title>{@about.name}</title>
  <header>
    <div class="subject">
      <Picture shape={@about.shape} tint={@about.tint}/>
      <div>
        <h1>{@about.name}</h1>
        <p class="muted"><MaterialTag material={@about.material}/></p>
        if not @about.hint.is_blank() { <p class="hint">{@about.hint}</p> }
      </div>
    </div>
    if @found.may_change { <ItemButtons dossier={dossier_of(@found)}/> }
  </header>
  <div class="with-aside">
    <div class="stack">
      if @found.pile is some(pile) {
        <InPile id={id} pile={pile}/>
      } else {
        <InNoPile found={@found}/>
      }
      <PhotoCard item={@found.item} may_change={@found.may_change}/>
      if not @found.separations.is_empty() { <Separations separations={@found.separations}/> }
    </div>
    <div class="stack">
      <Opinions
        item={@found.item}
        opinions={@found.opinions}
        may_change={@me.may.has(:deal_with_buyers)}
      />
    </div>
  </div>
}

fn dossier_of(found: Lookup) -> Dossier {
  answered = found.opinions.filter(it => it.verdict is not :missing)
  Dossier { item: found.item, verdicts: Map.of(answered, it => (it.buyer.id, it.verdict)) }
}

view ItemButtons(dossier: Dossier) {
  live decision = calls.deciding_on(dossier)

  <div class="row">
    <a class="button ghost" href="/items/{dossier.item.id}/edit">
      <Icon name={icons.pencil}/>{say(:change)}
    </a>
    <button
      class="ghost"
      on.click={
        question = say(:ask_remove(dossier.item.description.name))
        if await dialog.confirm(
          question,
          say(:remove_detail),
          accept: say(:remove_item),
          is_destructive: true,
        ) {
          await Server.items.remove(@decision.seen)
          router.replace("/items")
        }
      }
    >
      <Icon name={icons.trash_2}/>
      {say(:remove)}
    </button>
  </div>
}

view InPile(id: Text, pile: Pile) {
  live others = pile.items.filter(item => item.id != id)

  <div class="card answer">
    <span class="mark" aria-hidden="true"><PileNumber number={pile.number}/></span>
    <hgroup>
      <h2>{say(:goes_in(pile.number))}</h2>
      if pile.sales.all(sale => sale.verdict is :not_bought) { <p>{say(:no_buyer)}</p> }
      if pile.arrivals.first_where(it => it.item_id == id) is some(arrival) {
        <p>{say(:was_in(arrival.from, arrival.on))}</p>
      }
      <p>
        {say(if @others.is_empty() { :alone } else { :together })}
      </p>
    </hgroup>
    if not @others.is_empty() { <div class="company"><ItemTiles items={@others}/></div> }
  </div>
}

view InNoPile(found: Lookup) {
  live to_ask =
    found.opinions.filter(it => it.is_chosen and it.verdict is :missing).map(it => it.buyer.name)

  <div class="card answer set-aside">
    <span class="mark"><Icon name={icons.message_circle_question_mark}/></span>
    <hgroup>
      if @to_ask.is_empty() {
        <h2>{say(:no_pile)}</h2>
        <p>{say(:no_buyers)}</p>
      } else {
        <h2>{say(:set_aside)}</h2>
        <p>{say(:waiting_for(locale.list(@to_ask)))}</p>
      }
    </hgroup>
  </div>
}
