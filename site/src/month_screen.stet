// Where the coordinator ticks this month's buyers, and sees what that comes to before saving it.
import calls
import locale
import messages
import router
import ../../src/account
import ../../src/buyers { Buyer }
import ../../src/items { Item }
import ../../src/month { Outcome, Preview }
import ./layout { Shell }
import ./pictures { Picture }

table Say                             | text: Literal? {
  title                               | `This month's buyers`
  intro                               | `Tick everyone that you may sell to. Each pile will suit all of them.`
  only_coordinator                    | `Only the coordinator can change this month's buyers.`
  no_buyers                           | `There are no buyers to choose from yet.`
  go_to_buyers                        | `Go to the buyers`
  with_them(outcome: Text)            | `With them: {outcome}`
  without_them(outcome: Text)         | `Without them: {outcome}`
  pile_count(count: Int)              | `{count, plural, =0 {no piles} one {# pile} other {# piles}}`
  and_to_ask(piles: Text, count: Int) | `{piles}, {count, plural, one {# item} other {# items}} to ask about`
  piles                               | `Piles`
  to_ask                              | `Items to ask about`
  unsold(count: Int)                  | `{count, plural, one {# item would have no buyer.} other {# items would have no buyer, and would share one pile.}}`
  stranded(count: Int)                | `{count, plural, one {# bale in stock has} other {# bales in stock have}} no buyer among those ticked.`
  now(count: Int)                     | `Now {count}`
  in_use(names: Text)                 | `The floor is now sorting for {names}.`
  use                                 | `Use these buyers`
}

Say is translated

view MonthScreen() at "/month" in Shell {
  live me = await Server.account.me()
  live everyone = await Server.buyers.list()
  live current = await Server.month.current()

  <title>{say(:title)}</title>
  <header><hgroup><h1>{say(:title)}</h1><p>{say(:intro)}</p></hgroup></header>
  if not @me.may.has(:choose_buyers) {
    <p class="alert">{say(:only_coordinator)}</p>
  } else if @everyone.is_empty() {
    <div class="empty">
      <p>{say(:no_buyers)}</p><a class="button" href="/buyers">{say(:go_to_buyers)}</a>
    </div>
  } else {
    <Chooser everyone={@everyone} saved={@current.buyers}/>
  }
}

view Chooser(everyone: List<Buyer>, saved: List<Buyer>) {
  // Until a box is changed, the ticks follow what's saved.
  var changed: List<Text>? = none
  live saved_ids = saved.map(buyer => buyer.id)
  live ticked = everyone.map(buyer => buyer.id).filter(id => (@changed else @saved_ids).has(id))
  live latest = Server.month.preview(@ticked)
  live preview = calls.keep_previous(@latest)
  live decision = calls.deciding_on(saved)

  fn set_tick(id: Text, is_ticked: Bool) {
    others = @ticked.filter(other => other != id)
    @changed = if is_ticked { others + [id] } else { others }
  }

  <div class="chooser" class.is-stale={@preview.is_stale}>
    <div class="stack candidates">
      for buyer in everyone {
        <label class="candidate card">
          <input
            type="checkbox"
            aria-label={buyer.name}
            checked={@ticked.has(buyer.id)}
            on.change={set_tick(buyer.id, checked)}
          />
          <span>
            <strong>{buyer.name}</strong> <small>{effect_of(buyer, @preview.value)}</small>
          </span>
        </label>
      }
    </div>
    <div class="card stack summary">
      if @preview.value is some(shown) { <Figures preview={shown}/> }
      if not saved.is_empty() {
        <p class="muted">{say(:in_use(locale.list(saved.map(buyer => buyer.name))))}</p>
      }

      // They're told what these ticks come to before they can save them.
      <button
        class="primary"
        disabled={@latest is none}
        on.click={
          await Server.month.choose(@decision.seen, @ticked)
          router.push("/")
        }
      >
        {say(:use)}
      </button>
    </div>
    if @preview.value is some(shown) and not shown.piles.is_empty() { <Heaps piles={shown.piles}/> }
  </div>
}

// The piles as they would be, in pictures and in words.
view Heaps(piles: List<List<Item>>) {
  <ul class="heaps" aria-label={say(:piles)}>
    for pile in piles key pile[0].id {
      <li>
        for item in pile {
          <Picture shape={item.description.shape} tint={item.description.tint}/>
        }
        <small>{locale.list(pile.map(item => item.description.name))}</small>
      </li>
    }
  </ul>
}

fn effect_of(buyer: Buyer, preview: Preview?) -> Text {
  candidate =
    (preview else return "").candidates.first_where(it => it.buyer.id == buyer.id) else return ""
  outcome = describe(candidate.if_switched)
  say(if candidate.is_ticked { :without_them(outcome) } else { :with_them(outcome) })
}

fn describe(outcome: Outcome) -> Text {
  piles = say(:pile_count(outcome.piles))
  if outcome.to_ask == 0 { piles } else { say(:and_to_ask(piles, outcome.to_ask)) }
}

view Figures(preview: Preview) {
  <dl class="outcome" aria-live="polite">
    <Figure label={say(:piles)} count={preview.outcome.piles} saved={preview.saved.piles}/>
    <Figure label={say(:to_ask)} count={preview.outcome.to_ask} saved={preview.saved.to_ask}/>
  </dl>

  // Leaving out a buyer can look like a saving, when it really throws good things in with the rest.
  if preview.unsold > 0 {
    <p class="warning unsold">{say(:unsold(preview.unsold))}</p>
  }
  if preview.stranded > 0 {
    <p class="warning stranded">{say(:stranded(preview.stranded))}</p>
  }
}

view Figure(label: Str, count: Int, saved: Int) {
  <div>
    <dt>{label}</dt>
    <dd class="count">"{count}"</dd>
    if count != saved { <dd class="muted">{say(:now(saved))}</dd> }
  </div>
}
