// The first screen, which has this month's piles and a search for the item in one's hand.
import icons { Icon }
import locale
import messages
import time
import ../../src/account
import ../../src/month { Month }
import ../../src/piles { Guide }
import ./first_steps { FirstSteps }
import ./item_search { SearchResults }
import ./layout { Shell }
import ./pile_card { ItemTiles, PileCard }

table Say                         | text: Literal? {
  title                           | `Piles`
  pile_count(count: Int)          | `{count, plural, =0 {No piles yet} one {# pile} other {# piles}}`
  sold_to(names: Text)            | `For {names}.`
  chosen(by: Text, on: time.Date) | `Chosen by {by} on {on, date, long}.`
  no_buyers                       | `The piles will appear once the coordinator has ticked this month's buyers.`
  earlier_month                   | `These buyers were chosen in an earlier month. The piles stay as they are until the coordinator confirms or changes them.`
  choose                          | `Choose buyers`
  signs                           | `Signs to print`
  search                          | `What have you got?`
  set_aside(count: Int)           | `{count, plural, one {Set aside: # item} other {Set aside: # items}}`
  set_aside_detail                | `A buyer has yet to grade these, so keep them out of every pile.`
}

Say is translated

view PilesScreen(edit find: Text = "") at "/" in Shell {
  live me = await Server.account.me()
  live current = await Server.month.current()
  live guide = await Server.piles.guide()

  <title>{say(:title)}</title>
  <header>
    <hgroup>
      <h1>{say(:pile_count(@guide.piles.size))}</h1>
      if not @current.buyers.is_empty() { <p>{describe(@current)}</p> }
    </hgroup>
    if not @guide.piles.is_empty() {
      <a class="button ghost wide-only" href="/signs"><Icon name={icons.printer}/>{say(:signs)}</a>
    }
  </header>
  if @guide.piles.is_empty() and @guide.unplaced.is_empty() {
    <FirstSteps offers_example={@me.may.has(:choose_buyers)}/>
    return
  }
  if warning_for(@current) is some(warning) {
    <div class="alert warning row">
      <p>{warning}</p>
      if @me.may.has(:choose_buyers) { <a class="button end" href="/month">{say(:choose)}</a> }
    </div>
  }
  <input
    class="search"
    type="search"
    aria-label={say(:search)}
    placeholder={say(:search)}
    value={edit @find}
    autocomplete="off"
  />
  if @find.is_blank() {
    <Piles guide={@guide} has_buyers={not @current.buyers.is_empty()}/>
  } else {
    <SearchResults guide={@guide} words={@find}/>
  }
}

pub fn describe(current: Month) -> Text {
  sold_to = say(:sold_to(locale.list(current.buyers.map(buyer => buyer.name))))
  chosen = current.chosen else return sold_to
  "{sold_to} {say(:chosen(chosen.by, chosen.on))}"
}

fn warning_for(current: Month) -> Text? {
  if current.buyers.is_empty() { return say(:no_buyers) }
  if current.chosen?.is_earlier_month == true { return say(:earlier_month) }
  none
}

view Piles(guide: Guide, has_buyers: Bool) {
  if not guide.piles.is_empty() {
    <ul class="cards">
      for pile in guide.piles { <PileCard pile={pile}/> }
    </ul>
  }
  if has_buyers and not guide.unplaced.is_empty() {
    <div class="card stack set-aside">
      <hgroup>
        <h2>{say(:set_aside(guide.unplaced.size))}</h2><p>{say(:set_aside_detail)}</p>
      </hgroup>
      <ItemTiles items={guide.unplaced}/>
    </div>
  }
  if not guide.piles.is_empty() {
    <p class="narrow-only"><a href="/signs">{say(:signs)}</a></p>
  }
}
