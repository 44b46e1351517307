// Every buyer.
import icons { Icon }
import messages
import ../../src/account
import ../../src/overviews { BuyerSummary }
import ./buyer_form { NewBuyerDialog }
import ./layout { Shell }

table Say                         | text: Literal? {
  title                           | `Buyers`
  add                             | `Add a buyer`
  chosen                          | `This month`
  progress(graded: Int, all: Int) | `Has graded {graded} of {all, plural, one {# item} other {# items}}`
  empty                           | `There are no buyers yet. Those who deal with buyers add them here.`
}

Say is translated

view BuyersScreen() at "/buyers" in Shell {
  live me = await Server.account.me()
  live everyone = await Server.overviews.of_buyers()
  var is_adding = false

  <title>{say(:title)}</title>
  <header>
    <h1>{say(:title)}</h1>
    if @me.may.has(:deal_with_buyers) {
      <button class="primary" on.click={@is_adding = true}>
        <Icon name={icons.plus}/>{say(:add)}
      </button>
    }
  </header>
  if @everyone.is_empty() { <p class="empty">{say(:empty)}</p> }
  <ul class="cards">
    for summary in @everyone key summary.buyer.id { <BuyerCard summary={summary}/> }
  </ul>
  if @is_adding { <NewBuyerDialog on.close={@is_adding = false}/> }
}

view BuyerCard(summary: BuyerSummary) {
  live all = summary.graded + summary.to_ask
  live progress = say(:progress(summary.graded, @all))

  <li class="card stack buyer">
    <div class="row">
      <h2><a class="covering" href="/buyers/{summary.buyer.id}">{summary.buyer.name}</a></h2>
      if summary.is_chosen { <span class="badge primary end">{say(:chosen)}</span> }
    </div>
    <p class="grades">{summary.grades.map(grade => grade.name).join(" · ")}</p>
    <progress aria-label={@progress} value={summary.graded} max={max(1, @all)}></progress>
    <small class="muted">{@progress}</small>
  </li>
}
