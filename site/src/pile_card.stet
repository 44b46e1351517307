// A pile, with what goes in it and what each buyer takes it as.
import icons { Icon }
import messages
import ../../src/items { Item }
import ../../src/piles { Arrival, Pile }
import ./pictures { Picture }
import ./verdicts

table Say             | text: Literal? {
  pile(number: Int)   | `Pile {number}`
  was_in(number: Int) | `was in {number}`
  no_buyer            | `None of this month's buyers takes this pile.`
}

Say is translated

pub fn pile_name(number: Int) -> Text { say(:pile(number)) }

// The color is a second way to know a pile, beside its number.
pub view PileNumber(number: Int) {
  <span
    class="pile-number"
    style.--hue="{number * 137 % 360}"
    role="img"
    aria-label={pile_name(number)}
  >
    "{number}"
  </span>
}

pub view PileCard(pile: Pile) {
  <li class="card pile">
    <h2><PileNumber number={pile.number}/></h2>
    <ItemTiles items={pile.items} arrivals={pile.arrivals}/>
    <Sales pile={pile}/>
  </li>
}

pub view ItemTiles(items: List<Item>, arrivals: [Arrival] = []) {
  <ul class="tiles">
    for item in items {
      <li>
        <a href="/items/{item.id}">
          <Picture shape={item.description.shape} tint={item.description.tint}/>
          <span class="label">
            <span>{item.description.name}</span>
            if arrivals.first_where(it => it.item_id == item.id) is some(arrival) {
              <span class="badge warning moved">{say(:was_in(arrival.from))}</span>
            }
          </span>
        </a>
      </li>
    }
  </ul>
}

pub view Sales(pile: Pile) {
  live takers = pile.sales.filter(sale => sale.verdict is :grade(_))

  if @takers.is_empty() {
    <p class="sales no-buyer"><Icon name={icons.ban}/>{say(:no_buyer)}</p>
  } else {
    <dl class="sales">
      for sale in @takers key sale.buyer.id {
        <div><dt>{sale.buyer.name}</dt><dd>{verdicts.verdict_text(sale.verdict)}</dd></div>
      }
    </dl>
  }
}
