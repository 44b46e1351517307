// A sign to hang over each pile, for those who sort with no phone. Each prints on its own sheet.
import icons { Icon }
import messages
import ../../src/items { Item }
import ../../src/month
import ../../src/piles { Pile }
import ./layout { Shell }
import ./pictures { Picture }
import ./pile_card { PileNumber, Sales }
import ./piles_screen

table Say                       | text: Literal? {
  title                         | `Signs`
  intro                         | `There's one to hang over each pile, and each prints on its own sheet.`
  print                         | `Print`
  part(number: Int, count: Int) | `Sheet {number} of {count}.`
  empty                         | `There are no piles to make signs for.`
}

Say is translated

view SignsScreen() at "/signs" in Shell {
  live current = await Server.month.current()
  live guide = await Server.piles.guide()

  <title>{say(:title)}</title>
  <header>
    <hgroup><h1>{say(:title)}</h1><p>{say(:intro)}</p></hgroup>
    <button class="primary" on.click={Window.print()}>
      <Icon name={icons.printer}/>{say(:print)}
    </button>
  </header>
  if @guide.piles.is_empty() { <p class="empty">{say(:empty)}</p> }
  <div class="signs">
    for pile in @guide.piles {
      <Signs pile={pile} footnote={piles_screen.describe(@current)}/>
    }
  </div>
}

// A sheet has room for two rows of large pictures, or three rows of small ones.
const most_large = 6
const most_small = 15

// A pile that needs several sheets has its number on each.
view Signs(pile: Pile, footnote: Str) {
  count = pile.items.size.ceil_div(most_small)

  for i, items in pile.items.chunks(most_small) key i {
    note = if count == 1 { footnote } else { "{footnote} {say(:part(i + 1, count))}" }
    <Sign pile={pile} items={items} footnote={note}/>
  }
}

view Sign(pile: Pile, items: [Item], footnote: Str) {
  <article class="card sign" class.crowded={items.size > most_large}>
    <h2><PileNumber number={pile.number}/></h2>
    <ul>
      for item in items {
        <li>
          <Picture shape={item.description.shape} tint={item.description.tint}/>
          <span>{item.description.name}</span>
        </li>
      }
    </ul>
    <Sales pile={pile}/>
    <small class="muted">{footnote}</small>
  </article>
}
