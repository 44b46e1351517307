// The items that match what a sorter has typed, each with its pile.
import icons { Icon }
import messages
import text_search
import ../../src/items { Item }
import ../../src/piles { Guide }
import ./pictures { Picture }
import ./pile_card { PileNumber }

table Say              | text: Literal? {
  set_aside            | `Set aside`
  nothing(words: Text) | `Nothing matches “{words}”.`
  add(words: Text)     | `Add “{words}” as an item`
}

Say is translated

data Found { item: Item, pile: Int? }

pub view SearchResults(guide: Guide, words: Str) {
  live found = search(guide, words)
  live name = words.trim()

  if @found.is_empty() {
    <p class="muted" role="status">{say(:nothing(@name))}</p>
  } else {
    <ul class="results">
      for it in @found key it.item.id { <Result found={it}/> }
    </ul>
  }
  <p>
    <a class="button add" href="/new-item?name={@name}">
      <Icon name={icons.plus}/>{say(:add(@name))}
    </a>
  </p>
}

// Every word has to be in the item's name, its hint or the word for its material. Items that have
// them all in their name come first.
fn search(guide: Guide, words: Str) -> List<Found> {
  var found = guide.unplaced.map(item => Found { item, pile: none })
  for pile in guide.piles {
    found.append(pile.items.map(item => Found { item, pile: pile.number }))
  }

  found.retain(it => {
    about = it.item.description
    has_words("{about.name} {about.hint} {pictures.material_name(about.material)}", words)
  })

  found.sort_by(it => {
    name = it.item.description.name
    (not has_words(name, words), text_search.fold(name))
  })

  found
}

fn has_words(text: Str, words: Str) -> Bool {
  words.words().list().all(word => text_search.contains(text, word))
}

view Result(found: Found) {
  live about = found.item.description

  <li class="card">
    <Picture shape={@about.shape} tint={@about.tint}/>
    <div>
      <a class="covering" href="/items/{found.item.id}">{@about.name}</a>
      <small class="muted">{@about.hint}</small>
    </div>
    match found.pile {
      some(number) => <span class="place"><PileNumber number={number}/></span>
      none => <span class="badge warning">{say(:set_aside)}</span>
    }
  </li>
}
