// Why an item is kept from each of the other piles.
import locale
import messages
import ../../src/lookup { Reason, Separation }
import ./pictures { Picture }
import ./pile_card { PileNumber }
import ./verdicts

table Say                                | text: Literal? {
  title                                  | `Why it's kept apart`
  others(count: Int)                     | `{count, plural, one {# pile of other materials} other {# piles of other materials}}`
  two_grades(buyer: Text, ours: Text, theirs: Text) | `<b>{buyer}</b> buys this as <b>{ours}</b>, and that pile as <b>{theirs}</b>.`
  only_ours(buyer: Text, ours: Text)     | `<b>{buyer}</b> buys this as <b>{ours}</b>, and doesn't buy that pile.`
  only_theirs(buyer: Text, theirs: Text) | `<b>{buyer}</b> doesn't buy this, and buys that pile as <b>{theirs}</b>.`
}

Say is translated

pub view Separations(separations: List<Separation>) {
  live close = separations.filter(it => it.is_close)
  live far = separations.filter(it => not it.is_close)

  <div class="stack apart">
    <h2>{say(:title)}</h2>
    if not @close.is_empty() { <Rows separations={@close}/> }
    if not @far.is_empty() {
      <details open={@close.is_empty()}>
        <summary>{say(:others(@far.size))}</summary>
        <Rows separations={@far}/>
      </details>
    }
  </div>
}

view Rows(separations: List<Separation>) {
  <ul class="separations">
    for separation in separations {
      <li class="card separation">
        <span class="place"><PileNumber number={separation.number}/></span>
        <div>
          <h3>{locale.list(separation.items.map(item => item.description.name))}</h3>
          for reason in separation.reasons key reason.buyer.id { <Sentence reason={reason}/> }
        </div>
        <span class="likenesses">
          for item in separation.items[..min(3, separation.items.size)] {
            <Picture shape={item.description.shape} tint={item.description.tint}/>
          }
        </span>
      </li>
    }
  </ul>
}

view Sentence(reason: Reason) {
  <p>
    for i, part in say_parts(wording(reason)) key i {
      if part.tag == "b" { <b>{part.text}</b> } else { {part.text} }
    }
  </p>
}

fn wording(reason: Reason) -> Say {
  buyer = reason.buyer.name
  (ours, theirs) = (verdicts.verdict_text(reason.ours), verdicts.verdict_text(reason.theirs))
  if reason.ours is :not_bought { return :only_theirs(buyer, theirs) }
  if reason.theirs is :not_bought { return :only_ours(buyer, ours) }
  :two_grades(buyer, ours, theirs)
}
