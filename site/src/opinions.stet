// What each buyer has said about one item.
import messages
import time
import ../../src/gradings { Line }
import ../../src/items { Item }
import ../../src/lookup { Opinion }
import ./verdicts { GradePicker, VerdictTag }

table Say                           | text: Literal? {
  chosen                            | `This month's buyers`
  others                            | `Other buyers`
  recorded(by: Text, on: time.Date) | `{by}, {on, date, medium}`
}

Say is translated

pub view Opinions(item: Item, opinions: List<Opinion>, may_change: Bool) {
  for is_chosen in [true, false] {
    group = opinions.filter(it => it.is_chosen == is_chosen)
    if group.is_empty() { continue }
    <div class="card stack opinions">
      <h2>
        {say(if is_chosen { :chosen } else { :others })}
      </h2>
      <ul class="list">
        for opinion in group key opinion.buyer.id {
          <OpinionRow item={item} opinion={opinion} may_change={may_change}/>
        }
      </ul>
    </div>
  }
}

view OpinionRow(item: Item, opinion: Opinion, may_change: Bool) {
  <li>
    <div>
      <a href="/buyers/{opinion.buyer.id}">{opinion.buyer.name}</a>
      if opinion.recorded is some(it) { <small>{say(:recorded(it.by, it.on))}</small> }
    </div>
    if may_change {
      <GradePicker
        buyer={opinion.buyer}
        grades={opinion.grades}
        line={Line { item, verdict: opinion.verdict }}
      />
    } else {
      <VerdictTag verdict={opinion.verdict}/>
    }
  </li>
}
