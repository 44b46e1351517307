// What the first screen shows while there are no items.
import locale
import messages
import ../../src/example

table Say     | text: Literal? {
  title       | `There are no items yet.`
  step_items  | `Everyone lists the items that they find.`
  step_grades | `Those who deal with buyers record each buyer's grades.`
  step_choice | `The coordinator ticks this month's buyers, and the piles appear here.`
  add         | `Add an item`
  load        | `Load an example`
}

Say is translated

pub view FirstSteps(offers_example: Bool) {
  <div class="card stack slim">
    <h2>{say(:title)}</h2>
    <ol>
      <li>{say(:step_items)}</li>
      <li>{say(:step_grades)}</li>
      <li>{say(:step_choice)}</li>
    </ol>
    <div class="row">
      <a class="button primary" href="/new-item">{say(:add)}</a>
      if offers_example {
        <button
          on.click={
            await Server.example.load(
              if locale.language() == "en" { :english } else { :portuguese }
            )
          }
        >
          {say(:load)}
        </button>
      }
    </div>
  </div>
}
