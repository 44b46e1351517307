// What's left to ask each of this month's buyers.
import icons { Icon }
import messages
import ../../src/account
import ../../src/gradings { Sheet }
import ../../src/questions
import ./layout { CopyButton, Shell }
import ./pictures { ItemName }
import ./verdicts { GradePicker }

table Say           | text: Literal? {
  title             | `To ask`
  intro             | `Each of these is set aside until all of this month's buyers have graded it.`
  empty             | `There's nothing to ask this month's buyers.`
  items(count: Int) | `{count, plural, one {# item} other {# items}}`
  message           | `Hello! Do you buy these, and in which grade?`
}

Say is translated

view QuestionsScreen() at "/ask" in Shell {
  live me = await Server.account.me()
  live sheets = await Server.questions.list()

  <title>{say(:title)}</title>
  <header><hgroup><h1>{say(:title)}</h1><p>{say(:intro)}</p></hgroup></header>
  if @sheets.is_empty() {
    <div class="empty"><Icon name={icons.circle_check}/><p>{say(:empty)}</p></div>
  }
  <div class="sheets">
    for sheet in @sheets key sheet.buyer.id {
      <Questions sheet={sheet} may_answer={@me.may.has(:deal_with_buyers)}/>
    }
  </div>
}

view Questions(sheet: Sheet, may_answer: Bool) {
  <div class="card stack questions">
    <div class="row">
      <hgroup>
        <h2><a href="/buyers/{sheet.buyer.id}">{sheet.buyer.name}</a></h2>
        <p>{say(:items(sheet.lines.size))}</p>
      </hgroup>
      if may_answer {
        <span class="end"><CopyButton text={message_for(sheet)}/></span>
      }
    </div>
    <ul class="list" tabindex="-1">
      for line in sheet.lines key line.item.id {
        <li>
          <div><ItemName item={line.item}/></div>
          if may_answer {
            <GradePicker buyer={sheet.buyer} grades={sheet.grades} line={line}/>
          }
        </li>
      }
    </ul>
  </div>
}

fn message_for(sheet: Sheet) -> Text {
  names = sheet.lines.map(line => "- {line.item.description.name}")
  "{say(:message)}\n{names.join("\n")}"
}
