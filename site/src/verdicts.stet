// Showing what a buyer has said about an item, and changing it.
import calls
import icons { Icon }
import messages
import widgets/dialog
import widgets/menus
import widgets/toasts
import ../../share/descriptions { Name }
import ../../src/buyers { Buyer }
import ../../src/grades { Grade }
import ../../src/gradings { Line, Pick, Verdict }
import ./layout { Field, SaveOrCancel }

table Say                                      | text: Literal? {
  not_bought                                   | `Doesn't buy it`
  missing                                      | `Not asked yet`
  picker(item: Text, buyer: Text, grade: Text) | `{item} at {buyer}: {grade}`
  new_grade                                    | `New grade…`
  grade_name(buyer: Text)                      | `What does {buyer} call the grade?`
}

Say is translated

pub fn verdict_text(verdict: Verdict) -> Text {
  match verdict {
    :grade(grade) => grade.name
    :not_bought => say(:not_bought)
    :missing => say(:missing)
  }
}

pub fn pick_text(pick: Pick, grades: [Grade]) -> Text {
  match pick {
    :grade(id) => grades.first_where(grade => grade.id == id)?.name else ""
    :new_grade(name) => name
    :not_bought => say(:not_bought)
    :missing => say(:missing)
  }
}

pub view VerdictTag(verdict: Verdict) {
  <span
    class="verdict"
    class.not-bought={verdict is :not_bought}
    class.missing={verdict is :missing}
  >
    {verdict_text(verdict)}
  </span>
}

// Shows one line's verdict, and lets a seller change it.
pub view GradePicker(buyer: Buyer, grades: List<Grade>, line: Line) {
  live lines: List<Line> = [line]
  live decision = calls.deciding_on(@lines)
  live spoken = say(:picker(line.item.description.name, buyer.name, verdict_text(line.verdict)))

  <GradeMenu
    spoken={@spoken}
    buyer={buyer}
    grades={grades}
    current={line.verdict}
    on.pick={
      await Server.gradings.record(buyer.id, @decision.seen, value)

      // On the list to ask about, the line has now gone, so a slip of the thumb wouldn't show.
      toasts.show(
        say(:picker(line.item.description.name, buyer.name, pick_text(value, grades))),
        kind: :success,
      )
    }
  >
    <VerdictTag verdict={line.verdict}/>
  </GradeMenu>
}

// `children` is what the button shows, and `spoken` is what a screen reader calls it.
pub view GradeMenu(
  spoken: Str,
  buyer: Buyer,
  grades: List<Grade>,
  current: Verdict?,
  on.pick: Pick,
  children: view(),
) {
  var is_naming = false

  fn pick_new(name: Name) {
    await on.pick(:new_grade(name))
    @is_naming = false
  }

  <menus.Menu class="picker" aria-label={spoken}>
    view label() {
      children()
      <Icon name={icons.chevron_down}/>
    }
    for grade in grades {
      <menus.RadioItem
        checked={current == some(:grade(grade))}
        on.click={await on.pick(:grade(grade.id))}
      >
        {grade.name}
      </menus.RadioItem>
    }
    <menus.MenuItem on.click={@is_naming = true}>{say(:new_grade)}</menus.MenuItem>
    <hr/>
    <menus.RadioItem checked={current is some(:not_bought)} on.click={await on.pick(:not_bought)}>
      {say(:not_bought)}
    </menus.RadioItem>
    <menus.RadioItem checked={current is some(:missing)} on.click={await on.pick(:missing)}>
      {say(:missing)}
    </menus.RadioItem>
  </menus.Menu>
  if @is_naming {
    <dialog.Dialog aria-label={say(:new_grade)} on.close={@is_naming = false}>
      <form on.submit={await pick_new(form)}>
        <Field label={say(:grade_name(buyer.name))} name="name" required autocomplete="off"/>
        <SaveOrCancel on.cancel={@is_naming = false}/>
      </form>
    </dialog.Dialog>
  }
}
