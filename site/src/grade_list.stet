// A buyer's own grades, which a seller can add to, rename and remove.
import calls
import editing { Draft }
import icons { Icon }
import messages
import ../../src/grades { Grade }
import ../../src/gradings { Sheet }
import ./layout

table Say            | text: Literal? {
  title              | `Their grades`
  empty              | `None have been recorded yet.`
  items(count: Int)  | `{count, plural, =0 {No items} one {# item} other {# items}}`
  new_grade          | `New grade`
  add                | `Add`
  rename(name: Text) | `Rename {name}`
  remove(name: Text) | `Remove {name}`
  name               | `The grade's name`
  save               | `Save`
  cancel             | `Cancel`
}

Say is translated

pub view GradeList(sheet: Sheet, may_change: Bool) {
  <section class="card stack grades">
    <h2>{say(:title)}</h2>
    if sheet.grades.is_empty() { <p class="muted">{say(:empty)}</p> }
    <ul class="list">
      for grade in sheet.grades {
        count = sheet.lines.count(line => line.verdict == :grade(grade))
        <GradeRow buyer_id={sheet.buyer.id} grade={grade} count={count} may_change={may_change}/>
      }
    </ul>
    if may_change {
      <form
        class="row"
        on.submit={
          _ = await Server.grades.add(sheet.buyer.id, form)
          form.reset()
        }
      >
        <div>
          <input
            name="name"
            aria-label={say(:new_grade)}
            placeholder={say(:new_grade)}
            required
            autocomplete="off"
          />
        </div>
        <button>{say(:add)}</button>
      </form>
    }
  </section>
}

view GradeRow(buyer_id: Text, grade: Grade, count: Int, may_change: Bool) {
  live decision = calls.deciding_on(grade)
  var is_renaming = false

  <li tabindex="-1">
    if @is_renaming {
      <RenameForm buyer_id={buyer_id} grade={grade} on.close={@is_renaming = false}/>
    } else {
      <div>{grade.name} <small>{say(:items(count))}</small></div>
      if may_change and count == 0 {
        <button
          class="ghost icon"
          aria-label={say(:remove(grade.name))}
          on.click={await Server.grades.remove(buyer_id, @decision.seen)}
        >
          <Icon name={icons.trash_2}/>
        </button>
      }
      if may_change {
        <button
          class="ghost icon"
          aria-label={say(:rename(grade.name))}
          on.click={@is_renaming = true}
        >
          <Icon name={icons.pencil}/>
        </button>
      }
    }
  </li>
}

view RenameForm(buyer_id: Text, grade: Grade, on.close) {
  var draft = Draft.of(grade.name)

  <form
    class="row"
    edits={edit @draft}
    key={grade.id}
    on.submit={
      await Server.grades.rename(buyer_id, grade.id, form)
      on.close()
    }
  >
    <div>
      <input
        aria-label={say(:name)}
        value={edit @draft}
        form-problem={layout.name_problem(@draft.text(), grade.name)}
        required
        autofocus
      />
    </div>
    <button>{say(:save)}</button>
    <button type="button" class="ghost" on.click={on.close()}>{say(:cancel)}</button>
  </form>
}
