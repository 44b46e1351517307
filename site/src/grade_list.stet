// A buyer's own grades, which a seller can add to, price, rename and remove.
import calls
import editing { Draft }
import icons { Icon }
import messages
import widgets/dialog
import ../../share/amounts { Price }
import ../../src/grades { PricedGrade }
import ../../src/prices
import ../../src/gradings { Sheet }
import ./figures
import ./layout { Field, SaveOrCancel }

table Say                | text: Literal? {
  title                  | `Their grades`
  empty                  | `None have been recorded yet.`
  items(count: Int)      | `{count, plural, =0 {No items} one {# item} other {# items}}`
  new_grade              | `New grade`
  add                    | `Add`
  rename(name: Text)     | `Rename {name}`
  remove(name: Text)     | `Remove {name}`
  name                   | `The grade's name`
  save                   | `Save`
  cancel                 | `Cancel`
  no_price               | `No price`
  set_price(name: Text)  | `Set the price of {name}`
  price_now(price: Text) | `Now: {price}`
  price                  | `Price per kg, in R$`
  blank_price            | `Leave it blank for no price.`
}

Say is translated

// On a narrow screen the list is below all of the buyer's items.
pub fn go_to() {
  Window.focus("grades")
  Window.scroll_to("grades")
}

pub view GradeList(sheet: Sheet, price_list: Map<Text, Price>, may_change: Bool) {
  <section id="grades" class="card stack grades" tabindex="-1">
    <h2>{say(:title)}</h2>
    if sheet.grades.is_empty() { <p class="muted">{say(:empty)}</p> }
    <ul class="list">
      for grade in sheet.grades {
        count = sheet.lines.count(line => line.verdict == :grade(grade))
        priced = PricedGrade { id: grade.id, name: grade.name, price: price_list.get(grade.id) }
        <GradeRow buyer_id={sheet.buyer.id} grade={priced} count={count} may_change={may_change}/>
      }
    </ul>
    if may_change {
      <form
        class="row"
        on.submit={
          _ = await Server.grades.add(sheet.buyer.id, form)
          form.reset()
        }
      >
        <div>
          <input
            name="name"
            aria-label={say(:new_grade)}
            placeholder={say(:new_grade)}
            required
            autocomplete="off"
          />
        </div>
        <button>{say(:add)}</button>
      </form>
    }
  </section>
}

view GradeRow(buyer_id: Text, grade: PricedGrade, count: Int, may_change: Bool) {
  live decision = calls.deciding_on(grade)
  var is_renaming = false
  var is_pricing = false

  <li tabindex="-1">
    if @is_renaming {
      <RenameForm buyer_id={buyer_id} grade={grade} on.close={@is_renaming = false}/>
    } else {
      <div>
        {grade.name}
        <div class="facts">
          <small>{say(:items(count))}</small>
          <p class="price" class.muted={grade.price is none}>{price_text(grade)}</p>
        </div>
      </div>
      if may_change and count == 0 {
        <button
          class="ghost icon"
          aria-label={say(:remove(grade.name))}
          on.click={await Server.grades.remove(buyer_id, @decision.seen)}
        >
          <Icon name={icons.trash_2}/>
        </button>
      }
      if may_change {
        <button
          class="ghost icon"
          aria-label={say(:set_price(grade.name))}
          on.click={@is_pricing = true}
        >
          <Icon name={icons.banknote}/>
        </button>
        <button
          class="ghost icon"
          aria-label={say(:rename(grade.name))}
          on.click={@is_renaming = true}
        >
          <Icon name={icons.pencil}/>
        </button>
      }
    }
    if @is_pricing {
      <PriceDialog buyer_id={buyer_id} grade={grade} on.close={@is_pricing = false}/>
    }
  </li>
}

fn price_text(grade: PricedGrade) -> Text {
  figures.per_kilo(grade.price else return say(:no_price))
}

view PriceDialog(buyer_id: Text, grade: PricedGrade, on.close) {
  live decision = calls.deciding_on(grade)

  <dialog.Dialog aria-label={grade.name} on.close={on.close()}>
    <form
      on.submit={
        await Server.prices.set(buyer_id, @decision.seen, form)
        on.close()
      }
    >
      <hgroup><h2>{grade.name}</h2><p>{say(:price_now(price_text(grade)))}</p></hgroup>
      <Field
        label={say(:price)}
        name="price"
        value={grade.price.map(it => figures.as_typed(it)) else ""}
        inputmode="decimal"
        autocomplete="off"
      />
      <small class="muted">{say(:blank_price)}</small>
      <SaveOrCancel on.cancel={on.close()}/>
    </form>
  </dialog.Dialog>
}

view RenameForm(buyer_id: Text, grade: PricedGrade, on.close) {
  var draft = Draft.of(grade.name)

  <form
    class="row"
    edits={edit @draft}
    key={grade.id}
    on.submit={
      await Server.grades.rename(buyer_id, grade.id, form)
      on.close()
    }
  >
    <div>
      <input
        aria-label={say(:name)}
        value={edit @draft}
        form-problem={layout.name_problem(@draft.text(), grade.name)}
        required
        autofocus
      />
    </div>
    <button>{say(:save)}</button>
    <button type="button" class="ghost" on.click={on.close()}>{say(:cancel)}</button>
  </form>
}
