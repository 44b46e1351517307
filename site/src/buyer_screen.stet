// One buyer, with their grades and what they put in each.
import calls
import icons { Icon }
import messages
import router
import widgets/dialog
import ../../share/amounts { Price }
import ../../src/prices
import ../../src/buyers { Details, Dossier }
import ../../src/gradings { Sheet }
import ./buyer_form { EditBuyerDialog }
import ./grade_list { GradeList }
import ./layout { Shell }
import ./sheet_table { SheetTable }

table Say                | text: Literal? {
  prices                 | `Prices`
  change                 | `Edit`
  remove                 | `Remove`
  ask_remove(name: Text) | `Remove {name}?`
  remove_detail          | `Their grades and prices will be removed too, and this can't be undone.`
  remove_buyer           | `Remove buyer`
}

Say is translated

view BuyerScreen(id: Text) at "/buyers/{id}" in Shell {
  live page = await Server.buyers.one(id)
  live sheet = await Server.gradings.sheet(id)
  live price_list = await Server.prices.list(id)
  live may_change = @page.details is not none

  <title>{@page.buyer.name}</title>
  <header>
    <h1>{@page.buyer.name}</h1>
    <button class="to-prices" on.click={grade_list.go_to()}>
      <Icon name={icons.banknote}/>{say(:prices)}
    </button>
    if @page.details is some(details) {
      <BuyerButtons dossier={dossier_of(@sheet, @price_list)} details={details}/>
    }
  </header>
  if @page.details is some(details) { <ContactDetails details={details}/> }
  <div class="with-aside">
    <SheetTable sheet={@sheet} may_change={@may_change}/>
    <GradeList sheet={@sheet} price_list={@price_list} may_change={@may_change}/>
  </div>
}

fn dossier_of(sheet: Sheet, price_list: Map<Text, Price>) -> Dossier {
  graded = sheet.lines.filter(line => line.verdict is not :missing)
  verdicts = Map.of(graded, line => (line.item.id, line.verdict))
  Dossier { buyer: sheet.buyer, grades: sheet.grades, verdicts, prices: price_list }
}

view BuyerButtons(dossier: Dossier, details: Details) {
  live decision = calls.deciding_on(dossier)
  var is_editing = false

  <div class="row">
    <button class="ghost" on.click={@is_editing = true}>
      <Icon name={icons.pencil}/>{say(:change)}
    </button>
    <button
      class="ghost"
      on.click={
        question = say(:ask_remove(dossier.buyer.name))
        if await dialog.confirm(
          question,
          say(:remove_detail),
          accept: say(:remove_buyer),
          is_destructive: true,
        ) {
          await Server.buyers.remove(@decision.seen)
          router.replace("/buyers")
        }
      }
    >
      <Icon name={icons.trash_2}/>
      {say(:remove)}
    </button>
  </div>
  if @is_editing {
    <EditBuyerDialog id={dossier.buyer.id} details={details} on.close={@is_editing = false}/>
  }
}

view ContactDetails(details: Details) {
  if not (details.phone.is_blank() and details.notes.is_blank()) {
    <div class="row muted contact">
      if not details.phone.is_blank() {
        <a href="tel:{details.phone}"><Icon name={icons.phone}/>{details.phone}</a>
      }
      <p>{details.notes}</p>
    </div>
  }
}
