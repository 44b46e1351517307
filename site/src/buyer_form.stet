// Adding a buyer, and editing one.
import editing { Draft }
import messages
import router
import widgets/dialog
import ../../src/buyers { Details }
import ./layout { Field, SaveOrCancel }

table Say    | text: Literal? {
  add_title  | `Add a buyer`
  edit_title | `Edit this buyer`
  name       | `Name`
  phone      | `Phone`
  notes      | `Notes`
  private    | `Sorters don't see the phone number or the notes.`
}

Say is translated

pub view NewBuyerDialog(on.close) {
  var draft = Draft<Details>.blank()

  <dialog.Dialog aria-label={say(:add_title)} on.close={on.close()}>
    <form
      edits={edit @draft}
      key={1}
      on.submit={
        id = await Server.buyers.add(form)
        router.push("/buyers/{id}")
      }
    >
      <h2>{say(:add_title)}</h2>
      <BuyerFields buyer={edit @draft}/>
      <SaveOrCancel on.cancel={on.close()}/>
    </form>
  </dialog.Dialog>
}

pub view EditBuyerDialog(id: Text, details: Details, on.close) {
  var draft = Draft.of(details)

  <dialog.Dialog aria-label={say(:edit_title)} on.close={on.close()}>
    <form
      edits={edit @draft}
      key={id}
      on.submit={
        await Server.buyers.change(id, form)
        on.close()
      }
    >
      <h2>{say(:edit_title)}</h2>
      <BuyerFields buyer={edit @draft}/>
      <SaveOrCancel on.cancel={on.close()}/>
    </form>
  </dialog.Dialog>
}

view BuyerFields(edit buyer: Draft<Details>) {
  <Field label={say(:name)} value={edit @buyer.name} required autocomplete="off"/>
  <Field label={say(:phone)} type="tel" value={edit @buyer.phone} autocomplete="off"/>
  <label>{say(:notes)} <textarea value={edit @buyer.notes}></textarea></label>
  <small class="muted">{say(:private)}</small>
}
