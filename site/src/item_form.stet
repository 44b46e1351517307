// Describing an item.
import editing { Draft }
import messages
import router
import ../../share/descriptions { Description, Material, Name, Shape, Tint }
import ../../src/items
import ../../src/lookup
import ./layout { Field, SaveOrCancel, Shell }
import ./pictures { MaterialTag, Picture }

table Say      | text: Literal? {
  new_title    | `Add an item`
  edit_title   | `Edit this item`
  keep_meaning | `Its grades stay as they are. If it's really a different thing, add a new item.`
  name         | `Name`
  material     | `Material`
  shape        | `Shape`
  tint         | `Color`
  hint         | `How to recognize it (optional)`
  add          | `Add item`
  cancel       | `Cancel`
}

Say is translated

view NewItemScreen(name: Text = "") at "/new-item" in Shell {
  var draft = Draft<Description>.blank()
    .preset((edit new) => if Name.of(name) is some(searched) { new.name.set(searched) })

  <title>{say(:new_title)}</title>
  <h1>{say(:new_title)}</h1>
  <form
    class="card"
    edits={edit @draft}
    key={1}
    on.submit={
      id = await Server.items.add(form)
      router.replace("/items/{id}")
    }
  >
    <DescriptionFields item={edit @draft}/>
    <footer>
      <button type="button" on.click={router.return_to("/items")}>{say(:cancel)}</button>
      <button class="primary">{say(:add)}</button>
    </footer>
  </form>
}

view EditItemScreen(id: Text) at "/items/{id}/edit" in Shell {
  live found = await Server.lookup.item(id)
  var draft = Draft.of(@found.item.description)

  <title>{say(:edit_title)}</title>
  <hgroup><h1>{say(:edit_title)}</h1><p>{say(:keep_meaning)}</p></hgroup>
  <form
    class="card"
    edits={edit @draft}
    key={id}
    on.submit={
      await Server.items.change(id, form)
      router.return_to("/items/{id}")
    }
  >
    <DescriptionFields item={edit @draft}/>
    <SaveOrCancel on.cancel={router.return_to("/items/{id}")}/>
  </form>
}

view DescriptionFields(edit item: Draft<Description>) {
  live chosen_shape = @item.shape.value() else Shape.bottle
  live chosen_tint = @item.tint.value() else Tint.clear

  <Field label={say(:name)} value={edit @item.name} required autocomplete="off"/>
  <fieldset class="tiles">
    <legend>{say(:material)}</legend>
    for material in Material.all key material {
      <label>
        <input type="radio" value={material} checked={edit @item.material}/>
        <MaterialTag material={material}/>
      </label>
    }
  </fieldset>
  <fieldset class="tiles">
    <legend>{say(:shape)}</legend>
    for shape in Shape.all key shape {
      <label>
        <input type="radio" value={shape} checked={edit @item.shape}/>
        <Picture shape={shape} tint={@chosen_tint}/>
        {pictures.shape_name(shape)}
      </label>
    }
  </fieldset>
  <fieldset class="tiles">
    <legend>{say(:tint)}</legend>
    for tint in Tint.all key tint {
      <label>
        <input type="radio" value={tint} checked={edit @item.tint}/>
        <Picture shape={@chosen_shape} tint={tint}/>
        {pictures.tint_name(tint)}
      </label>
    }
  </fieldset>
  <label>{say(:hint)} <textarea value={edit @item.hint}></textarea></label>
}
