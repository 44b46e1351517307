// Recording a bale.
import calls
import messages
import router
import ../../src/bales { Heap, Listed }
import ./layout { Field, SaveOrCancel, Shell }
import ./pictures { Picture }

table Say      | text: Literal? {
  title        | `Record a bale`
  pile         | `Pile number`
  no_pile      | `No pile has that number, or has had it in the last seven days.`
  holds        | `In the pile`
  leavers      | `Left this pile in the last seven days`
  leavers_help | `Only those that are ticked go in the bale.`
  brief_help   | `Any that stayed for less than ten minutes start unticked.`
  weight       | `Weight, in kg`
}

Say is translated

view NewBaleScreen() at "/stock/new-bale" in Shell {
  var pile: Int? = none

  <title>{say(:title)}</title>
  <h1>{say(:title)}</h1>
  <div class="card stack slim">
    <label>
      {say(:pile)}
      <input inputmode="numeric" value={edit @pile} autocomplete="off" autofocus/>
    </label>
    if @pile is some(number) { <PileToBale key={number} pile={number}/> }
  </div>
}

view PileToBale(pile: Int) {
  live heap = Server.bales.heap(pile)

  if @heap is some(shown) { <HeapForm heap={shown}/> }
}

view HeapForm(heap: Heap) {
  live decision = calls.deciding_on(heap)
  var left_out = Map<Text, Bool>()  // for just the ticks that the member has changed

  // An item that has gone back into the pile is in the bale, even if it had been unticked.
  live unticked =
    heap.leavers.map(item => item.id).filter(id => @left_out.get(id) else heap.brief.has(id))

  if heap.items.is_empty() and heap.leavers.is_empty() {
    <p class="alert">{say(:no_pile)}</p>
    return
  }
  <form
    on.submit={
      number = await Server.bales.record(@decision.seen, @unticked, form)
      router.push("/stock/bales/{number}?is_new=true")
    }
  >
    if not heap.items.is_empty() {
      <ul class="heap" aria-label={say(:holds)}>
        for item in heap.items { <li><ListedItem item={item}/></li> }
      </ul>
    }
    if not heap.leavers.is_empty() {
      <fieldset class="leavers">
        <legend>{say(:leavers)}</legend>
        <small class="muted">
          {say(:leavers_help)}
          if not heap.brief.is_empty() { " {say(:brief_help)}" }
        </small>
        for item in heap.leavers {
          <label>
            <input
              type="checkbox"
              checked={not @unticked.has(item.id)}
              on.change={@left_out[item.id] = not checked}
            />
            <ListedItem item={item}/>
          </label>
        }
      </fieldset>
    }
    <WeightField/>
    <SaveOrCancel on.cancel={router.push("/stock")}/>
  </form>
}

view ListedItem(item: Listed) {
  <Picture shape={item.shape} tint={item.tint}/>
  <span>{item.name}</span>
}

pub view WeightField(typed: Str = "") {
  <Field
    label={say(:weight)}
    name="weight"
    value={typed}
    inputmode="decimal"
    required
    autocomplete="off"
  />
}
