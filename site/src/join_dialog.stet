// Where a seller picks a bale to join into the one on the screen, and confirms.
import calls { Seen }
import locale
import messages
import widgets/dialog
import ../../share/amounts { Kilos }
import ../../src/bales { Candidate, Pair, Weighing }
import ./figures
import ./stock_screen { bale_name }

table Say                  | text: Literal? {
  title(number: Text)      | `Join another bale into bale {number}`
  empty                    | `There's no other bale in stock from this pile to join.`
  holds_more(items: Text)  | `Can't be joined into this one, since it also holds {items}.`
  together                 | `Together`
  write(number: Text)      | `Write {number} on the bale.`
  for_good(number: Text)   | `Bale {number} leaves the stock, and this can't be undone.`
  confirm                  | `Join the bales`
  back                     | `Back`
  cancel                   | `Cancel`
  not_joined(reason: Text) | `Nothing was joined. {reason}`
  changed                  | `The weight of one of those bales has changed.`
}

Say is translated

pub view JoinDialog(kept: Weighing, on.close) {
  // The weights stand still once a bale is picked, and the server refuses them if either has
  // changed. So a join comes to just what the seller was shown.
  var picked: Pair? = none
  var reason: Text? = none
  live candidates = Server.bales.candidates(kept.number)

  fn join() {
    pair = @picked else return

    // allow(unchecked-edit): these are the weights as they were when the bale was picked.
    await Server.bales.join(Seen.of(pair)) catch refusal {
      if refusal.code == "changed_elsewhere" {
        @reason = say(:changed)
      } else if refusal.kind is :not_found | :invalid {
        @reason = refusal.message
      } else {
        fail refusal
      }

      // It has to be picked afresh, or every later try would be refused too.
      @picked = none
      return
    }

    await on.close()
  }

  title = say(:title("{kept.number}"))

  <dialog.Dialog aria-label={title} on.close={on.close()}>
    <form tabindex="-1" on.submit={await join()}>
      <h2>{title}</h2>
      if @reason is some(why) {
        <p class="alert warning" role="alert">{say(:not_joined(why))}</p>
      }
      if @picked is some(pair) {
        <Outcome pair={pair}/>
      } else if @candidates is some(all) {
        <Candidates
          all={all}
          on.pick={
            @picked = Pair { kept, other: value }
            @reason = none
          }
        />
      }
      <footer>
        if @picked is none {
          <button type="button" on.click={on.close()}>{say(:cancel)}</button>
        } else {
          <button type="button" on.click={@picked = none}>{say(:back)}</button>
        }
        <button class="primary" disabled={@picked is none}>{say(:confirm)}</button>
      </footer>
    </form>
  </dialog.Dialog>
}

view Candidates(all: List<Candidate>, on.pick: Weighing) {
  if all.is_empty() { <p class="muted">{say(:empty)}</p> }
  <ul class="candidates">
    for it in all key it.bale.number {
      <li>
        <button type="button" disabled={not it.extra_items.is_empty()} on.click={on.pick(it.bale)}>
          "{bale_name(it.bale.number)} · {figures.kilos(it.bale.weight)}"
        </button>
        if not it.extra_items.is_empty() {
          <small class="muted">{say(:holds_more(locale.list(it.extra_items)))}</small>
        }
      </li>
    }
  </ul>
}

view Outcome(pair: Pair) {
  <ul class="list outcome">
    for it in [pair.kept, pair.other] key it.number {
      <li><div>{bale_name(it.number)}</div><span>{figures.kilos(it.weight)}</span></li>
    }
    <li>
      <div><strong>{say(:together)}</strong></div>
      <strong>{figures.kilos(Kilos(pair.kept.weight) + Kilos(pair.other.weight))}</strong>
    </li>
  </ul>
  <p class="alert">{say(:write("{pair.kept.number}"))}</p>
  <p class="muted">{say(:for_good("{pair.other.number}"))}</p>
}
