// Where a seller picks a buyer, ticks bales, and sees what they come to before confirming.
import calls { Seen }
import messages
import router
import extra/data_table
import ../../src/account
import ../../src/buyers
import ../../src/sales { Line }
import ./layout { Shell }
import ./sale_parts { Cell, Row, Totals }

table Say      | text: Literal? {
  title        | `Sell bales`
  only_sellers | `Only those who deal with buyers can set prices, or change or sell a bale.`
  buyer        | `Buyer`
  pick         | `Pick a buyer`
  offered      | `Bales that they take at a price`
  empty        | `They take no bale in stock at a price.`
  tick         | `Tick the bales to sell.`
  changed      | `One of those bales has gone, or its weight, grade or price has changed. Nothing was sold, so tick them again.`
  confirm      | `Confirm the sale`
}

Say is translated

view SellScreen(edit buyer: Text = "") at "/stock/sell" in Shell {
  live me = await Server.account.me()
  live everyone = await Server.buyers.list()

  <title>{say(:title)}</title>
  <h1>{say(:title)}</h1>
  if not @me.may.has(:sell) {
    <p class="alert">{say(:only_sellers)}</p>
    return
  }
  <label class="slim">
    {say(:buyer)}
    <select value={edit @buyer}>
      <option value="">{say(:pick)}</option>
      for it in @everyone { <option value={it.id}>{it.name}</option> }
    </select>
  </label>
  if @everyone.any(it => it.id == @buyer) { <Offered key={@buyer} buyer_id={@buyer}/> }
}

view Offered(buyer_id: Text) {
  var lines: List<Line>? = none
  var was_refused = false
  live latest = Server.sales.offered(buyer_id)
  live rows = @lines.map(all => all.map(line => Row(line)))
  live columns = sale_parts.columns()
  live table = data_table.table(
    @rows,
    row => "{row.number}",
    @columns,
    default_sort: "number",
    selectable: true,
  )
  live ticked = @table.rows_when_selected().map(row => row.lot)

  // The list stands still while anything is ticked. Otherwise a bale that someone else has sold
  // would drop out of it, and the rest would be sold with nobody told.
  task follow {
    restart on (@latest, @ticked.is_empty())

    if @ticked.is_empty() { @lines = @latest } else { @was_refused = false }
  }

  // The lots that are added up are the ones that are sent, and the server refuses them if any has
  // changed. So a sale comes to just what the seller was shown.
  fn sell() {
    // allow(unchecked-edit): these are the rows as they were when they were ticked.
    number = await Server.sales.make(buyer_id, Seen.of(@ticked)) catch refusal {
      if refusal.code != "changed_elsewhere" { fail refusal }

      // They have to be ticked afresh, or every later try would be refused too.
      @table.clear_selection()
      @was_refused = true
      return
    }

    router.push("/stock/sales/{number}")
  }

  // There's no search or filter, since the table drops the ticks of the rows that those hide.
  <data_table.Table table={@table} label={say(:offered)} empty={say(:empty)} cell={Cell}/>
  <data_table.Footer table={@table}/>
  <div class="card stack slim">
    if not @ticked.is_empty() {
      <Totals lots={@ticked}/>
    } else if @was_refused {
      <p class="alert warning" role="alert">{say(:changed)}</p>
    } else {
      <p class="muted">{say(:tick)}</p>
    }
    <button class="primary" disabled={@ticked.is_empty()} on.click={await sell()}>
      {say(:confirm)}
    </button>
  </div>
}
