// One sale, as it was when it was made.
import icons { Icon }
import messages
import time
import extra/data_table { DataTable }
import widgets/dialog
import ../../src/account
import ../../src/ledger { Receipt }
import ../../src/sales
import ./layout { Shell }
import ./sale_parts { Cell, Row, Totals }

table Say            | text: Literal? {
  title(buyer: Text) | `Sale to {buyer}`
  sold(by: Text, username: Text, on: time.Date) | `Sold by <name>{by}</name> (<username>{username}</username>) on {on, date, long}.`
  cancel             | `Cancel the sale`
  ask_cancel         | `Cancel this sale?`
  cancel_detail      | `Its bales will return to stock, and this can't be undone.`
  keep               | `Keep it`
  cancelled          | `This sale was cancelled, and counts in no total.`
  bales              | `Bales`
}

Say is translated

view SaleScreen(number: Int) at "/stock/sales/{number}" in Shell {
  live me = await Server.account.me()
  live receipt = await Server.ledger.one(number)
  live sale = @receipt.summary
  live rows = @receipt.lines.map(line => Row(line))
  live columns = sale_parts.columns()
  live table = data_table.table(@rows, row => "{row.number}", @columns, default_sort: "number")

  <title>{say(:title(@sale.buyer))}</title>
  <header>
    <hgroup><h1>{say(:title(@sale.buyer))}</h1><SoldBy receipt={@receipt}/></hgroup>
    if @me.may.has(:cancel_sales) and not @sale.is_cancelled { <CancelButton number={number}/> }
  </header>
  if @sale.is_cancelled { <p class="alert warning">{say(:cancelled)}</p> }
  <div class="card slim"><Totals lots={@rows.map(row => row.lot)}/></div>
  <DataTable table={@table} label={say(:bales)} cell={Cell}/>
}

view SoldBy(receipt: Receipt) {
  live sale = receipt.summary

  <p>
    for i, part in say_parts(:sold(@sale.seller, receipt.username, @sale.on)) key i {
      match part.tag {
        "name" => <bdi class="seller">{part.text}</bdi>
        "username" => <bdi class="username">{part.text}</bdi>
        else => "{part.text}"
      }
    }
  </p>
}

view CancelButton(number: Int) {
  <button
    class="ghost"
    on.click={
      if await dialog.confirm(
        say(:ask_cancel),
        say(:cancel_detail),
        accept: say(:cancel),
        decline: say(:keep),
        is_destructive: true,
      ) {
        await Server.sales.cancel(number)
      }
    }
  >
    <Icon name={icons.undo_2}/>
    {say(:cancel)}
  </button>
}
