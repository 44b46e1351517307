// One sale, as it was when it was made.
import messages
import time
import extra/data_table { DataTable }
import ../../src/ledger
import ./layout { Shell }
import ./sale_parts { Cell, Row, Totals }

table Say                       | text: Literal? {
  title(buyer: Text)            | `Sale to {buyer}`
  sold(by: Text, on: time.Date) | `Sold by {by} on {on, date, long}.`
  bales                         | `Bales`
}

Say is translated

view SaleScreen(number: Int) at "/stock/sales/{number}" in Shell {
  live receipt = await Server.ledger.one(number)
  live sale = @receipt.summary
  live rows = @receipt.lines.map(line => Row(line))
  live columns = sale_parts.columns()
  live table = data_table.table(@rows, row => "{row.number}", @columns, default_sort: "number")

  <title>{say(:title(@sale.buyer))}</title>
  <header>
    <hgroup><h1>{say(:title(@sale.buyer))}</h1><p>{say(:sold(@sale.seller, @sale.on))}</p></hgroup>
  </header>
  <div class="card slim"><Totals lots={@rows.map(row => row.lot)}/></div>
  <DataTable table={@table} label={say(:bales)} cell={Cell}/>
}
