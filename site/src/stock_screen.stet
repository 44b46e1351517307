// The bales that haven't been sold, each with its best offer.
import fields
import icons { Icon }
import locale
import messages
import extra/data_table { DataTable }
import ../../share/amounts { Kilos, Reais }
import ../../src/account
import ../../src/offers { Offer }
import ../../src/stock { Entry }
import ./figures
import ./layout { Shell }

table Say                         | text: Literal? {
  title                           | `Stock`
  total(count: Int, weight: Text) | `{count, plural, one {# bale} other {# bales}}, {weight} in all`
  record                          | `Record a bale`
  sales                           | `Sales`
  sell                            | `Sell`
  bale                            | `Bale`
  numbered(number: Text)          | `Bale {number}`
  items                           | `Items`
  weight                          | `Weight`
  best                            | `Best offer`
  no_price                        | `No price`
  nobody                          | `Nobody takes it`
  empty                           | `There are no bales in stock.`
}

Say is translated

// The number is written on the bale, so it has no thousands separator.
pub fn bale_name(number: Int) -> Text { say(:numbered("{number}")) }

pub fn worth_text(offer: Offer) -> Text {
  figures.reais(offer.quote?.worth else return say(:no_price))
}

// The table sorts and searches by all but `best`.
data Row { number: Int, items: Text, weight: Kilos, worth: Reais?, best: Offer? }

Row is fields.Fields

fn Row.new(entry: Entry) -> Row {
  Row {
    number: entry.number,
    items: locale.list(entry.items),
    weight: entry.weight,
    worth: entry.best?.quote?.worth,
    best: entry.best,
  }
}

view StockScreen() at "/stock" in Shell {
  live me = await Server.account.me()
  live all = await Server.stock.list()
  live rows = @all.entries.map(entry => Row(entry))
  live columns = [
    data_table.column("number", say(:bale)),
    data_table.column("items", say(:items), cell_class: "wrap"),
    data_table.column("weight", say(:weight), numeric: true, cell_class: "card-top"),
    data_table.column("worth", say(:best), cell_class: "wrap"),
  ]
  live table = data_table.table(@rows, row => "{row.number}", @columns, default_sort: "number")

  <title>{say(:title)}</title>
  <header>
    <hgroup>
      <h1>{say(:title)}</h1>
      <p class="total">{say(:total(@rows.size, figures.kilos(@all.weight)))}</p>
    </hgroup>
    <div class="row">
      <a class="button ghost" href="/stock/sales"><Icon name={icons.receipt_text}/>{say(:sales)}</a>
      if @me.may.has(:sell) {
        <a class="button ghost" href="/stock/sell"><Icon name={icons.truck}/>{say(:sell)}</a>
      }
      <a class="button primary" href="/stock/new-bale"><Icon name={icons.plus}/>{say(:record)}</a>
    </div>
  </header>
  <DataTable table={@table} label={say(:title)} empty={say(:empty)}>
    view cell(row, field) {
      match field {
        "number" => <a class="row-link" href="/stock/bales/{row.number}">{bale_name(row.number)}</a>
        "items" => "{row.items}"
        "weight" => "{figures.kilos(row.weight)}"
        else => <BestOffer best={row.best}/>
      }
    }
  </DataTable>
}

view BestOffer(best: Offer?) {
  match best {
    some(offer) => <span class="best">
      <strong>{worth_text(offer)}</strong>
      <span class="muted">"{offer.buyer.name} · {offer.grade.name}"</span>
    </span>
    none => <span class="best warning">{say(:nobody)}</span>
  }
}
