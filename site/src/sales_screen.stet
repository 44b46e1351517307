// Every sale, newest first, under its month's weight and money.
import locale
import messages
import time
import ../../src/ledger { MonthOfSales, Summary }
import ./figures
import ./layout { Shell }

table Say                           | text: Literal? {
  title                             | `Sales`
  empty                             | `Nothing has been sold yet.`
  cancelled                         | `Cancelled`
  detail(on: time.Date, count: Int) | `{on, date, medium} · {count, plural, one {# bale} other {# bales}}`
}

Say is translated

view SalesScreen() at "/stock/sales" in Shell {
  live months = await Server.ledger.months()

  <title>{say(:title)}</title>
  <h1>{say(:title)}</h1>
  if @months.is_empty() { <p class="empty">{say(:empty)}</p> }
  for period in @months { <MonthCard period={period}/> }
}

view MonthCard(period: MonthOfSales) {
  <div class="card stack">
    <div class="row month">
      <h2>{locale.date(period.month.first_day(), :month_and_year)}</h2>
      <strong class="end">"{figures.kilos(period.weight)} · {figures.reais(period.money)}"</strong>
    </div>
    <ul class="list">
      for sale in period.sales { <SaleRow sale={sale}/> }
    </ul>
  </div>
}

view SaleRow(sale: Summary) {
  <li class="sale" class.is-cancelled={sale.is_cancelled}>
    <div>
      <a href="/stock/sales/{sale.number}">{sale.buyer}</a>
      <small>{say(:detail(sale.on, sale.bales))}</small>
      if sale.is_cancelled { <span class="badge warning">{say(:cancelled)}</span> }
    </div>
    <p class="figures">{figures.reais(sale.money)} <small>{figures.kilos(sale.weight)}</small></p>
  </li>
}
