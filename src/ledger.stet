// The sales that have been made, which every member sees.
import time
import server/backend { User }
import ../share/amounts { Kilos, Reais }
import ./month
import ./sales { Line }
import ./state { database, Sale, State }

pub data Summary {
  key number: Int,
  on: time.Date,
  buyer: Text,
  seller: Text,
  bales: Int,
  weight: Kilos,
  money: Reais,
  is_cancelled: Bool,
}

// The weight and the money leave out the sales that were cancelled.
pub data MonthOfSales {
  key month: time.YearMonth,
  weight: Kilos,
  money: Reais,
  sales: List<Summary>,
}

fn summary(number: Int, sale: Sale) -> Summary {
  Summary {
    number,
    on: month.local_date(sale.at),
    buyer: sale.buyer.name,
    seller: sale.seller.name,
    bales: sale.bales.size,
    weight: sale.bales.sum(it => Kilos(it.weight)),
    money: sale.bales.sum(it => it.worth),
    is_cancelled: sale.is_cancelled,
  }
}

// Newest first.
export query months(_user: User, db: State) -> List<MonthOfSales> {
  newest = db.sales.all().reversed().map(row => row.read(sale => summary(row.key(), sale)))
  by_month = newest.group_by(it => time.YearMonth { year: it.on.year, month: it.on.month })
  by_month.map((period, made) => {
    counted = made.filter(it => not it.is_cancelled)
    MonthOfSales {
      month: period,
      weight: counted.sum(it => it.weight),
      money: counted.sum(it => it.money),
      sales: made,
    }
  })
}

// Members choose their own names, so only `username` says for sure who made the sale.
pub data Receipt { summary: Summary, username: Text, lines: List<Line> }

export query one(_user: User, number: Int) -> Receipt {
  sale = sales.find(database.state(), number)
  seller = database.members().get(sale.seller.id) else panic("an account is never removed")
  Receipt {
    summary: summary(number, sale),
    username: seller.name,
    lines: sale.bales.map(sales.line_of),
  }
}
