// The bales of a sale and what they come to, before it's made and afterwards.
import fields
import locale
import messages
import extra/data_table { Column }
import ../../share/amounts { Kilos, Reais }
import ../../src/sales { Line, Lot }
import ./figures
import ./stock_screen { bale_name }

table Say  | text: Literal? {
  bale     | `Bale`
  items    | `Items`
  grade    | `Grade`
  weight   | `Weight`
  price    | `Price`
  worth    | `Worth`
  by_grade | `By grade`
  in_all   | `In all`
}

Say is translated

// A table sorts and searches by all but `lot`.
pub data Row {
  number: Int,
  items: Text,
  grade: Text,
  weight: Kilos,
  price: Reais,
  worth: Reais,
  lot: Lot,
}

pub Row is fields.Fields

pub fn Row.new(line: Line) -> Row {
  Lot { number, grade, weight, price, worth, .. } = line.lot
  Row { number, items: locale.list(line.items), grade, weight, price, worth, lot: line.lot }
}

pub fn columns() -> List<Column> {
  [
    data_table.column("number", say(:bale)),
    data_table.column("items", say(:items), cell_class: "wrap"),
    data_table.column("grade", say(:grade), filter: true, cell_class: "wrap"),
    data_table.column("weight", say(:weight), numeric: true),
    data_table.column("price", say(:price), numeric: true),
    data_table.column("worth", say(:worth), numeric: true, cell_class: "card-top"),
  ]
}

pub view Cell(row: Row, field: Str) {
  match field {
    "number" => "{bale_name(row.number)}"
    "items" => "{row.items}"
    "grade" => "{row.grade}"
    "weight" => "{figures.kilos(row.weight)}"
    "price" => "{figures.per_kilo(row.price)}"
    else => "{figures.reais(row.worth)}"
  }
}

// The weight and the money for each grade, and in all.
pub view Totals(lots: List<Lot>) {
  <ul class="list totals" aria-label={say(:by_grade)}>
    for group in by_grade(lots) key group[0].grade_id {
      <Total label={group[0].grade} lots={group}/>
    }
    <Total label={say(:in_all)} lots={lots} class="in-all"/>
  </ul>
}

fn by_grade(lots: [Lot]) -> List<List<Lot>> {
  var groups = lots.group_by(lot => lot.grade_id).values()
  locale.sort_by(edit groups, group => group[0].grade)
  groups
}

view Total(label: Str, lots: List<Lot>, ...li) {
  <li ...>
    <div>{label} <small>{figures.kilos(lots.sum(lot => Kilos(lot.weight)))}</small></div>
    <span>{figures.reais(lots.sum(lot => lot.worth))}</span>
  </li>
}
