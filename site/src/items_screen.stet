// Every item in one table, with its pile and each of this month's buyers' grades for it.
import fields
import icons { Icon }
import messages
import extra/data_table { Column, DataTable }
import ../../src/buyers { Buyer }
import ../../src/overviews { ItemRow }
import ./layout { Shell }
import ./pictures { ItemName, MaterialTag }
import ./pile_card { PileNumber }
import ./verdicts { VerdictTag }

table Say  | text: Literal? {
  title    | `Items`
  add      | `Add an item`
  item     | `Item`
  pile     | `Pile`
  material | `Material`
  no_pile  | `None`
  empty    | `There are no items yet. Add the first thing that you find.`
}

Say is translated

// The table sorts, searches and filters by all but `whole`.
data Row { name: Text, pile: Int?, material: Text, whole: ItemRow }

Row is fields.Fields

fn Row.new(whole: ItemRow) -> Row {
  about = whole.item.description
  Row {
    name: about.name,
    pile: whole.pile,
    material: pictures.material_name(about.material),
    whole,
  }
}

// A buyer's column is named by their id.
fn columns_for(buyers: [Buyer]) -> List<Column> {
  var columns: List<Column> = [
    data_table.column("name", say(:item), cell_class: "wrap"),
    data_table.column("pile", say(:pile), cell_class: "card-top"),
    data_table.column("material", say(:material), filter: true, cell_class: "wide-only"),
  ]

  for buyer in buyers {
    columns.push(data_table.column(buyer.id, buyer.name, has_data: false))
  }

  columns
}

view ItemsScreen() at "/items" in Shell {
  live all = await Server.overviews.of_items()
  live rows = @all.rows.map(row => Row(row))
  live columns = columns_for(@all.buyers)
  live table = data_table.table(@rows, row => row.whole.item.id, @columns, default_sort: "name")

  <title>{say(:title)}</title>
  <header>
    <h1>{say(:title)}</h1>
    <a class="button primary" href="/new-item"><Icon name={icons.plus}/>{say(:add)}</a>
  </header>
  <DataTable table={@table} label={say(:title)} empty={say(:empty)} class="pin-first">
    view cell(row, field) {
      <Cell row={row.whole} field={field} buyers={@all.buyers}/>
    }
  </DataTable>
}

view Cell(row: ItemRow, field: Str, buyers: [Buyer]) {
  match field {
    "name" => <ItemName item={row.item}/>
    "material" => <MaterialTag material={row.item.description.material}/>
    "pile" => match row.pile {
      some(number) => <PileNumber number={number}/>
      none => <span class="muted">{say(:no_pile)}</span>
    }
    else => {
      column = buyers.find_where(buyer => buyer.id == field) else return
      if row.verdicts.get(column) is some(verdict) { <VerdictTag verdict={verdict}/> }
    }
  }
}
