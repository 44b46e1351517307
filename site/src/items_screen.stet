// Every item, in one table.
import fields
import icons { Icon }
import messages
import extra/data_table { DataTable, FilterOption }
import ../../share/descriptions { Material, Shape, Tint }
import ../../src/items
import ./layout { Shell }
import ./pictures { MaterialTag, Picture }

table Say  | text: Literal? {
  title    | `Items`
  add      | `Add an item`
  item     | `Item`
  material | `Material`
  empty    | `There are no items yet. Add the first thing that you find.`
}

Say is translated

data Row { id: Text, name: Text, material: Material, shape: Shape, tint: Tint }

Row is fields.Fields

fn Row.new(item: items.Item) -> Row {
  it = item.description
  Row { id: item.id, name: it.name, material: it.material, shape: it.shape, tint: it.tint }
}

view ItemsScreen() at "/items" in Shell {
  live everything = await Server.items.list()
  live materials =
    Material.all.map(it => FilterOption { value: it.name, label: pictures.material_name(it) })
  live columns = [
    data_table.column("name", say(:item)),
    data_table.column("material", say(:material), options: @materials),
  ]
  live table = data_table.table(
    @everything.map(item => Row(item)),
    row => row.id,
    @columns,
    default_sort: "name",
  )

  <title>{say(:title)}</title>
  <header>
    <h1>{say(:title)}</h1>
    <a class="button primary" href="/new-item"><Icon name={icons.plus}/>{say(:add)}</a>
  </header>
  <DataTable table={@table} label={say(:title)} empty={say(:empty)}>
    view cell(row, field) {
      if field == "name" {
        <span class="item-name"><Picture shape={row.shape} tint={row.tint}/>{row.name}</span>
      } else {
        <MaterialTag material={row.material}/>
      }
    }
  </DataTable>
}
