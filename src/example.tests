import test_tabs { css }
import server/scenarios
import ./cooperative { Cooperative }
import ./items { add_item }
import ./main { play }
import ./overviews
import ./people { coordinator, seller }

with scenarios

// Loads the example in English, for a scene that starts from it.
pub fn english_example() -> Cooperative {
  boss = coordinator()
  boss.send(Server.example.load(:english))
  (everyone, rows) = (boss.send(Server.buyers.list()), boss.send(Server.overviews.of_items()).rows)
  Cooperative {
    boss,
    buyer_ids: Map.of(everyone, buyer => (buyer.name, buyer.id)),
    item_ids: Map.of(rows, row => (row.item.description.name, row.item.id)),
  }
}

test "a coordinator loads the example into an empty guide" with test_tabs {
  play(() => {
    tab = coordinator().open_tab("/")
    tab.click("Load an example")
    expect tab.texts(css("h1")) == ["9 piles"]
    expect tab.texts(css(".set-aside li")) == ["Cake trays", "Milk cartons"]
  })
}

test "the example is only for a coordinator, and is never mixed with real data" with test_tabs {
  play(() => {
    bia = seller("bia")
    expect not bia.open_tab("/").is_visible("Load an example")
    expect bia.send(Server.example.load(:english)) fails e and e.kind is :forbidden
    _ = add_item(bia, "Egg boxes")
    expect coordinator().send(Server.example.load(:portuguese)) fails e and e.kind is :invalid
  })
}
