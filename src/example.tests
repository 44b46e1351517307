import test_tabs { css }
import server/scenarios
import ./items { add_item }
import ./main { play }
import ./people { coordinator, seller }

with scenarios

test "a coordinator loads the example into an empty guide" with test_tabs {
  play(() => {
    tab = coordinator().open_tab("/")
    tab.click("Load an example")
    expect tab.texts(css("h1")) == ["9 piles"]
    expect tab.texts(css(".set-aside li")) == ["Cake trays", "Milk cartons"]
  })
}

test "the example is only for a coordinator, and is never mixed with real data" with test_tabs {
  play(() => {
    bia = seller("bia")
    expect not bia.open_tab("/").is_visible("Load an example")
    expect bia.send(Server.example.load(:english)) fails e and e.kind is :forbidden
    _ = add_item(bia, "Egg boxes")
    expect coordinator().send(Server.example.load(:portuguese)) fails e and e.kind is :invalid
  })
}
