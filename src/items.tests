import test_tabs { css }
import server/scenarios { TestClient, anonymous, kill, start }
import ../share/descriptions { Name }
import ./people { sorter }
import ./main { play }

with scenarios

pub fn add_item(member: TestClient, name: Name) -> Text {
  member.send(Server.items.add(Description { name }))
}

test "an item is added once, even if it's sent again after the server is killed" {
  play(() => {
    ana = sorter("ana")
    same_call = ana.with_header("idempotency-key", "k1")
    id = add_item(same_call, "Cans")
    kill()
    start([])
    expect add_item(same_call, "Cans") == id
    expect ana.send(Server.items.list()).size == 1
    expect anonymous().send(Server.items.list()) fails e and e.kind is :signed_out
  })
}

// ## Through the page

test "a member adds an item, but not one that's blank or already listed" with test_tabs {
  play(() => {
    ana = sorter("ana")
    _ = add_item(ana, "Papelão")
    tab = ana.open_tab("/items")
    tab.click("Add an item")
    tab.type("Name", " ")
    tab.click("Add item")
    expect tab.is_visible("Enter a name of up to 60 characters.")
    tab.type("Name", "papelao ")
    tab.click("Add item")
    expect tab.is_visible("There's already an item with that name.")

    tab.type("Name", "Green jars")
    for choice in ["Glass", "Jar", "Green"] { tab.click(choice) }
    tab.click("Add item")
    expect tab.texts(css("h1")) == ["Green jars"]
    tab.click("Items")
    expect tab.texts(css("tbody tr")) == ["Green jars Glass", "Papelão Plastic"]
    expect ana.send(Server.items.list())[0].description
      == Description { name: "Green jars", material: :glass, shape: :jar, tint: :green }
  })
}
