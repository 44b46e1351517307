import test_tabs { css }
import server/scenarios
import ./cooperative { cooperative }
import ./main { play }
import ./people { seller, sorter }

with scenarios, test_tabs

test "a sorter looks up an item, and reads its pile and each reason, closest first" {
  play(() => {
    _ = cooperative(["Eco", "Vale"])
    tab = sorter("ana").open_tab("/")
    tab.click("Red tubs")
    expect tab.is_visible("Goes in pile 3") and tab.texts(css(".answer li")) == ["Blue tubs"]
    expect tab.texts(css(".separation h3"))
      == ["White tubs", "Clear bottles", "Green bottles", "Foam"]
    expect tab.texts(css(".separation p")) == [
      "Vale buys this as Colored, and that pile as White.",
      "Eco buys this as Tubs, and that pile as Clear PET.",
      "Vale buys this as Colored, and that pile as PET.",
      "Eco buys this as Tubs, and that pile as Green PET.",
      "Vale buys this as Colored, and that pile as PET.",
      "Eco buys this as Tubs, and doesn't buy that pile.",
      "Vale buys this as Colored, and doesn't buy that pile.",
    ]
    expect tab.texts(css(".separation .pile-number")) == ["4", "1", "2", "5"]
    expect tab.texts(css(".opinions .verdict")) == ["Tubs", "Colored", "Plastic"]
    expect tab.texts(css(".opinions :is(h2, a)"))
      == ["This month's buyers", "Eco", "Vale", "Other buyers", "Zeca"]
    expect tab.count(css(".opinions button")) == 0
  })
}

test "an item that nobody buys says so, and a buyer who isn't chosen is never a reason" {
  play(() => {
    coop = cooperative(["Zeca"])
    tab = sorter("ana").open_tab("/items/{coop.item("Foam")}")
    expect tab.texts(css(".answer p"))
      == ["None of this month's buyers takes it.", "Nothing else goes in this pile."]
    expect tab.texts(css(".separation p"))
      == ["Zeca doesn't buy this, and buys that pile as Plastic."]
  })
}

test "piles of other materials are folded away, unless a buyer would mix them" {
  play(() => {
    tab = people.coordinator().open_tab("/")
    tab.click("Load an example")
    tab.click("Drink cans")
    expect tab.texts(css(".separation h3")) == ["Food tins"]
    tab.click("7 piles of other materials")
    expect tab.texts(css(".separation h3")).size == 8

    tab.click("Drink cans at Recicla Vale: Aluminum")
    tab.click("Glass")
    tab.click("Drink cans at Plásticos Aurora: Doesn't buy it")
    tab.click("PP")
    expect tab.is_visible("5 piles of other materials")
  })
}

test "an item with a missing grade names whom to ask, and gets its pile once they've answered" {
  play(() => {
    coop = cooperative(["Eco", "Vale"])
    tab = seller("bia").open_tab("/items/{coop.item("Oil bottles")}")
    expect tab.texts(css(".answer"))
      == ["Set it aside It has no pile until we've asked Eco about it."]
    tab.click("Oil bottles at Eco: Not asked yet")
    tab.click("Green PET")
    expect tab.is_visible("Goes in pile 2") and tab.is_visible("bia, Mar 1, 2027")
  })
}

test "an item has no pile before buyers are ticked, and a dead link is explained" {
  play(() => {
    coop = cooperative([])
    tab = sorter("ana").open_tab("/items/{coop.item("Foam")}")
    expect tab.is_visible("The coordinator hasn't ticked this month's buyers.")
    tab.visit("/items/gone")
    expect tab.is_visible("That item has been removed.")
  })
}
