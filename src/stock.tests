import test_tabs { css }
import server/scenarios { wait }
import ./bales { add_bale }
import ./main { play }
import ./offers { stocked_example }
import ./people { sorter }
import ./prices { priced_example, set_price }

with scenarios, test_tabs

test "the stock lists each bale with its items, its weight and its best offer" {
  play(() => {
    coop = stocked_example()
    tab = sorter("ana").open_tab("/")
    tab.click("Stock")
    expect tab.texts(css(".total")) == ["3 bales, 200.3 kg in all"]
    _ = add_bale(coop.boss, 5, "1200")
    set_price(coop.boss, coop.buyer("Recicla Vale"), "Aluminum", "")
    wait(5s)
    expect tab.texts(css(".total")) == ["4 bales, 1,400.3 kg in all"]
    expect tab.texts(css("tbody tr")) == [
      "Bale 1 Blue water bottles and Clear bottles 100.3 kg R$315.95 Plásticos Aurora · Clear PET",
      "Bale 2 Cooking oil bottles and Green bottles 80 kg R$168.00 Plásticos Aurora · Colored PET",
      "Bale 3 Drink cans 20 kg No price Recicla Vale · Aluminum",
      "Bale 4 Foam cups 1,200 kg Nobody takes it",
    ]
  })
}

test "an empty stock says so, and so does a bale that isn't there" {
  play(() => {
    tab = sorter("ana").open_tab("/stock")
    expect tab.is_visible("There are no bales in stock.") and tab.is_visible("0 bales, 0 kg in all")
    tab.visit("/stock/bales/1")
    expect tab.is_visible("There's no bale with that number.")
  })
}

test "a bale's screen has its items, who takes it, and who doesn't buy what's in it" {
  play(() => {
    (_, tab) = (stocked_example(), sorter("ana").open_tab("/stock"))
    tab.click("Bale 1")
    expect tab.is_visible("Baled from pile 1 by Admin on March 1, 2027.")
    expect tab.texts(css(".weight, .tiles li"))
      == ["100.3 kg", "Blue water bottles", "Clear bottles"]
    expect tab.texts(css(".offers li")) == [
      "Plásticos Aurora Clear PET · R$3.15/kg R$315.95",
      "Recicla Vale PET · R$2.10/kg R$210.63",
    ]
    expect tab.texts(css(".refusals li")) == [
      "Aparas Paulista Doesn't buy Blue water bottles and Clear bottles.",
      "Sucatas do Zeca Doesn't buy Blue water bottles and Clear bottles.",
    ]

    tab.visit("/stock/bales/3")
    expect tab.texts(css(".offers li"))
      == ["Recicla Vale Aluminum · R$7.00/kg R$140.00", "Sucatas do Zeca Cans No price"]
  })
}

test "it also says who would split the bale, and who hasn't been asked" {
  play(() => {
    coop = priced_example()
    tab = coop.boss.open_tab("/stock/bales/{add_bale(coop.boss, 6, "200")}")
    expect tab.texts(css(".refusals li"))[0]
      == "Aparas Paulista Would split it into Corrugated, Mixed, and White."
    coop.grade("Recicla Vale", "Newspaper", "?")
    wait(5s)
    expect tab.texts(css(".refusals li"))[2] == "Recicla Vale Hasn't been asked about Newspaper."
    expect tab.is_visible("No buyer puts all of it in one grade.")
  })
}
