import test_tabs { css }
import server/scenarios
import ./cooperative { cooperative }
import ./main { play }
import ./people { sorter }

with scenarios, test_tabs

test "the table of items has each one's pile, and its grade from each chosen buyer" {
  play(() => {
    _ = cooperative(["Eco", "Zeca"])
    tab = sorter("ana").open_tab("/items")
    expect tab.texts(css("th")) == ["Item", "Pile", "Material", "Eco", "Zeca"]
    expect tab.texts(css("tbody tr")) == [
      "Blue tubs None Plastic Tubs Not asked yet",
      "Clear bottles 1 Plastic Clear PET Plastic",
      "Foam 4 Plastic Doesn't buy it Doesn't buy it",
      "Green bottles 2 Plastic Green PET Plastic",
      "Oil bottles None Plastic Not asked yet Not asked yet",
      "Red tubs 3 Plastic Tubs Plastic",
      "White tubs 3 Plastic Tubs Plastic",
    ]
  })
}

test "the list of buyers has this month's first, and says how much each has graded" {
  play(() => {
    ana = sorter("ana")
    expect ana.open_tab("/buyers").has_text(css(".empty"), "There are no buyers yet.")
    _ = cooperative(["Vale"])
    expect ana.open_tab("/buyers").texts(css(".buyer")) == [
      "Vale This month Colored · PET · White Has graded 7 of 7 items",
      "Eco Clear PET · Green PET · Tubs Has graded 6 of 7 items",
      "Zeca Plastic Has graded 5 of 7 items",
    ]
  })
}
