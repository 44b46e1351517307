import test_tabs { css }
import server/scenarios { wait }
import ./cooperative { cooperative }
import ./main { play }
import ./people { seller, sorter }

with scenarios, test_tabs

test "each chosen buyer's list has just the items that they haven't graded" {
  play(() => {
    coop = cooperative(["Eco", "Vale", "Zeca"])
    tab = sorter("ana").open_tab("/ask")
    expect tab.texts(css(".questions"))
      == ["Eco 1 item Oil bottles", "Zeca 2 items Blue tubs Oil bottles"]
    expect tab.texts(css("nav .tally")) == ["2"] and tab.count(css("main button")) == 0

    coop.choose(["Vale"])
    wait(3s)
    expect tab.is_visible("There's nothing to ask this month's buyers.")
    expect tab.count(css("nav .tally")) == 0
  })
}

test "a seller copies the questions for a buyer, and records an answer" {
  play(() => {
    _ = cooperative(["Zeca"])
    tab = seller("bia").open_tab("/ask")
    tab.click("Copy a message")
    expect tab.copied()
      == "Hello! Do you buy these, and in which grade?\n- Blue tubs\n- Oil bottles"

    tab.click("Blue tubs at Zeca: Not asked yet")
    tab.click("Plastic")
    expect tab.texts(css(".questions li a")) == ["Oil bottles"]
    expect tab.has_text(css(".toast"), "Blue tubs at Zeca: Plastic")
  })
}
