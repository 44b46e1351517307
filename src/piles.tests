import test_tabs { BrowserTab, css }
import server/scenarios { day, move_clock, wait }
import ./cooperative { cooperative }
import ./items { add_item }
import ./main { play }
import ./people { coordinator, sorter }
import ./example

with scenarios, test_tabs

// Each pile's number and items, as the first screen shows them.
pub fn piles_shown(tab: BrowserTab) -> List<Text> {
  tab.texts(css(".pile .pile-number")).map(number => {
    items = tab.texts(css(".pile:has([aria-label='Pile {number}']) li"))
    "{number}: {items.join(", ")}"
  })
}

test "a sorter sees each pile, what it's sold as, and what to set aside" {
  play(() => {
    _ = cooperative(["Eco", "Vale"])
    tab = sorter("ana").open_tab("/")
    expect tab.texts(css("h1")) == ["5 piles"]
    expect tab.is_visible("For Eco and Vale. Chosen by Admin on March 1, 2027.")
    expect piles_shown(tab) == [
      "1: Clear bottles",
      "2: Green bottles",
      "3: Blue tubs, Red tubs",
      "4: White tubs",
      "5: Foam",
    ]
    expect tab.texts(css(".sales")) == [
      "Eco Clear PET Vale PET",
      "Eco Green PET Vale PET",
      "Eco Tubs Vale Colored",
      "Eco Tubs Vale White",
      "None of this month's buyers takes this pile.",
    ]
    expect tab.is_visible("Set aside: 1 item")
      and tab.texts(css(".set-aside li")) == ["Oil bottles"]
  })
}

test "a screen that's left open follows the coordinator's choice and a seller's grades" {
  play(() => {
    coop = cooperative(["Eco", "Vale"])
    tab = sorter("ana").open_tab("/")
    coop.choose(["Zeca"])
    wait(3s)
    expect piles_shown(tab) == [
      "1: Clear bottles, Green bottles was in 2, Red tubs was in 3, White tubs was in 4",
      "5: Foam",
    ]
    expect tab.texts(css(".set-aside li")) == ["Blue tubs", "Oil bottles"]
    coop.grade("Zeca", "Blue tubs", "-")
    wait(3s)
    expect piles_shown(tab)[1] == "5: Blue tubs was in 3, Foam"
    expect tab.texts(css(".set-aside li")) == ["Oil bottles"]
  })
}

test "with no buyers ticked there are no piles, and only the coordinator is offered a way on" {
  play(() => {
    expect coordinator().open_tab("/").is_visible("There are no items yet.")
    coop = cooperative([])
    tab = sorter("ana").open_tab("/")
    expect tab.texts(css("h1")) == ["No piles yet"] and tab.count(css(".pile, .set-aside")) == 0
    expect not tab.is_visible("Choose buyers") and not tab.is_visible("This month")
    expect coop.boss.open_tab("/").is_visible("Choose buyers")
  })
}

test "piles from an earlier month stay, with a warning" {
  play(() => {
    _ = cooperative(["Vale"])
    move_clock(day * 31)
    tab = sorter("ana").open_tab("/")
    expect tab.texts(css("h1")) == ["4 piles"] and tab.has_text(css(".alert"), "an earlier month")
  })
}

test "a sorter searches for an item, and adds it if it isn't there" {
  play(() => {
    _ = cooperative(["Eco", "Vale"])
    tab = sorter("ana").open_tab("/")
    tab.type("What have you got?", "BÓTTLE")
    expect tab.texts(css(".results li"))
      == ["Clear bottles 1", "Green bottles 2", "Oil bottles Set aside"]
    tab.type("What have you got?", "tub red")
    expect tab.texts(css(".results li")) == ["Red tubs 3"]

    tab.type("What have you got?", "Egg boxes")
    expect tab.is_visible("Nothing matches “Egg boxes”.")
    tab.click("Add “Egg boxes” as an item")
    tab.click("Add item")
    tab.visit("/")
    expect tab.texts(css(".set-aside li")) == ["Egg boxes", "Oil bottles"]
  })
}

test "each pile has a sign, which prints without the rest of the page" {
  play(() => {
    _ = cooperative(["Vale"])
    tab = sorter("ana").open_tab("/")
    tab.click("Signs to print")
    tab.set_printing(true)
    expect tab.texts(css(".sign h2")) == ["1", "2", "3", "4"] and not tab.is_visible("Print")
    expect tab.texts(css(".sign"))[1]
      == "2 Blue tubs Red tubs Vale Colored For Vale. Chosen by Admin on March 1, 2027."
  })
}

// What an A4 sheet has inside a browser's usual margins, in pixels.
const sheet_width = 718
const sheet_height = 1047

// Returns the signs as they're printed, when `count` more items are in the pile of red tubs.
fn print_signs(count: Int, name: Str) -> BrowserTab {
  coop = cooperative(["Eco", "Vale", "Zeca"])
  for i in 0..count {
    _ = add_item(coop.boss, "{name} {i}")
    for (buyer, grade) in [("Eco", "Tubs"), ("Vale", "Colored"), ("Zeca", "Plastic")] {
      coop.grade(buyer, "{name} {i}", grade)
    }
  }

  tab = coop.boss.open_tab("/signs")
  tab.resize(sheet_width, sheet_height)
  tab.set_printing(true)
  tab
}

test "a large pile's sign doesn't run on to a sheet that has no number" {
  play(() => {
    tab = print_signs(24, "Pote de margarina")
    expect tab.bounding_boxes(css(".sign")).all(sign => sign.height <= F64(sheet_height))
    expect tab.texts(css(".sign h2")) == ["1", "2", "3", "3", "4", "5"]
    expect tab.texts(css(".sign small"))[3].ends_with("2027. Sheet 2 of 2.")
  })
}

test "whatever a pile's size, each item is printed once, on a sheet that has its pile's number" {
  set_time_limit(2m)
  play(() => {
    (count, name) = (each(5, 8, 14, 15, 40), "Pote de margarina ou sorvete colorido")
    tab = print_signs(count, name)
    expect tab.bounding_boxes(css(".sign")).all(sign => sign.height <= F64(sheet_height))
    expect tab.texts(css(".sign:has([aria-label='Pile 3']) li")).sorted()
      == (List.filled_by(count, i => "{name} {i}") + ["Red tubs"]).sorted()
    expect tab.count(css(".sign li")) == count + 5
  })
}

test "a search reads hints and materials too, lists names first, and draws each item" {
  play(() => {
    boss = coordinator()
    boss.send(Server.example.load(:english))
    tab = boss.open_tab("/")
    expect tab.count(css(".pile .tint-green")) == 1 and tab.count(css(".pile .tint-brown")) == 2
    tab.type("What have you got?", "cap")
    expect tab.texts(css(".results a")) == ["Bottle caps", "Clear bottles"]
    tab.type("What have you got?", "glass")
    expect tab.texts(css(".results a")) == ["Glass jars", "Beer bottles"]
    expect tab.count(css(".results li:last-child .tint-brown")) == 1
  })
}
