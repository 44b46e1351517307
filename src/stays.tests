// Which of the items that have left a pile start ticked on the form for a bale.
import test_tabs { BrowserTab, css }
import server/scenarios { TestClient, kill, move_clock, start, wait }
import ./bales { start_bale, stock_of }
import ./main { play }
import ./people { sorter }
import ./prices { priced_example }
import ./stock

with scenarios, test_tabs

const vale = "Recicla Vale"
const aurora = "Plásticos Aurora"

// Each item that the form lists as having left the pile, after "[x]" if it's ticked.
pub fn ticks_shown(tab: BrowserTab) -> List<Text> {
  tab.texts(css(".leavers label")).map(name => {
    if tab.is_checked(name) { "[x] {name}" } else { "[ ] {name}" }
  })
}

fn takers(member: TestClient, bale: Int) -> List<Text> {
  member.send(Server.stock.one(bale)).offers.map(it => "{it.buyer.name}: {it.grade.name}")
}

test "a slip that's mended at once is left out of a bale, unless the member ticks it" {
  play(() => {
    (coop, ana) = (priced_example(), sorter("ana"))
    coop.grade(vale, "Drink cans", "Steel")
    wait(1m)
    coop.grade(vale, "Drink cans", "Aluminum")
    if each(false, true) {
      kill()
      start([])
    }

    first = start_bale(ana, "8", "200")
    expect ticks_shown(first) == ["[ ] Drink cans"]
    first.click("Save")
    second = start_bale(ana, "8", "50")
    second.click("Drink cans")
    second.click("Save")
    expect stock_of(ana) == ["1: 200.0 Food tins", "2: 50.0 Drink cans, Food tins"]
    expect takers(ana, 1).has("Recicla Vale: Steel") and takers(ana, 2).is_empty()
  })
}

test "a stay is brief for ten minutes" {
  play(() => {
    coop = priced_example()
    (stay, shown) = each((599s, "[ ] Drink cans"), (600s, "[x] Drink cans"))
    coop.grade(vale, "Drink cans", "Steel")
    wait(stay)
    coop.grade(vale, "Drink cans", "Aluminum")
    expect ticks_shown(start_bale(coop.boss, "8", "1")) == [shown]
  })
}

test "a stay that the example began isn't brief, and a later brief one doesn't hide it" {
  play(() => {
    coop = priced_example()
    for grade in ["Colored PET", "Clear PET", "Colored PET"] {
      coop.grade(aurora, "Blue water bottles", grade)
      wait(1m)
    }

    expect ticks_shown(start_bale(coop.boss, "1", "1")) == ["[x] Blue water bottles"]
  })
}

test "an item's first stay can be brief, and one that's in the pile can't be unticked" {
  play(() => {
    coop = priced_example()
    coop.grade(vale, "Cake trays", "PET")
    coop.grade(aurora, "Cake trays", "Clear PET")
    wait(1m)
    coop.grade(aurora, "Cake trays", "Colored PET")
    expect ticks_shown(start_bale(coop.boss, "1", "1")) == ["[ ] Cake trays"]
    tab = start_bale(coop.boss, "2", "1")
    expect tab.texts(css(".heap li")).has("Cake trays") and tab.count(css("[type=checkbox]")) == 0
  })
}

test "a member is stopped once if a tick changes by itself, and keeps the ticks that they made" {
  play(() => {
    coop = priced_example()
    for (item, home) in [("Drink cans", "Aluminum"), ("Glass jars", "Glass")] {
      for grade in ["Steel", home] { coop.grade(vale, item, grade) }
    }

    tab = start_bale(sorter("ana"), "8", "200")
    for _ in 0..2 { tab.click("Glass jars") }
    tab.set_network(each(:ok, :offline))
    for item in ["Drink cans", "Glass jars"] { coop.grade(vale, item, "Steel") }
    move_clock(10m)
    coop.grade(vale, "Drink cans", "Aluminum")
    coop.grade(vale, "Glass jars", "Glass")
    tab.set_network(:ok)
    tab.click("Save")
    expect tab.has_text(css(".form-error"), "changed") and stock_of(coop.boss).is_empty()
    wait(2s)
    expect ticks_shown(tab) == ["[x] Drink cans", "[ ] Glass jars"]
    tab.click("Save")
    expect stock_of(coop.boss) == ["1: 200.0 Drink cans, Food tins"]
  })
}

test "after a reload, the bale still holds just what's shown ticked" {
  play(() => {
    coop = priced_example()
    for grade in ["Steel", "Aluminum"] { coop.grade(vale, "Drink cans", grade) }
    tab = start_bale(coop.boss, "8", "200")
    for _ in 0..each(0, 1, 2) { tab.click("Drink cans") }
    tab.reload()
    tab.type("Pile number", "8")
    tab.type("Weight, in kg", "200")
    is_ticked = tab.is_checked("Drink cans")
    tab.click("Save")
    expect stock_of(coop.boss)[0].contains("Drink cans") == is_ticked
  })
}

test "an item that comes back from being set aside keeps its mark" {
  play(() => {
    coop = priced_example()
    for grade in ["Steel", "?", "Steel"] { coop.grade(vale, "Drink cans", grade) }
    expect coop.boss.open_tab("/").texts(css(".moved")) == ["was in 7"]
  })
}
