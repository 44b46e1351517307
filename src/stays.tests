// Which of the items that have left a pile start ticked on the form for a bale.
import test_tabs { BrowserTab, css }
import server/scenarios { TestClient, kill, start, wait }
import ./bales { start_bale, stock_of }
import ./main { play }
import ./people { sorter }
import ./prices { priced_example }
import ./stock

with scenarios, test_tabs

const vale = "Recicla Vale"
const aurora = "Plásticos Aurora"

// Each item that the form lists as having left the pile, after "[x]" if it's ticked.
pub fn ticks_shown(tab: BrowserTab) -> List<Text> {
  tab.texts(css(".leavers label")).map(name => {
    if tab.is_checked(name) { "[x] {name}" } else { "[ ] {name}" }
  })
}

fn takers(member: TestClient, bale: Int) -> List<Text> {
  member.send(Server.stock.one(bale)).offers.map(it => "{it.buyer.name}: {it.grade.name}")
}

test "a slip that's mended at once is left out of a bale, unless the member ticks it" {
  play(() => {
    (coop, ana) = (priced_example(), sorter("ana"))
    coop.grade(vale, "Drink cans", "Steel")
    wait(1m)
    coop.grade(vale, "Drink cans", "Aluminum")
    if each(false, true) {
      kill()
      start([])
    }

    first = start_bale(ana, "8", "200")
    expect ticks_shown(first) == ["[ ] Drink cans"]
    first.click("Save")
    second = start_bale(ana, "8", "50")
    second.click("Drink cans")
    second.click("Save")
    expect stock_of(ana) == ["1: 200.0 Food tins", "2: 50.0 Drink cans, Food tins"]
    expect takers(ana, 1).has("Recicla Vale: Steel") and takers(ana, 2).is_empty()
  })
}

test "a stay is brief for ten minutes" {
  play(() => {
    coop = priced_example()
    (stay, shown) = each((599s, "[ ] Drink cans"), (600s, "[x] Drink cans"))
    coop.grade(vale, "Drink cans", "Steel")
    wait(stay)
    coop.grade(vale, "Drink cans", "Aluminum")
    expect ticks_shown(start_bale(coop.boss, "8", "1")) == [shown]
  })
}

test "a stay that the example began isn't brief, and a later brief one doesn't hide it" {
  play(() => {
    coop = priced_example()
    for grade in ["Colored PET", "Clear PET", "Colored PET"] {
      coop.grade(aurora, "Blue water bottles", grade)
      wait(1m)
    }

    expect ticks_shown(start_bale(coop.boss, "1", "1")) == ["[x] Blue water bottles"]
  })
}

test "an item's first stay can be brief, and one that's in the pile can't be unticked" {
  play(() => {
    coop = priced_example()
    coop.grade(vale, "Cake trays", "PET")
    coop.grade(aurora, "Cake trays", "Clear PET")
    wait(1m)
    coop.grade(aurora, "Cake trays", "Colored PET")
    expect ticks_shown(start_bale(coop.boss, "1", "1")) == ["[ ] Cake trays"]
    tab = start_bale(coop.boss, "2", "1")
    expect tab.texts(css(".heap li")).has("Cake trays") and tab.count(css("[type=checkbox]")) == 0
  })
}
