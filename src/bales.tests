import tasks
import test_tabs { BrowserTab, css }
import server/scenarios { TestClient, day, kill, move_clock, start, wait }
import ./example { english_example }
import ./items { add_item, seen_item }
import ./main { play }
import ./people { seller, sorter }
import ./stock

with scenarios

pub fn seen_heap(member: TestClient, pile: Int) -> Seen<Heap> {
  Seen.of(member.send(Server.bales.heap(pile)))
}

// Bales a pile with everything left ticked, and returns the bale's number.
pub fn add_bale(member: TestClient, pile: Int, weight: TypedWeight) -> Int {
  member.send(Server.bales.record(seen_heap(member, pile), [], weight))
}

// Each bale in stock, as its number, its weight and its items.
pub fn stock_of(member: TestClient) -> List<Text> {
  entries = member.send(Server.stock.list()).entries
  entries.map(it => "{it.number}: {it.weight} {it.items.join(", ")}")
}

// What the bale's screen would show the member now.
pub fn seen_bale(member: TestClient, number: Int) -> Seen<Weighing> {
  Seen.of(Weighing { number, weight: member.send(Server.stock.one(number)).weight })
}

fn leavers(member: TestClient, pile: Int) -> List<Text> {
  member.send(Server.bales.heap(pile)).leavers.map(it => it.name)
}

test "a sorter bales three piles, which are numbered from 1 and outlast a restart" {
  play(() => {
    (_, ana) = (english_example(), sorter("ana"))
    expect stock_of(ana).is_empty()
    expect [add_bale(ana, 1, "100,3"), add_bale(ana, 2, "80"), add_bale(ana, 7, "20.0")]
      == [1, 2, 3]
    kill()
    start([])
    expect ana.send(Server.stock.list()).weight == 200.3
    expect stock_of(ana) == [
      "1: 100.3 Blue water bottles, Clear bottles",
      "2: 80.0 Cooking oil bottles, Green bottles",
      "3: 20.0 Drink cans",
    ]
  })
}

test "a weight that the page would refuse is refused from a script too" {
  play(() => {
    (_, ana) = (english_example(), sorter("ana"))
    call = ana.new_call(Server.bales.record(seen_heap(ana, 1), [], "77"))
    for weight in ["0", "2000.1", "12.34", "1.200"] {
      body = call.body.replace(`"77"`, "\"{weight}\"")
      expect ana.post("/_calls/bales/record", body).contains("Enter 0.1 to 2000 kg")
    }

    expect stock_of(ana).is_empty()
  })
}

test "items that have left a pile are listed for seven days, and only they can be unticked" {
  play(() => {
    (coop, ana) = (english_example(), sorter("ana"))
    _ = add_bale(ana, 6, "200")
    coop.choose(["Plásticos Aurora", "Aparas Paulista"])
    seen = seen_heap(ana, 6)
    expect seen.value.items.map(it => it.name) == ["Cereal boxes", "Newspaper"]
    expect leavers(ana, 6) == ["Cardboard", "Office paper"]
    expect ana.send(Server.bales.record(seen, [coop.item("Newspaper")], "100")) fails e
      and e.message == "Only an item that has left the pile can be unticked."
    _ = ana.send(Server.bales.record(seen, [], "100"))
    _ = ana.send(Server.bales.record(seen, seen.value.leavers.map(it => it.id), "100"))
    expect stock_of(ana) == [
      "1: 200.0 Cardboard, Cereal boxes, Newspaper, Office paper",
      "2: 100.0 Cardboard, Cereal boxes, Newspaper, Office paper",
      "3: 100.0 Cereal boxes, Newspaper",
    ]

    move_clock(day * 7 - 1h)
    expect leavers(ana, 6) == ["Cardboard", "Office paper"]
    move_clock(each(2h, day + 1h))
    expect leavers(ana, 6).is_empty()
    expect ana.send(Server.bales.record(seen, [], "100")) fails e and e.code == "changed_elsewhere"
  })
}

test "an item that was set aside is listed, but not one that has come back or been removed" {
  play(() => {
    coop = english_example()
    for item in ["Cardboard", "Newspaper", "Office paper"] { coop.grade("Recicla Vale", item, "?") }
    coop.grade("Recicla Vale", "Cardboard", "Mixed paper")
    coop.boss.send(Server.items.remove(seen_item(coop.boss, coop.item("Newspaper"))))
    expect leavers(coop.boss, 6) == ["Office paper"]
    _ = add_bale(coop.boss, 6, "1")
    expect stock_of(coop.boss) == ["1: 1.0 Cardboard, Cereal boxes, Office paper"]
  })
}

test "a resting number can be baled, but a bale needs an item" {
  play(() => {
    (coop, ana) = (english_example(), sorter("ana"))
    coop.grade("Recicla Vale", "Drink cans", "Steel")
    seen = seen_heap(ana, 7)
    expect seen.value.items.is_empty()
    expect ana.send(Server.bales.record(seen, [coop.item("Drink cans")], "5")) fails e
      and e.message == "A bale needs at least one item."
    expect add_bale(ana, each(0, -1, 99), "5") fails e and e.kind is :invalid
    expect add_bale(ana, 7, "5") == 1 and stock_of(ana) == ["1: 5.0 Drink cans"]
  })
}

test "nobody can remove an item that's in a bale in stock, even the sorter who added it" {
  play(() => {
    (coop, ana, bia) = (english_example(), sorter("ana"), seller("bia"))
    id = add_item(ana, "Foil")
    coop.grade("Recicla Vale", "Foil", "Aluminum")
    coop.grade("Plásticos Aurora", "Foil", "-")
    _ = add_bale(ana, 7, "5")
    for buyer in ["Recicla Vale", "Plásticos Aurora"] { coop.grade(buyer, "Foil", "?") }
    for member in [ana, bia, coop.boss] {
      expect member.send(Server.items.remove(seen_item(member, id))) fails e
        and e.message == "That item is in a bale in stock, so it can't be removed."
    }
  })
}

test "bales that are recorded at once get different numbers, and one that's sent twice gets one" {
  play(() => {
    (_, ana, edu) = (english_example(), sorter("ana"), sorter("edu"))
    (call, same_call) =
      (Server.bales.record(seen_heap(ana, 7), [], "5"), ana.with_header("idempotency-key", "k1"))
    simulate(only: [], () => {
      (first, second) = tasks.all(() => same_call.send(call), () => edu.send(call))
      expect [first, second].sorted() == [1, 2]
      expect same_call.send(call) == first and stock_of(ana).size == 2
    })
  })
}

test "if an item is baled and removed at once, just one of the two happens" {
  play(() => {
    (coop, ana) = (english_example(), sorter("ana"))
    removal = Server.items.remove(seen_item(coop.boss, coop.item("Drink cans")))
    baling = Server.bales.record(seen_heap(ana, 7), [], "5")
    simulate(only: [], () => {
      (removed, baled) = tasks.all(() => coop.boss.post_call(removal), () => ana.post_call(baling))
      expect (removed.status() == 200) != (baled.status() == 200)
      expect removed.status() < 500 and baled.status() < 500
      expect stock_of(ana).is_empty() == (removed.status() == 200)
    })
  })
}

test "a seller corrects a bale's weight or deletes it, and a sorter can't, even their own" {
  play(() => {
    (_, ana, bia) = (english_example(), sorter("ana"), seller("bia"))
    seen = seen_bale(ana, add_bale(ana, 7, "5"))
    expect ana.send(Server.bales.correct(seen, "6")) fails e and e.kind is :forbidden
    expect ana.send(Server.bales.delete(seen)) fails e and e.kind is :forbidden
    bia.send(Server.bales.correct(seen, "6,5"))
    expect bia.send(Server.bales.correct(seen, "7")) fails e and e.code == "changed_elsewhere"
    expect bia.send(Server.bales.delete(seen)) fails e and e.code == "changed_elsewhere"
    expect stock_of(ana) == ["1: 6.5 Drink cans"]

    corrected = seen_bale(bia, 1)
    bia.send(Server.bales.delete(corrected))
    expect bia.send(Server.bales.correct(corrected, "7")) fails e
      and e.message == "That bale has been deleted."
    expect stock_of(ana).is_empty()
  })
}

test "deleting a bale frees its items, but not its number, even after a restart" {
  play(() => {
    (coop, ana, bia) = (english_example(), sorter("ana"), seller("bia"))
    coop.grade("Recicla Vale", "Drink cans", "Steel")
    expect add_bale(ana, 7, "5") == 1
    removal = Server.items.remove(seen_item(bia, coop.item("Drink cans")))
    expect bia.send(removal) fails e and e.kind is :invalid
    bia.send(Server.bales.delete(seen_bale(bia, 1)))
    bia.send(removal)
    kill()
    start([])

    seen = seen_heap(ana, 1)
    coop.grade("Plásticos Aurora", "Cake trays", "Clear PET")
    coop.grade("Recicla Vale", "Cake trays", "PET")
    expect ana.send(Server.bales.record(seen, [], "9")) fails e and e.code == "changed_elsewhere"
    expect add_bale(ana, 1, "9") == 2
    expect stock_of(ana) == ["2: 9.0 Blue water bottles, Cake trays, Clear bottles"]
  })
}

// ## Through the page

pub fn start_bale(member: TestClient, pile: Str, weight: Str) -> BrowserTab {
  tab = member.open_tab("/stock")
  tab.click("Record a bale")
  tab.type("Pile number", pile)
  tab.type("Weight, in kg", weight)
  tab
}

test "a sorter records a bale once, whatever the network does, and is told its number"
    with test_tabs {
  play(() => {
    (_, ana) = (english_example(), sorter("ana"))
    tab = start_bale(ana, "1", "100,3")
    expect tab.texts(css(".heap li")) == ["Blue water bottles", "Clear bottles"]
    expect tab.count(css("[type=checkbox]")) == 0
    tab.set_network(each(:ok, :lost_reply(1), :lost_request(1)))
    tab.click("Save")
    wait(30s)
    expect tab.is_visible("Write 1 on the bale.")
    expect stock_of(ana) == ["1: 100.3 Blue water bottles, Clear bottles"]
  })
}

test "the form refuses a weight at its field, and says when a number has no pile" with test_tabs {
  play(() => {
    (_, ana) = (english_example(), sorter("ana"))
    tab = start_bale(ana, "1", "1")
    for weight in ["0", "2000.1", "12.34", "1.200"] {
      tab.type("Weight, in kg", weight)
      tab.click("Save")
      expect tab.has_text(css(".field-error"), "Enter 0.1 to 2000 kg")
    }

    tab.type("Pile number", "10")
    expect tab.has_text(css(".alert"), "No pile has that number") and not tab.is_visible("Save")
    expect stock_of(ana).is_empty()
  })
}

test "items that have left the pile start ticked, and those that are unticked are left out"
    with test_tabs {
  play(() => {
    (coop, ana) = (english_example(), sorter("ana"))
    coop.choose(["Plásticos Aurora", "Aparas Paulista"])
    tab = start_bale(ana, "6", "100")
    expect tab.texts(css(".heap li")) == ["Cereal boxes", "Newspaper"]
    expect tab.is_checked("Cardboard") and tab.is_checked("Office paper")
    for item in ["Cardboard", "Office paper", "Office paper"] { tab.click(item) }
    tab.click("Save")
    expect stock_of(ana) == ["1: 100.0 Cereal boxes, Newspaper, Office paper"]
  })
}

test "a pile that's gone can't be baled with its only item unticked" with test_tabs {
  play(() => {
    (coop, ana) = (english_example(), sorter("ana"))
    coop.grade("Recicla Vale", "Drink cans", "Steel")
    tab = start_bale(ana, "7", "5")
    tab.click("Drink cans")
    tab.click("Save")
    expect tab.is_visible("A bale needs at least one item.")
    tab.click("Drink cans")
    tab.click("Save")
    expect stock_of(ana) == ["1: 5.0 Drink cans"]
  })
}

test "a sorter is stopped once if the list changes, whether or not their page has heard"
    with test_tabs {
  play(() => {
    (coop, ana) = (english_example(), sorter("ana"))
    tab = start_bale(ana, "1", "50")
    coop.grade("Plásticos Aurora", "Cake trays", "Clear PET")
    coop.grade("Recicla Vale", "Cake trays", "PET")
    wait(each(0s, 5s))
    tab.click("Save")
    expect tab.has_text(css(".form-error"), "changed") and stock_of(ana).is_empty()
    expect tab.texts(css(".heap li")) == ["Blue water bottles", "Cake trays", "Clear bottles"]
    wait(2s)
    tab.click("Save")
    expect stock_of(ana) == ["1: 50.0 Blue water bottles, Cake trays, Clear bottles"]
  })
}

test "a seller corrects and deletes a bale on its screen, where a sorter has no such buttons"
    with test_tabs {
  play(() => {
    (_, ana) = (english_example(), sorter("ana"))
    address = "/stock/bales/{add_bale(ana, 7, "1200")}"
    expect ana.open_tab(address).count(css("main button")) == 0
    tab = seller("bia").open_tab(address)
    tab.click("Correct the weight")
    expect tab.value("Weight, in kg") == "1200.0"
    tab.type("Weight, in kg", "120,5")
    tab.click("Save")
    expect tab.texts(css(".weight")) == ["120.5 kg"]
    tab.click("Delete")
    tab.click("Delete bale")
    expect tab.address() == "/stock" and stock_of(ana).is_empty()
  })
}

test "a seller is stopped once, and shown the weight that another has saved meanwhile"
    with test_tabs {
  play(() => {
    boss = english_example().boss
    tab = seller("bia").open_tab("/stock/bales/{add_bale(boss, 7, "5")}")
    tab.click("Correct the weight")
    tab.type("Weight, in kg", "6")
    boss.send(Server.bales.correct(seen_bale(boss, 1), "7"))
    wait(each(0s, 5s))
    tab.click("Save")
    expect tab.has_text(css(".form-error"), "changed") and tab.is_visible("Now: 7 kg")
    expect stock_of(boss) == ["1: 7.0 Drink cans"]
    wait(2s)
    tab.click("Save")
    expect stock_of(boss) == ["1: 6.0 Drink cans"]
  })
}
