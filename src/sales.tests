import tasks
import test_tabs { BrowserTab, css, role }
import server/scenarios { TestClient, kill, start, wait }
import ./bales { add_bale, seen_bale, stock_of }
import ./cooperative { Cooperative }
import ./ledger { months_of, sold_example }
import ./buyers { seen_buyer }
import ./items { add_item, seen_item }
import ./account { signed_in }
import ./main { play }
import ./offers { stocked_example }
import ./people { seller, sorter }
import ./prices { seen_grade, set_price }
import ./grades
import ./stock

with scenarios

const vale = "Recicla Vale"

// What a seller would have been shown on ticking these bales.
pub fn seen_lots(member: TestClient, buyer_id: Str, numbers: [Int]) -> Seen<List<Lot>> {
  lots = member.send(Server.sales.offered(buyer_id)).map(line => line.lot)
  Seen.of(
    numbers.map(
      number => copy (lots.first_where(it => it.number == number) else panic("not offered"))
    )
  )
}

// Returns the sale's number.
pub fn sell(member: TestClient, buyer_id: Str, numbers: [Int]) -> Int {
  member.send(Server.sales.make(buyer_id, seen_lots(member, buyer_id, numbers)))
}

pub fn in_stock(member: TestClient) -> List<Int> {
  member.send(Server.stock.list()).entries.map(it => it.number)
}

test "sold bales leave the stock together, and can't be corrected, deleted or sold again" {
  play(() => {
    (coop, bia) = (stocked_example(), seller("bia"))
    _ = add_bale(bia, 5, "10")
    (lots, third) = (seen_lots(bia, coop.buyer(vale), [1, 2, 3]), seen_bale(bia, 3))
    expect lots.value.map(it => "{it.grade} {it.worth}")
      == ["PET 210.63", "PET 168.00", "Aluminum 140.00"]
    call = Server.sales.make(coop.buyer(vale), lots)
    expect sorter("ana").send(call) fails e and e.kind is :forbidden
    expect bia.send(call) == 1 and in_stock(bia) == [4]
    expect bia.send(call) fails e and e.code == "changed_elsewhere"
    for member in [bia, coop.boss] {
      expect member.send(Server.bales.correct(third, "9")) fails e
        and e.message == "That bale has been sold."
      expect member.send(Server.bales.delete(third)) fails e
        and e.message == "That bale has been sold."
    }
  })
}

test "a script can't sell a bale to a buyer who doesn't take it at that price" {
  play(() => {
    (coop, bia) = (stocked_example(), seller("bia"))
    (zeca, aurora) = (coop.buyer("Sucatas do Zeca"), coop.buyer("Plásticos Aurora"))
    _ = add_bale(bia, 5, "10")
    expect bia.send(Server.sales.offered(zeca)).is_empty()
    expect bia.send(Server.sales.offered(aurora)).map(it => it.lot.number) == [1, 2]

    cans = copy seen_lots(bia, coop.buyer(vale), [3]).value[0]
    made_up: List<(Text, List<Lot>)> = [
      (zeca, [cans]),
      (zeca, [Lot { ..cans, grade_id: seen_grade(bia, zeca, "Cans").value.id, grade: "Cans" }]),
      (aurora, [cans]),
      (coop.buyer(vale), [Lot { ..cans, number: 4, weight: 10, worth: 70 }]),
      (coop.buyer(vale), [Lot { ..cans, number: 99 }]),
      (coop.buyer(vale), [Lot { ..cans, worth: 1 }]),
      (coop.buyer(vale), [cans, cans]),
      (coop.buyer(vale), []),
      ("nobody", [cans]),
    ]
    for (buyer_id, lots) in made_up {
      expect 400 <= bia.post_call(Server.sales.make(buyer_id, Seen.of(lots))).status() < 500
    }

    expect in_stock(bia) == [1, 2, 3, 4]
  })
}

// Each of these spoils a sale of bales 1 and 3 to Recicla Vale.
type Meddling = reprice | unprice | reweigh | delete | sell_one | take_back | regrade | rename_grade

fn meddle(coop: Cooperative, how: Meddling) {
  (other, id) = (coop.boss, coop.buyer(vale))
  match how {
    :reprice => set_price(other, id, "PET", "2.00")
    :unprice => set_price(other, id, "PET", "")
    :reweigh => other.send(Server.bales.correct(seen_bale(other, 1), "99"))
    :delete => other.send(Server.bales.delete(seen_bale(other, 1)))
    :sell_one => _ = sell(other, id, [3])
    :take_back => coop.grade(vale, "Blue water bottles", "?")
    :regrade => {
      set_price(other, id, "Steel", "7")
      coop.grade(vale, "Drink cans", "Steel")
    }
    :rename_grade => {
      pet = seen_grade(other, id, "PET").value.id
      _ = other.send(Server.grades.rename(id, pet, calls.Edit.of("PET", "Bottles")))
    }
  }
}

test "nothing is sold if a bale has gone, or its weight, grade or price has changed" {
  play(() => {
    (coop, bia) = (stocked_example(), seller("bia"))
    lots = seen_lots(bia, coop.buyer(vale), [1, 3])
    meddle(coop, Meddling.all[each(0..8)])
    before = stock_of(bia)
    expect bia.send(Server.sales.make(coop.buyer(vale), lots)) fails e
      and e.code == "changed_elsewhere"
    expect stock_of(bia) == before
  })
}

test "a change to another bale or another price stops nothing" {
  play(() => {
    (coop, bia) = (stocked_example(), seller("bia"))
    lots = seen_lots(bia, coop.buyer(vale), [1, 3])
    _ = sell(coop.boss, coop.buyer(vale), [2])
    _ = add_bale(coop.boss, 1, "5")
    set_price(coop.boss, coop.buyer("Plásticos Aurora"), "Clear PET", "9")
    coop.choose([])
    expect bia.send(Server.sales.make(coop.buyer(vale), lots)) == 2 and in_stock(bia) == [4]
  })
}

test "if two sellers sell a bale at once, just one sale is made, and all of it" {
  play(() => {
    (coop, bia, edu) = (stocked_example(), seller("bia"), seller("edu"))
    (to_vale, to_aurora) = (coop.buyer(vale), coop.buyer("Plásticos Aurora"))
    ours = Server.sales.make(to_vale, seen_lots(bia, to_vale, [3, 1]))
    theirs = Server.sales.make(to_aurora, seen_lots(edu, to_aurora, [2, 1]))
    simulate(only: [], () => {
      (first, second) = tasks.all(() => bia.post_call(ours), () => edu.post_call(theirs))
      expect (first.status() == 200) != (second.status() == 200)
      expect first.status() < 500 and second.status() < 500
      expect in_stock(bia) == [if first.status() == 200 { 2 } else { 3 }]
    })
  })
}

test "only a coordinator cancels a sale, and only once, even after its buyer has gone" {
  play(() => {
    (coop, bia) = (sold_example(), signed_in("bia"))
    coop.choose(["Plásticos Aurora"])
    coop.boss.send(Server.buyers.remove(seen_buyer(bia, coop.buyer(vale))))
    kill()
    start([])
    for member in [bia, sorter("ana")] {
      expect member.send(Server.sales.cancel(1)) fails e
        and e.message == "Only the coordinator can cancel a sale."
    }

    coop.boss.send(Server.sales.cancel(1))
    expect months_of(bia) == ["2027-03: 0.0 kg, 0.00, #1"] and in_stock(bia) == [1, 2, 3, 4]
    expect bia.send(Server.stock.list()).entries[0].best?.quote?.worth == 315.95

    // A second cancelling mustn't take back a bale that has been sold again.
    _ = sell(bia, coop.buyer("Plásticos Aurora"), [1])
    expect coop.boss.send(Server.sales.cancel(1)) fails e
      and e.message == "That sale has already been cancelled."
    expect coop.boss.send(Server.sales.cancel(3)) fails e and e.kind is :not_found
    expect months_of(bia) == ["2027-03: 100.3 kg, 315.95, #2 #1"] and in_stock(bia) == [2, 3, 4]
  })
}

test "a sale can't be cancelled once one of its items is gone, even if another takes its name" {
  play(() => {
    (coop, bia) = (sold_example(), signed_in("bia"))
    bia.send(Server.items.remove(seen_item(bia, coop.item("Drink cans"))))
    if each(false, true) { _ = add_item(bia, "Drink cans") }
    expect coop.boss.send(Server.sales.cancel(1)) fails e and e.message.contains("has been removed")
    expect months_of(bia) == ["2027-03: 200.3 kg, 518.63, #1"] and in_stock(bia) == [4]
  })
}

test "if a sale is cancelled as one of its items is removed, just one of the two happens" {
  play(() => {
    (coop, bia) = (sold_example(), signed_in("bia"))
    removal = Server.items.remove(seen_item(bia, coop.item("Drink cans")))
    simulate(only: [], () => {
      (removed, cancelled) =
        tasks.all(() => bia.post_call(removal), () => coop.boss.post_call(Server.sales.cancel(1)))
      expect (removed.status() == 200) != (cancelled.status() == 200)
      expect removed.status() < 500 and cancelled.status() < 500
      expect in_stock(bia).has(3) == (cancelled.status() == 200)
    })
  })
}

// ## Through the page

fn tick(member: TestClient, numbers: [Int]) -> BrowserTab {
  tab = member.open_tab("/stock")
  tab.click("Sell")
  tab.type("Buyer", vale)
  for number in numbers { tab.click("Select {number}") }
  tab
}

test "a seller sees what the ticked bales come to, and sells them once, whatever the network does"
    with test_tabs {
  play(() => {
    (_, bia) = (stocked_example(), seller("bia"))
    _ = add_bale(bia, 5, "10")
    tab = tick(bia, [])
    expect tab.count(css("tbody tr")) == 3 and tab.is_disabled("Confirm the sale")
    for number in [1, 3] { tab.click("Select {number}") }
    expect tab.texts(css(".totals li"))
      == ["Aluminum 20 kg R$140.00", "PET 100.3 kg R$210.63", "In all 120.3 kg R$350.63"]
    tab.click("Select 2")
    expect tab.texts(css(".totals li"))
      == ["Aluminum 20 kg R$140.00", "PET 180.3 kg R$378.63", "In all 200.3 kg R$518.63"]
    tab.set_network(each(:ok, :lost_reply(1), :lost_request(1)))
    tab.click("Confirm the sale")
    wait(30s)
    expect tab.is_visible("Sale to Recicla Vale") and in_stock(bia) == [4]
    expect months_of(bia) == ["2027-03: 200.3 kg, 518.63, #1"]
  })
}

test "a ticked bale stays in the sale from page to page, and no search can hide it" with test_tabs {
  play(() => {
    boss = stocked_example().boss
    for _ in 0..23 { _ = add_bale(boss, 7, "20") }
    tab = tick(boss, [1])
    expect tab.count(css("main [type=search]")) == 0
    tab.click("Next page")
    expect tab.count(css("tbody tr")) == 1
    tab.click("Select 26")
    expect tab.texts(css(".totals li")).last() == "In all 120.3 kg R$350.63"
    tab.click("Confirm the sale")
    expect months_of(boss) == ["2027-03: 120.3 kg, 350.63, #1"]
  })
}

test "ticks don't carry over to another buyer, and a sorter isn't offered a sale" with test_tabs {
  play(() => {
    tab = tick(stocked_example().boss, [1])
    tab.type("Buyer", "Plásticos Aurora")
    expect tab.count(css("tbody tr")) == 2 and tab.is_disabled("Confirm the sale")
    tab.type("Buyer", "Sucatas do Zeca")
    expect tab.is_visible("They take no bale in stock at a price.")

    other = sorter("ana").open_tab("/stock")
    expect not other.is_visible("Sell")
    other.visit("/stock/sell")
    expect other.has_text(css(".alert"), "Only those who deal with buyers")
  })
}

test "a seller is told of any such change, whether or not their page has heard of it"
    with test_tabs {
  set_time_limit(2m)
  play(() => {
    (coop, bia) = (stocked_example(), seller("bia"))
    tab = tick(bia, [1, 3])
    meddle(coop, Meddling.all[each(0..8)])
    before = stock_of(bia)
    wait(each(0s, 5s))
    tab.click("Confirm the sale")
    expect tab.has_text(css("body"), "Nothing was sold") and stock_of(bia) == before
    expect tab.is_disabled("Confirm the sale")
  })
}

test "a bale's screen then says why the buyer no longer takes it" with test_tabs {
  play(() => {
    coop = stocked_example()
    meddle(coop, :take_back)
    expect coop.boss.open_tab("/stock/bales/1").texts(css(".refusals li"))[1]
      == "Recicla Vale Hasn't been asked about Blue water bottles."
  })
}

test "a seller who has been refused ticks afresh, and sells at the new price" with test_tabs {
  play(() => {
    (coop, bia) = (stocked_example(), seller("bia"))
    tab = tick(bia, [1])
    meddle(coop, :reprice)
    tab.click("Confirm the sale")
    wait(2s)
    tab.click("Select 1")
    tab.click("Confirm the sale")
    expect months_of(bia) == ["2027-03: 100.3 kg, 200.60, #1"]
  })
}

test "a coordinator cancels a sale on its screen, and it stays listed" with test_tabs {
  play(() => {
    boss = sold_example().boss
    expect not signed_in("bia").open_tab("/stock/sales/1").is_visible("Cancel the sale")
    tab = boss.open_tab("/stock/sales/1")
    tab.click("Cancel the sale")
    tab.click("Keep it")
    expect in_stock(boss) == [4]
    tab.click("Cancel the sale")
    tab.click(css("dialog .danger"))
    expect tab.is_visible("This sale was cancelled, and counts in no total.")
    expect not tab.is_visible("Cancel the sale")
    tab.visit("/stock/sales")
    expect tab.texts(css(".month")) == ["March 2027 0 kg · R$0.00"]
    expect tab.texts(css(".sale"))
      == ["Recicla Vale Mar 1, 2027 · 3 bales Cancelled R$518.63 200.3 kg"]
  })
}
