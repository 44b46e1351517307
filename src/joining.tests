// Joining two bales into one.
import calls { Seen }
import tasks
import test_tabs { BrowserTab, css }
import server/scenarios { TestClient, day, kill, move_clock, start, wait }
import ./bales { Pair, Weighing, add_bale, seen_bale, stock_of }
import ./cooperative { Cooperative }
import ./ledger { months_of }
import ./main { play }
import ./offers { describe }
import ./people { seller, sorter }
import ./prices { priced_example }
import ./sales { in_stock, seen_lots, sell }
import ./stock

with scenarios

const aurora = "Plásticos Aurora"

// The priced example, with bales 1 and 2 from pile 1, and bale 3 from pile 7.
pub fn small_bales() -> Cooperative {
  coop = priced_example()
  for (pile, weight) in [(1, "100.3"), (1, "40.5"), (7, "20")] {
    _ = add_bale(coop.boss, pile, weight)
  }

  coop
}

// What a seller would have been shown on picking `other`.
fn seen_pair(member: TestClient, other: Int, into: Int) -> Seen<Pair> {
  Seen.of(Pair { kept: seen_bale(member, into).value, other: seen_bale(member, other).value })
}

fn join(member: TestClient, other: Int, into: Int) {
  member.send(Server.bales.join(seen_pair(member, other, into)))
}

// Each bale in stock, and then their total.
fn weights(member: TestClient) -> Text {
  listed = member.send(Server.stock.list())
  "{listed.entries.map(it => "{it.number}: {it.weight}").join(", ")} = {listed.weight}"
}

test "a joined bale has both weights, and the other is gone for good, even after a restart" {
  play(() => {
    (coop, bia) = (small_bales(), seller("bia"))
    (second, lots) = (seen_bale(bia, 2), seen_lots(bia, coop.buyer(aurora), [2]))
    join(bia, 2, 1)
    kill()
    start([])
    expect bia.send(Server.stock.one(1)).offers.map(describe)
      == ["Plásticos Aurora: Clear PET 443.52", "Recicla Vale: PET 295.68"]

    (first, gone) = (seen_bale(bia, 1).value, "That bale was joined into bale 1.")
    expect bia.send(Server.stock.one(2)) fails e and e.message == gone
    expect bia.send(Server.bales.correct(second, "9")) fails e and e.message == gone
    expect bia.send(Server.bales.delete(second)) fails e and e.message == gone
    for (kept, other) in [(first, second.value), (second.value, first)] {
      expect bia.send(Server.bales.join(Seen.of(Pair { kept, other }))) fails e
        and e.message == gone
    }

    expect bia.send(Server.sales.make(coop.buyer(aurora), lots)) fails e
      and e.code == "changed_elsewhere"
    expect weights(bia) == "1: 140.8, 3: 20.0 = 160.8" and add_bale(bia, 1, "1") == 4
  })
}

test "a joined bale can be joined again, and keeps who baled it and when" {
  play(() => {
    (coop, ana) = (small_bales(), sorter("ana"))
    move_clock(day)
    _ = add_bale(ana, 1, "9.2")
    move_clock(day)
    join(seller("bia"), 1, 2)
    expect weights(ana) == "2: 140.8, 3: 20.0, 4: 9.2 = 170.0"
    join(coop.boss, 2, 4)
    expect weights(ana) == "3: 20.0, 4: 150.0 = 170.0"
    page = ana.send(Server.stock.one(4))
    expect "{page.by} {page.on}" == "ana 2027-03-02"
    for (number, into) in [(1, 2), (2, 4)] {
      expect ana.send(Server.stock.one(number)) fails e
        and e.message == "That bale was joined into bale {into}."
    }

    coop.boss.send(Server.bales.correct(seen_bale(ana, 4), "149"))
    coop.boss.send(Server.bales.delete(seen_bale(ana, 4)))
    expect weights(ana) == "3: 20.0 = 20.0"
  })
}

test "a script can't join across piles, a bale into itself, one that isn't there, or as a sorter" {
  play(() => {
    (_, bia) = (small_bales(), seller("bia"))
    for other in [3, 1] {
      expect join(bia, other, 1) fails e
        and e.message == "Only two different bales from the same pile can be joined."
    }

    made_up = Pair { kept: seen_bale(bia, 1).value, other: Weighing { number: 99, weight: 1 } }
    expect bia.send(Server.bales.join(Seen.of(made_up))) fails e
      and e.message == "There's no bale with that number."
    expect join(sorter("ana"), 2, 1) fails e and e.kind is :forbidden
    expect weights(bia) == "1: 100.3, 2: 40.5, 3: 20.0 = 160.8"
  })
}

test "a join can come to 2,000 kg, and no more" {
  play(() => {
    boss = small_bales().boss
    boss.send(Server.bales.correct(seen_bale(boss, 1), "1959.6"))
    expect join(boss, 2, 1) fails e and e.message.contains("too heavy")
    expect weights(boss) == "1: 1959.6, 2: 40.5, 3: 20.0 = 2020.1"
    boss.send(Server.bales.correct(seen_bale(boss, 1), "1959.5"))
    join(boss, 2, 1)
    expect weights(boss) == "1: 2000.0, 3: 20.0 = 2020.0"
  })
}

// Cake trays join pile 1, which is then baled as bale 4.
fn bale_with_trays(coop: Cooperative) {
  coop.grade(aurora, "Cake trays", "Clear PET")
  coop.grade("Recicla Vale", "Cake trays", "PET")
  _ = add_bale(coop.boss, 1, "9.2")
}

test "a bale can only be joined into one that has all its items" {
  play(() => {
    coop = small_bales()
    bale_with_trays(coop)
    expect join(coop.boss, 4, 1) fails e
      and e.message == "The other bale holds something that this one doesn't."
    join(coop.boss, 1, 4)
    expect stock_of(coop.boss) == [
      "2: 40.5 Blue water bottles, Clear bottles",
      "3: 20.0 Drink cans",
      "4: 109.5 Blue water bottles, Cake trays, Clear bottles",
    ]
  })
}

// Each of these spoils a join of bale 2 into bale 1.
type Meddling = correct_kept | correct_other | delete_other | sell_kept | join_the_other_way

fn meddle(coop: Cooperative, how: Meddling) {
  boss = coop.boss
  match how {
    :correct_kept => boss.send(Server.bales.correct(seen_bale(boss, 1), "99"))
    :correct_other => boss.send(Server.bales.correct(seen_bale(boss, 2), "41"))
    :delete_other => boss.send(Server.bales.delete(seen_bale(boss, 2)))
    :sell_kept => _ = sell(boss, coop.buyer(aurora), [1])
    :join_the_other_way => join(boss, 1, 2)
  }
}

test "nothing is joined if either bale has gone, or its weight has changed" {
  play(() => {
    (coop, bia) = (small_bales(), seller("bia"))
    seen = seen_pair(bia, 2, 1)
    meddle(coop, Meddling.all[each(0..5)])
    before = weights(bia)
    expect bia.send(Server.bales.join(seen)) fails e
      and (e.code == "changed_elsewhere" or e.kind is :not_found)
    expect weights(bia) == before
  })
}

test "a sale of either bale isn't made if they're joined first" {
  play(() => {
    (coop, bia) = (small_bales(), seller("bia"))
    lots = seen_lots(bia, coop.buyer(aurora), [each(1, 2)])
    join(coop.boss, 2, 1)
    expect bia.send(Server.sales.make(coop.buyer(aurora), lots)) fails e
      and e.code == "changed_elsewhere"
    expect months_of(bia).is_empty() and in_stock(bia) == [1, 3]
  })
}

test "if two sellers join the same bales at once, either way round, just one of them does" {
  play(() => {
    (_, bia, edu) = (small_bales(), seller("bia"), seller("edu"))
    (other, into) = each((2, 1), (1, 2))
    ours = Server.bales.join(seen_pair(bia, 2, 1))
    theirs = Server.bales.join(seen_pair(edu, other, into))
    simulate(only: [], () => {
      (first, second) = tasks.all(() => bia.post_call(ours), () => edu.post_call(theirs))
      expect [first.status(), second.status()].sorted() == [200, 404]
      kept = if first.status() == 200 { 1 } else { into }
      expect weights(bia) == "{kept}: 140.8, 3: 20.0 = 160.8"
    })
  })
}

test "a cancelled sale stays as it was, and a joined bale returns to stock as one" {
  play(() => {
    coop = small_bales()
    (boss, buyer_id) = (coop.boss, coop.buyer(aurora))
    boss.send(Server.sales.cancel(sell(boss, buyer_id, [1, 2])))
    receipt = boss.send(Server.ledger.one(1))
    expect receipt.summary.bales == 2 and receipt.summary.money == 443.53
    join(boss, 2, 1)
    _ = sell(boss, buyer_id, [1])
    expect boss.send(Server.ledger.one(1)) == receipt
    expect months_of(boss) == ["2027-03: 140.8 kg, 443.52, #2 #1"]
    boss.send(Server.sales.cancel(2))
    expect boss.send(Server.sales.cancel(1)) fails e and e.kind is :invalid
    expect weights(boss) == "1: 140.8, 3: 20.0 = 160.8"
  })
}

// ## Through the page

fn start_join(member: TestClient, into: Int) -> BrowserTab {
  tab = member.open_tab("/stock/bales/{into}")
  tab.click("Join another bale")
  tab
}

fn choices(tab: BrowserTab) -> List<Text> { tab.texts(css(".candidates li")) }

test "a seller sees the sum and the number, and joins once, whatever the network does"
    with test_tabs {
  play(() => {
    (_, bia) = (small_bales(), seller("bia"))
    tab = start_join(bia, 1)
    expect choices(tab) == ["Bale 2 · 40.5 kg"]
    tab.click("Bale 2 · 40.5 kg")
    expect tab.texts(css(".outcome li"))
      == ["Bale 1 100.3 kg", "Bale 2 40.5 kg", "Together 140.8 kg"]
    expect tab.is_visible("Write 1 on the bale.") and in_stock(bia) == [1, 2, 3]
    tab.set_network(each(:ok, :lost_reply(1), :lost_request(1)))
    tab.click("Join the bales")
    wait(30s)
    expect tab.count(css("dialog")) == 0 and tab.texts(css(".weight")) == ["140.8 kg"]
    expect tab.texts(css(".offers li")) == [
      "Plásticos Aurora Clear PET · R$3.15/kg R$443.52",
      "Recicla Vale PET · R$2.10/kg R$295.68",
    ]

    tab.visit("/stock")
    expect tab.texts(css(".total")) == ["2 bales, 160.8 kg in all"]
  })
}

test "the choices go by number, and a seller can go back and pick another" with test_tabs {
  play(() => {
    boss = small_bales().boss
    _ = add_bale(boss, 1, "9.2")
    tab = start_join(boss, 2)
    expect choices(tab) == ["Bale 1 · 100.3 kg", "Bale 4 · 9.2 kg"]
    tab.click("Bale 4 · 9.2 kg")
    tab.click("Back")
    tab.click("Bale 1 · 100.3 kg")
    expect tab.is_visible("Write 2 on the bale.")
    expect tab.is_visible("Bale 1 leaves the stock, and this can't be undone.")
    tab.click("Join the bales")
    tab.click("Join another bale")
    expect choices(tab) == ["Bale 4 · 9.2 kg"]
    tab.click("Cancel")
    expect weights(boss) == "2: 140.8, 3: 20.0, 4: 9.2 = 170.0"
  })
}

test "the screen says when there's no bale to join, or why one can't be picked" with test_tabs {
  play(() => {
    coop = small_bales()
    bale_with_trays(coop)
    expect start_join(coop.boss, 3)
      .is_visible("There's no other bale in stock from this pile to join.")
    tab = start_join(coop.boss, 1)
    expect choices(tab) == [
      "Bale 2 · 40.5 kg",
      "Bale 4 · 9.2 kg Can't be joined into this one, since it also holds Cake trays.",
    ]
    expect tab.is_disabled("Bale 4 · 9.2 kg")
    expect start_join(coop.boss, 4).is_enabled("Bale 1 · 100.3 kg")
  })
}

test "a seller is told that a join is too heavy" with test_tabs {
  play(() => {
    boss = small_bales().boss
    boss.send(Server.bales.correct(seen_bale(boss, 1), "1959.6"))
    tab = start_join(boss, 1)
    tab.click("Bale 2 · 40.5 kg")
    tab.click("Join the bales")
    expect tab.texts(css("[role=alert]")).filter(it => not it.is_empty())
      == ["Nothing was joined. Together they'd be too heavy. A bale can't be over 2,000 kg."]
    expect tab.is_disabled("Join the bales")
  })
}

table explanation(how: Meddling) -> Str {
  :correct_kept or :correct_other => "Nothing was joined. The weight of one of those bales has changed."
  :delete_other                   => "Nothing was joined. That bale has been deleted."
  :sell_kept                      => "That bale has been sold."
  :join_the_other_way             => "That bale was joined into bale 2."
}

test "a seller is told of any such change, whether or not their page has heard of it"
    with test_tabs {
  set_time_limit(2m)
  play(() => {
    (coop, bia, how) = (small_bales(), seller("bia"), Meddling.all[each(0..5)])
    tab = start_join(bia, 1)
    tab.click("Bale 2 · 40.5 kg")
    meddle(coop, how)
    (before, delay) = (weights(bia), each(0s, 5s))
    wait(delay)

    // A page that hears that its own bale has gone says so at once, in place of the screen.
    if delay == 0s or in_stock(bia).has(1) { tab.click("Join the bales") }
    wait(2s)
    expect tab.is_visible(explanation(how)) and not tab.is_visible("Write 1 on the bale.")
    expect weights(bia) == before
  })
}

test "a seller who has been refused picks afresh, and joins the new weights" with test_tabs {
  play(() => {
    (coop, bia) = (small_bales(), seller("bia"))
    tab = start_join(bia, 1)
    tab.click("Bale 2 · 40.5 kg")
    for how in [Meddling.correct_kept, :correct_other] { meddle(coop, how) }
    tab.click("Join the bales")
    wait(2s)
    tab.click("Bale 2 · 41 kg")
    expect tab.texts(css(".outcome li")) == ["Bale 1 99 kg", "Bale 2 41 kg", "Together 140 kg"]
    tab.click("Join the bales")
    expect weights(bia) == "1: 140.0, 3: 20.0 = 160.0"
  })
}

test "a sorter isn't offered a join, but can read where a bale went" with test_tabs {
  play(() => {
    join(small_bales().boss, 2, 1)
    tab = sorter("ana").open_tab("/stock/bales/1")
    expect tab.is_visible("140.8 kg") and not tab.is_visible("Join another bale")
    tab.visit("/stock/bales/2")
    expect tab.is_visible("That bale was joined into bale 1.")
  })
}
