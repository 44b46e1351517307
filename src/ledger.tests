import calls { Edit }
import test_tabs { css }
import server/scenarios { TestClient, anonymous, day, kill, move_clock, start, wait }
import ../share/descriptions { Description }
import ./account { signed_in }
import ./bales { add_bale }
import ./buyers { seen_buyer }
import ./cooperative { Cooperative }
import ./grades
import ./items { seen_item }
import ./main { play }
import ./offers { stocked_example }
import ./people { coordinator, id_of, seller, sorter }
import ./prices { priced_example, seen_grade, set_price }
import ./sales { sell }
import ./stock

with scenarios

// Bia has sold bales 1, 2 and 3 to Recicla Vale, and bale 4, of foam, is left.
pub fn sold_example() -> Cooperative {
  coop = stocked_example()
  _ = add_bale(coop.boss, 5, "10")
  _ = sell(seller("bia"), coop.buyer("Recicla Vale"), [1, 2, 3])
  coop
}

// Each month's weight and money, and the numbers of its sales.
pub fn months_of(member: TestClient) -> List<Text> {
  member.send(Server.ledger.months()).map(it => {
    "{it.month}: {it.weight} kg, {it.money}, {it.sales.map(sale => "#{sale.number}").join(" ")}"
  })
}

test "sales are listed newest first, and their money is the sum of each bale's own worth"
    with test_tabs {
  play(() => {
    coop = sold_example()
    _ = sell(
      coop.boss,
      coop.buyer("Plásticos Aurora"),
      [0, 1].map(_ => add_bale(coop.boss, 1, "100.3")),
    )
    tab = sorter("ana").open_tab("/stock")
    tab.click("Sales")
    expect tab.texts(css(".month")) == ["March 2027 400.9 kg · R$1,150.53"]
    expect tab.texts(css(".sale")) == [
      "Plásticos Aurora Mar 1, 2027 · 2 bales R$631.90 200.6 kg",
      "Recicla Vale Mar 1, 2027 · 3 bales R$518.63 200.3 kg",
    ]

    tab.click("Recicla Vale")
    expect tab.is_visible("Sale to Recicla Vale")
      and tab.is_visible("Sold by bia (bia) on March 1, 2027.")
    expect tab.texts(css(".totals li"))
      == ["Aluminum 20 kg R$140.00", "PET 180.3 kg R$378.63", "In all 200.3 kg R$518.63"]
    expect tab.texts(css("tbody tr")) == [
      "Bale 1 Blue water bottles and Clear bottles PET 100.3 kg R$2.10/kg R$210.63",
      "Bale 2 Cooking oil bottles and Green bottles PET 80 kg R$2.10/kg R$168.00",
      "Bale 3 Drink cans Aluminum 20 kg R$7.00/kg R$140.00",
    ]
  })
}

test "with no sales, the list says so" with test_tabs {
  play(() => {
    expect sorter("ana").open_tab("/stock/sales").is_visible("Nothing has been sold yet.")
  })
}

test "a sale stays as it was, whatever is renamed, regraded, repriced or removed" {
  play(() => {
    (coop, bia) = (sold_example(), signed_in("bia"))
    (vale, receipt) = (coop.buyer("Recicla Vale"), bia.send(Server.ledger.one(1)))
    _ = bia.send(
      Server.grades.rename(vale, seen_grade(bia, vale, "PET").value.id, Edit.of("PET", "Bottles"))
    )
    set_price(bia, vale, "Bottles", "1")
    coop.grade("Recicla Vale", "Clear bottles", "Glass")
    about = seen_item(bia, coop.item("Green bottles")).value.item.description
    _ = bia.send(
      Server.items.change(
        coop.item("Green bottles"),
        Edit.of(about, Description { ..about, name: "Green" }),
      )
    )
    bia.send(Server.items.remove(seen_item(bia, coop.item("Drink cans"))))
    _ = bia.send(Server.account.rename(Edit.of("bia", "Beatriz")))
    coop.choose(["Plásticos Aurora"])
    coop.boss.send(Server.buyers.remove(seen_buyer(bia, vale)))
    kill()
    start([])
    expect bia.send(Server.ledger.one(1)) == receipt
    expect receipt.summary.buyer == "Recicla Vale" and receipt.lines[2].items == ["Drink cans"]
    expect months_of(bia) == ["2027-03: 200.3 kg, 518.63, #1"]
  })
}

test "a sale counts in its month in São Paulo, and each year has its own months" {
  play(() => {
    vale = stocked_example().buyer("Recicla Vale")
    move_clock(day * 30 + 17h + 30m)  // to 02:30 UTC on April 1, which is 23:30 on March 31 there
    _ = sell(coordinator(), vale, [1])
    move_clock(1h)
    _ = sell(coordinator(), vale, [2])
    move_clock(day * 340)
    _ = sell(coordinator(), vale, [3])
    expect months_of(coordinator()) == [
      "2028-03: 20.0 kg, 140.00, #3",
      "2027-04: 80.0 kg, 168.00, #2",
      "2027-03: 100.3 kg, 210.63, #1",
    ]
    expect "{coordinator().send(Server.ledger.one(1)).summary.on}" == "2027-03-31"
  })
}

test "someone who isn't signed in sees no price, bale or sale" {
  play(() => {
    (vale, visitor) = (sold_example().buyer("Recicla Vale"), anonymous())
    replies = [
      visitor.post_call(Server.prices.list(vale)),
      visitor.post_call(Server.stock.list()),
      visitor.post_call(Server.stock.one(4)),
      visitor.post_call(Server.ledger.months()),
      visitor.post_call(Server.ledger.one(1)),
    ]
    expect replies.all(reply => reply.status() == 401)
  })
}

// ## Who made a sale

fn rename(member: TestClient, name: account.UserName) {
  _ = member.send(Server.account.rename(Edit.of(member.send(Server.account.me()).name, name)))
}

// What the sale's screen tells a member about who made it.
fn sold_by(member: TestClient, number: Int) -> Text {
  tab = member.open_tab("/stock/sales/{number}")
  sentence = tab.texts(css("hgroup p")).join(" ")
  tab.close()
  sentence
}

test "a sale that's made under a colleague's name shows the seller's own username" with test_tabs {
  play(() => {
    (coop, bia, edu, ana) = (priced_example(), seller("bia"), seller("edu"), sorter("ana"))
    rename(bia, "Bia")
    rename(edu, "Bia")
    for member in [edu, bia] {
      _ = sell(member, coop.buyer("Recicla Vale"), [add_bale(ana, 1, "100")])
    }

    rename(edu, "Edu")
    expect sold_by(ana, 1) == "Sold by Bia (edu) on March 1, 2027."
    coop.boss.send(Server.people.set_disabled(id_of(coop.boss, "edu"), true))
    kill()
    start([])
    expect sold_by(ana, 1) == "Sold by Bia (edu) on March 1, 2027."
    expect sold_by(ana, 2) == "Sold by Bia (bia) on March 1, 2027."
    expect ana.open_tab("/stock/sales/1").texts(css(".in-all")) == ["In all 100 kg R$210.00"]
  })
}

test "a name that's written to turn the sentence round doesn't move the username" with test_tabs {
  play(() => {
    (coop, edu) = (stocked_example(), seller("edu"))
    rename(edu, each("Bia\u{202e}", "Bia\u{2069}\u{202e}", "Bia\u{2029}\u{202e}", "بيا"))
    tab = coop.boss.open_tab("/stock/sales/{sell(edu, coop.buyer("Recicla Vale"), [1])}")
    (name, username) = (tab.bounding_box(css(".seller")), tab.bounding_box(css(".username")))
    expect 0.0 < username.x - (name.x + name.width) < 20.0
  })
}

const usernames: List<Text> = ["bia", "edu"]
const disguises: List<Text> = ["Bia", "bia", "edu", "Bia (bia)", "Bia (edu) on March 1, 2027."]

type Who = Int where 0 <= it <= 1
type Disguise = Int where 0 <= it <= 4

// What becomes of a seller's account after their last sale.
type Fate = stays | demoted | disabled | given_a_code

// A seller takes a name, and sells a bale.
type Turns = List<(Who, Disguise)> where it.size <= 4

test "each sale shows the account that made it, whatever anyone is called then or later" (
  turns: Turns,
  fate: Fate,
) with test_tabs {
  set_time_limit(2m)
  play(() => {
    (coop, sellers) = (priced_example(), usernames.map(name => seller(name)))
    for (who, disguise) in turns {
      rename(sellers[who], disguises[disguise])
      _ = sell(sellers[who], coop.buyer("Recicla Vale"), [add_bale(coop.boss, 1, "1")])
    }

    id = id_of(coop.boss, "edu")
    match fate {
      :stays => rename(sellers[1], "Someone else")
      :demoted => coop.boss.send(Server.people.set_role(id, :sorter))
      :disabled => coop.boss.send(Server.people.set_disabled(id, true))
      :given_a_code => _ = coop.boss.send(Server.people.new_code(id))
    }

    // By now a code that wasn't used has expired.
    wait(day * 8)
    ana = sorter("ana")
    for i, (who, disguise) in turns {
      expect sold_by(ana, i + 1)
        == "Sold by {disguises[disguise]} ({usernames[who]}) on March 1, 2027."
    }
  })
}
