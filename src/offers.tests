import server/scenarios { TestClient }
import ./bales { add_bale, seen_heap }
import ./cooperative { Cooperative }
import ./main { play }
import ./people { sorter }
import ./prices { priced_example, set_price }
import ./stock

with scenarios

// The priced example, with bales 1, 2 and 3 of clear bottles, colored bottles and cans.
pub fn stocked_example() -> Cooperative {
  coop = priced_example()
  for (pile, weight) in [(1, "100,3"), (2, "80"), (7, "20.0")] {
    _ = add_bale(coop.boss, pile, weight)
  }

  coop
}

pub fn describe(made: Offer) -> Text {
  "{made.buyer.name}: {made.grade.name} {made.quote.map(it => "{it.worth}") else "no price"}"
}

fn offers_for(member: TestClient, number: Int) -> List<Text> {
  member.send(Server.stock.one(number)).offers.map(describe)
}

fn reason_of(member: TestClient, number: Int, buyer: Str) -> Reason? {
  copy member.send(Server.stock.one(number)).refusals
    .first_where(it => it.buyer.name == buyer)?.reason
}

test "a bale's offers go by worth, then by name, and those with no price come last" {
  play(() => {
    (_, ana) = (stocked_example(), sorter("ana"))
    expect offers_for(ana, 1) == ["Plásticos Aurora: Clear PET 315.95", "Recicla Vale: PET 210.63"]
    expect offers_for(ana, 2)
      == ["Plásticos Aurora: Colored PET 168.00", "Recicla Vale: PET 168.00"]
    expect offers_for(ana, 3) == ["Recicla Vale: Aluminum 140.00", "Sucatas do Zeca: Cans no price"]
    expect reason_of(ana, 1, each("Aparas Paulista", "Sucatas do Zeca"))
      == some(:not_bought(["Blue water bottles", "Clear bottles"]))

    expect offers_for(ana, add_bale(ana, 5, "10")).is_empty()
    expect ana.send(Server.stock.list()).entries.map(it => it.best?.quote?.worth else 0)
      == [315.95, 168, 140, 0]
  })
}

test "two prices that come to the same worth are a tie, and a worth of nothing beats no price" {
  play(() => {
    coop = priced_example()
    (vale, aurora) = (coop.buyer("Recicla Vale"), coop.buyer("Plásticos Aurora"))
    _ = add_bale(coop.boss, 2, "0.1")
    set_price(coop.boss, vale, "PET", "2.14")
    expect offers_for(coop.boss, 1)
      == ["Plásticos Aurora: Colored PET 0.21", "Recicla Vale: PET 0.21"]
    set_price(coop.boss, vale, "PET", "0.01")
    set_price(coop.boss, aurora, "Colored PET", "")
    expect offers_for(coop.boss, 1)
      == ["Recicla Vale: PET 0.00", "Plásticos Aurora: Colored PET no price"]
  })
}

test "offers follow what a bale holds, and not this month's buyers or piles" {
  play(() => {
    (coop, ana) = (priced_example(), sorter("ana"))
    _ = add_bale(ana, 6, "200")
    expect offers_for(ana, 1) == ["Recicla Vale: Mixed paper 90.00"]
    expect reason_of(ana, 1, "Aparas Paulista") == some(:split(["Corrugated", "Mixed", "White"]))
    coop.choose(["Plásticos Aurora", "Aparas Paulista"])
    expect offers_for(ana, 1) == ["Recicla Vale: Mixed paper 90.00"]
    expect offers_for(ana, add_bale(ana, 6, "100")) == ["Recicla Vale: Mixed paper 45.00"]

    unticked = [coop.item("Cardboard"), coop.item("Office paper")]
    expect offers_for(ana, ana.send(Server.bales.record(seen_heap(ana, 6), unticked, "100")))
      == ["Aparas Paulista: Mixed 50.00", "Recicla Vale: Mixed paper 45.00"]
  })
}

test "a buyer who doesn't take a bale gets the first reason that applies" {
  play(() => {
    (coop, aparas) = (priced_example(), "Aparas Paulista")
    _ = add_bale(coop.boss, 6, "200")
    coop.grade(aparas, "Cardboard", "-")
    coop.grade(aparas, "Newspaper", "?")
    expect reason_of(coop.boss, 1, aparas) == some(:not_bought(["Cardboard"]))
    coop.grade(aparas, "Cardboard", "?")
    expect reason_of(coop.boss, 1, aparas) == some(:split(["Mixed", "White"]))
    coop.grade(aparas, "Office paper", "Mixed")
    expect reason_of(coop.boss, 1, aparas) == some(:not_asked(["Cardboard", "Newspaper"]))
    for item in ["Cardboard", "Newspaper"] { coop.grade(aparas, item, "Mixed") }
    expect reason_of(coop.boss, 1, aparas) is none
    expect offers_for(coop.boss, 1)[0] == "Aparas Paulista: Mixed 100.00"
  })
}
