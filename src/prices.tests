import tasks
import test_tabs { css }
import server/scenarios { TestClient, kill, start, wait }
import ./buyers { seen_buyer }
import ./cooperative { Cooperative }
import ./example { english_example }
import ./gradings { line_for }
import ./main { play }
import ./people { seller, sorter }
import ./piles

with scenarios

// What the buyer's screen would show the member now.
pub fn seen_grade(member: TestClient, buyer_id: Str, name: Str) -> Seen<PricedGrade> {
  everything = member.send(Server.gradings.sheet(buyer_id)).grades
  id = everything.first_where(it => it.name == name)?.id else panic("no such grade")
  Seen.of(PricedGrade { id, name, price: member.send(Server.prices.list(buyer_id)).get(id) })
}

pub fn set_price(member: TestClient, buyer_id: Str, grade: Str, price: TypedPrice) {
  member.send(Server.prices.set(buyer_id, seen_grade(member, buyer_id, grade), price))
}

// The example, with the prices that the scenes about bales and sales start from.
pub fn priced_example() -> Cooperative {
  coop = english_example()
  for (buyer, grade, price) in [
    ("Recicla Vale", "PET", "2.10"),
    ("Recicla Vale", "Mixed paper", "0,45"),
    ("Recicla Vale", "Aluminum", "7"),
    ("Plásticos Aurora", "Clear PET", "3.15"),
    ("Plásticos Aurora", "Colored PET", "2,1"),
    ("Aparas Paulista", "Mixed", "0.50"),
  ] {
    set_price(coop.boss, coop.buyer(buyer), grade, price)
  }

  coop
}

test "a seller sets a price and takes it away, and a sorter can only look" {
  play(() => {
    (vale, bia, ana) = (english_example().buyer("Recicla Vale"), seller("bia"), sorter("ana"))
    expect ana.send(Server.prices.list(vale)).is_empty()
    set_price(bia, vale, "PET", "2,10")
    expect set_price(ana, vale, "PET", "9") fails e and e.kind is :forbidden
    kill()
    start([])
    expect seen_grade(ana, vale, "PET").value.price == 2.1
    set_price(bia, vale, "PET", "")
    expect ana.send(Server.prices.list(vale)).is_empty()
  })
}

test "a price moves no pile, and puts no grading out of date" {
  play(() => {
    coop = english_example()
    (vale, guide) = (coop.buyer("Recicla Vale"), coop.boss.send(Server.piles.guide()))
    line = line_for(coop.boss, vale, "Food tins")
    for grade in ["Aluminum", "Steel"] { set_price(coop.boss, vale, grade, "7") }
    expect coop.boss.send(Server.piles.guide()) == guide
    coop.boss.send(Server.gradings.record(vale, Seen.of([line]), :not_bought))
  })
}

test "an unseen price isn't overwritten, even by removing its grade or its buyer" {
  play(() => {
    (zeca, bia) = (english_example().buyer("Sucatas do Zeca"), seller("bia"))
    _ = bia.send(Server.grades.add(zeca, "Copper"))
    set_price(bia, zeca, "Copper", each("", "30"))
    (grade, buyer) = (seen_grade(bia, zeca, "Copper"), seen_buyer(bia, zeca))
    set_price(seller("edu"), zeca, "Copper", "31")
    expect bia.send(Server.prices.set(zeca, grade, "29")) fails e and e.code == "changed_elsewhere"
    expect bia.send(Server.grades.remove(zeca, grade)) fails e and e.code == "changed_elsewhere"
    expect bia.send(Server.buyers.remove(buyer)) fails e and e.code == "changed_elsewhere"
    expect bia.send(Server.prices.list(zeca)).values() == [31]

    if each(true, false) {
      bia.send(Server.grades.remove(zeca, seen_grade(bia, zeca, "Copper")))
    } else {
      bia.send(Server.buyers.remove(seen_buyer(bia, zeca)))
    }

    expect bia.send(Server.prices.list(zeca)).is_empty()
  })
}

test "if two sellers price a grade at once, just one of them does" {
  play(() => {
    (vale, bia, edu) = (english_example().buyer("Recicla Vale"), seller("bia"), seller("edu"))
    seen = seen_grade(bia, vale, "PET")
    simulate(only: [], () => {
      (first, second) = tasks.all(
        () => bia.post_call(Server.prices.set(vale, seen, "1")),
        () => edu.post_call(Server.prices.set(vale, seen, "2")),
      )
      expect (first.status() == 200) != (second.status() == 200)
      expect (seen_grade(bia, vale, "PET").value.price == 1) == (first.status() == 200)
    })
  })
}

// ## Through the page

test "a seller types a price, and every member sees it" with test_tabs {
  play(() => {
    aurora = english_example().buyer("Plásticos Aurora")
    tab = seller("bia").open_tab("/buyers/{aurora}")
    tab.click("Set the price of Clear PET")
    for refused in ["0", "1000", "2.105"] {
      tab.type("Price per kg, in R$", refused)
      tab.click("Save")
      expect tab.has_text(css(".field-error"), "Enter 0.01 to 999.99")
    }

    tab.type("Price per kg, in R$", "3,15")
    tab.click("Save")
    other = sorter("ana").open_tab("/buyers/{aurora}")
    expect other.texts(css(".price")) == ["R$3.15/kg", "No price", "No price", "No price"]
    expect not other.is_visible("Set the price of Clear PET")

    tab.click("Set the price of Clear PET")
    expect tab.value("Price per kg, in R$") == "3.15"
    tab.type("Price per kg, in R$", "")
    tab.click("Save")
    expect tab.texts(css(".price"))[0] == "No price"
  })
}

test "on a phone, one tap shows all of a buyer's grades and prices" with test_tabs {
  play(() => {
    vale = priced_example().buyer("Recicla Vale")
    (language, label) = each(("en", "Prices"), ("pt-BR", "Preços"))
    tab = seller("bia").open_tab("/buyers/{vale}?lang={language}")
    tab.resize(360, 640)
    (top, bottom) =
      (tab.bounding_box(css(".shell > header")), tab.bounding_box(css(".shell > header nav")))
    button = tab.bounding_box(label)
    expect top.y + top.height <= button.y and button.y + button.height <= bottom.y

    tab.click(label)
    wait(2s)
    rows = tab.bounding_boxes(css(".grades :is(h2, li)"))
    expect rows.size == 7 and tab.count(css(".grades .price")) == 6
    expect rows.all(row => top.y + top.height <= row.y and row.y + row.height <= bottom.y)
  })
}

test "a seller is stopped once, and shown the price that another has set meanwhile" with test_tabs {
  play(() => {
    coop = priced_example()
    vale = coop.buyer("Recicla Vale")
    tab = seller("bia").open_tab("/buyers/{vale}")
    tab.click("Set the price of PET")
    tab.type("Price per kg, in R$", "2.20")
    set_price(coop.boss, vale, "PET", "2.50")
    wait(each(0s, 5s))
    tab.click("Save")
    expect tab.has_text(css(".form-error"), "changed") and tab.is_visible("Now: R$2.50/kg")
    expect seen_grade(coop.boss, vale, "PET").value.price == 2.5
    wait(2s)
    tab.click("Save")
    expect seen_grade(coop.boss, vale, "PET").value.price == 2.2
  })
}
