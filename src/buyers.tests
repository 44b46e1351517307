import tasks
import test_tabs { css }
import server/scenarios { TestClient, wait }
import ./cooperative { cooperative }
import ./example { english_example }
import ./items { add_item }
import ./main { play }
import ./overviews
import ./prices
import ./people { seller, sorter }

with scenarios

pub fn add_buyer(member: TestClient, name: Name) -> Text {
  member.send(Server.buyers.add(Details { name, phone: "11 5555-0100" }))
}

// What the buyer's screen would show the member now.
pub fn seen_buyer(member: TestClient, id: Str) -> Seen<Dossier> {
  sheet = member.send(Server.gradings.sheet(id))
  graded = sheet.lines.filter(line => line.verdict is not :missing)
  verdicts = Map.of(graded, line => (line.item.id, line.verdict))
  prices = member.send(Server.prices.list(id))
  Seen.of(Dossier { buyer: sheet.buyer, grades: sheet.grades, verdicts, prices })
}

test "a sorter can't add, edit or remove a buyer, and is told why" {
  play(() => {
    (ana, id) = (sorter("ana"), add_buyer(seller("bia"), "Ecoplast"))
    page = ana.send(Server.buyers.one(id))
    why = "Only those who deal with buyers can change buyers and grades."
    renaming =
      Edit.of(Details { name: "Ecoplast", phone: "11 5555-0100" }, Details { name: "Mine" })
    expect page.details is none
    expect add_buyer(ana, "Other") fails e and e.message == why
    expect ana.send(Server.buyers.change(id, renaming)) fails e and e.message == why
    expect ana.send(Server.buyers.remove(seen_buyer(ana, id))) fails e and e.message == why
  })
}

test "a buyer isn't removed if their grades have changed since they were seen" {
  play(() => {
    (coop, bia) = (cooperative([]), seller("bia"))
    eco = coop.buyer("Eco")
    seen = seen_buyer(bia, eco)
    match each("added", "changed", "taken back", "an empty grade") {
      "added" => coop.grade("Eco", "Oil bottles", "Tubs")
      "changed" => coop.grade("Eco", "Red tubs", "-")
      "taken back" => coop.grade("Eco", "Foam", "?")
      else => _ = coop.boss.send(Server.grades.add(eco, "Film"))
    }

    expect bia.send(Server.buyers.remove(seen)) fails e and e.code == "changed_elsewhere"
    expect bia.send(Server.buyers.remove(seen_buyer(bia, eco))) succeeds
  })
}

test "a new item, or another buyer's grade, doesn't stop a buyer from being removed" {
  play(() => {
    coop = cooperative([])
    seen = seen_buyer(coop.boss, coop.buyer("Eco"))
    _ = add_item(coop.boss, "Egg boxes")
    coop.grade("Vale", "Red tubs", "-")
    expect coop.boss.send(Server.buyers.remove(seen)) succeeds
  })
}

test "if a buyer's grade is recorded as they're removed, just one of the two happens" {
  play(() => {
    (bia, caio) = (seller("bia"), seller("caio"))
    (eco, _) = (add_buyer(bia, "Eco"), add_item(bia, "Cans"))
    removal = Server.buyers.remove(seen_buyer(bia, eco))
    line = gradings.line_for(caio, eco, "Cans")
    grading = Server.gradings.record(eco, Seen.of([line]), :not_bought)
    simulate(only: [], () => {
      (removed, graded) = tasks.all(() => bia.post_call(removal), () => caio.post_call(grading))
      expect (removed.status() == 200) != (graded.status() == 200)
      expect removed.status() < 500 and graded.status() < 500
      expect scenarios.stored_rows("gradings").is_empty() == (removed.status() == 200)
    })
  })
}

// The edit that the buyer's form would send, if it were opened now.
pub fn edit_of(member: TestClient, id: Str, name: Name, phone: Phone? = none) -> Edit<Details> {
  saved = copy (member.send(Server.buyers.one(id)).details else panic("they deal with buyers"))
  Edit.of(saved, Details { ..saved, name, phone: phone else saved.phone })
}

const ask_the_coordinator =
  "That's one of this month's buyers, so ask the coordinator to rename them."

test "only a coordinator renames one of this month's buyers" {
  play(() => {
    (coop, bia) = (english_example(), seller("bia"))
    (vale, aparas) = (coop.buyer("Recicla Vale"), coop.buyer("Aparas Paulista"))
    piles = bia.send(Server.overviews.of_items()).rows.map(row => row.pile)
    renaming = edit_of(bia, vale, each("Ferro Novo", "RECICLA VALE"), phone: "123")
    expect bia.send(Server.buyers.change(vale, renaming)) fails e
      and e.message == ask_the_coordinator
    expect bia.send(Server.buyers.one(vale)).details == Details { name: "Recicla Vale" }

    _ = bia.send(Server.buyers.change(vale, edit_of(bia, vale, "Recicla Vale", phone: "123")))
    expect bia.send(Server.buyers.one(vale)).details?.phone == "123"
    _ = bia.send(Server.buyers.change(aparas, edit_of(bia, aparas, "Aparas SP")))
    expect bia.send(Server.buyers.one(aparas)).buyer.name == "Aparas SP"

    _ = coop.boss.send(Server.buyers.change(vale, edit_of(coop.boss, vale, "Ferro Novo")))
    expect coop.chosen() == ["Ferro Novo", "Plásticos Aurora"]
    expect bia.send(Server.overviews.of_items()).rows.map(row => row.pile) == piles
  })
}

test "if a buyer is chosen as a seller renames them, the name doesn't change once they're chosen" {
  play(() => {
    (coop, bia) = (cooperative([]), seller("bia"))
    eco = coop.buyer("Eco")
    renaming = Server.buyers.change(eco, edit_of(bia, eco, "Ferro Novo"))
    simulate(only: [], () => {
      (renamed, first_shown) = tasks.all(
        () => bia.post_call(renaming),
        () => {
          coop.choose(["Eco"])
          coop.chosen()
        },
      )

      expect renamed.status() == if first_shown == ["Eco"] { 403 } else { 200 }
      expect coop.chosen() == first_shown
    })
  })
}

// ## Through the page

test "a seller whose form was opened before the buyer was chosen is told whom to ask"
    with test_tabs {
  play(() => {
    coop = cooperative([])
    tab = seller("bia").open_tab("/buyers/{coop.buyer("Eco")}")
    tab.click("Edit")
    tab.type("Name", "Ferro Novo")
    tab.type("Notes", "Pays on Fridays")
    coop.choose(["Eco"])
    tab.click("Save")
    expect tab.has_text(css("dialog"), ask_the_coordinator) and coop.chosen() == ["Eco"]
    tab.type("Name", "Eco")
    tab.click("Save")
    expect tab.texts(css(".contact p")) == ["Pays on Fridays"]
  })
}

test "a seller is stopped once if a buyer grades something before being removed" with test_tabs {
  play(() => {
    coop = cooperative([])
    tab = seller("bia").open_tab("/buyers/{coop.buyer("Eco")}")

    // Their own grade is no news to them.
    tab.click("Foam at Eco: Doesn't buy it")
    tab.click(css("[role=menuitemradio]", text: "Tubs"))
    when = each("never", "before the question", "during it")
    if when != "before the question" { tab.click("Remove") }
    if when != "never" {
      coop.grade("Eco", "Oil bottles", "Green PET")
      wait(5s)
      if when == "before the question" { tab.click("Remove") }
      tab.click("Remove buyer")
      expect tab.has_text(css("body"), "changed since")
      expect tab.is_visible("Oil bottles at Eco: Green PET")
      tab.click("Remove")
    }

    tab.click("Remove buyer")
    expect tab.texts(css("main li h2")) == ["Vale", "Zeca"]
  })
}

test "a seller adds a buyer, edits them and removes them" with test_tabs {
  play(() => {
    bia = seller("bia")
    _ = add_buyer(bia, "São Jorge")
    tab = bia.open_tab("/buyers")
    tab.click("Add a buyer")
    tab.type("Name", "sao jorge")
    tab.click("Save")
    expect tab.is_visible("There's already a buyer with that name.")
    tab.type("Name", "Ecoplast")
    tab.click("Save")
    expect tab.texts(css("h1")) == ["Ecoplast"]

    tab.click("Edit")
    tab.type("Phone", "11 5555-0199")
    tab.click("Save")
    expect tab.is_visible("11 5555-0199")

    tab.click("Remove")
    tab.click("Remove buyer")
    expect tab.texts(css("main li h2")) == ["São Jorge"]
  })
}

test "a sorter is offered no way to change a buyer, and isn't sent their phone" with test_tabs {
  play(() => {
    _ = add_buyer(seller("bia"), "Ecoplast")
    tab = sorter("ana").open_tab("/buyers")
    expect not tab.is_visible("Add a buyer")
    tab.click("Ecoplast")
    expect not tab.is_visible("Edit") and not tab.is_visible("Remove")
    expect tab.received_text().contains("Ecoplast")
      and not tab.received_text().contains("5555-0100")
  })
}
