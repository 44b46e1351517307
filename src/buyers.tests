import test_tabs { css }
import server/scenarios { TestClient }
import ./main { play }
import ./people { seller, sorter }

with scenarios

pub fn add_buyer(member: TestClient, name: Name) -> Text {
  member.send(Server.buyers.add(Details { name, phone: "11 5555-0100" }))
}

test "a sorter can't add, edit or remove a buyer, and is told why" {
  play(() => {
    (ana, id) = (sorter("ana"), add_buyer(seller("bia"), "Ecoplast"))
    page = ana.send(Server.buyers.one(id))
    why = "Only those who deal with buyers can change buyers and grades."
    renaming =
      Edit.of(Details { name: "Ecoplast", phone: "11 5555-0100" }, Details { name: "Mine" })
    expect page.details is none
    expect add_buyer(ana, "Other") fails e and e.message == why
    expect ana.send(Server.buyers.change(id, renaming)) fails e and e.message == why
    expect ana.send(Server.buyers.remove(Seen.of(page.buyer))) fails e and e.message == why
  })
}

// ## Through the page

test "a seller adds a buyer, edits them and removes them" with test_tabs {
  play(() => {
    bia = seller("bia")
    _ = add_buyer(bia, "São Jorge")
    tab = bia.open_tab("/buyers")
    tab.click("Add a buyer")
    tab.type("Name", "sao jorge")
    tab.click("Save")
    expect tab.is_visible("There's already a buyer with that name.")
    tab.type("Name", "Ecoplast")
    tab.click("Save")
    expect tab.texts(css("h1")) == ["Ecoplast"]

    tab.click("Edit")
    tab.type("Phone", "11 5555-0199")
    tab.click("Save")
    expect tab.is_visible("11 5555-0199")

    tab.click("Remove")
    tab.click("Remove buyer")
    expect tab.texts(css("main li h2")) == ["São Jorge"]
  })
}

test "a sorter is offered no way to change a buyer, and isn't sent their phone" with test_tabs {
  play(() => {
    _ = add_buyer(seller("bia"), "Ecoplast")
    tab = sorter("ana").open_tab("/buyers")
    expect not tab.is_visible("Add a buyer")
    tab.click("Ecoplast")
    expect not tab.is_visible("Edit") and not tab.is_visible("Remove")
    expect tab.received_text().contains("Ecoplast")
      and not tab.received_text().contains("5555-0100")
  })
}
