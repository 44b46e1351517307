import tasks
import test_tabs { css }
import server/scenarios { TestClient, anonymous, kill, start, wait }
import ../share/descriptions { Name }
import ./overviews
import ./people { seller, sorter }
import ./buyers
import ./grades
import ./cooperative { cooperative }
import ./example { english_example }
import ./gradings
import ./main { play }
import ./lookup
import ./account

with scenarios

pub fn add_item(member: TestClient, name: Name) -> Text {
  member.send(Server.items.add(Description { name }))
}

test "an item is added once, even if it's sent again after the server is killed" {
  play(() => {
    ana = sorter("ana")
    same_call = ana.with_header("idempotency-key", "k1")
    id = add_item(same_call, "Cans")
    kill()
    start([])
    expect add_item(same_call, "Cans") == id
    expect ana.send(Server.overviews.of_items()).rows.size == 1
    expect anonymous().send(Server.overviews.of_items()) fails e and e.kind is :signed_out
  })
}

fn rename(member: TestClient, id: Str, name: Name) {
  saved = member.send(Server.lookup.item(id)).item.description
  _ = member.send(Server.items.change(id, Edit.of(saved, Description { ..saved, name })))
}

// What the item's screen would show the member now.
pub fn seen_item(member: TestClient, id: Str) -> Seen<Dossier> {
  found = member.send(Server.lookup.item(id))
  answered = found.opinions.filter(it => it.verdict is not :missing)
  Seen.of(Dossier { item: found.item, verdicts: Map.of(answered, it => (it.buyer.id, it.verdict)) })
}

fn send_removal(member: TestClient, id: Str) {
  member.send(Server.items.remove(seen_item(member, id)))
}

test "a sorter can change their own item, but only until a buyer has graded it" {
  play(() => {
    (coop, ana, edu) = (cooperative([]), sorter("ana"), sorter("edu"))
    id = add_item(ana, "Egg boxs")
    rename(ana, id, "Egg boxes")
    expect rename(ana, id, "foam") fails e and e.field == "name"
    expect rename(edu, id, "Mine") fails e and e.message.starts_with("Someone else added")
    expect send_removal(edu, id) fails e and e.kind is :forbidden
    expect not edu.send(Server.lookup.item(id)).may_change

    coop.grade("Eco", "Egg boxes", "-")
    expect rename(ana, id, "Copper") fails e and e.message.starts_with("A buyer has graded")
    expect send_removal(ana, id) fails e and e.kind is :forbidden
    expect not ana.send(Server.lookup.item(id)).may_change
  })
}

test "an item that a sorter has just renamed isn't graded or removed by its old name" {
  play(() => {
    (coop, ana) = (cooperative([]), sorter("ana"))
    id = add_item(ana, "Egg boxes")
    seen = gradings.line_for(coop.boss, coop.buyer("Eco"), "Egg boxes")
    removal = Server.items.remove(seen_item(coop.boss, id))
    rename(ana, id, "Copper")
    expect coop.boss.send(removal) fails e and e.code == "changed_elsewhere"
    expect coop.boss.send(
      Server.gradings.record(coop.buyer("Eco"), Seen.of([seen]), :not_bought)
    ) fails e and e.code == "changed_elsewhere"
  })
}

test "an item isn't removed if its grades have changed since they were seen" {
  play(() => {
    (coop, bia) = (cooperative([]), seller("bia"))
    id = coop.item("Blue tubs")
    seen = seen_item(bia, id)
    (buyer, grade) = each(("Zeca", "Plastic"), ("Eco", "Clear PET"), ("Eco", "-"), ("Vale", "?"))
    coop.grade(buyer, "Blue tubs", grade)
    expect bia.send(Server.items.remove(seen)) fails e and e.code == "changed_elsewhere"
    expect send_removal(bia, id) succeeds
  })
}

test "a new buyer, or another item's grade, doesn't stop an item from being removed" {
  play(() => {
    coop = cooperative([])
    seen = seen_item(coop.boss, coop.item("Blue tubs"))
    _ = buyers.add_buyer(coop.boss, "Aurora")
    coop.grade("Eco", "Red tubs", "-")
    expect coop.boss.send(Server.items.remove(seen)) succeeds
  })
}

test "if an item is graded as it's removed, just one of the two happens" {
  play(() => {
    (bia, caio) = (seller("bia"), seller("caio"))
    (eco, id) = (buyers.add_buyer(bia, "Eco"), add_item(bia, "Cans"))
    removal = Server.items.remove(seen_item(bia, id))
    line = gradings.line_for(caio, eco, "Cans")
    grading = Server.gradings.record(eco, Seen.of([line]), :not_bought)
    simulate(only: [], () => {
      (removed, graded) = tasks.all(() => bia.post_call(removal), () => caio.post_call(grading))
      expect (removed.status() == 200) != (graded.status() == 200)
      expect removed.status() < 500 and graded.status() < 500
      expect scenarios.stored_rows("gradings").is_empty() == (removed.status() == 200)
    })
  })
}

test "any name that fits can be saved, however many bytes it takes" {
  play(() => {
    (coop, long) =
      (cooperative([]), each("𠮷", "ǰ", "ﷺ") + each("🧴", "𠮷", "ǰ", "ﷺ", "\u{301}").repeat(59))
    expect add_item(coop.boss, long) succeeds
    expect coop.boss.send(Server.grades.add(buyers.add_buyer(coop.boss, long), long)) succeeds
  })
}

// ## A sorter's limit

pub fn add_many(member: TestClient, count: Int) {
  for i in 1..=count { _ = add_item(member, "Thing {i}") }
}

const too_many = "You already have at least 200 items that no buyer has answered for, so ask a seller to record some answers first."

test "a sorter can't add an item while 200 of their own have no answer" {
  set_time_limit(2m)
  play(() => {
    (coop, ana) = (english_example(), sorter("ana"))
    add_many(ana, 200)
    expect add_item(ana, "One more") fails e and e.message == too_many
    expect add_item(sorter("edu"), "Egg boxes") succeeds

    gradings.send_pick(seller("bia"), coop.buyer("Sucatas do Zeca"), "Thing 7", :not_bought)
    expect add_item(ana, "One more") succeeds
    expect add_item(ana, "Two more") fails e and e.message == too_many
  })
}

test "sellers and coordinators have no limit, and one who's made a sorter keeps every item" {
  set_time_limit(2m)
  play(() => {
    (boss, bia) = (people.coordinator(), people.invited("bia", each(:seller, :coordinator)))
    add_many(bia, 200)
    (first, second) = (add_item(bia, "Cans"), add_item(bia, "Jars"))
    boss.send(Server.people.set_role(people.id_of(boss, "bia"), :sorter))
    sorting = account.signed_in("bia")
    expect add_item(sorting, "One more") fails e and e.message == too_many
    rename(sorting, first, "Tins")
    send_removal(sorting, second)
    expect boss.send(Server.overviews.of_items()).rows.size == 201
  })
}

test "of three items that a sorter with room for one adds at once, just one is saved" {
  set_time_limit(5m)
  play(() => {
    ana = sorter("ana")
    add_many(ana, 199)
    simulate(only: [], () => {
      replies =
        tasks.map_index(3, i => ana.post_call(Server.items.add(Description { name: "Last {i}" })))
      expect replies.map(reply => reply.status()).sorted() == [200, 403, 403]
    })
  })
}

// ## Through the page

test "a sorter at the limit is told why, and can go on after removing an item" with test_tabs {
  set_time_limit(2m)
  play(() => {
    ana = sorter("ana")
    add_many(ana, 199)
    last = add_item(ana, "Cans")
    tab = ana.open_tab("/new-item")
    tab.type("Name", "Jars")
    tab.click("Add item")
    expect tab.is_visible(too_many)
    send_removal(ana, last)
    tab.click("Add item")
    expect tab.texts(css("h1")) == ["Jars"]
  })
}

test "a seller edits a graded item, which keeps its pile, and then removes it" with test_tabs {
  play(() => {
    coop = cooperative(["Vale"])
    address = "/items/{coop.item("White tubs")}"
    expect not sorter("ana").open_tab(address).is_visible("Edit")
    tab = seller("bia").open_tab(address)
    tab.click("Edit")
    tab.type("How to recognize it (optional)", "From margarine")
    tab.click("Save")
    expect tab.is_visible("From margarine") and tab.is_visible("Goes in pile 3")
    tab.click("Remove")
    tab.click("Remove item")
    expect tab.address() == "/items" and tab.count(css("tbody tr")) == 6
    expect scenarios.stored_rows("places").size == 6
  })
}

test "a seller is stopped once if an item is graded before they remove it" with test_tabs {
  play(() => {
    coop = cooperative([])
    tab = seller("bia").open_tab("/items/{coop.item("Blue tubs")}")

    // Their own grade is no news to them.
    tab.click("Blue tubs at Vale: Colored")
    tab.click("White")
    when = each("never", "before the question", "during it")
    if when != "before the question" { tab.click("Remove") }
    if when != "never" {
      coop.grade("Zeca", "Blue tubs", "Plastic")
      wait(5s)
      if when == "before the question" { tab.click("Remove") }
      tab.click("Remove item")
      expect tab.has_text(css("body"), "changed since")
      expect tab.is_visible("Blue tubs at Zeca: Plastic")
      tab.click("Remove")
    }

    tab.click("Remove item")
    expect tab.address() == "/items" and tab.count(css("tbody tr")) == 6
  })
}

test "a member adds an item, but not one that's blank or already listed" with test_tabs {
  play(() => {
    ana = sorter("ana")
    _ = add_item(ana, "Papelão")
    tab = ana.open_tab("/items")
    tab.click("Add an item")
    tab.type("Name", " ")
    tab.click("Add item")
    expect tab.is_visible("Enter a name of up to 60 characters.")
    tab.type("Name", "papelao ")
    tab.click("Add item")
    expect tab.is_visible("There's already an item with that name.")

    tab.type("Name", "Green jars")
    for choice in ["Glass", "Jar", "Green"] { tab.click(choice) }
    tab.click("Add item")
    expect tab.texts(css("h1")) == ["Green jars"]
    tab.click("Items")
    expect tab.texts(css("tbody tr")) == ["Green jars None Glass", "Papelão None Plastic"]
    expect ana.send(Server.overviews.of_items()).rows[0].item.description
      == Description { name: "Green jars", material: :glass, shape: :jar, tint: :green }
  })
}
