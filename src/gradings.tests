import tasks
import test_tabs { BrowserTab, css, role }
import server/scenarios { TestClient, wait }
import ./buyers { add_buyer, seen_buyer }
import ./example { english_example }
import ./items { add_item }
import ./main { play }
import ./people { seller, sorter }
import ./piles
import ./prices { seen_grade }

with scenarios

pub fn line_for(member: TestClient, buyer_id: Str, item: Str) -> Line {
  lines = member.send(Server.gradings.sheet(buyer_id)).lines
  copy (lines.first_where(it => it.item.description.name == item) else panic("no such item"))
}

pub fn send_pick(member: TestClient, buyer_id: Str, item: Str, pick: Pick) {
  member.send(Server.gradings.record(buyer_id, Seen.of([line_for(member, buyer_id, item)]), pick))
}

// Puts an item in the grade that has this name, and adds that if it's new.
pub fn put_in_grade(member: TestClient, buyer_id: Str, item: Str, name: Name) {
  known = member.send(Server.gradings.sheet(buyer_id)).grades.first_where(it => it.name == name)?.id
  send_pick(member, buyer_id, item, if known is some(id) { :grade(id) } else { :new_grade(name) })
}

pub fn grade_of(member: TestClient, buyer_id: Str, item: Str) -> Text {
  match line_for(member, buyer_id, item).verdict {
    :grade(grade) => grade.name
    :not_bought => "not bought"
    :missing => "missing"
  }
}

// Returns a seller, and the id of a buyer who has graded the cans but not the tubs.
fn set_up() -> (TestClient, Text) {
  bia = seller("bia")
  eco = add_buyer(bia, "Ecoplast")
  for name in ["Cans", "Tubs"] { _ = add_item(bia, name) }
  put_in_grade(bia, eco, "Cans", "Metal")
  (bia, eco)
}

test "a seller records a grade, corrects it and takes it back" {
  play(() => {
    (bia, eco) = set_up()
    expect grade_of(bia, eco, "Cans") == "Metal" and grade_of(bia, eco, "Tubs") == "missing"
    send_pick(bia, eco, "Cans", :not_bought)
    expect grade_of(bia, eco, "Cans") == "not bought"
    send_pick(bia, eco, "Cans", :missing)
    expect grade_of(bia, eco, "Cans") == "missing"
  })
}

test "a sorter can't record, take back, add, rename or remove a grade" {
  play(() => {
    ((_, eco), ana) = (set_up(), sorter("ana"))
    metal = copy ana.send(Server.gradings.sheet(eco)).grades[0]
    for pick in [Pick.grade(metal.id), :new_grade("Mine"), :not_bought, :missing] {
      expect send_pick(ana, eco, "Cans", pick) fails e and e.kind is :forbidden
    }

    renaming = Server.grades.rename(eco, metal.id, calls.Edit.of("Metal", "Mine"))
    expect ana.send(renaming) fails e and e.kind is :forbidden
    expect ana.send(Server.grades.add(eco, "Mine")) fails e and e.kind is :forbidden
    expect ana.send(Server.grades.remove(eco, seen_grade(ana, eco, "Metal"))) fails e
      and e.kind is :forbidden
    expect grade_of(ana, eco, "Cans") == "Metal"
  })
}

test "an item can't be put in another buyer's grade, or in a second spelling of one" {
  play(() => {
    (bia, eco) = set_up()
    (other, metal) = (add_buyer(bia, "Other"), copy bia.send(Server.gradings.sheet(eco)).grades[0])
    expect send_pick(bia, other, "Tubs", :grade(metal.id)) fails e and e.kind is :not_found
    expect send_pick(bia, eco, "Tubs", :new_grade(" metal")) fails e
      and e.message == "This buyer already has a grade with that name."
    put_in_grade(bia, other, "Tubs", "Metal")
  })
}

test "a grade's name that's pasted with a zero-width space is still the same name" {
  play(() => {
    (bia, eco) = set_up()
    expect send_pick(bia, eco, "Tubs", :new_grade("Metal\u{200b}")) fails e
      and e.message == "This buyer already has a grade with that name."
  })
}

test "a grade can only be removed once it's empty, but goes with its buyer" {
  play(() => {
    (bia, eco) = set_up()
    removal = Server.grades.remove(eco, seen_grade(bia, eco, "Metal"))
    expect bia.send(removal) fails e and e.message.starts_with("That grade has items in it.")
    put_in_grade(bia, eco, "Cans", "Aluminum")
    bia.send(removal)
    expect bia.send(Server.gradings.sheet(eco)).grades.map(it => it.name) == ["Aluminum"]

    bia.send(Server.buyers.remove(seen_buyer(bia, eco)))
    expect scenarios.stored_rows("grades").is_empty()
      and scenarios.stored_rows("gradings").is_empty()
  })
}

test "if one of several items has been regraded meanwhile, none of them is changed" {
  play(() => {
    (bia, eco) = set_up()
    seen = Seen.of(bia.send(Server.gradings.sheet(eco)).lines)
    put_in_grade(seller("caio"), eco, "Tubs", "PP")
    expect bia.send(Server.gradings.record(eco, seen, :not_bought)) fails e
      and e.code == "changed_elsewhere"
    expect grade_of(bia, eco, "Cans") == "Metal" and grade_of(bia, eco, "Tubs") == "PP"
  })
}

test "of three sellers who grade an item at once, one succeeds and the others are told" {
  play(() => {
    (bia, eco) = set_up()
    seen: Seen<List<Line>> = Seen.of([line_for(bia, eco, "Tubs")])
    sellers = [bia, seller("caio"), seller("dora")]
    simulate(only: [], () => {
      replies = tasks.map_index(
        3,
        i => sellers[i].post_call(Server.gradings.record(eco, seen, :new_grade("G{i}"))),
      )
      winner = replies.find_where(reply => reply.status() == 200) else panic("nobody succeeded")
      expect replies.count(reply => reply.contains("changed_elsewhere")) == 2
      expect grade_of(sellers[0], eco, "Tubs") == "G{winner}"
    })
  })
}

test "a grade is recorded once, even if the server crashes or its disk fails" {
  play(() => {
    (bia, eco) = set_up()
    call = Server.gradings.record(eco, Seen.of([line_for(bia, eco, "Tubs")]), :new_grade("PP"))
    same_call = bia.with_header("idempotency-key", "k1")
    _ = simulate(() => same_call.post_call(call))
    same_call.send(call)
    expect bia.send(Server.gradings.sheet(eco)).grades.map(it => it.name) == ["Metal", "PP"]
    expect grade_of(bia, eco, "Tubs") == "PP"
  })
}

// ## Through the page

test "a seller grades an item from its menu, whatever the network does" with test_tabs {
  play(() => {
    (bia, eco) = set_up()
    tab = bia.open_tab("/buyers/{eco}")
    expect tab.texts(css("tbody tr")) == ["Cans Plastic Metal", "Tubs Plastic Not asked yet"]
    tab.click("Tubs at Ecoplast: Not asked yet")
    tab.click("New grade…")
    tab.type("What does Ecoplast call the grade?", "PP")
    tab.set_network(each(:lost_request(1), :lost_reply(1), :repeat(5s)))
    tab.click("Save")
    wait(45s)
    expect tab.texts(css("tbody tr")) == ["Cans Plastic Metal", "Tubs Plastic PP"]
    expect tab.texts(css(".grades li")) == ["Metal 1 item No price", "PP 1 item No price"]
    expect tab.count(role(:dialog)) == 0
  })
}

test "a grade that's spelled like another is refused where it was typed" with test_tabs {
  play(() => {
    (bia, eco) = set_up()
    tab = bia.open_tab("/buyers/{eco}")
    tab.click("Tubs at Ecoplast: Not asked yet")
    tab.click("New grade…")
    tab.type("What does Ecoplast call the grade?", "METAL")
    tab.click("Save")
    expect tab.has_text(role(:dialog), "This buyer already has a grade with that name.")
  })
}

test "a seller grades several ticked items at once" with test_tabs {
  play(() => {
    (bia, eco) = set_up()
    _ = add_item(bia, "Jars")
    tab = bia.open_tab("/buyers/{eco}")
    for name in ["Jars", "Tubs"] { tab.click(test_tabs.in_row(name, role(:checkbox))) }
    tab.click("Grade 2 ticked items")
    tab.click("Doesn't buy it")
    expect tab.texts(css(".verdict")) == ["Metal", "Doesn't buy it", "Doesn't buy it"]
    expect not tab.is_visible("Grade 2 ticked items")
  })
}

test "a seller adds, renames and removes a buyer's grades" with test_tabs {
  play(() => {
    (bia, eco) = set_up()
    tab = bia.open_tab("/buyers/{eco}")
    tab.type("New grade", "Film")
    tab.click("Add")
    tab.click("Rename Metal")
    tab.type("The grade's name", "Scrap")
    tab.click("Save")
    expect tab.texts(css(".grades li")) == ["Film No items No price", "Scrap 1 item No price"]
    expect tab.texts(css(".verdict")) == ["Scrap", "Not asked yet"]
    expect not tab.is_visible("Remove Scrap")
    tab.click("Remove Film")
    expect tab.texts(css(".grades li")) == ["Scrap 1 item No price"]
  })
}

test "a pick that's overtaken by another seller's doesn't overwrite it" with test_tabs {
  play(() => {
    (bia, eco) = set_up()
    (tab, caio) = (bia.open_tab("/buyers/{eco}"), seller("caio"))
    tab.click("Tubs at Ecoplast: Not asked yet")
    tab.set_network(:late_request(2s))
    tab.click("Doesn't buy it")
    put_in_grade(caio, eco, "Tubs", "PP")
    wait(5s)
    expect tab.has_text(css("body"), "changed since") and tab.is_visible("Tubs at Ecoplast: PP")
  })
}

test "a sorter reads a buyer's grades, and is offered no way to change them" with test_tabs {
  play(() => {
    (_, eco) = set_up()
    tab = sorter("ana").open_tab("/buyers/{eco}")
    expect tab.texts(css(".verdict")) == ["Metal", "Not asked yet"]
    expect tab.count(css("tbody button, tbody input, .grades button")) == 0
  })
}

// ## Asking before answers are lost

fn tick(tab: BrowserTab, names: [Text]) {
  for name in names { tab.click(test_tabs.in_row(name, role(:checkbox))) }
}

// Picks one of the menu's lines for the ticked items, or else a new grade with that name.
fn pick_for_ticked(tab: BrowserTab, pick: Str) {
  tab.click(css("button[aria-label*='ticked item']"))
  line = css("[role=menuitemradio]", text: pick)
  if tab.count(line) == 1 { return tab.click(line) }
  tab.click("New grade…")
  tab.type(css("dialog input"), pick)
  tab.click("Save")
}

const question = "[role=alertdialog]"

fn is_asking(tab: BrowserTab, buyer: Str, pick: Str, count: Int) -> Bool {
  lost = count.with_noun("recorded answer", "recorded answers")
  tab.texts(css("{question} :is(h2, p)")) == [
    "Change the ticked items to “{pick}” at {buyer}?",
    "{lost} would be lost, and this can't be undone.",
  ]
}

fn cancel(tab: BrowserTab) { tab.click(css("{question} button", text: "Cancel")) }

test "a pick for all of a buyer's items says how many answers it would lose" with test_tabs {
  play(() => {
    (coop, bia) = (english_example(), seller("bia"))
    vale = coop.buyer("Recicla Vale")
    (tab, saved) = (bia.open_tab("/buyers/{vale}"), bia.send(Server.gradings.sheet(vale)))
    tab.click("Select all rows shown")
    for (pick, count) in [("PET", 14), ("Not asked yet", 18), ("Mixed", 18)] {
      pick_for_ticked(tab, pick)
      expect is_asking(tab, "Recicla Vale", pick, count)
      cancel(tab)
      expect bia.send(Server.gradings.sheet(vale)) == saved
      expect bia.send(Server.piles.guide()).piles.size == 9
      expect tab.is_visible("Grade 20 ticked items") and tab.count(css("dialog")) == 0
    }

    pick_for_ticked(tab, "PET")
    tab.click("Change items")
    expect tab.texts(css(".verdict")) == List.filled(20, "PET")
    expect not tab.is_visible("Grade 20 ticked items")
  })
}

test "a pick for ticked items that loses nothing is saved with no question" with test_tabs {
  play(() => {
    (vale, bia) = (english_example().buyer("Recicla Vale"), seller("bia"))
    tab = bia.open_tab("/buyers/{vale}")
    names: List<Text> = ["Cake trays", "Milk cartons", "Clear bottles"]
    tick(tab, names)
    pick_for_ticked(tab, "PET")
    expect tab.count(css("dialog")) == 0 and names.all(it => grade_of(bia, vale, it) == "PET")
  })
}

test "agreeing doesn't overwrite an answer that came while the question was open" with test_tabs {
  play(() => {
    (vale, bia) = (english_example().buyer("Recicla Vale"), seller("bia"))
    tab = bia.open_tab("/buyers/{vale}")
    tick(tab, ["Drink cans", "Food tins"])
    pick = each("Glass", "Mixed")
    pick_for_ticked(tab, pick)
    expect is_asking(tab, "Recicla Vale", pick, 2)
    send_pick(seller("caio"), vale, "Food tins", :not_bought)
    wait(each(0s, 5s))
    tab.click("Change items")
    expect tab.has_text(css("body"), "changed since")
    expect grade_of(bia, vale, "Drink cans") == "Aluminum"
    expect grade_of(bia, vale, "Food tins") == "not bought"
    expect bia.send(Server.gradings.sheet(vale)).grades.size == 6
  })
}

// Returns the seller's tab, with all 30 of Ecoplast's items ticked. The last five are on the
// table's second page, and `answers` has Ecoplast's for the first item and the last.
fn thirty_ticked(bia: TestClient, eco: Str, answers: [Text]) -> BrowserTab {
  for i in 1..=30 { _ = add_item(bia, "Item {i.zero_pad(2)}") }
  for name in ["Metal", "Paper"] { _ = bia.send(Server.grades.add(eco, name)) }
  for i, item in ["Item 01", "Item 30"] {
    match answers[i] {
      "Not asked yet" => {}
      "Doesn't buy it" => send_pick(bia, eco, item, :not_bought)
      else => put_in_grade(bia, eco, item, answers[i])
    }
  }

  tab = bia.open_tab("/buyers/{eco}")
  tab.click("Select all rows shown")
  tab.click("Select all 30")
  expect tab.count(css("tbody tr")) == 25
  tab
}

// The count is held against what the server then really loses.
test "whatever is ticked and picked, just as many answers are lost as the seller agreed to"
    with test_tabs {
  set_time_limit(5m)
  play(() => {
    bia = seller("bia")
    eco = add_buyer(bia, "Ecoplast")
    kinds: List<Text> = ["Metal", "Paper", "Doesn't buy it", "Not asked yet", "Film"]
    tab = thirty_ticked(bia, eco, [kinds[each(0, 2, 3)], kinds[each(0..4)]])
    (before, pick) = (bia.send(Server.gradings.sheet(eco)), kinds[each(0, 2, 3, 4)])
    pick_for_ticked(tab, pick)
    told = [1, 2].first_where(count => is_asking(tab, "Ecoplast", pick, count))
    if told is not none {
      expect bia.send(Server.gradings.sheet(eco)) == before
      tab.click("Change items")
    }

    after = bia.send(Server.gradings.sheet(eco)).lines
    lost = before.lines.count(line => line.verdict is not :missing and not after.has(line))
    expect lost == (told else 0)
    expect tab.texts(css(".verdict")) == List.filled(25, pick)
  })
}

test "the question is asked in Portuguese too" with test_tabs {
  play(() => {
    (bia, eco) = set_up()
    tab = bia.open_tab("/buyers/{eco}?lang=pt-BR")
    tick(tab, ["Cans"])
    tab.click("Classificar 1 item marcado")
    tab.click("Não compra")
    expect tab.texts(css("{question} :is(h2, p, button)")) == [
      "Mudar os itens marcados para “Não compra” em Ecoplast?",
      "1 resposta registrada será perdida, e não dá para desfazer.",
      "Cancelar",
      "Mudar itens",
    ]
  })
}
