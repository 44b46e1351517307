import calls { Edit }
import test_tabs { css }
import server/backend { Tx }
import server/saved_state
import server/scenarios
import ../share/descriptions { Description, Name }
import ./buyers { add_buyer, edit_of }
import ./cooperative { Cooperative }
import ./example { english_example }
import ./gradings { send_pick }
import ./items { add_item }
import ./main { play }
import ./roles { Role }
import ./state { State }
import ./lookup
import ./grades
import ./people
import ./account

fn characters_in(ranges: List<Int>?) -> List<Char> {
  var found = List<Char>()
  for pair in (ranges else panic("Unicode has it")).chunks(2) {
    for code in pair[0]..=pair[1] { found.push(Char.of(code) else panic("it's a character")) }
  }

  found
}

// Unicode's names for these say that they're blank, null or a filler, or stand in for something
// else, though it files them as letters, marks or symbols.
const blanks: List<Char> = [
  '\u{2800}', '\u{13441}', '\u{13442}', '\u{16fe4}', '\u{1d159}', '\u{fffc}',
]

// The only formatting characters that are drawn, as signs over or under a number or a word.
const drawn_formats =
  "\u{600}\u{601}\u{602}\u{603}\u{604}\u{605}\u{6dd}\u{70f}\u{890}\u{891}\u{8e2}\u{110bd}\u{110cd}"

fn unseen_characters() -> List<Char> {
  characters_in(unicode.property_ranges("White_Space"))
    + characters_in(unicode.property_ranges("Default_Ignorable_Code_Point"))
    + characters_in(unicode.category_ranges("Cc"))
    + characters_in(unicode.category_ranges("Cf")).filter(it => not drawn_formats.contains("{it}"))
    + blanks
}

test "nothing that can't be seen makes a name different, wherever it's put" {
  characters = unseen_characters()
  expect characters.size > 4000
  missed = characters.filter(it => {
    ["{it}Papelão", "Papela{it}\u{303}o", "Papelão{it}"].any(name => key(name) != key("Papelão"))
  })

  expect missed.map(it => Int(it).hex(4)) == []
}

test "a letter that isn't enough for a name doesn't make one different either" {
  for it in characters_in(unicode.category_ranges("L")) {
    expect is_readable("{it}") or key("PET{it}") == key("PET")
  }
}

test "a digit or a sign does" {
  keys = ["PET", "PET 1", "PET 2", "PET+", "PET-", "PET 1,5", "PET 15", "PET ★"].map(it => key(it))
  expect Set.of(keys).size == keys.size
}

test "and so does a letter or a sign that only looks like another" {
  (name, look_alike) = each(
    ("PET", "P\u{415}T"),
    ("Óleo", "0leo"),
    ("Alu", "AIu"),
    ("Alum", "Alurn"),
    ("PET 1,5", "PET 1.5"),
  )
  expect key(name) != key(look_alike)
}

// ## Names that show nothing

test "no unseen character, mark, punctuation or symbol can be read by itself, or hides a letter" {
  var characters = unseen_characters()
  for category in ["M", "P", "S", "Z", "Cf"] {
    characters += characters_in(unicode.category_ranges(category))
  }

  expect characters.size > 15_000
  for it in characters {
    expect not is_readable("{it}{it}") and is_readable("{it}a{it}")
  }
}

test "a letter or a digit of any alphabet can be read" {
  expect is_readable(each("ç", "Ж", "ω", "ش", "א", "क", "한", "ー", "𠮷", "0", "٣", "७"))
}

type Way =
  | add_item
  | rename_item
  | add_buyer
  | rename_buyer
  | add_grade
  | pick_new_grade
  | rename_grade
  | invite
  | rename_member

fn give_name(coop: Cooperative, way: Way, name: Str) {
  (boss, vale, cans) = (coop.boss, coop.buyer("Recicla Vale"), coop.item("Drink cans"))
  match way {
    :add_item => _ = add_item(boss, name)
    :rename_item => {
      saved = boss.send(Server.lookup.item(cans)).item.description
      _ = boss.send(Server.items.change(cans, Edit.of(saved, Description { ..saved, name })))
    }
    :add_buyer => _ = add_buyer(boss, name)
    :rename_buyer => _ = boss.send(Server.buyers.change(vale, edit_of(boss, vale, name)))
    :add_grade => _ = boss.send(Server.grades.add(vale, name))
    :pick_new_grade => send_pick(boss, vale, "Drink cans", :new_grade(name))
    :rename_grade => {
      grade = copy boss.send(Server.gradings.sheet(vale)).grades[0]
      _ = boss.send(Server.grades.rename(vale, grade.id, Edit.of(grade.name, name)))
    }
    :invite => _ = boss.send(Server.people.invite(name, "user {name}", :sorter))
    :rename_member =>
      _ = boss.send(Server.account.rename(Edit.of(boss.send(Server.account.me()).name, name)))
  }
}

const unreadable: List<Text> = ["\u{200b}", "\u{301}", "\u{2800}", "\u{3164}", "---"]
const needs_a_letter = "A name needs at least one letter or digit."

test "a name is refused unless it has a letter or a digit, wherever it's given" with scenarios {
  play(() => {
    (coop, way) = (english_example(), Way.all[each(0..Way.all.size)])
    for name in unreadable {
      // The type refuses this one, so the call can't be built. The next test types it in.
      if way is :invite | :rename_member and account.UserName.of(name) is none { continue }
      expect give_name(coop, way, name) fails e
        and e.message == needs_a_letter
        and e.field == "name"
    }

    for name in ["7", "Ó", "紙"] { expect give_name(coop, way, name) succeeds }
  })
}

test "each form says so at the field that has the name" with scenarios, test_tabs {
  play(() => {
    coop = english_example()
    (buyer, item) = ("/buyers/{coop.buyer("Recicla Vale")}", "/items/{coop.item("Drink cans")}")
    forms: List<(Text, List<Text>, Text)> = [
      ("/new-item", [], "Name"),
      (item, ["Edit"], "Name"),
      ("/buyers", ["Add a buyer"], "Name"),
      (buyer, ["Edit"], "Name"),
      (buyer, [], "New grade"),
      (buyer, ["Rename PET"], "The grade's name"),
      (
        item,
        ["Drink cans at Recicla Vale: Aluminum", "New grade…"],
        "What does Recicla Vale call the grade?",
      ),
      ("/people", [], "Their name"),
      ("/account", [], "Your name"),
    ]
    (address, presses, field) = forms[each(0..forms.size)]
    tab = coop.boss.open_tab(address)
    for label in presses { tab.click(label) }
    if address == "/people" { tab.type("Their username", "ana") }
    for name in unreadable {
      tab.type(field, name)
      tab.press_in(field, "enter")
      is_blank = address == "/people" and account.UserName.of(name) is none
      why = if is_blank { "Enter a name of up to 100 characters." } else { needs_a_letter }
      expect tab.texts(css(".field-error")) == [why]
      expect tab.attribute(field, "aria-invalid") == "true"
    }
  })
}

test "a name that was saved before this rule can stay through an edit, and can be mended" {
  (blank, now) = ("\u{2800}", Moment.epoch())
  var before = state.empty_state(), tx = saved_state.fake_tx("ana", now, Role.coordinator.rank())
  before.items.put("item", state.Item { description: Description { name: blank }, added_by: "ana" })
  before.buyers.put("buyer", blank)
  before.grades.put(("buyer", "grade"), blank)
  before.names.put("ana", blank)

  var db = copy before
  name = each(blank, "Mended")
  hinted = Edit.of(Description { name: blank }, Description { name, hint: "Shiny" })
  expect items.change(edit db, edit tx, "item", hinted) succeeds
  expect buyers.save(edit db, tx.role, "buyer", buyers.Details { name, phone: "123" }) succeeds
  expect grades.rename(edit db, edit tx, "buyer", "grade", Edit.of(blank, name)) succeeds
  db.names.put("ana", name)
  saved_state.run_rules(before, db, edit tx)
  expect tx.broken_rule is none
}

test "the message isn't cut short in the list of grades, on a phone" with scenarios, test_tabs {
  play(() => {
    coop = english_example()
    tab = coop.boss.open_tab("/buyers/{coop.buyer("Recicla Vale")}")
    tab.resize(360, 800)
    tab.click("Rename PET")
    tab.type("The grade's name", "---")
    tab.press_in("The grade's name", "enter")
    expect not tab.overflows_horizontally(css(".field-error"))
  })
}

// ## Names that are taken

test "a blank character doesn't make a second item, buyer or grade of the same name"
    with scenarios {
  play(() => {
    coop = english_example()
    blank = each("\u{2800}", "\u{13441}", "\u{13442}", "\u{1d159}", "\u{fffc}")
    taken: List<(Way, Text, Text)> = [
      (:add_item, "Clear bottles", "There's already an item with that name."),
      (:rename_item, "Clear bottles", "There's already an item with that name."),
      (:add_buyer, "Recicla Vale", "There's already a buyer with that name."),
      (:rename_buyer, "Sucatas do Zeca", "There's already a buyer with that name."),
      (:add_grade, "PET", "This buyer already has a grade with that name."),
      (:pick_new_grade, "Hard plastic", "This buyer already has a grade with that name."),
      (:rename_grade, "Hard plastic", "This buyer already has a grade with that name."),
    ]
    for (way, name, why) in taken {
      for twin in ["{name}{blank}", "{blank}{name}", name.replace(" ", blank)] {
        expect give_name(coop, way, twin) fails e and e.message == why and e.field == "name"
      }
    }

    expect give_name(coop, :add_item, "Clear bottles 2") succeeds
  })
}

fn rename_all(edit db: State, edit tx: Tx, id: Str, from: Name, to: Name) -> List<Bool> {
  hinted = Edit.of(Description { name: from }, Description { name: to, hint: "Shiny" })
  details = buyers.Details { name: to, phone: "123" }
  [
    items.change(edit db, edit tx, id, hinted) succeeds,
    buyers.save(edit db, tx.role, id, details) succeeds,
    grades.rename(edit db, edit tx, "first", id, Edit.of(from, to)) succeeds,
  ]
}

test "twins that an earlier release saved can stay through an edit, and can be mended" {
  var before = state.empty_state()
  var tx = saved_state.fake_tx("ana", Moment.epoch(), Role.coordinator.rank())
  twins: List<(Text, Name)> = [("first", "PET"), ("second", "PET\u{2800}")]
  for (id, name) in twins {
    before.items.put(id, state.Item { description: Description { name }, added_by: "ana" })
    before.buyers.put(id, name)
    before.grades.put(("first", id), name)
  }

  var db = copy before
  (id, name) = twins[each(0, 1)]
  expect rename_all(edit db, edit tx, id, name, "Pet") == [false, false, false]
  expect rename_all(edit db, edit tx, id, name, each(copy name, "Mended")) == [true, true, true]
  expect items.all(db).size == 2 and buyers.all(db).size == 2
  saved_state.run_rules(before, db, edit tx)
  expect tx.broken_rule is none
}
