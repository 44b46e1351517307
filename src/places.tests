import test_tabs { css }
import server/scenarios { day, kill, start, wait }
import ./cooperative { Cooperative, cooperative }
import ./example { english_example }
import ./items { add_item, seen_item }
import ./lookup
import ./main { play }
import ./people { sorter }
import ./piles { piles_shown }
import ./sorting { Mark, lines_of, state_of }
import ./state { Choice, force_place }

// Takes a State through several tables of answers, as `state_of` reads them, a `pause` apart.
fn state_after(steps: [List<Text>], pause: Duration) -> State {
  var db = state_of([])
  for i, lines in steps {
    var next = state_of(lines)
    buyer_ids = List.filled_by(lines.first()?.size else 0, buyer => "{buyer}")
    next.choose_first(Choice { buyer_ids })
    for (id, place) in db.places.all().to_list() { force_place(edit next, id, place) }
    for id, place in changes(db, next, Moment.epoch() + pause * i) {
      force_place(edit next, id, place)
    }

    db = next
  }

  db
}

// Returns each item's pile at the end.
fn piles_after(steps: [List<Text>], pause: Duration = 1h) -> List<Int?> {
  db = state_after(steps, pause)
  piles = current(db)
  List.filled_by(db.items.size(), item => piles.get("{item}"))
}

test "when two piles become one, the larger keeps its number, and the others keep theirs" {
  expect piles_after([["aa", "ab", "ab", "bb"]]) == [1, 2, 2, 3]
  expect piles_after([["aa", "ab", "ab", "bb"], ["a", "a", "a", "b"]]) == [2, 2, 2, 3]
}

test "when a new buyer splits a pile, the larger part keeps its number" {
  expect piles_after([["a", "a", "a", "b"], ["aa", "ab", "ab", "bb"]]) == [3, 1, 1, 2]
}

test "items that are regraded are the ones that move, however many they are" {
  expect piles_after([["a", "a", "a"], ["b", "b", "a"]]) == [2, 2, 1]
}

test "an item that was set aside gets its number back, unless that would move another" {
  expect piles_after([["a", "b"], ["?", "b", "c"], ["a", "b", "c"]]) == [1, 2, 3]
  expect piles_after([["a", "a"], ["?", "a"], ["a", "b"]]) == [2, 1]
}

test "a new pile doesn't take the number of one that has just been joined to another" {
  expect piles_after([["aa", "ab"], ["a", "a"], ["a", "a", "b"]]) == [1, 1, 3]

  // It's free again after a week, or at once if the join is undone.
  expect piles_after([["aa", "ab"], ["a", "a"], ["a", "a", "b"]], pause: day * 8) == [1, 1, 2]
  expect piles_after([["aa", "ab"], ["a", "a"], ["aa", "ab"]]) == [1, 2]
}

test "with the same buyers, an item whose grades haven't changed never moves" (
  histories: List<((Mark, Mark, Mark), (Mark, Mark, Mark), (Mark, Mark, Mark), Bool)>,
) {
  (first, second) = (lines_of(histories.map(it => it.0)), lines_of(histories.map(it => it.1)))
  third = lines_of(histories.map(it => if it.3 { it.2 } else { it.1 }))
  (before, after) = (piles_after([first, second]), piles_after([first, second, third]))
  for i in 0..histories.size { expect second[i] != third[i] or before[i] == after[i] }
}

// This tries every way to regrade one of three items, three times over.
test "while an item is marked with its old pile, that number isn't given to a pile of strangers" {
  var steps: List<List<Text>> = [["a", "b", "?"]], has_been_in = Set<(Text, Int)>()
  for _ in 0..3 {
    before = current(state_after(steps, 1h))
    for id, pile in before { has_been_in.add((id, pile)) }
    var lines = copy steps[steps.size - 1]
    lines[each(0..3)] = each("a", "b", "c", "?")
    steps.push(lines)

    db = state_after(steps, 1h)
    after = current(db)
    for place in db.places.all().values() {
      number = place.moved?.from else continue
      is_new = after.values().has(number) and not before.values().has(number)
      expect not is_new or after.any((id, pile) => pile == number and has_been_in.has((id, number)))
    }
  }
}

// ## On the server

fn pile_of(coop: Cooperative, item_id: Str) -> Int? {
  coop.boss.send(Server.lookup.item(item_id)).pile?.number
}

// Adds an item to the example that only Recicla Vale buys, in a grade of its own.
fn add_metal(coop: Cooperative, name: Str, grade: Str) -> Text {
  id = add_item(coop.boss, name)
  coop.grade("Plásticos Aurora", name, "-")
  coop.grade("Recicla Vale", name, grade)
  id
}

test "the number of a pile whose last item is removed rests for a week, through a restart"
    with scenarios {
  play(() => {
    (coop, bia) = (english_example(), people.seller("bia"))
    expect pile_of(coop, coop.item("Drink cans")) == 7
    bia.send(Server.items.remove(seen_item(bia, coop.item("Drink cans"))))
    kill()
    start([])
    copper = add_metal(coop, "Copper wire", "Copper")
    expect pile_of(coop, copper) == 10
    expect bia.send(Server.piles.guide()).piles.all(pile => pile.number != 7)

    wait(day * 8)
    brass = add_metal(coop, "Brass taps", "Brass")
    expect pile_of(coop, brass) == 7 and pile_of(coop, copper) == 10
  })
}

test "the number of a pile whose item has moved twice is kept for that item" with scenarios {
  play(() => {
    coop = english_example()
    for (grade, pile) in [("Steel", 8), ("Glass", 9)] {
      coop.grade("Recicla Vale", "Drink cans", grade)
      expect pile_of(coop, coop.item("Drink cans")) == pile
    }

    expect pile_of(coop, add_metal(coop, "Copper wire", "Copper")) == 10
    coop.grade("Recicla Vale", "Drink cans", "Aluminum")
    expect pile_of(coop, coop.item("Drink cans")) == 7
  })
}

// ## Through the page

test "numbers outlast a restart, and an item that has moved is marked for a week"
    with scenarios, test_tabs {
  play(() => {
    coop = cooperative(["Eco", "Vale"])
    coop.choose(["Vale"])
    kill()
    start([])
    ana = sorter("ana")
    tab = ana.open_tab("/")
    expect piles_shown(tab) == [
      "1: Clear bottles, Green bottles was in 2, Oil bottles",
      "3: Blue tubs, Red tubs",
      "4: White tubs",
      "5: Foam",
    ]
    tab.visit("/items/{coop.item("Green bottles")}")
    expect tab.has_text(css(".answer"), "It was in pile 2 until March 1, 2027.")

    tab.close()
    for (days, marks) in [(6, 1), (2, 0)] {
      wait(day * days)
      later = ana.open_tab("/")
      expect later.count(css(".moved")) == marks
      later.close()
    }
  })
}
