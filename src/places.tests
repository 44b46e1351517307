import test_tabs { css }
import server/scenarios { day, kill, start, wait }
import ./cooperative { Cooperative, cooperative }
import ./example { english_example }
import ./items { add_item, seen_item }
import ./lookup
import ./main { play }
import ./people { sorter }
import ./piles { piles_shown }
import ./sorting { Mark, lines_of, state_of }
import ./state { Choice, after_change }
import ./stays

// Changes a State to a table of answers, as `state_of` reads them.
fn changed_to(db: State, lines: [Text], now: Moment, removed: [Int] = []) -> State {
  var next = state_of(lines)
  for item in removed { next.items.remove("{item}") }
  buyer_ids = List.filled_by(lines.first()?.size else 0, buyer => "{buyer}")
  next.choose_first(Choice { buyer_ids })
  after_change(db, next, now)
}

// Takes a State through several tables of answers, a `pause` apart.
fn state_after(steps: [List<Text>], pause: Duration) -> State {
  var db = state_of([])
  for i, lines in steps { db = changed_to(db, lines, Moment.epoch() + pause * i) }
  db
}

// Returns each item's pile at the end.
fn piles_after(steps: [List<Text>], pause: Duration = 1h) -> List<Int?> {
  db = state_after(steps, pause)
  piles = current(db)
  List.filled_by(db.items.size(), item => piles.get("{item}"))
}

test "when two piles become one, the larger keeps its number, and the others keep theirs" {
  expect piles_after([["aa", "ab", "ab", "bb"]]) == [1, 2, 2, 3]
  expect piles_after([["aa", "ab", "ab", "bb"], ["a", "a", "a", "b"]]) == [2, 2, 2, 3]
}

test "when a new buyer splits a pile, the larger part keeps its number" {
  expect piles_after([["a", "a", "a", "b"], ["aa", "ab", "ab", "bb"]]) == [3, 1, 1, 2]
}

test "items that are regraded are the ones that move, however many they are" {
  expect piles_after([["a", "a", "a"], ["b", "b", "a"]]) == [2, 2, 1]
}

test "an item that was set aside gets its number back, unless that would move another" {
  expect piles_after([["a", "b"], ["?", "b", "c"], ["a", "b", "c"]]) == [1, 2, 3]
  expect piles_after([["a", "a"], ["?", "a"], ["a", "b"]]) == [2, 1]
}

test "a new pile doesn't take the number of one that has just been joined to another" {
  expect piles_after([["aa", "ab"], ["a", "a"], ["a", "a", "b"]]) == [1, 1, 3]

  // It's free again after a week, or at once if the join is undone.
  expect piles_after([["aa", "ab"], ["a", "a"], ["a", "a", "b"]], pause: day * 8) == [1, 1, 2]
  expect piles_after([["aa", "ab"], ["a", "a"], ["aa", "ab"]]) == [1, 2]
}

test "with the same buyers, an item whose grades haven't changed never moves" (
  histories: List<((Mark, Mark, Mark), (Mark, Mark, Mark), (Mark, Mark, Mark), Bool)>,
) {
  (first, second) = (lines_of(histories.map(it => it.0)), lines_of(histories.map(it => it.1)))
  third = lines_of(histories.map(it => if it.3 { it.2 } else { it.1 }))
  (before, after) = (piles_after([first, second]), piles_after([first, second, third]))
  for i in 0..histories.size { expect second[i] != third[i] or before[i] == after[i] }
}

// This tries every way to regrade one of three items, three times over.
test "while an item is marked with its old pile, that number isn't given to a pile of strangers" {
  var steps: List<List<Text>> = [["a", "b", "?"]], has_been_in = Set<(Text, Int)>()
  for _ in 0..3 {
    before = current(state_after(steps, 1h))
    for id, pile in before { has_been_in.add((id, pile)) }
    var lines = copy steps[steps.size - 1]
    lines[each(0..3)] = each("a", "b", "c", "?")
    steps.push(lines)

    db = state_after(steps, 1h)
    after = current(db)
    for place in db.places.all().values() {
      number = place.moved?.from else continue
      is_new = after.values().has(number) and not before.values().has(number)
      expect not is_new or after.any((id, pile) => pile == number and has_been_in.has((id, number)))
    }
  }
}

// ## Numbers that rest

type Slot = Int where 0 <= it <= 3
type Days = Int where 0 <= it <= 8
type BuyerCount = Int where 0 <= it <= 2

// To replace an item is to remove it, and add another that has no answers.
type Event = regrade(Slot, Mark, Mark) | replace(Slot) | choose(BuyerCount) | wait(Days)

// What someone on the floor would remember of each number: the items that have had it since it was
// last free, and when its pile went.
data Floor { has_had: Set<(Text, Int)> = Set(), gone_at: Map<Int, Moment> = Map() }

fn Floor.is_resting(self, number: Int, now: Moment) -> Bool {
  @gone_at.get(number) is some(at) and now - at <= day * 7
}

fn Floor.watch(edit self, before: State, after: State, now: Moment) {
  (was, piles) = (current(before), current(after))
  for number in was.values() {
    if not piles.values().has(number) { @gone_at[number] = now }
  }

  for number in piles.values() {
    if piles.any((id, pile) => pile == number and @has_had.has((id, number))) { continue }
    expect not was.values().has(number) and not @is_resting(number, now)

    // Nor is any lower number kept back for longer than it has to be.
    for lower in 1..number {
      expect @is_resting(lower, now) or piles.values().has(lower) or is_held(before, lower, now)
    }

    @has_had.retain(it => it.1 != number)
  }

  for id, number in piles { @has_had.add((id, number)) }
}

// Whether an item is set aside from this number, or is marked with it.
fn is_held(db: State, number: Int, now: Moment) -> Bool {
  db.places.all().values().any(place => {
    place.pile == number
      or (place.moved is some(move) and move.from == number and now - move.at <= day * 7)
  })
}

fn watch_the_floor(events: [Event]) {
  var answers: List<Text> = ["aa", "ab", "ba", "??"], slots = [0, 1, 2, 3], removed = List<Int>()
  var db = state_of([]), floor = Floor {}, now = Moment.epoch(), buyer_count = 2
  for event in [Event.wait(0)] + events {
    match event {
      :regrade(slot, a, b) => answers[slots[slot]] = "{a.letter}{b.letter}"
      :replace(slot) => {
        removed.push(slots[slot])
        slots[slot] = answers.size
        answers.push("??")
      }
      :choose(count) => buyer_count = count
      :wait(days) => now += day * days
    }

    next = changed_to(db, answers.map(line => "{line[..buyer_count]}"), now, removed)
    floor.watch(db, next, now)
    db = next
  }
}

test "for a week after a pile is gone, and no longer, its number is kept from other things" (
  events: List<Event>,
) {
  watch_the_floor(events)
}

test "the same holds for any three ways for a pile to go, before a new one is made" {
  set_time_limit(2m)
  ways: List<Event> = [
    :regrade(0, :first, :second),
    :regrade(0, :second, :first),
    :regrade(0, :missing, :first),
    :replace(0),
    :choose(0),
    :choose(1),
    :wait(4),
  ]
  three = [ways[each(0..7)], ways[each(0..7)], ways[each(0..7)]]
  watch_the_floor(three + [:wait(each(0, 4)), :choose(2), :regrade(3, :not_bought, :first)])
}

// ## On the server

fn pile_of(coop: Cooperative, item_id: Str) -> Int? {
  coop.boss.send(Server.lookup.item(item_id)).pile?.number
}

// Adds an item to the example that only Recicla Vale buys, in a grade of its own.
fn add_metal(coop: Cooperative, name: Str, grade: Str) -> Text {
  id = add_item(coop.boss, name)
  coop.grade("Plásticos Aurora", name, "-")
  coop.grade("Recicla Vale", name, grade)
  id
}

test "the number of a pile whose last item is removed rests for a week, through a restart"
    with scenarios {
  play(() => {
    (coop, bia) = (english_example(), people.seller("bia"))
    expect pile_of(coop, coop.item("Drink cans")) == 7
    bia.send(Server.items.remove(seen_item(bia, coop.item("Drink cans"))))
    kill()
    start([])
    copper = add_metal(coop, "Copper wire", "Copper")
    expect pile_of(coop, copper) == 10
    expect bia.send(Server.piles.guide()).piles.all(pile => pile.number != 7)

    wait(day * 8)
    brass = add_metal(coop, "Brass taps", "Brass")
    expect pile_of(coop, brass) == 7 and pile_of(coop, copper) == 10
  })
}

test "the number of a pile whose item has moved twice is kept for that item" with scenarios {
  play(() => {
    coop = english_example()
    for (grade, pile) in [("Steel", 8), ("Glass", 9)] {
      coop.grade("Recicla Vale", "Drink cans", grade)
      expect pile_of(coop, coop.item("Drink cans")) == pile
    }

    expect pile_of(coop, add_metal(coop, "Copper wire", "Copper")) == 10
    coop.grade("Recicla Vale", "Drink cans", "Aluminum")
    expect pile_of(coop, coop.item("Drink cans")) == 7
  })
}

test "an item that was set aside has its old number back, even while that rests" with scenarios {
  play(() => {
    coop = english_example()
    coop.grade("Plásticos Aurora", "Blue water bottles", "?")
    wait(day * 8)
    coop.grade("Plásticos Aurora", "Clear bottles", "Colored PET")
    coop.grade("Plásticos Aurora", "Blue water bottles", "Clear PET")
    expect pile_of(coop, coop.item("Blue water bottles")) == 1
  })
}

// ## Through the page

test "numbers outlast a restart, and an item that has moved is marked for a week"
    with scenarios, test_tabs {
  play(() => {
    coop = cooperative(["Eco", "Vale"])
    coop.choose(["Vale"])
    kill()
    start([])
    ana = sorter("ana")
    tab = ana.open_tab("/")
    expect piles_shown(tab) == [
      "1: Clear bottles, Green bottles was in 2, Oil bottles",
      "3: Blue tubs, Red tubs",
      "4: White tubs",
      "5: Foam",
    ]
    tab.visit("/items/{coop.item("Green bottles")}")
    expect tab.has_text(css(".answer"), "It was in pile 2 until March 1, 2027.")

    tab.close()
    for (days, marks) in [(6, 1), (2, 0)] {
      wait(day * days)
      later = ana.open_tab("/")
      expect later.count(css(".moved")) == marks
      later.close()
    }
  })
}

// ## Brief stays

test "a stay is brief until exactly ten minutes, and a long one counts for exactly seven days" {
  (began, stay) = (Moment.epoch(), each(0ms, 599_999ms, 10m))
  var db = changed_to(state_after([["a", "b"]], 1h), ["b", "b"], began)
  db = changed_to(db, ["a", "b"], began + stay)
  expect stays.were_all_brief(db, "0", 2, began + stay) == (stay < 10m)

  // Its first stay in pile 1 had no start noted, as for an item from an earlier release.
  db = changed_to(db, ["b", "b"], began + stay + 1m)
  expect not stays.were_all_brief(db, "0", 1, began + day * 7)
  expect stays.were_all_brief(db, "0", 1, began + day * 7 + 1ms)
  expect changed_to(db, ["b", "b"], began + day * 8).brief_stays.size() == 0
}
