// Runs generated steps on the real server and on a plain model of the rules for bales, prices and
// sales, as plain_model.tests does for the guide. The model takes the piles' numbers from the
// server.
import calls { Seen }
import test_tabs { css }
import server/scenarios { day, kill, move_clock, start, TestClient }
import ../share/amounts { Kilos, Price, Reais, Weight }
import ./account { signed_in }
import ./bales { Heap, Listed, Pair, Weighing }
import ./buyers { add_buyer }
import ./cooperative { Cooperative }
import ./grades { PricedGrade }
import ./items { add_item, seen_item }
import ./ledger
import ./main { play }
import ./month
import ./offers { Reason }
import ./overviews
import ./people { coordinator, seller, sorter }
import ./prices
import ./roles { Role }
import ./sales { Lot }
import ./stays { ticks_shown }
import ./stock

with scenarios

const item_names: List<Text> = ["Caps", "Jugs", "Tubs"]
const buyer_names: List<Text> = ["Eco", "Vale"]
const usernames: List<Text> = ["ana", "bia", "admin"]

// Grades, and then "doesn't buy it" and "not asked yet".
const marks: List<Text> = ["a", "b", "-", "?"]

type Of2 = Int where 0 <= it <= 1
type Of3 = Int where 0 <= it <= 2
type Of4 = Int where 0 <= it <= 3
type Centavos = Int where 0 <= it <= 99_999  // 0 is no price.
type Tenths = Int where 1 <= it <= 20_000

type Action =
  | price(buyer: Of2, grade: Of2, to: Centavos)
  | record(pile: Of3, unticked: Of3?, weight: Tenths)
  | correct(bale: Of3, weight: Tenths)
  | delete(bale: Of3)
  | join(bale: Of4, into: Of4)
  | sell(buyer: Of2, Bool, Bool, Bool)
  | cancel(sale: Of2)
  // The coordinator does the rest, from a fresh screen.
  | grade(item: Of3, buyer: Of2, mark: Of4)
  | choose(Bool, Bool)
  | remove_item(Of3)
  | wait_five_minutes
  | wait_four_days
  | restart

// The member's screen was drawn `age` steps ago.
data Step { action: Action, role: Role = :seller, age: Of3 = 0 }
type Steps = List<Step> where it.size <= 12

// ## The model

// Everything goes by its name.
data Bale {
  items: List<Text>,
  tenths: Int,
  pile: Int,
  is_in_stock: Bool = true,
  joined_into: Int? = none,
}

data Sold { number: Int, items: List<Text>, grade: Text, tenths: Int, price: Int }
data Sale { buyer: Text, bales: List<Sold>, is_cancelled: Bool = false }

// An item's stay in a pile, once it's over. Times are in minutes.
data Stay { item: Text, pile: Int, came: Int, left: Int }

data Model {
  items: List<Text> = item_names,
  answers: Map<(Text, Text), Text> = Map(),
  prices: Map<(Text, Text), Int> = Map(),
  piles: Map<Text, Int> = Map(),
  came: Map<Text, Int> = Map(),
  stays: List<Stay> = [],
  now: Int = 0,
  bales: List<Bale> = [],
  sales: List<Sale> = [],
}

fn worth(tenths: Int, price: Int) -> Int {
  exact = tenths * price
  exact / 10 + (if exact % 10 >= 5 { 1 } else { 0 })
}

fn Model.said(self, item: Str, buyer: Str) -> Text { @answers.get((item, buyer)) else "?" }

fn Model.grades(self, bale: Bale, buyer: Str) -> List<Text> {
  marks[..2].filter(mark => bale.items.any(item => @said(item, buyer) == mark))
}

// Returns none if the buyer takes the bale.
fn Model.reason(self, bale: Bale, buyer: Str) -> Reason? {
  not_bought = bale.items.filter(item => @said(item, buyer) == "-")
  not_asked = bale.items.filter(item => @said(item, buyer) == "?")
  if not not_bought.is_empty() { return :not_bought(not_bought) }
  if @grades(bale, buyer).size > 1 { return :split(@grades(bale, buyer)) }
  if not_asked.is_empty() { none } else { :not_asked(not_asked) }
}

fn Model.in_stock(self, number: Int) -> Bale? {
  bale = try @bales.get(number - 1)
  if bale.is_in_stock { bale } else { none }
}

fn Model.stock(self) -> List<Int> {
  List.filled_by(@bales.size, i => i + 1).filter(number => @in_stock(number) is not none)
}

fn Model.if_sold(self, number: Int, buyer: Str) -> Sold? {
  bale = try @in_stock(number)
  if @reason(bale, buyer) is not none { return none }
  grade = copy @grades(bale, buyer)[0]
  Sold {
    number,
    items: bale.items,
    grade,
    tenths: bale.tenths,
    price: try @prices.get((buyer, grade)),
  }
}

// The other bales in stock from the same pile.
fn Model.choices(self, number: Int) -> List<Int> {
  @stock().filter(other => other != number and @bales[other - 1].pile == @bales[number - 1].pile)
}

fn Model.weeks_stays(self, item: Str, pile: Int) -> List<Stay> {
  @stays.filter(it => it.item == item and it.pile == pile and @now - it.left <= 7 * 24 * 60)
}

// The pile's items, those that have just left it, and which of those start unticked.
fn Model.heap(self, pile: Int) -> (List<Text>, List<Text>, List<Text>) {
  members = @items.filter(item => @piles.get(item) == pile)
  leavers = @items.filter(item => not members.has(item) and not @weeks_stays(item, pile).is_empty())
  brief = leavers.filter(item => @weeks_stays(item, pile).all(it => it.left - it.came < 10))
  (members, leavers, brief)
}

// ## The server

data World { coop: Cooperative, grade_ids: Map<(Text, Text), Text> = Map() }

fn weight_of(tenths: Int) -> Weight { Weight(Kilos.units(tenths)) }
fn price_of(centavos: Int) -> Price { Price(Reais.units(centavos)) }

fn World.lot(self, buyer: Str, sold: Sold) -> Lot {
  Lot {
    number: sold.number,
    grade_id: @grade_ids[(buyer, sold.grade)],
    grade: sold.grade,
    weight: weight_of(sold.tenths),
    price: price_of(sold.price),
    worth: Reais.units(worth(sold.tenths, sold.price)),
  }
}

fn World.listed(self, names: [Text]) -> List<Listed> {
  names.map(name => Listed { id: @coop.item(name), name, shape: :bottle, tint: :clear })
}

fn World.heap(self, model: Model, pile: Int) -> Heap {
  (members, leavers, brief) = model.heap(pile)
  Heap {
    pile,
    items: @listed(members),
    leavers: @listed(leavers),
    brief: brief.map(it => @coop.item(it)),
  }
}

fn is_accepted<T: Owned>(member: TestClient, call: calls.ExportCall<T>, is_allowed: Bool) -> Bool {
  status = member.post_call(call).status()
  expect if is_allowed { status == 200 } else { 400 <= status < 500 }
  is_allowed
}

fn take_step(edit model: Model, world: World, member: TestClient, step: Step, shown: Model) {
  (coop, may_sell) = (world.coop, step.role is not :sorter)
  match step.action {
    :price(buyer, grade, to) => {
      key = (buyer_names[buyer], marks[grade])
      seen = PricedGrade {
        id: world.grade_ids[key],
        name: key.1,
        price: shown.prices.get(key).map(it => price_of(it)),
      }

      call = Server.prices.set(
        coop.buyer(key.0),
        Seen.of(seen),
        if to == 0 { "" } else { "{Reais.units(to)}" },
      )
      if is_accepted(member, call, may_sell and model.prices.get(key) == shown.prices.get(key)) {
        if to == 0 { _ = model.prices.swap_remove(key) } else { model.prices[key] = to }
      }
    }
    :record(nth, unticked, tenths) => {
      (members, leavers, _) = model.heap(nth + 1)
      left_out = item_names.filter(item => unticked is some(i) and item == item_names[i])
      held = (members + leavers).filter(item => not left_out.has(item)).sorted()
      is_allowed = model.heap(nth + 1) == shown.heap(nth + 1)
        and left_out.all(item => leavers.has(item))
        and not held.is_empty()
      seen = Seen.of(world.heap(shown, nth + 1))
      call =
        Server.bales.record(seen, left_out.map(item => coop.item(item)), "{Kilos.units(tenths)}")
      if is_accepted(member, call, is_allowed) {
        model.bales.push(Bale { items: held, tenths, pile: nth + 1 })
      }
    }
    :correct(nth, tenths) => {
      was = shown.bales.get(nth)?.tenths else return
      seen = Seen.of(Weighing { number: nth + 1, weight: weight_of(was) })
      call = Server.bales.correct(seen, "{Kilos.units(tenths)}")
      if is_accepted(member, call, may_sell and model.in_stock(nth + 1)?.tenths == was) {
        model.bales[nth].tenths = tenths
      }
    }
    :delete(nth) => {
      was = shown.bales.get(nth)?.tenths else return
      call = Server.bales.delete(Seen.of(Weighing { number: nth + 1, weight: weight_of(was) }))
      if is_accepted(member, call, may_sell and model.in_stock(nth + 1)?.tenths == was) {
        model.bales[nth].is_in_stock = false
      }
    }
    :join(nth, into) => {
      (other, kept) = (shown.bales.get(nth) else return, shown.bales.get(into) else return)
      is_allowed = may_sell
        and model.in_stock(into + 1)?.tenths == kept.tenths
        and model.in_stock(nth + 1)?.tenths == other.tenths
        and model.choices(into + 1).has(nth + 1)
        and other.items.all(item => kept.items.has(item))
        and kept.tenths + other.tenths <= 20_000
      seen = Seen.of(Pair {
        kept: Weighing { number: into + 1, weight: weight_of(kept.tenths) },
        other: Weighing { number: nth + 1, weight: weight_of(other.tenths) },
      })

      if is_accepted(member, Server.bales.join(seen), is_allowed) {
        model.bales[into].tenths += other.tenths
        model.bales[nth].is_in_stock = false
        model.bales[nth].joined_into = into + 1
      }
    }
    :sell(nth, a, b, c) => {
      buyer = buyer_names[nth]
      ticked = [1, 2, 3].filter(n => [a, b, c][n - 1]).filter_map(n => shown.if_sold(n, buyer))
      is_allowed = may_sell
        and not ticked.is_empty()
        and ticked.all(it => model.if_sold(it.number, buyer) == it)
      call = Server.sales.make(coop.buyer(buyer), Seen.of(ticked.map(it => world.lot(buyer, it))))
      if is_accepted(member, call, is_allowed) {
        for it in ticked { model.bales[it.number - 1].is_in_stock = false }
        model.sales.push(Sale { buyer, bales: ticked })
      }
    }
    :cancel(nth) => {
      sale = copy (model.sales.get(nth) else return)
      is_allowed = step.role is :coordinator
        and not sale.is_cancelled
        and sale.bales.all(it => it.items.all(item => model.items.has(item)))
      if is_accepted(member, Server.sales.cancel(nth + 1), is_allowed) {
        for it in sale.bales { model.bales[it.number - 1].is_in_stock = true }
        model.sales[nth].is_cancelled = true
      }
    }
    :grade(item, buyer, mark) => if model.items.has(item_names[item]) {
      coop.grade(buyer_names[buyer], item_names[item], marks[mark])
      model.answers[(item_names[item], buyer_names[buyer])] = marks[mark]
    }
    :choose(a, b) => coop.choose([0, 1].filter(i => [a, b][i]).map(i => buyer_names[i]))
    :remove_item(nth) => if model.items.has(item_names[nth]) {
      call = Server.items.remove(seen_item(coop.boss, coop.item(item_names[nth])))
      is_baled = model.bales.any(it => it.is_in_stock and it.items.has(item_names[nth]))
      if is_accepted(coop.boss, call, not is_baled) {
        model.items.retain(it => it != item_names[nth])
      }
    }
    :wait_five_minutes => {
      move_clock(5m)
      model.now += 5
    }
    :wait_four_days => {
      move_clock(day * 4)
      model.now += 4 * 24 * 60
    }
    :restart => {
      kill()
      start([])
    }
  }
}

fn follow_piles(edit model: Model, member: TestClient) {
  var piles = Map<Text, Int>()
  for row in member.send(Server.overviews.of_items()).rows {
    if row.pile is some(pile) { piles[row.item.description.name] = pile }
  }

  for item, pile in model.piles {
    if piles.get(item) != pile {
      model.stays.push(Stay { item, pile, came: model.came[item], left: model.now })
    }
  }

  for item, pile in piles {
    if model.piles.get(item) != pile { model.came[item] = model.now }
  }

  model.piles = piles
}

fn compare_stock(world: World, model: Model) {
  boss = world.coop.boss
  listed = boss.send(Server.stock.list())
  expect listed.entries.map(it => it.number) == model.stock()
  expect listed.weight.units == model.stock().sum(number => model.bales[number - 1].tenths)
  for entry in listed.entries {
    (bale, page) = (model.bales[entry.number - 1], boss.send(Server.stock.one(entry.number)))
    expect entry.items == bale.items and entry.weight.units == bale.tenths
    expect entry.best == page.offers.first()
    candidates = boss.send(Server.bales.candidates(entry.number))
    expect candidates.map(it => (it.bale.number, it.bale.weight.units, it.extra_items))
      == model.choices(entry.number).map(number => {
        other = model.bales[number - 1]
        (number, other.tenths, other.items.filter(item => not bale.items.has(item)))
      })

    expect page.refusals.map(it => (it.buyer.name, it.reason))
      == buyer_names.filter_map(buyer => model.reason(bale, buyer).map(why => (buyer, why)))

    // No price counts as less than nothing.
    offered = buyer_names.filter(buyer => model.reason(bale, buyer) is none).map(buyer => {
      (model.if_sold(entry.number, buyer).map(it => worth(it.tenths, it.price)) else -1, buyer)
    })

    expect page.offers.map(it => (it.quote?.worth.units else -1, it.buyer.name))
      == offered.sorted_by(((money, buyer)) => (-money, buyer))
  }

  for i, bale in model.bales {
    into = bale.joined_into else continue
    expect boss.send(Server.stock.one(i + 1)) fails e and e.message.ends_with("into bale {into}.")
  }

  for buyer in buyer_names {
    expect boss.send(Server.sales.offered(world.coop.buyer(buyer))).map(it => it.lot)
      == model.stock().filter_map(n => model.if_sold(n, buyer)).map(it => world.lot(buyer, it))
    expect boss.send(Server.month.preview([world.coop.buyer(buyer)])).stranded
      == model.stock().count(n => model.reason(model.bales[n - 1], buyer) is not none)
  }
}

fn compare_sales(world: World, model: Model) {
  months = world.coop.boss.send(Server.ledger.months())
  counted = model.sales.filter(it => not it.is_cancelled).flat_map(it => it.bales)
  expect months.sum(it => it.weight.units) == counted.sum(it => it.tenths)
  expect months.sum(it => it.money.units) == counted.sum(it => worth(it.tenths, it.price))
  expect months.flat_map(it => it.sales).map(it => (it.buyer, it.is_cancelled))
    == model.sales.map(it => (it.buyer, it.is_cancelled)).reversed()
  for i, sale in model.sales {
    expect world.coop.boss.send(Server.ledger.one(i + 1)).lines.map(it => (it.lot, it.items))
      == sale.bales.map(it => (world.lot(sale.buyer, it), it.items))
  }
}

// Eco is chosen, and keeps the tubs from the caps and the jugs. Vale takes all three together. Both
// piles have been baled, and a third bale has been sold.
const opening: List<Step> = [
  Step { action: :grade(0, 0, 0) },
  Step { action: :grade(1, 0, 0) },
  Step { action: :grade(2, 0, 1) },
  Step { action: :grade(0, 1, 0) },
  Step { action: :grade(1, 1, 0) },
  Step { action: :grade(2, 1, 0) },
  Step { action: :choose(true, false) },
  Step { action: :price(0, 0, 315) },
  Step { action: :price(1, 0, 210) },
  Step { action: :record(0, none, 1003), role: :sorter },
  Step { action: :record(1, none, 5) },
  Step { action: :record(1, none, 200) },
  Step { action: :sell(1, false, false, true) },
]

fn new_world() -> World {
  var world = World { coop: Cooperative { boss: coordinator(), buyer_ids: Map(), item_ids: Map() } }
  for name in item_names { world.coop.item_ids[name] = add_item(world.coop.boss, name) }
  for name in buyer_names {
    id = add_buyer(world.coop.boss, name)
    for mark in marks[..2] {
      world.grade_ids[(name, mark)] = world.coop.boss.send(Server.grades.add(id, mark))
    }

    world.coop.buyer_ids[name] = id
  }

  world
}

fn run(steps: [Step]) {
  run_and_then(steps, (_, _) => {})
}

fn run_and_then(steps: [Step], finish: fn(World, Model)) {
  play(() => {
    var world = new_world(), model = Model {}, history = List<Model>()
    var members: List<TestClient> = [sorter("ana"), seller("bia"), coordinator()]
    for i, step in opening + steps {
      history.push(model)
      take_step(edit model, world, members[Int(step.role)], step, history[max(0, i - step.age)])

      // A session doesn't last for ever.
      if step.action is :wait_four_days {
        members = usernames.map(name => signed_in(name))
        world.coop.boss = members[2]
      }

      follow_piles(edit model, world.coop.boss)
      if i < opening.size { continue }
      compare_stock(world, model)
      compare_sales(world, model)
    }

    finish(world, model)
  })
}

test "the server accepts just the trading that a plain model does, and agrees with it after each step" (
  steps: Steps,
) {
  set_time_limit(5m)
  run(steps)
}

test "the same holds for each pair of changes, whether or not the second's screen shows the first" {
  set_time_limit(5m)
  actions: List<Action> = [
    :price(1, 0, 315),
    :record(0, none, 7),
    :record(0, 1, 7),
    :correct(0, 990),
    :delete(1),
    :sell(1, true, true, false),
    :cancel(0),
    :grade(1, 0, 1),
    :remove_item(2),
  ]
  run([
    Step { role: :coordinator, action: actions[each(0..9)] },
    Step { role: :coordinator, action: actions[each(0..9)], age: each(0, 1) },
  ])
}

test "and for a join before or after another change" {
  set_time_limit(5m)
  actions: List<Action> = [
    :join(3, 1),
    :join(1, 3),
    :join(2, 1),
    :correct(1, 19_994),
    :delete(1),
    :sell(1, false, true, false),
    :cancel(0),
  ]
  (join, other) = (actions[each(0..3)], actions[each(0..7)])
  (first, second) = each((join, other), (other, join))
  run([
    // The caps move to the second pile, so bale 4 holds more than bales 2 and 3 do.
    Step { action: :grade(0, 0, 1) },
    Step { action: :record(1, none, 7) },
    Step { role: :coordinator, action: first },
    Step { role: :coordinator, action: second, age: each(0, 1) },
  ])
}

// ## The form for a bale

// Records a bale of each pile that has ever lost an item, without touching a tick.
fn compare_forms(world: World, model: Model) {
  boss = world.coop.boss
  for pile in Set.of(model.stays.map(it => it.pile)) {
    (members, leavers, brief) = model.heap(pile)
    tab = boss.open_tab("/stock/new-bale")
    tab.type("Pile number", "{pile}")
    expect tab.texts(css(".heap li")) == members
    expect ticks_shown(tab)
      == leavers.map(it => if brief.has(it) { "[ ] {it}" } else { "[x] {it}" })

    held = (members + leavers).filter(it => not brief.has(it)).sorted()
    if not held.is_empty() {
      tab.type("Weight, in kg", "1")
      tab.click("Save")
      expect boss.send(Server.stock.list()).entries.last()?.items == held
    }

    tab.close()
  }
}

// All that can bring the caps to a pile or take them away, and waits on both sides of each limit.
const moves: List<Action> = [
  :grade(0, 0, 0),
  :grade(0, 0, 1),
  :grade(0, 0, 3),
  :choose(true, false),
  :choose(false, true),
  :choose(false, false),
  :wait_five_minutes,
  :wait_four_days,
  :restart,
]

type Move = Int where 0 <= it <= 8
type Moves = List<Move> where it.size <= 12

test "a leaver starts ticked just if one of the week's stays lasted, however it came and went" (
  drawn: Moves,
) with test_tabs {
  set_time_limit(5m)
  run_and_then(drawn.map(it => Step { action: moves[it] }), compare_forms)
}

test "the same holds for any two stays in one pile, and however long ago they were" with test_tabs {
  set_time_limit(5m)
  (home, away) = (Action.grade(0, 0, 0), each(Action.grade(0, 0, 1), Action.grade(0, 0, 3)))
  var actions = List<Action>()
  for _ in 0..2 {
    actions += [home] + List.filled(each(1, 2), Action.wait_five_minutes)
    actions += [away] + List.filled(each(0, 1), Action.wait_four_days)
  }

  run_and_then(actions.map(action => Step { action }), compare_forms)
}
