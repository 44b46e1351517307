// These tests break each rule on purpose. The mutations never do, so nothing else would notice if a
// rule were weakened or removed.

// Ana has added cans, jugs and tubs. The buyer Eco puts the cans and the jugs in their grade
// "metal". Of three bales of jugs, 1 is in stock, 2 was deleted and 3 was sold to Eco.
fn sample() -> State {
  var db = State {}
  db.items.put("cans", item("Cans", "ana"))
  db.items.put("tubs", item("Tubs", "ana"))
  for id in ["eco", "other", "chosen"] { db.buyers.put(id, id) }
  db.choice.buyer_ids.push("chosen")
  db.grades.put(("eco", "metal"), "Metal")
  db.grades.put(("eco", "spare"), "Spare")
  db.prices.put(("eco", "spare"), 2)
  db.gradings.put(("cans", "eco"), grading(:grade("metal")))
  db.items.put("jugs", item("Jugs", "ana"))
  db.gradings.put(("jugs", "eco"), grading(:grade("metal")))
  db.bales.put(1, bale(["jugs"]))
  db.bales.put(2, bale(["jugs"], standing: :deleted))
  db.prices.put(("eco", "metal"), 3)
  db.bales.put(3, bale(["jugs"], standing: :sold(1)))
  db.sales.put(1, sale([sold_bale(3)]))
  db.places.put("tubs", Place { pile: 1 })
  db.departures.put((1, "tubs"), Moment.epoch())
  db
}

// Other modules can't make a State or write its `readonly` fields, so their tests use these.
pub fn empty_state() -> State { State {} }

// What's saved when a coordinator's change leaves the items, gradings and choice that `next` has.
pub fn after_change(before: State, next: State, now: Moment) -> State {
  var after = copy before
  (after.items, after.gradings, after.choice) = (copy next.items, copy next.gradings, next.choice)
  for id in before.places.all().keys() {
    if not after.items.has(id) { after.places.remove(id) }
  }

  after.renumber(before, now)
  after
}

fn item(name: Name, added_by: Str) -> Item { Item { description: Description { name }, added_by } }
fn grading(answer: Answer) -> Grading { Grading { answer, by: "bia", at: Moment.epoch() } }

fn bale(item_ids: List<Text>, standing: Standing = :in_stock) -> Bale {
  require item_ids.size > 0

  Bale { item_ids, weight: 10, pile: 1, by: "ana", at: Moment.epoch(), standing }
}

fn named(id: Str) -> Named { Named { id, name: id } }

fn sold_bale(number: Int) -> SoldBale {
  SoldBale {
    number,
    items: [named("jugs")],
    grade: named("metal"),
    weight: 10,
    price: 3,
    worth: 30,
  }
}

fn sale(bales: List<SoldBale>, to: Str = "eco") -> Sale {
  Sale { at: Moment.epoch(), seller: named("ana"), buyer: named(to), bales }
}

fn is_allowed(user_id: Str, role: Role, make_edit: fn(edit State)) -> Bool {
  is_allowed_from(sample(), user_id, role, make_edit)
}

fn is_allowed_from(before: State, user_id: Str, role: Role, make_edit: fn(edit State)) -> Bool {
  var after = copy before, tx = saved_state.fake_tx(user_id, Moment.epoch(), role.rank())
  make_edit(edit after)
  saved_state.run_rules(before, after, edit tx)
  tx.broken_rule is none
}

// Returns the roles in which Ana could make the edit.
fn who_may(make_edit: fn(edit State)) -> List<Role> {
  Role.all.filter(role => is_allowed("ana", role, make_edit))
}

test "only a coordinator can set someone else's name" {
  expect who_may(db => db.names.put("ana", "Ana")) == Role.all
  expect who_may(db => db.names.put("bia", "Bia")) == [:coordinator]
}

test "only a coordinator makes a code, and in their own name" {
  expect who_may(db => db.code_makers.put("edu", "ana")) == [:coordinator]
  expect who_may(db => db.code_makers.put("edu", "bia")).is_empty()
}

test "a new or changed name can be read" {
  (id, blank) = (each("new", "eco"), "\u{2800}")
  expect who_may(db => db.names.put("ana", blank)).is_empty()
  expect who_may(db => db.items.put(each("new", "tubs"), item(blank, "ana"))).is_empty()
  expect who_may(db => db.buyers.put(id, blank)).is_empty()
  expect who_may(db => db.grades.put(("eco", each("new", "metal")), blank)).is_empty()
}

test "a new or changed name isn't taken" {
  expect who_may(db => db.items.put(each("new", "tubs"), item("CANS", "ana"))).is_empty()
  expect who_may(db => db.buyers.put(each("new", "other"), "Éco")).is_empty()
  expect who_may(db => db.grades.put(("eco", each("new", "spare")), "Me tal")).is_empty()
  expect who_may(db => db.grades.put(("other", "new"), "Metal")) == [:seller, :coordinator]
}

test "nobody can put an item in someone else's name" {
  expect who_may(db => db.items.put("jars", item("Jars", "ana"))) == Role.all
  expect who_may(db => db.items.put(each("jars", "tubs"), item("Jars", "bia"))).is_empty()
}

test "a sorter can't change a buyer" {
  contact = Private("sellers", Contact { phone: "1", notes: "" })
  expect who_may(db => db.buyers.put("eco", "Ecoplast")) == [:seller, :coordinator]
  expect who_may(db => db.contacts.put("eco", contact)) == [:seller, :coordinator]
}

test "a sorter can't change a grade" {
  key = (each("cans", "tubs"), "eco")
  expect who_may(db => db.gradings.put(key, grading(:not_bought))) == [:seller, :coordinator]
  expect who_may(db => db.gradings.remove(("cans", "eco"))) == [:seller, :coordinator]
  expect who_may(db => db.grades.put(("eco", "metal"), "Scrap")) == [:seller, :coordinator]
}

test "a sorter can only change their own item, until it's graded" {
  expect who_may(db => db.items.put("tubs", item("Pots", "ana"))) == Role.all
  expect who_may(db => db.items.put("cans", item("Tins", "ana"))) == [:seller, :coordinator]
  expect not is_allowed("edu", :sorter, db => db.items.remove("tubs"))
}

fn add_items(edit db: State, count: Int) {
  for i in 0..count { db.items.put("{i}", item("Thing {i}", "ana")) }
}

test "a sorter can't add items beyond their limit" {
  // Ana's tubs have no answer, and her cans have one.
  expect who_may(db => add_items(edit db, 199)) == Role.all
  expect who_may(db => add_items(edit db, 200)) == [:seller, :coordinator]
}

test "only a coordinator changes the chosen buyers, who have to exist" {
  expect who_may(db => db.choice.buyer_ids.push("eco")) == [:coordinator]
  expect who_may(db => db.choice.buyer_ids.clear()) == [:coordinator]
  expect who_may(db => db.choice.buyer_ids.push("nobody")).is_empty()
  expect who_may(db => db.buyers.remove("chosen")).is_empty()
}

test "only a coordinator renames a chosen buyer" {
  expect who_may(db => db.buyers.put("chosen", each("Other name", "Chosen"))) == [:coordinator]
}

test "a sorter can't renumber the piles" {
  id = each("cans", "tubs")
  expect who_may(db => db.places.put(id, Place { pile: 2 })) == [:seller, :coordinator]
  expect who_may(db => db.places.remove("tubs")) == [:seller, :coordinator]
  expect who_may(db => db.departures.put((2, id), Moment.epoch())) == [:seller, :coordinator]
  expect who_may(db => db.departures.remove((1, "tubs"))) == [:seller, :coordinator]
  expect who_may(db => db.brief_stays.put((1, "tubs"), BriefStay { long_one_ended: none }))
    == [:seller, :coordinator]

  // Ana's tubs were once in a pile, and the number that's being kept for them goes when they do.
  expect who_may(db => db.items.remove("tubs")) == Role.all
}

test "a grading is of a real item, in one of its buyer's own grades" {
  expect who_may(db => db.gradings.put(("tubs", "other"), grading(:grade("metal")))).is_empty()
  expect who_may(db => db.gradings.put(("jars", "eco"), grading(:not_bought))).is_empty()
  expect who_may(db => db.gradings.put(("tubs", "nobody"), grading(:not_bought))).is_empty()
}

test "no grading is left behind" {
  expect who_may(db => db.items.remove("cans")).is_empty()
  expect who_may(db => db.buyers.remove("eco")).is_empty()
  expect who_may(db => db.grades.remove(("eco", "metal"))).is_empty()
}

test "a sorter can't change a price, which is for one of its buyer's grades" {
  expect who_may(db => db.prices.put(("eco", "metal"), 1.5)) == [:seller, :coordinator]
  expect who_may(db => db.prices.remove(("eco", "spare"))) == [:seller, :coordinator]
  expect who_may(db => db.prices.put(("other", "metal"), 1.5)).is_empty()
  expect who_may(db => db.grades.remove(("eco", "spare"))).is_empty()
}

test "a bale keeps its number and its items" {
  expect who_may(db => db.bales.remove(1)).is_empty()
  expect who_may(db => db.bales.put(1, bale(["cans"]))).is_empty()
  expect who_may(db => db.bales.put(1, bale(["jugs", "cans"]))).is_empty()
}

test "a sorter can only add a bale to the stock" {
  expect who_may(db => db.bales.put(db.bales.size() + 1, bale(["cans"]))) == Role.all
  expect who_may(db => db.bales.put(1, Bale { ..bale(["jugs"]), weight: 9 }))
    == [:seller, :coordinator]
  expect who_may(db => db.bales.put(1, bale(["jugs"], standing: :deleted)))
    == [:seller, :coordinator]
}

test "only a bale in stock is corrected or deleted" {
  expect who_may(db => db.bales.put(2, bale(["jugs"]))).is_empty()
  expect who_may(db => db.bales.put(3, bale(["jugs"], standing: :deleted))).is_empty()
  expect who_may(db => _ = db.bales.update(each(2, 3), it => { it.weight = 9 })).is_empty()
}

// Gives bale 1 this weight, and marks bale 4 as joined into a bale.
fn join(edit db: State, weight: Weight, into: Int = 1) {
  _ = db.bales.update(1, it => { it.weight = weight })
  _ = db.bales.update(4, it => { it.standing = :joined(into) })
}

// As `who_may`, when the sample also has this as its bale 4.
fn who_may_with(fourth: Bale, make_edit: fn(edit State)) -> List<Role> {
  var before = sample()
  before.bales.put(4, fourth)
  Role.all.filter(role => is_allowed_from(before, "ana", role, make_edit))
}

test "a sorter can't join bales, and joining never changes the total weight in stock" {
  expect who_may_with(bale(["jugs"]), db => join(edit db, 20)) == [:seller, :coordinator]
  expect who_may_with(bale(["jugs"]), db => join(edit db, each(10, 19.9, 20.1))).is_empty()
}

test "a bale is only joined into one in stock, from its pile, that has all its items" {
  expect who_may_with(bale(["jugs"]), db => join(edit db, 20, into: each(2, 3, 4, 99))).is_empty()
  expect who_may_with(Bale { ..bale(["jugs"]), pile: 2 }, db => join(edit db, 20)).is_empty()
  expect who_may_with(bale(["jugs", "cans"]), db => join(edit db, 20)).is_empty()
}

test "a bale that was joined is never in stock or sold again" {
  joined = bale(["jugs"], standing: :joined(1))
  for standing in [Standing.in_stock, :deleted] {
    expect who_may_with(joined, db => db.bales.put(4, Bale { ..joined, standing })).is_empty()
  }

  expect who_may_with(joined, db => sell(edit db, sale([sold_bale(4)]))).is_empty()
}

fn remove_graded(edit db: State, item_id: Str) {
  db.gradings.remove((item_id, "eco"))
  db.items.remove(item_id)
}

test "the items of a bale in stock exist" {
  expect who_may(db => db.bales.put(db.bales.size() + 1, bale(["cans", "jars"]))).is_empty()
  expect who_may(db => remove_graded(edit db, "jugs")).is_empty()
  expect who_may(db => remove_graded(edit db, "cans")) == [:seller, :coordinator]
}

fn sell(edit db: State, made: Sale) {
  for it in made.bales {
    _ = db.bales.update(it.number, row => { row.standing = :sold(2) })
  }

  db.sales.put(2, made)
}

test "a sorter can't make a sale" {
  expect who_may(db => sell(edit db, sale([sold_bale(1)]))) == [:seller, :coordinator]
}

test "a sale is saved under the account that made it" {
  made = Sale { ..sale([sold_bale(1)]), seller: Named { id: "bia", name: "ana" } }
  expect who_may(db => sell(edit db, made)).is_empty()
}

test "a bale is only sold to a buyer who takes it, at their price" {
  fair = sold_bale(1)
  unfair: List<Sale> = [
    sale([fair], to: "other"),
    sale([fair, fair]),
    sale([sold_bale(2)]),
    sale([sold_bale(3)]),
    sale([SoldBale { ..fair, items: [named("cans")] }]),
    sale([SoldBale { ..fair, grade: named("spare"), price: 2, worth: 20 }]),
    sale([SoldBale { ..fair, weight: 20, worth: 60 }]),
    sale([SoldBale { ..fair, price: 4, worth: 40 }]),
    sale([SoldBale { ..fair, worth: 30.01 }]),
  ]
  for made in unfair { expect who_may(db => sell(edit db, made)).is_empty() }
}

fn cancel(edit db: State, standing: Standing = :in_stock) {
  _ = db.sales.update(1, it => { it.is_cancelled = true })
  db.bales.put(3, bale(["jugs"], standing: standing))
}

test "a sale never changes, unless a coordinator cancels it" {
  expect who_may(db => cancel(edit db)) == [:coordinator]
  expect who_may(db => cancel(edit db, standing: each(:deleted, :sold(1)))).is_empty()
  expect who_may(db => {
    cancel(edit db)
    _ = db.sales.update(1, it => { it.bales[0].worth = 1 })
  }).is_empty()

  expect who_may(db => db.sales.put(1, sale([SoldBale { ..sold_bale(3), worth: 1 }]))).is_empty()
  expect who_may(db => db.sales.put(1, sale([sold_bale(3)], to: "other"))).is_empty()
  expect who_may(db => db.sales.remove(1)).is_empty()
}

test "a bale is sold just when it's in an uncancelled sale, and in only one" {
  expect who_may(db => db.sales.put(2, sale([sold_bale(1)]))).is_empty()
  expect who_may(db => db.bales.put(1, bale(["jugs"], standing: :sold(each(1, 2))))).is_empty()
  expect who_may(db => db.bales.put(3, bale(["jugs"]))).is_empty()
}
