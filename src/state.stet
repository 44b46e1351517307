// What the server saves, and the rules that it follows. Rows are held in memory, and each change is
// synced to a log on disk before the reply is sent.
import server/attachments
import server/backend_uploads { SavedFile }
import server/members
import server/private_rows { Private }
import server/saved_state
import server/store
import ../share/amounts { Price, Reais, Weight }
import ../share/descriptions { Description, is_readable, Name, Remark }
import ./naming
import ./overwrites { SeenChoice, SeenGradings }
import ./places
import ./roles { Role }
import ./stays

// A form shows the message that follows each `where`.
pub type UserName = Text
  where not it.is_blank() and it.char_count() <= 100, "Enter a name of up to 100 characters."

pub data Photo { id: Text, file: SavedFile }
pub data Item { description: Description, added_by: Text, photo: Photo? = none }

// These indexes of names aren't unique, since an earlier release may have saved two names that now
// count as the same. `State.rules` stops there being any more.
pub data ItemIndexes { name: store.Index<Text>, added_by: store.Index<Text> }

pub ItemIndexes is store.Indexes<Text, Item> {
  fn add_keys(edit self, _id: Text, item: Item) {
    @name.add(naming.key(item.description.name))
    @added_by.add(item.added_by)
  }
}

pub data BuyerIndexes { name: store.Index<Text> }

pub BuyerIndexes is store.Indexes<Text, Name> {
  fn add_keys(edit self, _id: Text, name: Name) { @name.add(naming.key(name)) }
}

pub type Phone = Text where it.char_count() <= 40, "Keep this to 40 characters."

pub data Contact { phone: Phone, notes: Remark }

pub data GradeIndexes { name: store.Index<(Text, Text)> }

pub GradeIndexes is store.Indexes<(Text, Text), Name> {
  fn add_keys(edit self, key: (Text, Text), name: Name) { @name.add((key.0, naming.key(name))) }
}

// What a buyer has said about an item. If they haven't been asked, there's no row.
pub type Answer = grade(id: Text) | not_bought

pub data Grading { answer: Answer, by: Text, at: Moment }

pub data GradingIndexes { buyer: store.Index<Text>, grade: store.Index<Text> }

pub GradingIndexes is store.Indexes<(Text, Text), Grading> {
  fn add_keys(edit self, key: (Text, Text), grading: Grading) {
    @buyer.add(key.1)
    if grading.answer is :grade(id) { @grade.add(id) }
  }
}

// The buyers that the floor sorts for. `at` is none until some have first been chosen.
pub data Choice { buyer_ids: List<Text> = [], by: Text = "", at: Moment? = none }

// The pile that an item was last in, and the one before that. See places.stet. `since` is when it
// came, unless the example placed it, or a release that didn't note that.
pub data Place { pile: Int, moved: Move? = none, since: Moment? = none }
pub data Move { from: Int, at: Moment }

// `long_one_ended` is when the item last left that pile after a stay that wasn't brief.
pub data BriefStay { long_one_ended: Moment? }

// A bale's row is never removed, so its number can't be used again.
pub type Standing = in_stock | sold(sale: Int) | deleted | joined(into: Int)

pub data Bale {
  item_ids: List<Text>,
  weight: Weight,
  pile: Int,
  by: Text,
  at: Moment,
  standing: Standing = :in_stock,
} where item_ids.size > 0

// What a bale adds to the stock's weight, in tenths of a kilo.
fn tenths_in_stock(bale: Bale) -> Int {
  if bale.standing is :in_stock { bale.weight.units } else { 0 }
}

pub data BaleIndexes { in_stock: store.Index<Int> }

pub BaleIndexes is store.Indexes<Int, Bale> {
  fn add_keys(edit self, number: Int, bale: Bale) {
    if bale.standing is :in_stock { @in_stock.add(number) }
  }
}

pub type Bales = store.Table<Int, Bale, store.InMemory, BaleIndexes>

// A sale has its own copy of each name and figure, so nothing that's done later changes it.
pub data Named { id: Text, name: Text }

pub data SoldBale {
  number: Int,
  items: List<Named>,
  grade: Named,
  weight: Weight,
  price: Price,
  worth: Reais,
}

pub data Sale {
  at: Moment,
  seller: Named,
  buyer: Named,
  bales: List<SoldBale>,
  is_cancelled: Bool = false,
}

pub type State {
  pub names: store.Table<Text, UserName> = store.Table(),                             // by user id
  pub items: store.Table<Text, Item, store.InMemory, ItemIndexes> = store.Table(),    // by id
  pub buyers: store.Table<Text, Name, store.InMemory, BuyerIndexes> = store.Table(),  // by id
  pub contacts: store.Table<Text, Private<Contact>> = store.Table(),                  // by buyer

  // The id of the coordinator who made each member's latest code, by the member's id.
  pub code_makers: store.Table<Text, Text> = store.Table(),

  // By buyer and id.
  pub grades: store.Table<(Text, Text), Name, store.InMemory, GradeIndexes> = store.Table(),

  // By buyer and grade. A grade with no price has no row.
  pub prices: store.Table<(Text, Text), Price> = store.Table(),

  // By item and buyer. These and the choice are written by the methods below.
  pub readonly gradings: store.Table<(Text, Text), Grading, store.InMemory, GradingIndexes> =
    store.Table(),

  pub readonly choice: Choice = Choice {},

  // By item. Only `add_to_change` writes these, so no mutation can set a pile's number by itself.
  pub readonly places: store.Table<Text, Place> = store.Table(),

  // When an item last left a pile, by the pile's number and the item. A row lasts for a week, even
  // if its item is removed, and is written along with `places`.
  pub readonly departures: store.Table<(Int, Text), Moment> = store.Table(),

  // This has a row beside each of those departures that ended a brief stay. See stays.stet.
  pub readonly brief_stays: store.Table<(Int, Text), BriefStay> = store.Table(),

  pub bales: Bales = store.Table(),                   // by number
  pub sales: store.Table<Int, Sale> = store.Table(),  // by number
}

pub State is store.Tables

// Gives each of the seen gradings this value, or removes them all if it's none.
pub fn State.regrade(edit self, seen: SeenGradings, grading: Grading?) {
  claim every key: (Text, Text) {
    @gradings.row(key) == if seen.keys.has(key) { grading } else { old @gradings.row(key) }
  }

  for key in seen.keys {
    match grading {
      some(given) => @gradings.put(key, given)
      none => @gradings.remove(key)
    }
  }
}

pub fn State.choose(edit self, _seen: SeenChoice, choice: Choice) { @choice = choice }

// These two need no check, since they panic if there's anything to overwrite.
pub fn State.add_grading(edit self, key: (Text, Text), grading: Grading) {
  require not @gradings.has(key)

  @gradings.insert(key, grading)
}

pub fn State.choose_first(edit self, choice: Choice) {
  require @choice.buyer_ids.is_empty()

  @choice = choice
}

// A sorter who has this many items with no answer can't add another.
pub const most_unanswered = 200

// Counts the items that a member has added, and that no buyer has answered for.
pub fn State.unanswered_count(self, user_id: Str) -> Int {
  own = @items.all_with_key(it => it.added_by, user_id).keys()
  own.count(id => @gradings.count_under(id) == 0)
}

// The bales in stock, in the order of their numbers.
pub fn State.stock(self) -> List<(Int, Bale)> { @bales.all_by(it => it.in_stock).to_list() }

pub fn State.is_in_stock(self, item_id: Str) -> Bool {
  claim result == (any number: Int {
    @bales.row(number) is some(bale) and bale.standing is :in_stock and bale.item_ids.has(item_id)
  })

  @stock().any(((_, bale)) => bale.item_ids.has(item_id))
}

// Whether a bale could be sold like this now. It's in stock, the buyer puts all of it in that
// grade, and the figures are the saved ones. This shares no code with the making of a sale.
pub fn State.is_fair(self, buyer_id: Str, sold: SoldBale) -> Bool {
  bale = @bales.get(sold.number) else return false
  bale.standing is :in_stock
    and sold.items.map(it => it.id) == bale.item_ids
    and bale.item_ids.all(
      id => @gradings.get((id, buyer_id))?.answer == some(:grade(sold.grade.id))
    )
    and sold.weight == bale.weight
    and @prices.get((buyer_id, sold.grade.id)) == sold.price
    and amounts.is_worth(sold.worth, sold.weight, sold.price)
}

pub fn are_different(numbers: [Int]) -> Bool {
  claim result == numbers.all_distinct(it => it)

  Set.of(numbers).size == numbers.size
}

// Whether a sale has this bale in it, and hasn't been cancelled.
fn State.has_sold(self, sale_number: Int, bale_number: Int) -> Bool {
  claim result == @is_sold_in(bale_number, sale_number)

  @sales.read(
    sale_number,
    sale => not sale.is_cancelled and sale.bales.any(it => it.number == bale_number),
  ) else false
}

// Whether each bale that a sale names is marked as sold in it, just if it really is.
fn State.agrees_with(self, number: Int, named: Sale?) -> Bool {
  claim result
    == (if named is some(sale) {
      every it in sale.bales {
        (@bales.row(it.number)?.standing == some(:sold(number))) == @is_sold_in(it.number, number)
      }
    })

  sale = named else return true
  sale.bales.all(it => {
    (@bales.get(it.number)?.standing == some(:sold(number))) == @has_sold(number, it.number)
  })
}

pub const database = saved_state.Database<State>.new()

// Members sign in with a username, and their session is in a cookie.
pub const store_options: saved_state.Options = saved_state.Options {
  members: members.Options {
    token_transport: :cookie,
    // So that a coordinator who leaves can be removed by another.
    top_role: Role.coordinator.rank(),
  },
  files: attachments.Options { max_bytes_per_owner: 200_000_000 },  // about 2,000 photos
}

pub State is saved_state.Stored {
  keeps_members = true
  keeps_jobs = true
  keeps_files = true
  staff_role = Role.coordinator.rank()  // The lowest rank for an export that takes `Staff`.

  fn add_to_change(before: State, edit after: State, edit tx: saved_state.Tx) {
    claim if tx.role >= Role.seller.rank() { places.are_up_to_date(after) }
    claim if tx.role >= Role.seller.rank() { places.numbers_rest(before, after, tx.now) }
    claim places.no_rest_is_cut_short(old after, after, tx.now)
    claim if tx.role >= Role.seller.rank() { stays.are_noted(before, after, tx.now) }
    claim stays.are_kept(old after, after, tx.now)

    // An item that's set aside keeps its row, for when it comes back.
    for id in after.places.all().keys() {
      if not after.items.has(id) { after.places.remove(id) }
    }

    // A sorter can't change the grades or the chosen buyers, which are all that the piles follow.
    if tx.role < Role.seller.rank() { return }
    after.renumber(before, tx.now)
  }

  // This runs after every change, and if a rule is broken, nothing is saved. Each `proved require`
  // also has it proved that no mutation ever tries, including any that's added later.
  fn rules(before: State, after: State, edit tx: saved_state.Tx) {
    State {
      names,
      items,
      buyers,
      contacts,
      code_makers,
      grades,
      prices,
      gradings,
      choice,
      places: numbers,
      departures,
      brief_stays,
      bales,
      sales,
    } = after

    is_sorter = tx.role < Role.seller.rank()

    only_own_name = names.all_changes(before.names, (member_id, _, _) => member_id == tx.user_id)
    tx.guard_rule(
      "only a coordinator can set someone else's name",
      only_own_name or tx.role >= Role.coordinator.rank(),
    )

    own_codes = code_makers.all_changes(before.code_makers, (_, _, maker_id) => {
      maker_id == tx.user_id and tx.role >= Role.coordinator.rank()
    })

    tx.guard_rule("only a coordinator makes a code, and in their own name", own_codes)

    // A name that was saved before this rule may stay, so it isn't one of the invariants.
    are_readable = names.all_new_values(before.names, it => it, is_readable)
      and items.all_new_values(before.items, it => it.description.name, is_readable)
      and buyers.all_new_values(before.buyers, it => it, is_readable)
      and grades.all_new_values(before.grades, it => it, is_readable)
    kept_readable = tx.keeps_rule("a new or changed name can be read", are_readable)
    proved require kept_readable

    are_unique = items.all_new_values(
      before.items,
      it => it.description.name,
      name => items.count_by(it => it.name, naming.key(name)) == 1,
    )
      and buyers.all_new_values(
        before.buyers,
        it => it,
        name => buyers.count_by(it => it.name, naming.key(name)) == 1,
      )
      and grades.all_changes(before.grades, ((buyer_id, _), old_name, new_name) => {
        name = new_name else return true
        old_name == name or grades.count_by(it => it.name, (buyer_id, naming.key(name))) == 1
      })

    tx.guard_rule("a new or changed name isn't taken", are_unique)

    own_items = items.all_changes(before.items, (_, old_item, new_item) => {
      new_item is none or new_item?.added_by == (old_item?.added_by else tx.user_id)
    })

    kept_owners = tx.keeps_rule("nobody can put an item in someone else's name", own_items)
    proved require kept_owners

    same_buyers = buyers.all_changes(before.buyers, (_, _, _) => false)
      and contacts.all_changes(before.contacts, (_, _, _) => false)
    kept_buyers = tx.keeps_rule("a sorter can't change a buyer", not is_sorter or same_buyers)
    proved require kept_buyers

    same_grades = grades.all_changes(before.grades, (_, _, _) => false)
      and gradings.all_changes(before.gradings, (_, _, _) => false)
    kept_grades = tx.keeps_rule("a sorter can't change a grade", not is_sorter or same_grades)
    proved require kept_grades

    same_prices = prices.all_changes(before.prices, (_, _, _) => false)
    kept_prices = tx.keeps_rule("a sorter can't change a price", not is_sorter or same_prices)
    proved require kept_prices

    only_own_ungraded = items.all_changes(before.items, (id, old_item, _) => {
      previous = old_item else return true
      previous.added_by == tx.user_id and before.gradings.count_under(id) == 0
    })

    kept_items = tx.keeps_rule(
      "a sorter can only change their own item, until it's graded",
      not is_sorter or only_own_ungraded,
    )
    proved require kept_items

    // By the rules above, all that a sorter adds or removes is their own, and has no answer.
    growth = items.size() - before.items.size()
    kept_limit = tx.keeps_rule(
      "a sorter can't add items beyond their limit",
      not is_sorter
        or growth <= 0
        or before.unanswered_count(tx.user_id) + growth <= most_unanswered,
    )
    proved require kept_limit

    may_choose = tx.role >= Role.coordinator.rank() or choice == before.choice
    kept_choice = tx.keeps_rule("only a coordinator changes the chosen buyers", may_choose)
    proved require kept_choice

    same_names = choice.buyer_ids.all(id => buyers.get(id) == before.buyers.get(id))
    kept_names = tx.keeps_rule(
      "only a coordinator renames a chosen buyer",
      tx.role >= Role.coordinator.rank() or same_names,
    )
    proved require kept_names

    same_numbers = numbers.all_changes(
      before.places,
      (id, _, place) => place is none and not items.has(id),
    )
      and departures.all_changes(before.departures, (_, _, _) => false)
      and brief_stays.all_changes(before.brief_stays, (_, _, _) => false)
    kept_numbers = tx.keeps_rule("a sorter can't renumber the piles", not is_sorter or same_numbers)
    proved require kept_numbers

    same_contents = bales.all_changes(before.bales, (_, old_bale, new_bale) => {
      old_bale is none or new_bale?.item_ids == old_bale?.item_ids
    })

    kept_contents = tx.keeps_rule("a bale keeps its number and its items", same_contents)
    proved require kept_contents

    only_in_stock = bales.all_changes(before.bales, (_, old_bale, new_bale) => {
      previous = old_bale else return true
      match previous.standing {
        :in_stock => true
        :sold(_) => new_bale == Bale { ..previous, standing: :in_stock }
        :deleted | :joined(_) => false
      }
    })

    tx.guard_rule("only a bale in stock is corrected, deleted or joined", only_in_stock)

    joins_nothing =
      bales.all_changes(before.bales, (_, _, bale) => bale?.standing is not some(:joined(_)))
    kept_weight = tx.keeps_rule(
      "joining never changes the total weight in stock",
      joins_nothing or bales.total_change(before.bales, tenths_in_stock) == 0,
    )
    proved require kept_weight

    // Otherwise a buyer could be sold something that the bale's list doesn't have.
    hides_nothing = bales.all_changes(before.bales, (_, _, new_bale) => {
      bale = new_bale else return true
      :joined(into) = bale.standing else return true
      kept = bales.get(into) else return false
      kept.standing is :in_stock
        and kept.pile == bale.pile
        and bale.item_ids.all(id => kept.item_ids.has(id))
    })

    kept_listed = tx.keeps_rule(
      "a bale is only joined into one in stock, from its pile, that has all its items",
      hides_nothing,
    )
    proved require kept_listed

    only_new_bales = bales.all_changes(before.bales, (_, old_bale, new_bale) => {
      old_bale is none and new_bale?.standing == :in_stock
    })

    kept_bales =
      tx.keeps_rule("a sorter can only add a bale to the stock", not is_sorter or only_new_bales)
    proved require kept_bales

    same_sales = sales.all_changes(before.sales, (_, _, _) => false)
    kept_sales = tx.keeps_rule("a sorter can't make a sale", not is_sorter or same_sales)
    proved require kept_sales

    own_sales = sales.all_new_values(before.sales, it => it.seller.id, id => id == tx.user_id)
    kept_sellers = tx.keeps_rule("a sale is saved under the account that made it", own_sales)
    proved require kept_sellers

    are_fair = sales.all_changes(before.sales, (_, old_sale, new_sale) => {
      sale = new_sale else return true
      old_sale is not none
        or (are_different(sale.bales.map(it => it.number))
          and sale.bales.all(it => before.is_fair(sale.buyer.id, it)))
    })

    kept_fair =
      tx.keeps_rule("a bale is only sold to a buyer who takes it, at their price", are_fair)
    proved require kept_fair

    are_fixed = sales.all_changes(before.sales, (_, old_sale, new_sale) => {
      previous = old_sale else return new_sale?.is_cancelled == false
      tx.role >= Role.coordinator.rank() and new_sale == Sale { ..previous, is_cancelled: true }
    })

    kept_fixed = tx.keeps_rule("a sale never changes, unless a coordinator cancels it", are_fixed)
    proved require kept_fixed

    // No mutation ever tries to save rows that aren't valid.
    if not tx.skips_proof {
      proved require if before.is_valid() { after.is_valid() }
      proved require if before.bales_add_up() { after.bales_add_up() and only_in_stock }
      proved require if before.bales_add_up() and before.has_baled_items() {
        after.has_baled_items()
      }
    }
  }

  // These are checked after every change, and on all the rows when a new release starts.
  fn invariants(before: State, after: State, edit checks: saved_state.Checks) {
    State { items, buyers, grades, prices, gradings, choice, bales, sales, .. } = after

    checks.guard_rule("every chosen buyer exists", choice.buyer_ids.all(id => buyers.has(id)))

    is_sound = gradings.all_changes(before.gradings, ((item_id, buyer_id), _, grading) => {
      answer = grading?.answer else return true
      if answer is :grade(id) and not grades.has((buyer_id, id)) { return false }
      items.has(item_id) and buyers.has(buyer_id)
    })

    checks.guard_rule("a grading is of a real item, in one of its buyer's own grades", is_sound)

    items_go_whole =
      items.all_changes(before.items, (id, _, _) => items.has(id) or gradings.count_under(id) == 0)
    buyers_go_whole = buyers.all_changes(before.buyers, (id, _, _) => {
      buyers.has(id) or gradings.count_by(it => it.buyer, id) == 0
    })

    grades_go_empty = grades.all_changes(before.grades, (key, _, _) => {
      grades.has(key) or gradings.count_by(it => it.grade, key.1) == 0
    })

    checks.guard_rule(
      "no grading is left behind",
      items_go_whole and buyers_go_whole and grades_go_empty,
    )

    checks.guard_rule(
      "a price is for one of its buyer's grades",
      prices.all_changes(before.prices, (key, _, price) => price is none or grades.has(key))
        and grades.all_changes(
          before.grades,
          (key, _, _) => grades.has(key) or not prices.has(key),
        ),
    )

    baled_items_exist = bales.all_changes(before.bales, (_, _, new_bale) => {
      bale = new_bale else return true
      bale.standing is not :in_stock or bale.item_ids.all(id => items.has(id))
    })

    checks.guard_rule(
      "the items of a bale in stock exist",
      baled_items_exist
        and items.all_changes(
          before.items,
          (id, _, _) => items.has(id) or not after.is_in_stock(id),
        ),
    )

    // A bale says which sale it's in, so if the two tables agree, it can't be in two.
    bales_agree = bales.all_changes(before.bales, (number, old_bale, new_bale) => {
      (was, now) = (old_bale?.standing, new_bale?.standing)
      if now is some(:sold(sale)) and not after.has_sold(sale, number) { return false }
      some(:sold(earlier)) = was else return true
      was == now or not after.has_sold(earlier, number)
    })

    sales_agree = sales.all_changes(before.sales, (number, old_sale, new_sale) => {
      after.agrees_with(number, old_sale) and after.agrees_with(number, new_sale)
    })

    checks.guard_rule(
      "a bale is sold just when it's in an uncancelled sale, and in only one",
      bales_agree and sales_agree,
    )

    // These guards are enough, so a server can't start on rows that aren't valid, either.
    proved require if before.is_valid() and checks.have_passed() { after.is_valid() }
    proved require if before.bales_add_up() and checks.have_passed() { after.bales_add_up() }
    proved require if before.has_baled_items() and checks.have_passed() { after.has_baled_items() }
  }
}

fn State.renumber(edit self, before: State, now: Moment) {
  claim identical(self, State {
    ..old self,
    places: @places,
    departures: @departures,
    brief_stays: @brief_stays,
  })

  claim places.are_up_to_date(self) and places.numbers_rest(before, self, now)
  claim places.no_rest_is_cut_short(old self, self, now)
  claim stays.are_noted(before, self, now) and stays.are_kept(old self, self, now)

  (changed, left) = places.changes(before, self, now)
  for id, place in changed { @places.put(id, place) }
  for (key, at) in @departures.all().to_list() {
    invariant every kept: (Int, Text) {
      if old @departures.row(kept) is some(left_at) and now - left_at <= 168h {
        @departures.row(kept) == left_at and @brief_stays.row(kept) == old @brief_stays.row(kept)
      }
    }

    if places.is_recent(at, now) { continue }
    @departures.remove(key)
    @brief_stays.remove(key)
  }

  for id, pile in left {
    invariant stays.are_kept(old self, self, now)
    invariant every done, number in left {
      _rest.has(done)
        or (@departures.row((number, done)) == now
          and stays.is_noted(before, self, (number, done), now))
    }

    @departures.put((pile, id), now)
    match stays.if_brief(before, id, pile, now) {
      some(stay) => @brief_stays.put((pile, id), stay)
      none => @brief_stays.remove((pile, id))
    }
  }

  prove every id: Text {
    @places.row(id)?.pile == places.number_after(old self, changed, id)
  }

  prove every id: Text { places.has_pile(self, id) == places.has_pile(old self, id) }
  prove every a: Text {
    every b: Text {
      places.are_alike(self, a, b) == places.are_alike(old self, a, b)
    }
  }
}

// Every chosen buyer exists, and every grading is of a real item, in one of its buyer's own grades.
pub spec fn State.is_valid(self) -> Bool {
  (every id in @choice.buyer_ids { @buyers.row(id) is not none })
    and (every key: (Text, Text) {
      if @gradings.row(key) is some(grading) {
        @items.row(key.0) is not none
          and @buyers.row(key.1) is not none
          and (if grading.answer is :grade(id) { @grades.row((key.1, id)) is not none })
      }
    })
}

// A bale is marked as sold in a sale exactly when that sale has it, and hasn't been cancelled.
pub spec fn State.bales_add_up(self) -> Bool {
  every bale: Int {
    every sale: Int {
      (@bales.row(bale)?.standing == some(:sold(sale))) == @is_sold_in(bale, sale)
    }
  }
}

pub spec fn State.is_sold_in(self, bale_number: Int, sale_number: Int) -> Bool {
  @sales.row(sale_number) is some(sale)
    and not sale.is_cancelled
    and (any sold in sale.bales { sold.number == bale_number })
}

// Every item of a bale in stock exists.
pub spec fn State.has_baled_items(self) -> Bool {
  every number: Int {
    if @bales.row(number) is some(bale) and bale.standing is :in_stock {
      every id in bale.item_ids { @items.row(id) is not none }
    }
  }
}

// No bale is counted twice, or goes missing without having been deleted or joined.
pub proof fn each_bale_is_in_one_place(db: State, number: Int, a: Int, b: Int) {
  require db.bales_add_up()

  spec standing = db.bales.row(number)?.standing
  claim if db.is_sold_in(number, a) and db.is_sold_in(number, b) { a == b }
  claim if standing is some(:in_stock | :deleted | :joined(_)) { not db.is_sold_in(number, a) }
  claim if standing is some(:sold(sale)) { db.is_sold_in(number, sale) }
}

pub proof fn new_state_is_valid() {
  claim State {}.bales_add_up() and State {}.has_baled_items()
  claim State {}.is_valid() and places.are_up_to_date(State {})
}
