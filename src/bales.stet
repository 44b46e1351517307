// Recording a bale, and correcting, deleting or joining one that's in stock.
import calls { Seen }
import server/backend { Now, Tx, User }
import ../share/amounts { Kilos, TypedWeight, Weight }
import ../share/descriptions { Shape, Tint }
import ./access
import ./items { Item }
import ./places
import ./roles { Role }
import ./state { Bale, State }
import ./stays

// An item as the list shows it. So a new hint or photo doesn't put the list out of date.
pub data Listed { key id: Text, name: Text, shape: Shape, tint: Tint }

// What may be lying under a pile's number. `leavers` have left that pile in the last seven days,
// and `brief` has the ids of those that only stayed briefly, which start unticked.
pub data Heap { pile: Int, items: List<Listed>, leavers: List<Listed>, brief: List<Text> }

export query heap(_user: User, db: State, now: Now, pile: Int) -> Heap { heap_at(db, pile, now) }

fn heap_at(db: State, pile: Int, now: Moment) -> Heap {
  claim result.pile == pile and is_true(db, result, now)

  (numbers, everything) = (places.current(db), items.all(db))
  members = everything.filter(item => numbers.get(item.id) == pile)
  leavers = everything.filter(item => {
    numbers.get(item.id) != pile and places.has_just_left(db, item.id, pile, now)
  })

  brief = leavers.map(item => item.id).filter(id => stays.were_all_brief(db, id, pile, now))
  Heap { pile, items: members.map(listed), leavers: leavers.map(listed), brief }
}

fn listed(item: Item) -> Listed {
  about = item.description
  Listed { id: item.id, name: about.name, shape: about.shape, tint: about.tint }
}

// Returns the new bale's number. `unticked` has the ids of the leavers that aren't in it.
export mutation record(
  edit db: State,
  edit tx: Tx,
  seen: Seen<Heap>,
  unticked: List<Text>,
  weight: TypedWeight,
) -> Int {
  claim if succeeds { is_true(old db, seen.value, old tx.now) }
  claim if succeeds {
    old db.bales.row(result) is none and db.bales.differs_only_at(old db.bales, result)
  }

  claim if succeeds {
    db.bales.row(result) is some(bale)
      and amounts.read_weight(weight) == bale.weight
      and (every id: Text {
        bale.item_ids.has(id)
          == (has(seen.value.items, id) or (has(seen.value.leavers, id) and not unticked.has(id)))
      })
  }

  shown = seen.value
  seen.check_unchanged(heap_at(db, shown.pile, tx.now))
  if not unticked.all(id => shown.leavers.any(it => it.id == id)) {
    fail calls.invalid("Only an item that has left the pile can be unticked.")
  }

  item_ids =
    shown.items.map(it => it.id) + shown.leavers.map(it => it.id).filter(id => not unticked.has(id))
  if item_ids.is_empty() { fail calls.invalid("A bale needs at least one item.") }

  number = db.bales.size() + 1
  db.bales.insert(number, Bale {
    item_ids,
    weight: weight_of(weight),
    pile: shown.pile,
    by: tx.user_id,
    at: tx.now,
  })

  number
}

// What a seller decides on when they correct, delete or join a bale.
pub data Weighing { number: Int, weight: Weight }

export mutation correct(edit db: State, edit tx: Tx, seen: Seen<Weighing>, weight: TypedWeight) {
  spec key = seen.value.number
  claim db.bales.differs_only_at(old db.bales, key)
  claim if succeeds {
    old db.bales.row(key)?.weight == seen.value.weight
      and db.bales.row(key)?.weight == amounts.read_weight(weight)
  }

  access.permit(tx.role, :sell)
  bale = as_seen(db, seen)
  db.bales.put(seen.value.number, Bale { ..bale, weight: weight_of(weight) })
}

export mutation delete(edit db: State, edit tx: Tx, seen: Seen<Weighing>) {
  spec key = seen.value.number
  claim db.bales.differs_only_at(old db.bales, key)
  claim if succeeds {
    old db.bales.row(key)?.weight == seen.value.weight and db.bales.row(key)?.standing == :deleted
  }

  access.permit(tx.role, :sell)
  bale = as_seen(db, seen)
  db.bales.put(seen.value.number, Bale { ..bale, standing: :deleted })
}

// `extra_items` has the names of any items that stop it being joined.
pub data Candidate { bale: Weighing, extra_items: List<Text> }

// The other bales in stock from a bale's pile, in the order of their numbers.
export query candidates(user: User, db: State, number: Int) -> List<Candidate> {
  claim if succeeds {
    every other: Int {
      (any it in result { it.bale.number == other })
        == (other != number
          and db.bales.row(other)?.standing == :in_stock
          and db.bales.row(other)?.pile == db.bales.row(number)?.pile)
    }
  }

  claim if succeeds {
    every it in result { db.bales.row(it.bale.number)?.weight == it.bale.weight }
  }

  access.permit(user.role, :sell)
  kept = in_stock(db, number)
  others = db.stock().filter(((other, bale)) => other != number and bale.pile == kept.pile)
  others.map(((other, bale)) => Candidate {
    bale: Weighing { number: other, weight: bale.weight },
    extra_items: items.names(db, extra_items(kept, bale)),
  })
}

// `kept` keeps its number, and `other` is pressed into it.
pub data Pair { kept: Weighing, other: Weighing }

export mutation join(edit db: State, edit tx: Tx, seen: Seen<Pair>) {
  spec pair = seen.value
  claim succeeds == (old tx.role >= Role.seller.rank() and can_be_joined(old db, pair))
  claim if succeeds { are_joined(old db, db, pair.kept.number, pair.other.number) }
  claim every number: Int {
    number == pair.kept.number
      or number == pair.other.number
      or db.bales.row(number) == old db.bales.row(number)
  }

  access.permit(tx.role, :sell)
  (into, from) = (seen.value.kept.number, seen.value.other.number)
  (kept, other) = (in_stock(db, into), in_stock(db, from))
  if into == from or kept.pile != other.pile {
    fail calls.invalid("Only two different bales from the same pile can be joined.")
  }

  // A bale's items never change, and its buyer has to take all that's really in it.
  if not extra_items(kept, other).is_empty() {
    fail calls.invalid("The other bale holds something that this one doesn't.")
  }

  seen.check_unchanged(Pair {
    kept: Weighing { number: into, weight: kept.weight },
    other: Weighing { number: from, weight: other.weight },
  })

  weight = Weight.of(Kilos(kept.weight) + Kilos(other.weight))
    else fail calls.invalid("Together they'd be too heavy. A bale can't be over 2,000 kg.")
  db.bales.put(into, Bale { ..kept, weight })
  db.bales.put(from, Bale { ..other, standing: :joined(into) })
}

// The ids of the items that only `other` holds. A pile's items can change between two bales.
fn extra_items(kept: Bale, other: Bale) -> List<Text> {
  other.item_ids.filter(id => not kept.item_ids.has(id))
}

fn as_seen(db: State, seen: Seen<Weighing>) -> Bale {
  number = seen.value.number
  bale = in_stock(db, number)
  seen.check_unchanged(Weighing { number, weight: bale.weight })
  bale
}

pub fn in_stock(db: State, number: Int) -> Bale {
  bale = db.bales.get(number) else fail calls.not_found("There's no bale with that number.")
  match bale.standing {
    :in_stock => bale
    :sold(_) => fail calls.not_found("That bale has been sold.")
    :deleted => fail calls.not_found("That bale has been deleted.")
    :joined(into) => fail calls.not_found(`That bale was joined into bale {number}.`)
      .with_value("number", "{into}")
  }
}

fn weight_of(typed: TypedWeight) -> Weight {
  amounts.read_weight(typed) else panic("its type only lets a weight through")
}

// ## What the claims say

// A heap has just its pile's items, and just those others that left it in the last seven days and
// still exist. Of those, the ones that start ticked are those whose long stay ended in those days.
spec fn is_true(db: State, shown: Heap, now: Moment) -> Bool {
  (every id: Text {
    has(shown.items, id) == (places.current(db).get(id) == shown.pile)
  })
    and (every id: Text {
      has(shown.leavers, id)
        == (db.items.row(id) is not none
          and not has(shown.items, id)
          and db.departures.row((shown.pile, id)) is some(at)
          and now - at <= 168h)
    })
    and (every id: Text {
      shown.brief.has(id)
        == (has(shown.leavers, id)
          and not (stays.last_long(db, (shown.pile, id)) is some(at) and now - at <= 168h))
    })
}

// They're two bales in stock from one pile, which weigh what was shown, and 2,000 kg at most
// together. The one that's kept has all of the other's items.
spec fn can_be_joined(db: State, pair: Pair) -> Bool {
  pair.kept.number != pair.other.number
    and db.bales.row(pair.kept.number) is some(kept)
    and db.bales.row(pair.other.number) is some(other)
    and kept.standing is :in_stock
    and other.standing is :in_stock
    and kept.pile == other.pile
    and kept.weight == pair.kept.weight
    and other.weight == pair.other.weight
    and kept.weight.units + other.weight.units <= 20_000
    and (every id in other.item_ids { kept.item_ids.has(id) })
}

// One has both weights, and the other says where it went. Nothing else about either has changed.
spec fn are_joined(before: State, after: State, into: Int, from: Int) -> Bool {
  before.bales.row(into) is some(kept)
    and before.bales.row(from) is some(other)
    and after.bales.row(into) is some(joined)
    and joined.weight.units == kept.weight.units + other.weight.units
    and joined == Bale { ..kept, weight: joined.weight }
    and after.bales.row(from) == Bale { ..other, standing: :joined(into) }
}

spec fn has(list: [Listed], id: Text) -> Bool {
  any item in list { item.id == id }
}
