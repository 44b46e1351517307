// Sorters learn the piles by their numbers, and hang signs over them. So each item's last pile is
// saved, and a pile keeps its number for as long as it can.
//
// This only makes wishes. Whatever they are, `sorting.sort` is proved to group the items rightly.
import ./sorting { Answers, Wish }
import ./state { Move, Place, State }

// Returns the number of each item's pile for this month's buyers, by the item's id.
pub fn current(db: State) -> Map<Text, Int> {
  claim every id: Text { result.has(id) == has_pile(db, id) }
  claim every a, pile_a in result {
    every b, pile_b in result { (pile_a == pile_b) == are_alike(db, a, b) }
  }

  // The numbers are the saved ones, so they only change when those do.
  claim if are_up_to_date(db) {
    every id, pile in result { db.places.row(id)?.pile == pile }
  }

  sorting.sort(db, db.choice.buyer_ids, wishes: last_piles(db))
}

// Whether there are buyers this month, and every one of them has answered for the item.
pub spec fn has_pile(db: State, item_id: Text) -> Bool {
  sorting.is_fully_graded(db, item_id, db.choice.buyer_ids)
}

// Whether every one of this month's buyers says the same of two items.
pub spec fn are_alike(db: State, a: Text, b: Text) -> Bool {
  every buyer in db.choice.buyer_ids { sorting.said(db, a, buyer) == sorting.said(db, b, buyer) }
}

// Whether each item that has a pile has a number saved, which it shares with just that pile.
pub spec fn are_up_to_date(db: State) -> Bool {
  (every id: Text { not has_pile(db, id) or db.places.row(id) is not none })
    and (every a: Text {
      every b: Text {
        if has_pile(db, a) and has_pile(db, b) {
          (db.places.row(a)?.pile == db.places.row(b)?.pile) == are_alike(db, a, b)
        }
      }
    })
}

fn last_piles(db: State) -> List<Wish> {
  claim every wish in result { db.places.row(wish.item_id)?.pile == wish.pile }
  claim every id: Text {
    db.places.row(id) is none or (any wish in result { wish.item_id == id })
  }

  db.places.all().map(row => Wish { item_id: row.key(), pile: row.value().pile })
}

// Returns the places to save at the end of a change, and the pile that each item has left, whether
// it was moved, set aside or removed. Both are by the item's id.
pub fn changes(before: State, after: State, now: Moment) -> (Map<Text, Place>, Map<Text, Int>) {
  claim every id: Text {
    not has_pile(after, id) or number_after(after, result.0, id) is not none
  }

  claim every a: Text {
    every b: Text {
      if has_pile(after, a) and has_pile(after, b) {
        (number_after(after, result.0, a) == number_after(after, result.0, b))
          == are_alike(after, a, b)
      }
    }
  }

  claim every id, pile in current(before) {
    result.1.get(id) == pile or (has_pile(after, id) and number_after(after, result.0, id) == pile)
  }

  claim every id: Text {
    if has_pile(after, id)
        and number_after(after, result.0, id) is some(number)
        and is_resting(before, number, now) {
      any other: Text {
        has_pile(after, other)
          and number_after(after, result.0, other) == number
          and has_had(before, other, number)
      }
    }
  }

  was_placed = current(before)
  wishes = strongest_first(before, after, was_placed) + piles_just_left(before, now)
  piles = sorting.sort(after, after.choice.buyer_ids, wishes: wishes)
  var changed = Map<Text, Place>()
  for id, pile in piles {
    invariant every done, number in piles {
      _rest.has(done) or number_after(after, changed, done) == number
    }

    invariant every done, _ in changed { not _rest.has(done) }

    (last, has_come) = (after.places.get(id), was_placed.get(id) != pile)
    if last?.pile == pile and not has_come { continue }
    changed[id] = Place {
      pile,
      moved: if last?.pile == pile {
        last?.moved
      } else {
        last.map(it => Move { from: it.pile, at: now })
      },

      // Only the example adds an item and places it in one change.
      since: if has_come and before.items.has(id) { now } else { none },
    }
  }

  var left = was_placed
  left.retain((id, pile) => piles.get(id) != pile)
  (changed, left)
}

// An item's saved number, once `changed` has been saved.
pub spec fn number_after(db: State, changed: Map<Text, Place>, id: Text) -> Int? {
  if changed.has(id) { changed.get(id)?.pile } else { db.places.row(id)?.pile }
}

// How many of a pile's items had a number. Those whose grades haven't changed count before any that
// have, and those before any that were set aside.
data Support { unchanged: Int = 0, changed: Int = 0, returning: Int = 0 }

// When a pile splits, or two become one, this order decides which keeps the number.
fn strongest_first(before: State, after: State, was_placed: Map<Text, Int>) -> List<Wish> {
  claim every wish in result { before.places.row(wish.item_id)?.pile == wish.pile }

  buyer_ids = after.choice.buyer_ids
  var groups = Map<(Answers, Int), (Wish, Support)>()
  for wish in last_piles(before) {
    invariant every _, group in groups { before.places.row(group.0.item_id)?.pile == group.0.pile }

    answers = sorting.answers(after, wish.item_id, buyer_ids)
    is_unchanged = answers == sorting.answers(before, wish.item_id, buyer_ids)
    edit support = groups.get_or_insert((answers, wish.pile), (copy wish, Support {})).1
    if not was_placed.has(wish.item_id) {
      support.returning += 1
    } else if is_unchanged {
      support.unchanged += 1
    } else {
      support.changed += 1
    }
  }

  ranked = groups.values().sorted_by(((_, it)) => (-it.unchanged, -it.changed, -it.returning))
  ranked.map(((wish, _)) => wish)
}

const one_week = 168h

pub fn is_recent(at: Moment, now: Moment) -> Bool { now - at <= one_week }

pub fn has_just_left(db: State, item_id: Str, pile: Int, now: Moment) -> Bool {
  db.departures.get((pile, item_id)) is some(at) and is_recent(at, now)
}

// An item is marked with its old pile for a week.
pub fn recent_move(db: State, item_id: Str, now: Moment) -> Move? {
  move = try db.places.get(item_id)?.moved
  if is_recent(move.at, now) { move } else { none }
}

// The heap and the sign of a pile that's gone may still be there. So for a week after an item
// leaves a pile, and while it's marked with that number, no new pile takes the number, unless the
// item is going back.
fn piles_just_left(db: State, now: Moment) -> List<Wish> {
  claim every wish in result { has_had(db, wish.item_id, wish.pile) }
  claim every number: Int {
    if is_resting(db, number, now) {
      any wish in result { wish.pile == number }
    }
  }

  marked = db.places.all().keys().filter_map(item_id => {
    recent_move(db, item_id, now).map(move => Wish { item_id, pile: move.from })
  })

  departed = db.departures.all().to_list().filter(((_, at)) => is_recent(at, now))
  marked + departed.map((((pile, item_id), _)) => Wish { item_id, pile })
}

// Whether an item has left the pile with this number in the last seven days.
pub spec fn is_resting(db: State, number: Int, now: Moment) -> Bool {
  any id: Text {
    db.departures.row((number, id)) is some(at) and now - at <= 168h
  }
}

pub spec fn has_had(db: State, item_id: Text, number: Int) -> Bool {
  db.places.row(item_id)?.pile == number
    or db.places.row(item_id)?.moved?.from == number
    or db.departures.row((number, item_id)) is not none
}

pub spec fn is_in(db: State, item_id: Text, number: Int) -> Bool {
  has_pile(db, item_id) and db.places.row(item_id)?.pile == number
}

// Each item that a change takes out of a pile is noted, and a number that's resting only goes to a
// pile with an item that has had it.
pub spec fn numbers_rest(before: State, after: State, now: Moment) -> Bool {
  (every id, number in current(before) {
    is_in(after, id, number) or after.departures.row((number, id)) == now
  })
    and (every id: Text {
      every number: Int {
        if is_in(after, id, number) and is_resting(before, number, now) {
          any other: Text {
            is_in(after, other, number) and has_had(before, other, number)
          }
        }
      }
    })
}

pub spec fn no_rest_is_cut_short(before: State, after: State, now: Moment) -> Bool {
  every key: (Int, Text) {
    if before.departures.row(key) is some(at) and now - at <= 168h {
      after.departures.row(key) == at or after.departures.row(key) == now
    }
  }
}

// A sorter's change leaves every item in the pile that it was shown in, under the same number. This
// requires what `State.rules` proves of such a change.
pub proof fn a_sorter_moves_nothing(before: State, after: State) {
  require before.is_valid() and after.is_valid() and are_up_to_date(before)
  require after.choice == before.choice
  require every key: (Text, Text) { after.gradings.row(key) == before.gradings.row(key) }
  require every id: Text {
    after.items.row(id) is none or after.places.row(id) == before.places.row(id)
  }

  claim are_up_to_date(after)
  claim every id: Text { current(after).get(id) == current(before).get(id) }

  prove every id: Text { has_pile(after, id) == has_pile(before, id) }
}
