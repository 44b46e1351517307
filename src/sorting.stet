// The heart of the app, which works out the piles from what the buyers have said.
import ./state { Answer, State }

// Asks for an item's pile to have a certain number.
pub data Wish { item_id: Text, pile: Int }

// Returns the number of each item's pile, by the item's id. An item that's in no pile is left out.
// A wish is granted unless an earlier one has settled that pile or taken that number.
pub fn sort(db: State, buyer_ids: [Text], wishes: [Wish] = []) -> Map<Text, Int> {
  // An item is in a pile exactly when there are buyers, and every one of them has answered.
  claim every id: Text { result.has(id) == is_fully_graded(db, id, buyer_ids) }

  // Two such items share a pile exactly when every buyer grades them alike.
  claim every a, pile_a in result {
    every b, pile_b in result {
      (pile_a == pile_b) == (every buyer in buyer_ids { said(db, a, buyer) == said(db, b, buyer) })
    }
  }

  // If the wishes already fit the piles, they're all granted.
  claim if do_fit(db, buyer_ids, wishes) {
    every wish in wishes {
      not result.has(wish.item_id) or result.get(wish.item_id) == wish.pile
    }
  }

  // A number that's wished for only goes to a pile with an item that wished for it.
  claim are_respected(wishes, result)

  number_piles(fully_graded(db, buyer_ids), wishes)
}

// A buyer never finds anything in a pile that they'd grade differently, or have never been asked
// about.
pub proof fn no_pile_is_spoiled(db: State, buyer_ids: [Text], wishes: [Wish], a: Text, b: Text) {
  spec piles = sort(db, buyer_ids, wishes)
  claim if piles.has(a) and piles.get(a) == piles.get(b) {
    every buyer in buyer_ids {
      said(db, b, buyer) is not none and said(db, b, buyer) == said(db, a, buyer)
    }
  }
}

// No other way of sorting these items could suit every buyer with fewer piles, since whatever it
// puts together is together here too.
pub proof fn no_pile_is_needless(
  db: State,
  buyer_ids: [Text],
  wishes: [Wish],
  other_way: Map<Text, Int>,
) {
  require every a, pile_a in other_way {
    every b, pile_b in other_way {
      pile_a != pile_b or (every buyer in buyer_ids { said(db, a, buyer) == said(db, b, buyer) })
    }
  }

  spec piles = sort(db, buyer_ids, wishes)
  claim every a, pile_a in piles {
    every b, pile_b in piles {
      if other_way.has(a) and other_way.get(a) == other_way.get(b) { pile_a == pile_b }
    }
  }
}

// Returns the buyers who grade two items differently, which are the reasons to keep them apart.
pub fn dividers(db: State, buyer_ids: [Text], a: Str, b: Str) -> List<Text> {
  claim every buyer: Text {
    result.has(buyer) == (buyer_ids.has(buyer) and said(db, a, buyer) != said(db, b, buyer))
  }

  buyer_ids.filter(
    buyer => db.gradings.get((a, buyer))?.answer != db.gradings.get((b, buyer))?.answer
  )
}

// Sorters are never made to keep two items apart without a buyer to name for it.
pub proof fn each_separation_has_a_reason(
  db: State,
  buyer_ids: [Text],
  wishes: [Wish],
  a: Text,
  b: Text,
) {
  spec piles = sort(db, buyer_ids, wishes)
  claim if piles.has(a) and piles.has(b) and piles.get(a) != piles.get(b) {
    dividers(db, buyer_ids, a, b).size > 0
  }
}

// Returns the ids of the items that a buyer hasn't graded.
pub fn to_ask(db: State, buyer_id: Str) -> List<Text> {
  claim every id: Text {
    result.has(id) == (db.items.row(id) is not none and said(db, id, buyer_id) is none)
  }

  db.items.all().keys().filter(id => not db.gradings.has((id, buyer_id)))
}

// The claims read the saved rows through this, so they share no helper with the code.
pub spec fn said(db: State, item_id: Text, buyer_id: Text) -> Answer? {
  db.gradings.row((item_id, buyer_id))?.answer
}

pub spec fn is_fully_graded(db: State, item_id: Text, buyer_ids: [Text]) -> Bool {
  db.items.row(item_id) is not none
    and buyer_ids.size > 0
    and (every buyer in buyer_ids { said(db, item_id, buyer) is not none })
}

// Whether the wishes give one number to each pile that they name, and a different one to each.
pub spec fn do_fit(db: State, buyer_ids: [Text], wishes: [Wish]) -> Bool {
  every a in wishes {
    every b in wishes {
      if is_fully_graded(db, a.item_id, buyer_ids) and is_fully_graded(db, b.item_id, buyer_ids) {
        (a.pile == b.pile)
          == (every buyer in buyer_ids { said(db, a.item_id, buyer) == said(db, b.item_id, buyer) })
      }
    }
  }
}

pub spec fn are_respected(wishes: [Wish], piles: Map<Text, Int>) -> Bool {
  every _, pile in piles {
    (every wish in wishes { wish.pile != pile })
      or (any wish in wishes { wish.pile == pile and piles.get(wish.item_id) == pile })
  }
}

// What each buyer has said about one item, in the buyers' order.
pub type Answers = List<Answer?>

pub fn answers(db: State, item_id: Str, buyer_ids: [Text]) -> Answers {
  claim result.size == buyer_ids.size
  claim every i in 0..buyer_ids.size { result[i] == said(db, item_id, buyer_ids[i]) }

  buyer_ids.map(buyer_id => db.gradings.get((item_id, buyer_id))?.answer)
}

fn fully_graded(db: State, buyer_ids: [Text]) -> Map<Text, Answers> {
  claim every id: Text { result.has(id) == is_fully_graded(db, id, buyer_ids) }
  claim every id, given in result { given == answers(db, id, buyer_ids) }

  var graded = Map<Text, Answers>()
  if buyer_ids.is_empty() { return graded }
  ids = db.items.all().keys()
  for done, id in ids {
    invariant every other: Text {
      graded.has(other) == (ids[..done].has(other) and is_fully_graded(db, other, buyer_ids))
    }

    given = answers(db, id, buyer_ids)
    if not given.has(none) { graded[id] = given }
  }

  graded
}

fn number_piles(graded: Map<Text, Answers>, wishes: [Wish]) -> Map<Text, Int> {
  claim every id: Text { result.has(id) == graded.has(id) }
  claim every a, pile_a in result {
    every b, pile_b in result { (pile_a == pile_b) == (graded.get(a) == graded.get(b)) }
  }

  claim are_respected(wishes, result)

  spec fit = every a in wishes {
    every b in wishes {
      if graded.has(a.item_id) and graded.has(b.item_id) {
        (a.pile == b.pile) == (graded.get(a.item_id) == graded.get(b.item_id))
      }
    }
  }

  claim if fit {
    every wish in wishes {
      not result.has(wish.item_id) or result.get(wish.item_id) == wish.pile
    }
  }

  var numbering = Numbering {}, piles = Map<Text, Int>()
  for done, wish in wishes {
    invariant every number in numbering.taken {
      any earlier in wishes[..done] { earlier.pile == number and graded.has(earlier.item_id) }
    }

    invariant every given, number in numbering.numbers {
      any earlier in wishes[..done] {
        earlier.pile == number and graded.get(earlier.item_id) == given
      }
    }

    invariant if fit {
      every earlier in wishes[..done] {
        if graded.get(earlier.item_id) is some(theirs) {
          numbering.numbers.get(theirs) == earlier.pile
        }
      }
    }

    if graded.get(wish.item_id) is some(given) { numbering.offer(given, wish.pile) }
  }

  // A new pile doesn't take a number that has just meant something else, or is being kept for an
  // item that's set aside.
  for wish in wishes { numbering.taken.add(wish.pile) }
  for id, given in graded {
    invariant if fit {
      every wish in wishes {
        if graded.get(wish.item_id) is some(theirs) { numbering.numbers.get(theirs) == wish.pile }
      }
    }

    invariant every wish in wishes { numbering.taken.has(wish.pile) }
    invariant every theirs, number in numbering.numbers {
      (every wish in wishes { wish.pile != number })
        or (any wish in wishes { wish.pile == number and graded.get(wish.item_id) == theirs })
    }

    invariant every done, pile in piles {
      graded.get(done) is some(theirs) and numbering.numbers.get(theirs) == pile
    }

    piles[id] = numbering.number_for(given)
  }

  piles
}

// Gives each list of answers a number of its own.
type Numbering { numbers: Map<Answers, Int> = Map(), taken: Set<Int> = Set() }
  claim every _, number in @numbers { @taken.has(number) }
  claim every a, number_a in @numbers {
    every b, number_b in @numbers { a == b or number_a != number_b }
  }

fn Numbering.offer(edit self, given: Answers, number: Int) {
  if @numbers.has(given) or @taken.has(number) { return }
  @numbers[given] = number
  @taken.add(number)
}

fn Numbering.number_for(edit self, given: Answers) -> Int {
  claim @numbers.get(given) == result
  claim every other, number in old @numbers { @numbers.get(other) == number }
  claim every number in old @taken { @taken.has(number) }
  claim every other, number in @numbers {
    (old @numbers).has(other) or not (old @taken).has(number)
  }

  if @numbers.get(given) is some(number) { return number }
  var lowest = 1
  while @taken.has(lowest) { lowest += 1 }
  @numbers[given] = lowest
  @taken.add(lowest)
  lowest
}
