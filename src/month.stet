// This month's buyers, whom the coordinator chooses.
import calls { Seen }
import time
import tzdata
import server/backend { Now, Tx, User }
import ./access
import ./account
import ./buyers { Buyer }
import ./items { Item }
import ./offers
import ./overwrites
import ./sorting
import ./state { Choice, State }

// `chosen` is none until a coordinator has first chosen.
pub data Month { buyers: List<Buyer>, chosen: Chosen? }
pub data Chosen { by: Text, on: time.Date, is_earlier_month: Bool }

// In the order of their names.
pub fn chosen_buyers(db: State) -> List<Buyer> {
  claim are_the_chosen(db, result)

  buyers.all(db).filter(buyer => db.choice.buyer_ids.has(buyer.id))
}

// Whether a list has each of this month's buyers once, by their own name, and nobody else.
pub spec fn are_the_chosen(db: State, list: [Buyer]) -> Bool {
  list.all_distinct(buyer => buyer.id)
    and (every buyer in list {
      db.choice.buyer_ids.has(buyer.id) and db.buyers.row(buyer.id) == buyer.name
    })
    and (if db.is_valid() {
      every id in db.choice.buyer_ids {
        any buyer in list { buyer.id == id }
      }
    })
}

export query current(_user: User, db: State, now: Now) -> Month {
  claim succeeds and are_the_chosen(db, result.buyers)

  today = local_date(now)
  chosen = db.choice.at.map(at => {
    on = local_date(at)
    is_earlier_month = (on.year, on.month) < (today.year, today.month)
    Chosen { by: account.name_of(db, db.choice.by), on, is_earlier_month }
  })

  Month { buyers: chosen_buyers(db), chosen }
}

pub fn local_date(at: Moment) -> time.Date {
  zone = tzdata.load("America/Sao_Paulo") else panic("the zone is built in")
  zone.to_local(at).date
}

// Choosing the same buyers again confirms them for a new month.
export mutation choose(
  edit db: State,
  edit tx: Tx,
  seen: Seen<List<Buyer>>,
  buyer_ids: List<Text>,
) {
  claim if succeeds and (old db).is_valid() {
    every id: Text {
      (old db).choice.buyer_ids.has(id) == (any buyer in seen.value { buyer.id == id })
    }
  }

  claim if succeeds {
    every id: Text { db.choice.buyer_ids.has(id) == buyer_ids.has(id) }
  }

  access.permit(tx.role, :choose_buyers)
  seen_choice = overwrites.choice(db, seen)
  if not buyer_ids.all(id => db.buyers.has(id)) {
    fail calls.invalid("One of those buyers has been removed. Look at the list again.")
  }

  // The order is fixed, so that the same buyers always make the same list.
  in_order = db.buyers.all().keys().filter(id => buyer_ids.has(id))
  db.choose(seen_choice, Choice { buyer_ids: in_order, by: tx.user_id, at: tx.now })
}

// What a choice would come to.
pub data Outcome { piles: Int, to_ask: Int }

// `if_switched` is the outcome if just this buyer's tick were the other way.
pub data Candidate { buyer: Buyer, is_ticked: Bool, if_switched: Outcome }

// `piles` has the items that would share each pile, and `unsold` counts those that nobody buys.
// `stranded` counts the bales in stock that none of the ticked buyers takes.
pub data Preview {
  outcome: Outcome,
  saved: Outcome,
  piles: List<List<Item>>,
  unsold: Int,
  stranded: Int,
  candidates: List<Candidate>,
}

export query preview(user: User, db: State, ticked: List<Text>) -> Preview {
  access.permit(user.role, :choose_buyers)
  everyone = buyers.all(db)
  ids = everyone.map(buyer => buyer.id).filter(id => ticked.has(id))
  candidates = everyone.map(buyer => {
    is_ticked = ids.has(buyer.id)
    switched = if is_ticked { ids.filter(id => id != buyer.id) } else { copy ids + [buyer.id] }
    Candidate { buyer, is_ticked, if_switched: outcome(db, switched) }
  })

  Preview {
    outcome: outcome(db, ids),
    saved: outcome(db, db.choice.buyer_ids),
    piles: grouped(db, ids),
    unsold: db.items.all().keys().count(id => is_unsold(db, id, ids)),
    stranded: db.stock()
      .count(((_, bale)) => ids.all(id => offers.grade_for(db, bale, id) is none)),
    candidates,
  }
}

fn is_unsold(db: State, item_id: Str, buyer_ids: [Text]) -> Bool {
  not buyer_ids.is_empty()
    and sorting.answers(db, item_id, buyer_ids).all(it => it is some(:not_bought))
}

fn grouped(db: State, buyer_ids: [Text]) -> List<List<Item>> {
  numbers = sorting.sort(db, buyer_ids)
  var piles = Map<Int, List<Item>>()
  for id, number in numbers { piles.get_or_insert(number, []).push(items.find(db, id)) }
  piles.values()
}

fn outcome(db: State, buyer_ids: [Text]) -> Outcome {
  piles = sorting.sort(db, buyer_ids)
  to_ask = if buyer_ids.is_empty() { 0 } else { db.items.size() - piles.size }
  Outcome { piles: Set.of(piles.values()).size, to_ask }
}
