// Nobody overwrites a grade or a choice of buyers that they haven't seen. State only lets those be
// overwritten with one of the two checks below, which only this module can make, and only from a
// `Seen`.
//
// The server can't make up a `Seen` for that. Requests are decoded by `Seen.from_stand_in`, so it
// can't be ruled out everywhere, as `Seen.of` is. Instead, main.stet lists the exports that may
// overwrite, each of those is proved to hold its own `seen` against what it overwrites, and
// package.stet lets no other code call them.
import calls { Seen }
import ./buyers { Buyer }
import ./grades
import ./gradings { Line }
import ./items
import ./month
import ./prices
import ./state { State }

// The gradings, by item and buyer, that a member's screen showed just as they're saved.
pub check SeenGradings { pub readonly keys: List<(Text, Text)> }

// The member's screen showed just the buyers who are chosen.
pub check SeenChoice {}

// Each of these fails with `changed_elsewhere` if the screen was out of date.

pub fn lines(db: State, buyer_id: Str, seen: Seen<List<Line>>) -> SeenGradings {
  claim if succeeds {
    every key in result.keys {
      any line in seen.value {
        key == (line.item.id, buyer_id) and gradings.is_shown_by(db, key, line.verdict)
      }
    }
  }

  seen.check_unchanged(
    seen.value.map(it => gradings.line(db, items.find(db, it.item.id), buyer_id))
  )
  SeenGradings { keys: seen.value.map(line => (line.item.id, buyer_id)) }
}

pub fn whole_item(db: State, seen: Seen<items.Dossier>) -> SeenGradings {
  claim if succeeds {
    every key in result.keys {
      key.0 == seen.value.item.id
        and seen.value.verdicts.get(key.1) is some(verdict)
        and gradings.is_shown_by(db, key, verdict)
    }
  }

  id = seen.value.item.id
  keys = db.gradings.keys_in(:under(id))
  verdicts = Map.of(keys, ((_, buyer_id)) => (buyer_id, gradings.verdict(db, id, buyer_id)))
  prove every key in keys {
    key.0 == id and verdicts.get(key.1) is some(verdict) and gradings.is_shown_by(db, key, verdict)
  }

  seen.check_unchanged(items.Dossier { item: items.find(db, id), verdicts })
  SeenGradings { keys }
}

pub fn whole_buyer(db: State, seen: Seen<buyers.Dossier>) -> SeenGradings {
  claim if succeeds {
    every key in result.keys {
      key.1 == seen.value.buyer.id
        and seen.value.verdicts.get(key.0) is some(verdict)
        and gradings.is_shown_by(db, key, verdict)
    }
  }

  claim if succeeds {
    every grade: Text {
      seen.value.prices.get(grade) == db.prices.row((seen.value.buyer.id, grade))
    }
  }

  id = seen.value.buyer.id
  keys = db.gradings.all_with_key(it => it.buyer, id).keys()
  verdicts = Map.of(keys, ((item_id, _)) => (item_id, gradings.verdict(db, item_id, id)))
  prove every key in keys {
    key.1 == id and verdicts.get(key.0) is some(verdict) and gradings.is_shown_by(db, key, verdict)
  }

  seen.check_unchanged(buyers.Dossier {
    buyer: buyers.find(db, id),
    grades: grades.of_buyer(db, id),
    verdicts,
    prices: prices.of_buyer(db, id),
  })

  SeenGradings { keys }
}

pub fn choice(db: State, seen: Seen<List<Buyer>>) -> SeenChoice {
  claim if succeeds and db.is_valid() {
    every id: Text {
      db.choice.buyer_ids.has(id) == (any buyer in seen.value { buyer.id == id })
    }
  }

  seen.check_unchanged(month.chosen_buyers(db))
  SeenChoice {}
}
