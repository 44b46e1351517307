// Which grade each buyer puts each item in.
import calls { Seen }
import server/backend { Tx, User }
import ../share/descriptions { Name }
import ./access
import ./buyers { Buyer }
import ./grades { Grade }
import ./items { Item }
import ./overwrites
import ./state { Answer, Grading, State }

// What a buyer has said about an item, as it's shown.
pub type Verdict = grade(Grade) | not_bought | missing

// An item's name is part of what a seller decides on, since a sorter can change it until then.
pub data Line { item: Item, verdict: Verdict }

// All that one buyer has said.
pub data Sheet { buyer: Buyer, grades: List<Grade>, lines: List<Line> }

// What a seller picks for an item. `:missing` takes back what was recorded.
pub type Pick = grade(id: Text) | new_grade(name: Name) | not_bought | missing

// Whether a verdict says just what's saved, under a key of an item and a buyer. The claims use
// this, so they share no helper with the code.
pub spec fn is_shown_by(db: State, key: (Text, Text), shown: Verdict) -> Bool {
  opaque

  saved = db.gradings.row(key)?.answer
  match shown {
    :grade(grade) =>
      saved == some(:grade(grade.id)) and db.grades.row((key.1, grade.id)) == grade.name
    :not_bought => saved is some(:not_bought)
    :missing => saved is none
  }
}

pub fn verdict(db: State, item_id: Str, buyer_id: Str) -> Verdict {
  claim is_shown_by(db, (item_id, buyer_id), result)

  match db.gradings.get((item_id, buyer_id))?.answer {
    some(:grade(id)) => {
      name = db.grades.get((buyer_id, id)) else panic("a grade that's in use can't be removed")
      :grade(Grade { id, name })
    }
    some(:not_bought) => :not_bought
    none => :missing
  }
}

// Nothing calls this. It proves that no State which the server saves or starts on has that panic.
pub fn verdict_never_panics(db: State, item_id: Str, buyer_id: Str) -> Verdict {
  proved require db.is_valid()
  claim never panics

  verdict(db, item_id, buyer_id)
}

pub fn line(db: State, item: Item, buyer_id: Str) -> Line {
  Line { item, verdict: verdict(db, item.id, buyer_id) }
}

export query sheet(_user: User, db: State, buyer_id: Text) -> Sheet {
  claim succeeds == (db.buyers.row(buyer_id) is not none)
  claim if succeeds {
    result.buyer.id == buyer_id and db.buyers.row(buyer_id) == result.buyer.name
  }

  claim if succeeds { result.lines.all_distinct(it => it.item.id) }
  claim if succeeds {
    every id: Text {
      db.items.row(id) is none or (any it in result.lines { it.item.id == id })
    }
  }

  claim if succeeds {
    every it in result.lines {
      items.is_saved(db, it.item) and is_shown_by(db, (it.item.id, buyer_id), it.verdict)
    }
  }

  Sheet {
    buyer: buyers.find(db, buyer_id),
    grades: grades.of_buyer(db, buyer_id),
    lines: items.all(db).map(item => line(db, item, buyer_id)),
  }
}

// Records one answer for all of the lines, or for none if any has changed since it was seen.
export mutation record(
  edit db: State,
  edit tx: Tx,
  buyer_id: Text,
  seen: Seen<List<Line>>,
  pick: Pick,
) {
  claim every key: (Text, Text) {
    fails
      or db.gradings.row(key) == old db.gradings.row(key)
      or (any shown in seen.value {
        key == (shown.item.id, buyer_id) and is_shown_by(old db, key, shown.verdict)
      })
  }

  claim if succeeds {
    every key: (Text, Text) {
      if any shown in seen.value { key == (shown.item.id, buyer_id) } {
        is_as_picked(db, key, pick)
      } else {
        db.gradings.row(key) == old db.gradings.row(key)
      }
    }
  }

  access.permit(tx.role, :deal_with_buyers)
  _ = buyers.find(db, buyer_id)
  seen_gradings = overwrites.lines(db, buyer_id, seen)
  picked = answer_for(edit db, buyer_id, pick, tx.new_id())
  db.regrade(seen_gradings, picked.map(answer => Grading { answer, by: tx.user_id, at: tx.now }))
}

spec fn is_as_picked(db: State, key: (Text, Text), pick: Pick) -> Bool {
  saved = db.gradings.row(key)?.answer
  match pick {
    :grade(id) => saved == some(:grade(id))
    :new_grade(name) => saved is some(:grade(id)) and db.grades.row((key.1, id)) == name
    :not_bought => saved is some(:not_bought)
    :missing => saved is none
  }
}

// If the pick is a new grade, this adds it with `new_id`.
fn answer_for(edit db: State, buyer_id: Str, pick: Pick, new_id: Str) -> Answer? {
  match pick {
    :grade(id) => Answer.grade(grades.find(db, buyer_id, id).id)
    :new_grade(name) => {
      grades.save(edit db, buyer_id, new_id, name)
      Answer.grade(new_id)
    }
    :not_bought => Answer.not_bought
    :missing => none
  }
}
