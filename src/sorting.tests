import ../share/descriptions { Description }
import ./state { empty_state, Grading, Item }

// Builds a State from a line for each item, with a letter for each buyer: a grade, "-" if they
// don't buy it, or "?" if they haven't been asked. Items and buyers are named "0", "1" and so on.
pub fn state_of(lines: [Text]) -> State {
  var db = empty_state()
  for item, line in lines {
    db.items.put("{item}", Item { description: Description { name: "Item {item}" }, added_by: "" })
    for buyer, letter in line.bytes {
      if letter == '?' { continue }
      answer: Answer = if letter == '-' { :not_bought } else { :grade("{Char(letter)}") }
      db.add_grading(("{item}", "{buyer}"), Grading { answer, by: "", at: Moment.epoch() })
    }
  }

  db
}

fn piles_of(lines: [Text], buyer_ids: [Text]) -> List<Int?> {
  piles = sort(state_of(lines), buyer_ids)
  List.filled_by(lines.size, item => piles.get("{item}"))
}

test "one buyer who tells two items apart is enough to separate them" {
  expect piles_of(["aa", "ab", "aa"], ["0"]) == [1, 1, 1]
  expect piles_of(["aa", "ab", "aa"], ["0", "1"]) == [1, 2, 1]
}

test "what a buyer doesn't buy is kept from what they do, but can lie together" {
  expect piles_of(["aa", "a-", "a-", "--", "--"], ["0", "1"]) == [1, 2, 2, 3, 3]
}

test "a missing grade only keeps an item out if that buyer is chosen" {
  expect piles_of(["aa", "a?", "a?"], ["0", "1"]) == [1, none, none]
  expect piles_of(["aa", "a?", "a?"], ["0"]) == [1, 1, 1]
}

test "there are no piles without buyers, or without items" {
  expect piles_of(["a", "b"], []) == [none, none]
  expect piles_of([], ["0"]).is_empty()
}

pub table Mark | letter: Str {
  first        | "a"
  second       | "b"
  not_bought   | "-"
  missing      | "?"
}

pub fn lines_of(marks: [(Mark, Mark, Mark)]) -> List<Text> {
  marks.map(((a, b, c)) => "{a.letter}{b.letter}{c.letter}")
}

test "there's one pile for each different line that has no gap" (marks: List<(Mark, Mark, Mark)>) {
  lines = lines_of(marks)
  piles = sort(state_of(lines), ["0", "1", "2"])
  expect Set.of(piles.values()).size == Set.of(lines.filter(line => not line.has('?'))).size
}
