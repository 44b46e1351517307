// Runs generated steps on the real server and on a plain model of NOTES.md. The proofs say that
// nothing wrong is saved or sent, which a server that refused everything would also manage. So this
// expects each step to be accepted exactly when the rules allow it.
import calls { Edit, Seen }
import server/scenarios { kill, start, TestClient }
import ./buyers { add_buyer, Buyer, Details, seen_buyer }
import ./gradings { Pick, Sheet }
import ./items { add_item, seen_item }
import ./main { play }
import ./month
import ./overviews
import ./people { coordinator, seller, sorter }
import ./piles
import ./questions
import ./roles { Role }
import ./sorting { Mark }

with scenarios

// This picks one of the items or buyers on the member's screen.
type Nth = Int where 0 <= it <= 2

type Action =
  | add_item
  | add_buyer
  | remove_item(Nth)
  | remove_buyer(Nth)
  | rename_buyer(Nth, shows_nothing: Bool)
  | grade(item: Nth, buyer: Nth, mark: Mark)
  | choose(Bool, Bool, Bool)
  | restart

// The member's screen was drawn `age` steps ago.
data Step { role: Role, action: Action, age: Nth = 0 }
type Steps = List<Step> where it.size <= 12

// ## The model

// Items and buyers are by id, and a grade is a letter.
data Model {
  added_by: Map<Text, Role> = Map(),
  buyers: List<Text> = [],
  names: Map<Text, Text> = Map(),
  grades: Set<(Text, Text)> = Set(),
  answers: Map<(Text, Text), Text> = Map(),
  chosen: List<Text> = [],
}

fn Model.of_item(self, id: Str) -> List<Text> {
  @buyers.filter_map(buyer => @answers.get((id, buyer)).map(it => "{buyer} {it}"))
}

fn Model.of_buyer(self, id: Str) -> List<Text> {
  grades = ["a", "b"].filter(grade => @grades.has((id, grade))).map(grade => "{grade}")
  grades + @added_by.keys().filter_map(item => @answers.get((item, id)).map(it => "{item} {it}"))
}

fn Model.piles(self, buyer_ids: [Text]) -> List<List<Text>> {
  if buyer_ids.is_empty() { return [] }
  graded = @added_by.keys().filter(item => buyer_ids.all(buyer => @answers.has((item, buyer))))
  tidy(graded.group_by(item => buyer_ids.map(buyer => @answers.get((item, buyer)))).values())
}

fn Model.to_ask(self, buyer_ids: [Text]) -> List<Text> {
  @added_by.keys().filter(item => buyer_ids.any(buyer => not @answers.has((item, buyer)))).sorted()
}

fn tidy(piles: [List<Text>]) -> List<List<Text>> { piles.map(pile => pile.sorted()).sorted() }

// ## The server

// What a member would have been shown, and the model as it was then.
data Screens {
  model: Model,
  items: List<Seen<items.Dossier>>,
  buyers: List<Seen<buyers.Dossier>>,
  sheets: List<Sheet>,
  chosen: Seen<List<Buyer>>,
}

fn look(member: TestClient, model: Model) -> Screens {
  Screens {
    model,
    items: model.added_by.keys().map(id => seen_item(member, id)),
    buyers: model.buyers.map(id => seen_buyer(member, id)),
    sheets: model.buyers.map(id => member.send(Server.gradings.sheet(id))),
    chosen: Seen.of(member.send(Server.month.current()).buyers),
  }
}

fn expect_reply(status: Int, is_allowed: Bool) -> Bool {
  expect if is_allowed { status == 200 } else { 400 <= status < 500 }
  is_allowed
}

fn take_step(edit model: Model, member: TestClient, step: Step, shown: Screens, new_name: Str) {
  may_deal = step.role is not :sorter
  match step.action {
    :add_item => model.added_by[add_item(member, new_name)] = step.role
    :add_buyer => if may_deal {
      id = add_buyer(member, new_name)
      model.names[id] = new_name
      model.buyers.push(id)
    } else {
      expect add_buyer(member, new_name) fails e and e.kind is :forbidden
    }
    :remove_item(nth) => {
      seen = shown.items.get(nth) else return
      id = seen.value.item.id
      is_allowed = model.added_by.has(id)
        and model.of_item(id) == shown.model.of_item(id)
        and (may_deal or (model.added_by.get(id) == :sorter and model.of_item(id).is_empty()))
      if expect_reply(member.post_call(Server.items.remove(seen)).status(), is_allowed) {
        model.added_by.retain((item, _) => item != id)
        model.answers.retain((key, _) => key.0 != id)
      }
    }
    :remove_buyer(nth) => {
      seen = shown.buyers.get(nth) else return
      id = seen.value.buyer.id
      is_allowed = may_deal
        and model.buyers.has(id)
        and not model.chosen.has(id)
        and model.names.get(id) == shown.model.names.get(id)
        and model.of_buyer(id) == shown.model.of_buyer(id)
      if expect_reply(member.post_call(Server.buyers.remove(seen)).status(), is_allowed) {
        model.buyers.retain(buyer => buyer != id)
        model.answers.retain((key, _) => key.1 != id)
      }
    }
    :rename_buyer(nth, shows_nothing) => {
      id = shown.model.buyers.get(nth) else return
      saved = Details { name: shown.model.names[id], phone: "11 5555-0100" }
      name = if shows_nothing { "\u{2800}" } else { new_name }
      is_allowed = may_deal
        and model.buyers.has(id)
        and model.names.get(id) == saved.name
        and (step.role is :coordinator or not model.chosen.has(id))
        and not shows_nothing
      call = Server.buyers.change(id, Edit.of(saved, Details { ..saved, name }))
      if expect_reply(member.post_call(call).status(), is_allowed) { model.names[id] = name }
    }
    :grade(item, buyer, mark) => {
      sheet = shown.sheets.get(buyer) else return
      line = sheet.lines.get(item) else return
      key = (line.item.id, sheet.buyer.id)
      pick = pick_on(sheet, mark)
      is_allowed = may_deal
        and model.added_by.has(key.0)
        and model.buyers.has(key.1)
        and model.answers.get(key) == shown.model.answers.get(key)
        and not (pick is :new_grade(name) and model.grades.has((key.1, name)))
      call = Server.gradings.record(key.1, Seen.of([line]), pick)
      if expect_reply(member.post_call(call).status(), is_allowed) {
        model.answers.retain((other, _) => other != key)
        if mark is not :missing { model.answers[key] = mark.letter }
        if pick is :new_grade(name) { model.grades.add((key.1, name)) }
      }
    }
    :choose(a, b, c) => {
      ticked = [0, 1, 2].filter(i => [a, b, c][i]).filter_map(i => copy shown.model.buyers.get(i))
      is_allowed = step.role is :coordinator
        and model.chosen == shown.model.chosen
        and model.chosen.all(id => model.names.get(id) == shown.model.names.get(id))
        and ticked.all(id => model.buyers.has(id))
      call = Server.month.choose(shown.chosen, ticked)
      if expect_reply(member.post_call(call).status(), is_allowed) { model.chosen = ticked }
    }
    :restart => {
      kill()
      start([])
    }
  }
}

fn pick_on(sheet: Sheet, mark: Mark) -> Pick {
  if mark is :missing { return :missing }
  if mark is :not_bought { return :not_bought }
  known = sheet.grades.first_where(grade => grade.name == mark.letter)
  if known is some(grade) { :grade(grade.id) } else { :new_grade(mark.letter) }
}

// Compares what the coordinator is sent with the model, and returns each item's pile.
fn compare(boss: TestClient, model: Model) -> Map<Text, Int?> {
  guide = boss.send(Server.piles.guide())
  expect tidy(guide.piles.map(pile => pile.items.map(it => it.id))) == model.piles(model.chosen)
  expect boss.send(Server.questions.item_count()) == model.to_ask(model.chosen).size
  asked = boss.send(Server.questions.list()).flat_map(sheet => sheet.lines.map(it => it.item.id))
  expect asked.sorted() == model.chosen.flat_map(id => model.to_ask([id])).sorted()
  for summary in boss.send(Server.overviews.of_buyers()) {
    expect summary.buyer.name == model.names[summary.buyer.id]
    expect summary.is_chosen == model.chosen.has(summary.buyer.id)
    expect summary.to_ask == model.to_ask([summary.buyer.id]).size
    expect summary.graded == model.answers.count((key, _) => key.1 == summary.buyer.id)
  }

  preview = boss.send(Server.month.preview(model.buyers))
  expect tidy(preview.piles.map(pile => pile.map(it => it.id))) == model.piles(model.buyers)
  expect preview.outcome == outcome(model, model.buyers)
    and preview.saved == outcome(model, model.chosen)
  for candidate in preview.candidates {
    others = model.buyers.filter(id => id != candidate.buyer.id)
    expect candidate.if_switched == outcome(model, others)
  }

  Map.of(boss.send(Server.overviews.of_items()).rows, row => (row.item.id, row.pile))
}

fn outcome(model: Model, buyer_ids: [Text]) -> month.Outcome {
  month.Outcome { piles: model.piles(buyer_ids).size, to_ask: model.to_ask(buyer_ids).size }
}

// Three items and two buyers, of whom the first is chosen and has graded two of the items alike.
const opening: List<Step> = [
  Step { role: :sorter, action: :add_item },
  Step { role: :seller, action: :add_item },
  Step { role: :sorter, action: :add_item },
  Step { role: :seller, action: :add_buyer },
  Step { role: :seller, action: :add_buyer },
  Step { role: :seller, action: :grade(0, 0, :first) },
  Step { role: :seller, action: :grade(1, 0, :first) },
  Step { role: :coordinator, action: :choose(true, false, false) },
]

fn run(steps: [Step]) {
  play(() => {
    (members, boss) = ([sorter("ana"), seller("bia"), coordinator()], coordinator())
    var model = Model {}, history = List<Screens>(), numbers = Map<Text, Int?>()
    var has_had = Set<(Text, Int)>()
    for i, step in opening + steps {
      history.push(look(boss, model))
      shown = history[max(0, i - step.age)]
      take_step(edit model, members[Int(step.role)], step, shown, "Name {i.zero_pad(2)}")

      // While the buyers stay the same, an item only moves if its own grades change.
      (was, new_numbers) = (history[i].model, compare(boss, model))
      for id, number in new_numbers {
        is_as_it_was = model.chosen == was.chosen and model.of_item(id) == was.of_item(id)
        if is_as_it_was and numbers.has(id) { expect numbers[id] == number }
      }

      // No week goes by here, so a number is new, or its pile has an item that has had it.
      placed = new_numbers.keys().filter_map(id => new_numbers[id].map(number => (id, number)))
      for (_, number) in placed {
        expect not has_had.any(it => it.1 == number)
          or placed.any(it => it.1 == number and has_had.has(it))
      }

      for it in placed { has_had.add(it) }
      numbers = new_numbers
    }
  })
}

test "the server accepts just the steps that a plain model does, and agrees with it after each" (
  steps: Steps,
) {
  set_time_limit(5m)
  run(steps)
}

test "the same holds for each pair of changes, whether or not the second's screen shows the first" {
  set_time_limit(5m)
  actions: List<Action> = [
    :grade(0, 1, :second),
    :grade(0, 0, :missing),
    :grade(2, 1, :second),
    :remove_item(0),
    :remove_buyer(1),
    :rename_buyer(0, false),
    :choose(false, true, false),
    :choose(true, true, false),
  ]
  run([
    Step { role: :coordinator, action: actions[each(0..8)] },
    Step { role: :coordinator, action: actions[each(0..8)], age: each(0, 1) },
  ])
}
