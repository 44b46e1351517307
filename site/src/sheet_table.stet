// The grade that one buyer gives each item. A seller can set one at a time, or tick several.
import calls { Seen }
import fields
import messages
import extra/data_table { DataTable }
import widgets/dialog
import ../../src/gradings { Line, Pick, Sheet }
import ./pictures { ItemName, MaterialTag }
import ./verdicts { GradeMenu, GradePicker, VerdictTag }

table Say                             | text: Literal? {
  title                               | `How they grade each item`
  item                                | `Item`
  material                            | `Material`
  grade                               | `Grade`
  empty                               | `There are no items to grade yet.`
  grade_ticked(count: Int)            | `{count, plural, one {Grade # ticked item} other {Grade # ticked items}}`
  ask_change(pick: Text, buyer: Text) | `Change the ticked items to “{pick}” at {buyer}?`
  lost(count: Int)                    | `{count, plural, one {# recorded answer} other {# recorded answers}} would be lost, and this can't be undone.`
  change_items                        | `Change items`
}

Say is translated

// The table sorts, searches and filters by the three texts.
data Row { name: Text, material: Text, grade: Text, line: Line }

Row is fields.Fields

fn Row.new(line: Line) -> Row {
  Row {
    name: line.item.description.name,
    material: pictures.material_name(line.item.description.material),
    grade: verdicts.verdict_text(line.verdict),
    line,
  }
}

// Whether a pick would replace or take back a line's recorded answer.
fn would_lose(line: Line, pick: Pick) -> Bool {
  match line.verdict {
    :grade(grade) => pick != :grade(grade.id)
    :not_bought => pick is not :not_bought
    :missing => false
  }
}

pub view SheetTable(sheet: Sheet, may_change: Bool) {
  live columns = [
    data_table.column("name", say(:item), cell_class: "wrap"),
    data_table.column("material", say(:material), filter: true, cell_class: "wide-only"),
    data_table.column("grade", say(:grade), filter: true, cell_class: "card-top"),
  ]
  live rows = sheet.lines.map(line => Row(line))
  live table = data_table.table(
    @rows,
    row => row.line.item.id,
    @columns,
    default_sort: "name",
    selectable: may_change,
  )
  live ticked = @table.rows_when_selected().map(row => row.line)

  // The lines that are counted are the ones that are sent, and the server refuses them if any has
  // changed. So no more can be lost than the member was told.
  fn grade_all(lines: List<Line>, pick: Pick) {
    lost = lines.count(line => would_lose(line, pick))
    if lost > 0 {
      is_agreed = await dialog.confirm(
        say(:ask_change(verdicts.pick_text(pick, sheet.grades), sheet.buyer.name)),
        say(:lost(lost)),
        accept: say(:change_items),
        is_destructive: true,
      )
      if not is_agreed { return }
    }

    // allow(unchecked-edit): these are the rows as they were when they were ticked.
    await Server.gradings.record(sheet.buyer.id, Seen.of(lines), pick) catch refusal {
      // They have to be ticked afresh, or every later try would be refused too.
      if refusal.code == "changed_elsewhere" { @table.clear_selection() }
      fail refusal
    }

    @table.clear_selection()
  }

  <DataTable table={@table} label={say(:title)} empty={say(:empty)}>
    view cell(row, field) {
      match field {
        "name" => <ItemName item={row.line.item}/>
        "material" => <MaterialTag material={row.line.item.description.material}/>
        else => if may_change {
          <GradePicker buyer={sheet.buyer} grades={sheet.grades} line={row.line}/>
        } else {
          <VerdictTag verdict={row.line.verdict}/>
        }
      }
    }
    view buttons() {
      if not @ticked.is_empty() {
        label = say(:grade_ticked(@ticked.size))
        <GradeMenu
          spoken={label}
          buyer={sheet.buyer}
          grades={sheet.grades}
          current={none}
          on.pick={await grade_all(@ticked, value)}
        >
          {label}
        </GradeMenu>
      }
    }
  </DataTable>
}
