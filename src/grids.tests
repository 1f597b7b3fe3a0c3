import ./brackets { Fate, unmarked }
import ./chapter { Chapter }
import ./document { Document }
import ./prose { ice, rain }
import ./samples { grid, p }
import ./sightings

// Finds a comment in markup, which the labels of its table need.
fn check_cell(was: Str, now: Str) {
  marked = was
    .replace("[", "<office:annotation office:name='a'/>")
    .replace("]", "<office:annotation-end office:name='a'/>")
  draft = Chapter(amid_prose(unmarked(now)).stories)
  place = sightings.in_file(1, [amid_prose(marked)], draft)[0].place
  brackets.expect_place(place, draft, 1, amid_prose(now).stories[1].text.plain)
  expect (place is :found(_)) == (now.count("[") == 1)
}

fn amid_prose(body: Str) -> Document { samples.quick_document_of(p(ice) + body + p(rain)) }

table Value | text: Str {
  high      | "High"
  low       | "Low"
  figure    | "2.1"
  finding   | "Increase (high confidence)"
  sentence  | "Losses grow quickly once warming passes two degrees."
}

type LineFates = List<Fate> where 1 <= it.size <= 4
type Values = List<Value> where 1 <= it.size <= 16

// The labels' row and column are number 0, and stay first.
fn order(fates: [Fate]) -> List<Int> { [0] + brackets.survivors(fates).map(at => at + 1) }

fn drawn(rows: [Int], columns: [Int], values: [Value], marked: (Int, Int)) -> Text {
  lines = rows.map(row => {
    cells = columns.map(column => {
      text = match (row, column) {
        (0, 0) => "Region"
        (0, _) => "Hazard{column}"
        (_, 0) => "Region{row}"
        else => copy values[(4 * row + column) % values.size].text
      }

      if (row, column) == marked { "[{text}]" } else { text }
    })

    cells.join("|")
  })

  grid(lines.join(";"))
}

test "however rows and columns are reordered or deleted, a comment is on its own cell or on none" (
  rows: LineFates,
  columns: LineFates,
  values: Values,
  row: u8,
  column: u8,
  has_like_table: Bool,
) {
  marked = (Int(row) % (rows.size + 1), Int(column) % (columns.size + 1))
  all_rows = List.filled_by(rows.size + 1, at => at)
  all_columns = List.filled_by(columns.size + 1, at => at)
  other = if has_like_table {
    p("In 2100:") + drawn(all_rows, all_columns, values, (-1, -1)) + p("All are projections.")
  } else {
    ""
  }

  check_cell(
    other + p("In 2050:") + drawn(all_rows, all_columns, values, marked),
    other + p("In 2050:") + drawn(order(rows), order(columns), values, marked),
  )
}

test "a comment stays in its own table, among others that have the same labels" {
  own = grid("Region | Risk; Asia | [High]; Africa | High")
  sorted = grid("Region | Risk; Africa | High; Asia | [High]")
  other = grid("Region | Risk; Asia | High; Africa | Low")
  (soon, late) = each((p("In 2050:"), p("In 2100:")), ("", ""))
  was = soon + own + late + other
  check_cell(was, late + other + soon + each(own, sorted))
  check_cell(was, late + other)
  check_cell(was, soon + grid("Region | Risk; Africa | High") + late + other)
}

test "a table that's now there twice is for an editor" {
  sorted = p("In 2050:") + grid("Region | Risk; Africa | High; Asia | [High]") + p("So far.")
  was = p("In 2050:") + grid("Region | Risk; Asia | [High]; Africa | High") + p("So far.")
  check_cell(was, sorted + sorted)
  check_cell(was, each(was + sorted, sorted + was))
}

test "a table is known by its labels, though its neighbors and its other values have all changed" {
  check_cell(
    p("In 2050:") + grid("Region | Heat | Rain; Asia | [1] | 2; Africa | 3 | 4") + p("So far."),
    p("By then:") + grid("Region | Heat | Rain; Africa | 1 | 5; Asia | [1] | 6") + p("That's all."),
  )
}

test "a comment is on the same words of its cell, or on none if the cell has lost them" {
  was = grid("Region | Risk; Asia | High or [high] risk; Africa | High or high risk")
  check_cell(was, grid("Region | Risk; Africa | High or high risk; Asia | High or [high] risk"))
  check_cell(was, grid("Region | Risk; Africa | High or high risk; Asia | Low"))
  check_cell(
    grid("Region | Risk; Asia | [High]; Africa | High"),
    grid("Region | Risk; Africa | High; Asia | Very [high]"),
  )
}

test "a reworded cell keeps its comment, even if its words went to another row" {
  (up, more) = ("Increase (high confidence)", "Increase (low confidence)")
  check_cell(
    grid("Region | Heat; Asia | [{up}]; Africa | {more}"),
    grid("Region | Heat; Asia | [{more}]; Africa | {up}"),
  )
}

test "a new row doesn't take the comment of one that's still there" {
  check_cell(
    grid("Region | Risk; Asia | [High]; Europe | Low"),
    grid("Region | Risk; Asia | Low; Oceania | High; Europe | Low"),
  )
}

test "a comment on a whole row goes with it" {
  values = "Increase (high confidence) | Decrease (low confidence)"
  was = grid("Region | Heat | Rain; [Africa | {values}]; Asia | {values}")
  check_cell(was, grid("Region | Heat | Rain; Asia | {values}; [Africa | {values}]"))
  check_cell(was, grid("Region | Heat | Rain; Asia | {values}"))
}

test "a reworded label leaves it to the surroundings, and a sentence is followed to another cell" {
  check_cell(
    grid("Region | Risk; Asia | [High]; Europe | Low"),
    grid("Region | Risk; South Asia | [High]; Europe | Low"),
  )

  note = "[{Value.sentence.text}]"
  check_cell(
    grid("Region | Note; Asia | {note}; Europe | None."),
    grid("Region | Note; Asia | None.; Europe | {note}"),
  )
}

test "like findings that change places within a cell keep their comments" {
  (low, high) = ("Under SSP1 seas are [likely] to rise.", "Under SSP5 seas are likely to rise.")
  check_cell(grid("Topic | Text; Seas | {low} {high}"), grid("Topic | Text; Seas | {high} {low}"))
  check_cell(grid("Topic | Text; Seas | {low} {high}"), grid("Topic | Text; Seas | {high}"))
}

// Asia's label spans two rows, and covers the cell that has a *.
fn merged(cells: Str) -> Text {
  cell = "<table:table-cell>"
  grid(cells)
    .replace(cell + p("Asia"), "<table:table-cell table:number-rows-spanned='2'>" + p("Asia"))
    .replace("{cell}{p("*")}</table:table-cell>", "<table:covered-table-cell/>")
}

test "a merged cell labels all its rows, and leaves the other cells in their columns" {
  (header, asia) = ("Region | Heat | Rain", "Asia | Low | Low; * | High | High")
  africa = "Africa | [High] | High"
  check_cell(merged("{header}; {asia}; {africa}"), merged("{header}; {africa}; {asia}"))
  check_cell(merged("{header}; {africa}; {asia}"), merged("{header}; {asia}"))
  check_cell(
    merged("{header}; Asia | Low | Low; * | [High] | High"),
    merged("Region | Rain; Asia | Low; * | High"),
  )
}

test "a table within a cell has rows and columns of its own" {
  outer = grid("Box | Content; Risks | *")
  check_cell(
    outer.replace(p("*"), grid("Region | Risk; Asia | [High]; Africa | High")),
    outer.replace(p("*"), grid("Region | Risk; Africa | High; Asia | [High]")),
  )
}
