import ./chapter { Chapter }
import ./document { Document }
import ./flat_xml { Element, Node }
import ./prose { ice, rain }
import ./samples { grid, p }
import ./sightings

// Starting a parser for each drawn table would take too long, and this markup is very plain.
fn document_of(body: Str) -> Document {
  var nodes = List<Node>()
  source = "<office:document><office:text>{body}</office:text></office:document>"
  for piece in source.split('<').list()[1..] {
    (tag, some(text)) = piece.cut('>') else panic("every tag ends")
    (name, attribute) = tag.trim_suffix("/").cut(' ')
    var element = Element { name }
    if attribute?.cut('=') is some((key, some(value))) {
      element.attributes.push((key, value.trim_chars("'")))
    }

    if not tag.starts_with("/") { nodes.push(:open(element)) }
    if tag.starts_with("/") or tag.ends_with("/") { nodes.push(:close) }
    nodes.push(:text(text))
  }

  document.read(nodes)
}

fn unmarked(body: Str) -> Text { body.replace("[", "").replace("]", "") }

// Ann's comment is on what's in brackets in `was`, and belongs on what's in brackets in `now`. If
// there are none it isn't found, and if there are several an editor is offered them.
fn check(was: Str, now: Str) {
  marked = was
    .replace("[", "<office:annotation office:name='a'/>")
    .replace("]", "<office:annotation-end office:name='a'/>")
  ann = document_of(p(ice) + marked + p(rain))
  draft = Chapter(document_of(p(ice) + unmarked(now) + p(rain)).stories)
  place = sightings.in_file(1, [ann], draft)[0].place

  var shown = copy draft.stories[1].text.plain
  for _, span in reverse place.spans().sorted_by(it => it.start) {
    shown.insert(draft.words[1][span.end - 1].end, "]")
    shown.insert(draft.words[1][span.start].start, "[")
  }

  expect shown == document_of(p(ice) + now + p(rain)).stories[1].text.plain
  expect (place is :found(_)) == (now.count("[") == 1)
}

table Value | text: Str {
  high      | "High"
  low       | "Low"
  figure    | "2.1"
  finding   | "Increase (high confidence)"
  sentence  | "Losses grow quickly once warming passes two degrees."
}

// What the authors did with a row or a column. They're put in the order of their ranks.
data Fate { rank: u8, is_deleted: Bool }
type Fates = List<Fate> where 1 <= it.size <= 4
type Values = List<Value> where 1 <= it.size <= 16

// The labels' row and column are number 0, and stay first.
fn order(fates: [Fate]) -> List<Int> {
  kept = List.filled_by(fates.size, at => at).filter(at => not fates[at].is_deleted)
  [0] + kept.sorted_by(at => fates[at].rank).map(at => at + 1)
}

fn drawn(rows: [Int], columns: [Int], values: [Value], marked: (Int, Int)) -> Text {
  lines = rows.map(row => {
    cells = columns.map(column => {
      text = match (row, column) {
        (0, 0) => "Region"
        (0, _) => "Hazard{column}"
        (_, 0) => "Region{row}"
        else => copy values[(4 * row + column) % values.size].text
      }

      if (row, column) == marked { "[{text}]" } else { text }
    })

    cells.join("|")
  })

  grid(lines.join(";"))
}

test "however rows and columns are reordered or deleted, a comment is on its own cell or on none" (
  rows: Fates,
  columns: Fates,
  values: Values,
  row: u8,
  column: u8,
  has_like_table: Bool,
) {
  marked = (Int(row) % (rows.size + 1), Int(column) % (columns.size + 1))
  all_rows = List.filled_by(rows.size + 1, at => at)
  all_columns = List.filled_by(columns.size + 1, at => at)
  other = if has_like_table {
    p("In 2100:") + drawn(all_rows, all_columns, values, (-1, -1)) + p("All are projections.")
  } else {
    ""
  }

  check(
    other + p("In 2050:") + drawn(all_rows, all_columns, values, marked),
    other + p("In 2050:") + drawn(order(rows), order(columns), values, marked),
  )
}

test "a comment stays in its own table, among others that have the same labels" {
  own = grid("Region | Risk; Asia | [High]; Africa | High")
  sorted = grid("Region | Risk; Africa | High; Asia | [High]")
  other = grid("Region | Risk; Asia | High; Africa | Low")
  (soon, late) = each((p("In 2050:"), p("In 2100:")), ("", ""))
  was = soon + own + late + other
  check(was, late + other + soon + each(own, sorted))
  check(was, late + other)
  check(was, soon + grid("Region | Risk; Africa | High") + late + other)
}

test "a table that's now there twice is for an editor" {
  sorted = p("In 2050:") + grid("Region | Risk; Africa | High; Asia | [High]") + p("So far.")
  was = p("In 2050:") + grid("Region | Risk; Asia | [High]; Africa | High") + p("So far.")
  check(was, sorted + sorted)
  check(was, each(was + sorted, sorted + was))
}

test "a table is known by its labels, though its neighbors and its other values have all changed" {
  check(
    p("In 2050:") + grid("Region | Heat | Rain; Asia | [1] | 2; Africa | 3 | 4") + p("So far."),
    p("By then:") + grid("Region | Heat | Rain; Africa | 1 | 5; Asia | [1] | 6") + p("That's all."),
  )
}

test "a comment is on the same words of its cell, or on none if the cell has lost them" {
  was = grid("Region | Risk; Asia | High or [high] risk; Africa | High or high risk")
  check(was, grid("Region | Risk; Africa | High or high risk; Asia | High or [high] risk"))
  check(was, grid("Region | Risk; Africa | High or high risk; Asia | Low"))
  check(
    grid("Region | Risk; Asia | [High]; Africa | High"),
    grid("Region | Risk; Africa | High; Asia | Very [high]"),
  )
}

test "a reworded cell keeps its comment, even if its words went to another row" {
  (up, more) = ("Increase (high confidence)", "Increase (low confidence)")
  check(
    grid("Region | Heat; Asia | [{up}]; Africa | {more}"),
    grid("Region | Heat; Asia | [{more}]; Africa | {up}"),
  )
}

test "a new row doesn't take the comment of one that's still there" {
  check(
    grid("Region | Risk; Asia | [High]; Europe | Low"),
    grid("Region | Risk; Asia | Low; Oceania | High; Europe | Low"),
  )
}

test "a comment on a whole row goes with it" {
  values = "Increase (high confidence) | Decrease (low confidence)"
  was = grid("Region | Heat | Rain; [Africa | {values}]; Asia | {values}")
  check(was, grid("Region | Heat | Rain; Asia | {values}; [Africa | {values}]"))
  check(was, grid("Region | Heat | Rain; Asia | {values}"))
}

test "a reworded label leaves it to the surroundings, and a sentence is followed to another cell" {
  check(
    grid("Region | Risk; Asia | [High]; Europe | Low"),
    grid("Region | Risk; South Asia | [High]; Europe | Low"),
  )

  note = "[{Value.sentence.text}]"
  check(
    grid("Region | Note; Asia | {note}; Europe | None."),
    grid("Region | Note; Asia | None.; Europe | {note}"),
  )
}

test "like findings that change places within a cell keep their comments" {
  (low, high) = ("Under SSP1 seas are [likely] to rise.", "Under SSP5 seas are likely to rise.")
  check(grid("Topic | Text; Seas | {low} {high}"), grid("Topic | Text; Seas | {high} {low}"))
  check(grid("Topic | Text; Seas | {low} {high}"), grid("Topic | Text; Seas | {high}"))
}

// Asia's label spans two rows, and covers the cell that has a *.
fn merged(cells: Str) -> Text {
  cell = "<table:table-cell>"
  grid(cells)
    .replace(cell + p("Asia"), "<table:table-cell table:number-rows-spanned='2'>" + p("Asia"))
    .replace("{cell}{p("*")}</table:table-cell>", "<table:covered-table-cell/>")
}

test "a merged cell labels all its rows, and leaves the other cells in their columns" {
  (header, asia) = ("Region | Heat | Rain", "Asia | Low | Low; * | High | High")
  africa = "Africa | [High] | High"
  check(merged("{header}; {asia}; {africa}"), merged("{header}; {africa}; {asia}"))
  check(merged("{header}; {africa}; {asia}"), merged("{header}; {asia}"))
  check(
    merged("{header}; Asia | Low | Low; * | [High] | High"),
    merged("Region | Rain; Asia | Low; * | High"),
  )
}

test "a table within a cell has rows and columns of its own" {
  outer = grid("Box | Content; Risks | *")
  check(
    outer.replace(p("*"), grid("Region | Risk; Asia | [High]; Africa | High")),
    outer.replace(p("*"), grid("Region | Risk; Africa | High; Asia | [High]")),
  )
}
