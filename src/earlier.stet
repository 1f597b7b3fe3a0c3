// Reads a response table from an earlier run, which people have filled in.
import ./cells { Cell, Paragraph }
import ./chapter { Chapter }
import ./choices
import ./document { Remark }
import ./flat_xml { Node }
import ./formatted { Formatted }
import ./locations { Location }
import ./placement { Place }
import ./responses { Column, Section }
import ./sightings { Excerpt }
import ./table_reader

// `remark` is what the cells say of their comment. `was_matched` is false in the fourth section.
pub data Row {
  remark: Remark,
  was_matched: Bool,
  location: Location,
  passage: Cell,
  reviewer: Cell,
  comment: Cell,
  response: Cell,
  // Once it's pooled, the table that each of its responses came from.
  answered_in: List<Text> = [],
  placed_in: Text = "",  // The same for its last "Place:" line.
}

// A table's rows by their numbers, in that order.
pub type Rows = Map<Int, Row>

pub data Refused { reason: Text }

// There has to be room to number new comments on from it.
const max_number = Int.max_value() - Size.largest()

pub fn read(nodes: [Node]) -> Rows {
  if not document.is_text_document(nodes) { fail document.NotTextDocument {} }
  tables = table_reader.read(nodes)
  if not has_a_section(nodes) and not tables.any(it => it.rows.any(row => is_header(row))) {
    fail Refused { reason: "it isn't a response table" }
  }

  if uncarried_work(nodes) is some(reason) { fail Refused { reason } }
  var rows = Map<Int, Row>()
  for it in tables {
    if not it.rows.any(row => is_header(row)) { fail other_columns() }
    for contents in it.rows {
      if is_header(contents) { continue }
      [numbered, location, passage, reviewer, comment, response] =
        contents else fail other_columns()
      number = number_in(numbered)
      if rows.has(number) { fail Refused { reason: "the number {number} is used twice" } }
      remark = remark_in(reviewer, comment)
      was_matched = it.section != responses.unmatched_title
      rows[number] = Row {
        remark,
        was_matched,
        location: Location(location),
        passage,
        reviewer,
        comment,
        response,
      }
    }
  }

  var in_order = rows.into_list()
  in_order.sort_by_int(it => it.0)
  Map.of_pairs(in_order)
}

// A table of no comments has only its headings.
fn has_a_section(nodes: [Node]) -> Bool {
  flat_xml.outermost(nodes, 0, ["text:h"]).any(heading => {
    Section.all.any(it => it.title == document.value_at(nodes, heading.0))
  })
}

fn is_header(row: [Cell]) -> Bool {
  row.size == Column.all.size and every at, cell in row { value_in(cell) == Column.all[at].title }
}

fn other_columns() -> Refused {
  Refused { reason: "it has other columns than {Column.all.map(it => it.title).join(", ")}" }
}

fn uncarried_work(nodes: [Node]) -> Text? {
  if flat_xml.find(nodes, "text:changed-region") is not none {
    return "it has pending tracked changes, so accept or reject them first"
  }

  body = table_reader.body_of(nodes)
  for at in body..flat_xml.closing(nodes, body) {
    :open(opened) = nodes[at] else continue
    work = match opened.name {
      "office:annotation" => "a margin comment"
      "text:note" => "a footnote"
      "table:table" if not flat_xml.outermost(nodes, at, ["table:table"]).is_empty() =>
        "a nested table"
      else => if document.is_drawing(opened.name) { "a picture" } else { continue }
    }

    return "it holds {work}, which can't be carried"
  }

  none
}

fn value_in(cell: Cell) -> Text { cell.filled_lines().join(" ") }

fn number_in(cell: Cell) -> Int {
  digits = value_in(cell)
  if not digits.bytes.all(it => it.is_digit()) or digits.bytes.all(it => it == '0') {
    fail Refused { reason: "a row's number, '{digits}', isn't a positive whole number" }
  }

  if digits.parse_digits(10) is some(number) and number <= max_number { return number }
  fail Refused { reason: "the number {digits} is too large to count on from" }
}

// Below the reviewer's name come the date, if there is one, and the files.
fn remark_in(reviewer: Cell, comment: Cell) -> Remark {
  lines = reviewer.filled_lines()
  wording = comment.paragraphs.filter(it => link_in(it) is none).map(it => it.text())
  Remark {
    author: if lines.first() is some(name) and name != responses.no_name { name } else { "" },
    date: if lines.get(1) is some(line) and looks_like_date(line) { line } else { "" },
    wording: formatted.join(wording, "\n"),
  }
}

fn looks_like_date(line: Str) -> Bool {
  line.get(4) == '-' and line.bytes.all(it => it.is_digit() or "-T:.+Z".has(it))
}

// A comment's own wording may begin with "Link: " too, but has another style.
fn link_in(paragraph: Paragraph) -> Text? {
  if paragraph.style != "Detail" { return none }
  copy (try paragraph.text().plain.strip_prefix("Link: "))
}

// A table doesn't say which line is a date, and a file may give a comment any date or author at
// all. So a row is read another way if that's a remark in the files, whose names these are.
pub fn clarified(take rows: Rows, remarks: Set<Remark>, names: [Text]) -> Rows {
  for at in 0..rows.size {
    edit row = rows.value_at(at)
    if remarks.has(row.remark) { continue }
    [name, line, ..] = row.reviewer.filled_lines() else continue
    date = if names.has(line) { "" } else { line }
    readings = [copy row.remark.author, name].map(author => Remark { ..row.remark, author, date })
    if readings.first_where(it => remarks.has(it)) is some(known) { row.remark = known }
  }

  rows
}

pub fn Row.has_response(self) -> Bool { not @response.filled_lines().is_empty() }

// Returns where the editor's last line puts a comment on this excerpt.
pub fn Row.chosen_place(self, seen: Excerpt, draft: Chapter) -> Place? {
  choices.place_of((try @location.choices().last()).plain, seen, draft)
}

// An empty quotation leaves no trace, so then all the surroundings are before it.
pub fn Row.excerpt(self) -> Excerpt {
  all = @passage.paragraphs
  pieces = (all.first_where(it => it.has_quotation()) else all.first())?.pieces else []
  start = pieces.find_where(it => it.mark.is_quoted) else pieces.size
  end = pieces.find_last_where(it => it.mark.is_quoted).map(at => at + 1) else start
  Excerpt {
    before: with_line_feeds(cells.text_of(pieces[..start])),
    quotation: cells.text_of(pieces[start..end]),
    after: with_line_feeds(cells.text_of(pieces[end..])),
  }
}

fn with_line_feeds(text: Formatted) -> Formatted {
  formatted.join(text.split(responses.line_end), "\n")
}

pub fn Row.links(self) -> List<Text> { @comment.paragraphs.filter_map(it => link_in(it)) }

// Returns the other quotations and the proposals, which follow any present wording.
pub fn Row.details(self) -> [Paragraph] {
  lines = @passage.lines()
  files = @reviewer.filled_lines()

  // If the present wording has several paragraphs, one may begin with "In short: ".
  is_long = @excerpt().quotation.plain.has('\n') and lines.any(it => it.starts_with("Now reads: "))
  for at in 1..lines.size {
    (label, some(_)) = lines[at].cut_text(": ") else continue
    is_quotation = label.strip_prefix("In ") is some(name)
      and (not is_long or files.has(name) or name.ends_with(".fodt"))
    if is_quotation or label == "Proposed" { return @passage.paragraphs[at..] }
  }

  []
}
