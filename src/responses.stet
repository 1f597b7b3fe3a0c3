// Makes the response table, as a flat OpenDocument file for the authors to fill in.
import unicode
import ./cells { Cell, Paragraph }
import ./chapter { Chapter, Span }
import ./collation { Entry }
import ./document { Position }
import ./earlier { Row }
import ./flat_xml { Node, element }
import ./formatted { Formatted }
import ./palette { Palette }
import ./placement { Place }
import ./rewording
import ./rounds { Listing, Round }
import ./sightings { Excerpt, Sighting }
import ./splice { Insertion }
import ./table_reader

// An empty document that has the table's styles, and the palette's for every look.
const blank: [u8] = embed "blank_responses.fodt"
const writer = Palette {}

pub table Section | title: Str                                       | outcome: Str {
  placed          | "Comments on the current draft"                  | "placed"
  tied            | "Comments for an editor to place"                | "for an editor to place"
  gone            | "Comments on deleted or unrecognizable passages" | "not found"
}

// The title of a fourth section, which is only there if it has rows.
pub const unmatched_title = "Earlier comments that weren't matched"

pub table section_of(place: Place) -> Section {
  :found(_) => :placed
  :tied(_)  => :tied
  :outside  => :tied
  :gone     => :gone
}

pub table Column | title: Str            | width: Str {
  number         | "No."                 | "Narrow"
  location       | "Location"            | "Medium"
  passage        | "Passage as reviewed" | "Wide"
  reviewer       | "Reviewer"            | "Medium"
  comment        | "Comment"             | "Wide"
  response       | "Response"            | "Wide"
}

// A comment that was in a circulated draft is in hundreds of copies.
const max_named_files = 3

pub const no_name = "(no name)"
pub const line_end = " ¶ "

pub data WouldAlterComments {}

// Returns the document's source. The listings are in their sections' order, and `names` has each
// file's name.
pub fn responses(round: Round, draft: Chapter, names: [Text]) -> Text {
  claim if succeeds { reads_back(result, round, draft) returned true }

  var body = styled("Title", "Responses to review comments")
  for section in Section.all {
    var rows = List<Node>()
    for listing in round.listings {
      if section_of(listing.entry.sighting.place) != section { continue }
      rows.append(row(column => cell(column, listing, draft, names)))
    }

    body.append(section_nodes(section.name, section.title, rows))
  }

  if not round.unmatched.is_empty() {
    var rows = List<Node>()
    for number, kept in round.unmatched {
      rows.append(row(column => kept_cell(column, number, kept)))
    }

    body.append(section_nodes("unmatched", unmatched_title, rows))
  }

  nodes = flat_xml.parse(blank)
  opened = flat_xml.find(nodes, "office:text") else panic("the blank document has a body")

  source = flat_xml.write(splice.splice(nodes, [
    Insertion { position: Position { node: opened + 1 }, nodes: body },
  ]))
  if not reads_back(source, round, draft) { fail WouldAlterComments {} }
  source
}

fn section_nodes(name: Str, title: Str, rows: [Node]) -> List<Node> {
  heading =
    element("text:h", [("text:style-name", "Section"), ("text:outline-level", "1")], [:text(title)])
  if rows.is_empty() { return heading + styled("Plain", "None.") }

  columns =
    Column.all.flat_map(it => element("table:table-column", [("table:style-name", it.width)], []))
  header = element("table:table-header-rows", [], row(column => styled("Label", column.title)))
  attributes: List<(Text, Text)> = [("table:name", name), ("table:style-name", "Table")]
  heading + element("table:table", attributes, columns + header + rows)
}

fn row(contents: fn(Column) -> List<Node>) -> List<Node> {
  cells = Column.all.flat_map(
    it => element("table:table-cell", [("table:style-name", "Cell")], contents(it))
  )
  element("table:table-row", [], cells)
}

fn cell(column: Column, listing: Listing, draft: Chapter, names: [Text]) -> List<Node> {
  Listing { number, entry, .. } = listing
  sighting = entry.sighting
  remark = sighting.remark
  match column {
    :number => styled("Number", "{number}")
    :location => location(sighting.place, sighting.excerpt, draft)
      + listing.choices().flat_map(line => paragraphs("Plain", line))
    :passage => quoted("Plain", sighting.excerpt)
      + new_wording(sighting.place, sighting.excerpt, draft)
      + other_quotations(entry, names)
      + entry.proposals.flat_map(text => detail("Proposed: ", text))
      + if sighting.is_numbered and listing.row is some(kept) { copied(kept.details()) } else { [] }
    :reviewer => {
      author = styled("Plain", if remark.author.is_empty() { no_name } else { remark.author })
      author + styled("Detail", "{remark.date}\n{file_list(entry.files, names)}".trim_start())
    }
    :comment => paragraphs("Wording", remark.wording)
      + entry.links.flat_map(it => styled("Detail", "Link: {it}"))
    :response => if listing.row is some(kept) {
      copied(kept.response.paragraphs)
    } else {
      styled("Plain", "")
    }
  }
}

fn kept_cell(column: Column, number: Int, kept: Row) -> List<Node> {
  match column {
    :number => styled("Number", "{number}")
    :location => copied(kept.location.cell().paragraphs)
    :passage => copied(kept.passage.paragraphs)
    :reviewer => copied(kept.reviewer.paragraphs)
    :comment => copied(kept.comment.paragraphs)
    :response => copied(kept.response.paragraphs)
  }
}

// Writes paragraphs that were read from an earlier table.
fn copied(kept: [Paragraph]) -> List<Node> {
  kept.flat_map(paragraph => {
    contents = paragraph.pieces.flat_map(piece => {
      text = if piece.mark.is_quoted {
        highlighted(piece.text)
      } else {
        writer.contents(piece.text)
      }

      address = piece.mark.link else return text
      element("text:a", [("xlink:type", "simple"), ("xlink:href", address)], text)
    })

    element("text:p", [("text:style-name", paragraph.style)], contents)
  })
}

fn location(place: Place, excerpt: Excerpt, draft: Chapter) -> List<Node> {
  if place is :found(span) { return paragraphs("Plain", draft.describe(span)) }
  offered = place.spans().flat_map(span => {
    paragraphs("Label", draft.describe(span)) + quoted("Detail", sightings.excerpt_at(draft, span))
  })

  verdict(place, excerpt).flat_map(line => styled("Plain", line)) + offered
}

// Returns the line that a Location begins with, unless the comment is placed.
fn verdict(place: Place, excerpt: Excerpt) -> List<Text> {
  match place {
    :found(_) => []
    :tied([_]) => ["Possibly here:"]
    :tied(spans) if spans.size == placement.max_contenders => [
      "One of these, or another like them:",
    ]
    :tied(_) => ["One of these:"]
    :outside => ["Not in the running text"]
    :gone => if excerpt.quotation.plain.is_blank() { ["Not on any words"] } else { ["Not found"] }
  }
}

// Returns a comment's Location, without the passages that an editor is offered.
pub fn location_lines(place: Place, excerpt: Excerpt, draft: Chapter) -> List<Text> {
  verdict(place, excerpt) + place.spans().map(span => copy unicode.trim(draft.describe(span).plain))
}

// Shows the passage's present wording, if the reviewer saw another.
fn new_wording(place: Place, excerpt: Excerpt, draft: Chapter) -> List<Node> {
  :found(span) = place else return []
  now = rewording.new_wording(excerpt, span, draft) else return []
  detail("Now reads: ", now)
}

// Shows each other wording that the comment was on, with the first file that has it.
fn other_quotations(entry: Entry, names: [Text]) -> List<Node> {
  var shown = Set.of([entry.sighting.excerpt.quotation, Formatted()].map(it => rewording.key(it)))
  var nodes = List<Node>()
  for it in entry.quotations {
    if shown.add(rewording.key(it.text)) { nodes.append(detail("In {names[it.file]}: ", it.text)) }
  }

  nodes
}

fn detail(label: Str, text: Formatted) -> List<Node> {
  paragraphs("Detail", formatted.join([Formatted(label), text]))
}

fn file_list(files: [Size], names: [Text]) -> Text {
  all = Set.of(files.map(file => names[file])).keys()
  named = all.first_items(max_named_files).join("\n")
  if all.size <= max_named_files { named } else { "{named}\nand {all.size - max_named_files} more" }
}

fn styled(style: Str, text: Str) -> List<Node> { paragraphs(style, Formatted(text)) }

fn paragraphs(style: Str, text: Formatted) -> List<Node> {
  writer.paragraphs(text, [("text:style-name", style)])
}

// The quotation stands out from the words around it, which are kept on its lines.
fn quoted(style: Str, excerpt: Excerpt) -> List<Node> {
  before = writer.contents(formatted.join(excerpt.before.lines(), line_end))
  after = writer.contents(formatted.join(excerpt.after.lines(), line_end))
  element("text:p", [("text:style-name", style)], before + highlighted(excerpt.quotation) + after)
}

fn highlighted(text: Formatted) -> List<Node> {
  element("text:span", [("text:style-name", "Quotation")], writer.contents(text))
}

// Parses the finished file again. Returns true if it has just one row for each listing, in order,
// and then the unmatched rows.
fn reads_back(source: Str, round: Round, draft: Chapter) -> Bool {
  var written = List<Written>()
  for it in table_reader.read(flat_xml.parse(source)) {
    for contents in it.rows[1..] {
      written.push(Written { section: it.section, cells: contents })
    }
  }

  Round { listings, unmatched } = round
  written.size == listings.size + unmatched.size
    and (every at, listing in listings { shows(written[at], listing, draft) })
    and every at, it in written[listings.size..] {
      keeps(it, unmatched.key_at(at), unmatched.value_at(at))
    }
}

// A row that was read back, and the heading that it's under.
data Written { section: Text, cells: List<Cell> }

// This doesn't call `cell` or `section_of`, so that a slip there can't pass it.
fn shows(written: Written, listing: Listing, draft: Chapter) -> Bool {
  Listing { number, entry, .. } = listing
  [numbered, locations, passage, reviewer, comment, response] = written.cells else return false
  Sighting { remark, excerpt, place, .. } = entry.sighting
  (section, offered) = match place {
    :found(_) => (Section.placed, List<Formatted>())
    :tied(spans) => (Section.tied, spans.map(span => draft.quote(span)))
    :outside => (Section.tied, List<Formatted>())
    :gone => (Section.gone, List<Formatted>())
  }

  signature = reviewer.lines()
  wording = comment.paragraphs.filter(it => it.style == "Wording").map(it => it.text())
  written.section == section.title
    and numbered.lines() == ["{number}"]
    and locations.quotations() == offered
    and Cell { paragraphs: passage.paragraphs.first_items(1) }.quotations()
      == [excerpt.quotation].filter(it => not it.plain.is_empty())
    and signature.first() == (if remark.author.is_empty() { no_name } else { remark.author })
    and (remark.date.is_empty() or signature.get(1) == remark.date)
    and formatted.join(wording, "\n") == remark.wording
    and if listing.row is some(kept) { response == kept.response } else { response.lines() == [""] }
}

fn keeps(written: Written, number: Int, kept: Row) -> Bool {
  written.section == unmatched_title
    and written.cells[0].lines() == ["{number}"]
    and written.cells[1..]
      == [kept.location.cell(), kept.passage, kept.reviewer, kept.comment, kept.response]
}
