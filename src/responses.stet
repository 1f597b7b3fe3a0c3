// Makes the response table, as a flat OpenDocument file for the authors to fill in.
import ./chapter { Chapter, Span }
import ./collation { Entry }
import ./document { Position }
import ./flat_xml { Node, element }
import ./formatted { Formatted }
import ./locate { Place }
import ./palette { Palette }
import ./rewording
import ./sightings { Excerpt }
import ./splice { Insertion }
import ./styles

// An empty document that has the table's styles, and the palette's for every look.
const blank: [u8] = embed "blank_responses.fodt"
const writer = Palette {}

pub table Section | title: Str                                       | outcome: Str {
  placed          | "Comments on the current draft"                  | "placed"
  tied            | "Comments for an editor to place"                | "for an editor to place"
  gone            | "Comments on deleted or unrecognizable passages" | "not found"
}

pub table section_of(place: Place) -> Section {
  :found(_) => :placed
  :tied(_)  => :tied
  :gone     => :gone
}

table Column | title: Str            | width: Str {
  number     | "No."                 | "Narrow"
  location   | "Location"            | "Medium"
  passage    | "Passage as reviewed" | "Wide"
  reviewer   | "Reviewer"            | "Medium"
  comment    | "Comment"             | "Wide"
  response   | "Response"            | "Wide"
}

// A comment that was in a circulated draft is in hundreds of copies.
const max_named_files = 3

pub data WouldAlterComments {}

// Returns the document's source. `entries` are in their sections' order, and `names` has each
// file's name.
pub fn responses(entries: [Entry], draft: Chapter, names: [Text]) -> Text {
  claim if succeeds { reads_back(source: result) returned true }

  var body = styled("Title", "Responses to review comments")
  for section in Section.all {
    var rows = List<Node>()
    for at, entry in entries {
      if section_of(entry.sighting.place) != section { continue }
      rows.append(row(column => cell(column, at + 1, entry, draft, names)))
    }

    body.append(section_nodes(section, rows))
  }

  nodes = flat_xml.parse(blank)
  opened = flat_xml.find(nodes, "office:text") else panic("the blank document has a body")

  source = flat_xml.write(splice.splice(nodes, [
    Insertion { position: Position { node: opened + 1 }, nodes: body },
  ]))
  if not reads_back(source, entries) { fail WouldAlterComments {} }
  source
}

fn section_nodes(section: Section, rows: [Node]) -> List<Node> {
  heading = element(
    "text:h",
    [("text:style-name", "Section"), ("text:outline-level", "1")],
    [:text(section.title)],
  )
  if rows.is_empty() { return heading + styled("Plain", "None.") }

  columns =
    Column.all.flat_map(it => element("table:table-column", [("table:style-name", it.width)], []))
  header = element("table:table-header-rows", [], row(column => styled("Label", column.title)))
  attributes: List<(Text, Text)> = [("table:name", section.name), ("table:style-name", "Table")]
  heading + element("table:table", attributes, columns + header + rows)
}

fn row(contents: fn(Column) -> List<Node>) -> List<Node> {
  cells = Column.all.flat_map(
    it => element("table:table-cell", [("table:style-name", "Cell")], contents(it))
  )
  element("table:table-row", [], cells)
}

fn cell(column: Column, number: Int, entry: Entry, draft: Chapter, names: [Text]) -> List<Node> {
  sighting = entry.sighting
  remark = sighting.remark
  match column {
    :number => styled("Number", "{number}")
    :location => location(sighting.place, sighting.excerpt, draft)
    :passage =>
      quoted("Plain", sighting.excerpt) + new_wording(sighting.place, sighting.excerpt, draft)
    :reviewer => {
      author = styled("Plain", if remark.author.is_empty() { "(no name)" } else { remark.author })
      author + styled("Detail", "{remark.date}\n{file_list(entry.files, names)}".trim_start())
    }
    :comment => paragraphs("Wording", remark.wording)
      + entry.links.flat_map(it => styled("Detail", "Link: {it}"))
    :response => styled("Plain", "")
  }
}

fn location(place: Place, excerpt: Excerpt, draft: Chapter) -> List<Node> {
  match place {
    :found(span) => paragraphs("Plain", draft.describe(span))
    :tied(spans) => {
      choices = spans.flat_map(span => {
        paragraphs("Label", draft.describe(span))
          + quoted("Detail", sightings.excerpt_at(draft, span))
      })

      introduction = match spans.size {
        1 => "Possibly here:"
        locate.max_contenders => "One of these, or another like them:"
        else => "One of these:"
      }

      styled("Plain", introduction) + choices
    }
    :gone => styled(
      "Plain",
      if excerpt.quotation.plain.is_blank() { "Not on any words" } else { "Not found" },
    )
  }
}

// Shows the passage's present wording, if the reviewer saw another.
fn new_wording(place: Place, excerpt: Excerpt, draft: Chapter) -> List<Node> {
  :found(span) = place else return []
  now = rewording.new_wording(excerpt, span, draft) else return []
  paragraphs("Detail", formatted.join([Formatted("Now reads: "), now]))
}

fn file_list(files: [Size], names: [Text]) -> Text {
  all = Set.of(files.map(file => names[file])).keys()
  named = all.first_items(max_named_files).join("\n")
  if all.size <= max_named_files { named } else { "{named}\nand {all.size - max_named_files} more" }
}

fn styled(style: Str, text: Str) -> List<Node> { paragraphs(style, Formatted(text)) }

fn paragraphs(style: Str, text: Formatted) -> List<Node> {
  writer.paragraphs(text, [("text:style-name", style)])
}

// The quotation stands out from the words around it, which are kept on its lines.
fn quoted(style: Str, excerpt: Excerpt) -> List<Node> {
  before = writer.contents(formatted.join(excerpt.before.lines(), " ¶ "))
  quotation =
    element("text:span", [("text:style-name", "Quotation")], writer.contents(excerpt.quotation))
  after = writer.contents(formatted.join(excerpt.after.lines(), " ¶ "))
  element("text:p", [("text:style-name", style)], before + quotation + after)
}

// Parses the finished file again. Returns true if its rows are numbered from 1, and have just the
// entries' wordings.
fn reads_back(source: Str, entries: [Entry]) -> Bool {
  nodes = flat_xml.parse(source)
  stylesheet = styles.read(nodes)
  var rows = List<(Text, List<Formatted>)>()
  for at, node in nodes {
    :open(opened) = node else continue
    style = opened.get("text:style-name")
    if style != "Number" and style != "Wording" { continue }
    text = document.text_of(nodes[at..flat_xml.closing(nodes, at) + 1], stylesheet)
    if style == "Number" {
      rows.push((text.plain, []))
    } else {
      edit last = rows.last() else return false
      last.1.push(text)
    }
  }

  rows.size == entries.size and every at, (number, lines) in rows {
    number == "{at + 1}" and formatted.join(lines, "\n") == entries[at].sighting.remark.wording
  }
}
