// Reads a response table by its headings, rows and cells, as it was written or as a word processor
// has since saved it.
import ./cells { Cell, Mark, Paragraph }
import ./document
import ./flat_xml { Element, Node }
import ./formatted { Formatted }
import ./styles { Styles }

// `section` is the heading that the table is under. `rows` includes its header.
pub data Table { section: Text, rows: List<List<Cell>> }

// The file's body, with its text as `document.text_of` gives it.
data Body { nodes: [Node], stylesheet: Styles, text: Formatted, offsets: List<Size> }

// A page header may embed another document, whose body comes first in the file.
pub fn body_of(nodes: [Node]) -> Size {
  parts = flat_xml.outermost(nodes, 0, ["office:master-styles", "office:text"])
  parts.first_where(it => it.1.name == "office:text")?.0 else fail document.NotTextDocument {}
}

pub fn read(nodes: [Node]) -> List<Table> {
  opened = body_of(nodes)
  inside = nodes[opened + 1..flat_xml.closing(nodes, opened)]
  stylesheet = styles.read(nodes)
  (text, offsets) = document.text_of(inside, stylesheet)
  body = Body { nodes: inside, stylesheet, text, offsets }

  var tables = List<Table>(), section = ""
  for (at, part) in flat_xml.outermost(nodes, opened, ["text:h", "table:table"]) {
    if part.name == "text:h" {
      section = document.value_at(nodes, at)
    } else {
      rows = flat_xml.outermost(inside, at - opened - 1, ["table:table-row"])
      tables.push(Table { section, rows: rows.map(row => body.row_at(row.0)) })
    }
  }

  tables
}

fn Body.row_at(self, opened: Size) -> List<Cell> {
  flat_xml.outermost(@nodes, opened, ["table:table-cell"]).map(cell => {
    paragraphs = flat_xml.outermost(@nodes, cell.0, ["text:p", "text:h"])
    Cell { paragraphs: paragraphs.map(((at, paragraph)) => @paragraph_at(at, paragraph)) }
  })
}

fn Body.paragraph_at(self, opened: Size, element: Element) -> Paragraph {
  style = @stylesheet.common_name("paragraph", element.get("text:style-name") else "")
  is_ours = style is "Number" | "Label" | "Wording" | "Detail"
  var paragraph = Paragraph { style: if is_ours { style } else { "Plain" } }
  var marks: List<Mark> = [Mark {}]
  for at in opened + 1..flat_xml.closing(@nodes, opened) {
    paragraph.add(@text.slice(@offsets[at], @offsets[at + 1]), marks[marks.size - 1])
    if @nodes[at] is :open(inner) { marks.push(@mark_in(inner, marks[marks.size - 1])) }
    if @nodes[at] is :close { _ = marks.pop() }
  }

  paragraph
}

// LibreOffice has a style of its own that's shown as "Quotation" and saved as "Citation", so ours
// may come back under that name or a longer one.
fn Body.mark_in(self, element: Element, take mark: Mark) -> Mark {
  style = @stylesheet.common_name("text", element.get("text:style-name") else "")
  if style.starts_with("Quotation") or style == "Citation" { mark.is_quoted = true }
  if element.name == "text:a" and element.get("xlink:href") is some(address) { mark.link = address }
  mark
}
