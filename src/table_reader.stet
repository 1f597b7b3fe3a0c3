// Reads a finished response table back, by its headings, rows and cells.
import ./document
import ./flat_xml { Node, element }
import ./formatted { Formatted }
import ./styles { Styles }

// `section` is the heading that the row is under.
pub data Row { section: Text, cells: List<Cell> }

// `quotations` has the parts of its paragraphs that are highlighted.
pub data Cell { paragraphs: List<Paragraph> = [], quotations: List<Formatted> = [] }
pub data Paragraph { style: Text, text: Formatted }

pub fn Cell.lines(self) -> List<Text> { @paragraphs.map(it => it.text.plain) }

// Returns the rows of all the tables, other than their headers.
pub fn read(nodes: [Node]) -> List<Row> {
  stylesheet = styles.read(nodes)
  body = flat_xml.find(nodes, "office:text") else return []
  var rows = List<Row>(), section = ""
  for (at, part) in flat_xml.children(nodes, body) {
    if part.name == "text:h" { section = document.value_at(nodes, at) }
    if part.name != "table:table" { continue }
    for (row, child) in flat_xml.children(nodes, at) {
      if child.name != "table:table-row" { continue }
      cells = flat_xml.children(nodes, row).map(cell => read_cell(nodes, cell.0, stylesheet))
      rows.push(Row { section, cells })
    }
  }

  rows
}

fn read_cell(nodes: [Node], opened: Size, stylesheet: Styles) -> Cell {
  var cell = Cell {}
  for at in opened..flat_xml.closing(nodes, opened) {
    :open(inner) = nodes[at] else continue
    style = inner.get("text:style-name") else ""
    whole = nodes[at..flat_xml.closing(nodes, at) + 1]
    if inner.name == "text:p" {
      cell.paragraphs.push(Paragraph { style, text: document.text_of(whole, stylesheet) })
    } else if style == "Quotation" {
      cell.quotations.push(document.text_of(element("text:p", [], whole), stylesheet))
    }
  }

  cell
}
