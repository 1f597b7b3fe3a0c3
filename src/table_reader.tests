import ./cells { Piece }
import ./formatted { Look }
import ./samples { automatic, file_of, in_style, p, raised, style }

fn cell_of(markup: Str, added: Str = "") -> Cell {
  row = "<table:table-row>\n <table:table-cell>\n {markup}\n </table:table-cell></table:table-row>"
  body = "<text:section><table:table><text:soft-page-break/>{row}</table:table></text:section>"
  read(flat_xml.parse(file_of(body, automatic(added))))[0].rows[0][0]
}

test "a paragraph has the style that its automatic one stands for" {
  markup = ["P1", "Wording", "Fancy"].map(name => "<text:p text:style-name='{name}'/>").join("")
  expect cell_of(markup, style("P1", "", "Detail", "paragraph")).paragraphs.map(it => it.style)
    == ["Detail", "Wording", "Plain"]
}

test "a quotation is read whole, however its highlight was cut up" {
  name = each("Quotation", "Citation")
  power = each(in_style(name, in_style("T1", "2")), in_style("T2", "2"))
  markup = p("per {in_style(name, "km")}{power}{in_style(name, " of")} peat")
  expect cell_of(markup, style("T1", raised) + style("T2", raised, name)).quotations() == [
    formatted.join([Formatted("km"), Formatted("2", Look { level: :raised }), Formatted(" of")]),
  ]
}

test "a cell's lists, headings, spaces and line breaks are read" {
  item = "<text:list-item>{p("a<text:s text:c='2'/>b<text:line-break/>c")}</text:list-item>"
  expect cell_of("<text:h>Yes</text:h><text:list>{item}</text:list>{p("")}").lines()
    == ["Yes", "a  b\nc", ""]
}

test "a link stays on its words" {
  expect cell_of(
    p("See <text:a xlink:href='u'>the {in_style("T1", "atlas")}</text:a>.")
  ).paragraphs[0].pieces
    == [
      Piece { text: Formatted("See ") },
      Piece { text: Formatted("the atlas"), mark: Mark { link: "u" } },
      Piece { text: Formatted(".") },
    ]
}
