import ./samples { automatic, common, file_of, italic, lowered, p, style }

table Fragment | text: Str {
  letter       | "é"
  markup       | "<&>"
  space        | " "
  tab          | "\t"
  line_end     | "\n"
}

table Stylesheet | text: Text {
  missing        | ""
  empty          | automatic("")
  clashing       | common(style("collated-raised", italic) + style("collatedx-lowered", italic))
  all_lowered
    | common(
      "<style:default-style style:family='paragraph'>"
        + "<style:text-properties {lowered} style:text-line-through-style='solid'/></style:default-style>"
    )
}

// Returns the file with a comment added at the start of its first paragraph.
fn with_comment(nodes: [Node], wording: Formatted) -> List<Node> {
  (palette, added_styles) = for_file(nodes, [wording])
  paragraph = flat_xml.find(nodes, "text:p") else panic("it has one")
  note = element("office:annotation", [], palette.paragraphs(wording))
  position = Position { node: paragraph + 1 }
  splice.splice(nodes, added_styles + [Insertion { position, nodes: note }])
}

test "any wording is written so that it reads back the same" (
  fragments: List<(Fragment, Look)>,
  stylesheet: Stylesheet,
) {
  wording = formatted.join(fragments.map(((fragment, look)) => Formatted(fragment.text, look)))
  nodes = flat_xml.parse(file_of(p("Seas"), stylesheet.text))
  expect document.read(with_comment(nodes, wording)).comments[0].remark.wording == wording
}

test "a file that has no automatic styles gets them after its common ones" {
  nodes = flat_xml.parse(file_of(p("Seas"), common("") + "<office:master-styles/>"))
  parts = flat_xml.children(with_comment(nodes, Formatted("3", Look { level: :raised })), 0)
  expect parts.map(part => part.1.name)
    == ["office:styles", "office:automatic-styles", "office:master-styles", "office:body"]
}
