fn mark(name: Str, node: Size, offset: Size) -> Insertion {
  Insertion { position: Position { node, offset }, nodes: flat_xml.element(name, [], []) }
}

test "markup goes into text and between nodes, in order" {
  nodes = flat_xml.element("p", [], [:text("2°C")])
  marks = [mark("d", 2, 0), mark("b", 1, 3), mark("c", 1, 3), mark("a", 1, 0)]
  expect flat_xml.write(splice(nodes, marks)).ends_with("<p><a></a>2°<b></b><c></c>C<d></d></p>\n")
}
