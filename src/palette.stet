// Writes formatted text into a file, with styles that leave the rest of the file looking as it did.
import ./document { Position }
import ./flat_xml { Element, Node, element }
import ./formatted { Formatted, Look }
import ./splice { Insertion }
import ./styles

// Text has the look `base` unless it has a style. Each other look's style is named with `prefix`.
pub data Palette { base: Look = Look {}, prefix: Text = "collated" }

// Returns a palette for writing these texts into the file, and the styles to add to it.
pub fn for_file(nodes: [Node], texts: [Formatted]) -> (Palette, List<Insertion>) {
  own = styles.read(nodes)
  var looks = Set.of(texts.flat_map(text => text.stretches().map(it => it.look))).keys()
  looks.retain(look => look != own.base)

  // A name is taken if the file so much as mentions it, unless it already gives the right look, as
  // it does in an annotated draft.
  var palette = Palette { base: own.base }
  taken = names_in(nodes, palette.prefix)
  while looks.any(look => {
    taken.has(palette.name(look)) and own.look_in(palette.span(look), own.base) != look
  }) {
    palette.prefix.add("x")
  }

  looks.retain(look => not taken.has(palette.name(look)))
  if looks.is_empty() { return (palette, []) }
  (palette, [among_automatic_styles(nodes, looks.flat_map(look => palette.style(look)))])
}

fn names_in(nodes: [Node], prefix: Str) -> Set<Text> {
  var names = Set<Text>()
  for node in nodes {
    :open(opened) = node else continue
    for (_, value) in opened.attributes {
      for name in value.words() {
        if name.starts_with(prefix) { _ = names.add(name) }
      }
    }
  }

  names
}

// LibreOffice only gives a comment's text automatic styles. Their list has a set place in a file.
fn among_automatic_styles(nodes: [Node], added: [Node]) -> Insertion {
  parts = flat_xml.children(nodes, 0)
  if parts.first_where(part => part.1.name == "office:automatic-styles") is some((at, _)) {
    return Insertion { position: Position { node: flat_xml.closing(nodes, at) }, nodes: added }
  }

  next = parts.first_where(part => part.1.name is "office:master-styles" | "office:body")
  Insertion {
    position: Position { node: if next is some((at, _)) { at } else { 1 } },
    nodes: element("office:automatic-styles", [], added),
  }
}

fn Palette.name(self, look: Look) -> Text {
  "{@prefix}-{look.level.name}{if look.is_struck { "-struck" } else { "" }}"
}

fn Palette.span(self, look: Look) -> Element {
  Element { name: "text:span", attributes: [("text:style-name", @name(look))] }
}

fn Palette.style(self, look: Look) -> List<Node> {
  var properties = List<(Text, Text)>()
  if look.level != @base.level {
    properties.push(
      (
        "style:text-position",
        match look.level {
          :baseline => "0% 100%"
          :raised => "super 58%"
          :lowered => "sub 58%"
        },
      )
    )
  }

  if look.is_struck != @base.is_struck {
    properties.push(
      ("style:text-line-through-style", if look.is_struck { "solid" } else { "none" })
    )
    properties.push(
      ("style:text-line-through-type", if look.is_struck { "single" } else { "none" })
    )
  }

  named: List<(Text, Text)> = [("style:name", @name(look)), ("style:family", "text")]
  element("style:style", named, element("style:text-properties", properties, []))
}

// Returns paragraphs that read as exactly this text.
pub fn Palette.paragraphs(self, text: Formatted, attributes: [(Text, Text)] = []) -> List<Node> {
  text.lines().flat_map(line => element("text:p", attributes, @contents(line)))
}

// Returns the contents of a paragraph that reads as exactly this text.
pub fn Palette.contents(self, line: Formatted) -> List<Node> {
  line.stretches().flat_map(it => {
    nodes = spelled(line.plain, it.start, it.end)
    if it.look == @base { nodes } else { [Node.open(@span(it.look))] + nodes + [Node.close] }
  })
}

// Returns a part of a line, with an element for any whitespace that would be collapsed.
fn spelled(line: Str, from: Size, to: Size) -> List<Node> {
  var nodes = List<Node>(), start = from
  for at in from..to {
    byte = line[at]
    is_lone_space = byte == ' ' and 0 < at < line.size - 1 and line[at - 1] is not ' ' | '\t' | '\n'
    if byte is not ' ' | '\t' | '\n' or is_lone_space { continue }
    if start < at { nodes.push(:text(line[start..at])) }
    name = match byte {
      ' ' => "text:s"
      '\t' => "text:tab"
      else => "text:line-break"
    }

    nodes.append(element(name, [], []))
    start = at + 1
  }

  if start < to { nodes.push(:text(line[start..to])) }
  nodes
}
