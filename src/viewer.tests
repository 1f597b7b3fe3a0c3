// Shows a finished file as its reader would see it, without the program's own code for reading one.
// A raised character has ^ before it, a lowered one _, a struck one ~ and an italic one /.
import ./flat_xml { Element, Node }

// `body` has brackets around what each comment covers, and `rows` leaves out the tables' headers.
pub data View { body: Text, margin: List<Text>, rows: List<List<Text>> }

type Properties = Map<Text, Text>

pub fn view(source: Str) -> View {
  nodes = flat_xml.parse(source)
  var margin = List<Text>(), rows = List<List<Text>>(), texts: List<Text> = [""]
  var open: List<(Text, Properties)> = [("", Map())]
  for node in nodes {
    (outer, inherited) = open[open.size - 1]
    is_in_paragraph = outer is "text:p" | "text:h" | "text:span"
    match node {
      :open(element) => {
        style = element.get("text:style-name") else ""
        var properties = copy inherited
        match element.name {
          "text:p" | "text:h" => properties = applied(nodes, "paragraph", style, defaults(nodes))
          "text:span" => properties = applied(nodes, "text", style, inherited)
          "text:s" => texts[texts.size - 1].add(marked(" ", inherited))
          "text:tab" => texts[texts.size - 1].add(marked("\t", inherited))
          "text:line-break" => texts[texts.size - 1].add("\n")
          "office:annotation-end" => texts[texts.size - 1].add("]")
          "office:annotation" | "table:table-cell" => texts.push("")
          "table:table-row" => rows.push([])
          else => {}
        }

        open.push((element.name, properties))
      }
      :close => {
        match outer {
          "text:p" | "text:h" => texts[texts.size - 1].add("\n")
          "office:annotation" => {
            margin.push(finished(edit texts))
            texts[texts.size - 1].add("[")
          }
          "table:table-cell" => rows[rows.size - 1].push(finished(edit texts))
          "table:table-header-rows" => _ = rows.pop()
          else => {}
        }

        _ = open.pop()
      }
      :text(text) => if is_in_paragraph { texts[texts.size - 1].add(marked(text, inherited)) }
      :verbatim(_) => {}
    }
  }

  View { body: finished(edit texts), margin, rows }
}

pub fn View.locations(self) -> List<Text> { @rows.map(row => row[1]) }
pub fn View.passages(self) -> List<Text> { @rows.map(row => row[2]) }
pub fn View.comments(self) -> List<Text> { @rows.map(row => row[4]) }

fn finished(edit texts: List<Text>) -> Text {
  (texts.pop() else panic("one was begun")).trim_suffix("\n")
}

fn marked(text: Str, properties: Properties) -> Text {
  position = properties.get("style:text-position") else ""
  var marks = ""
  if position.starts_with("super") { marks.add("^") }
  if position.starts_with("sub") { marks.add("_") }
  if properties.get("style:text-line-through-style") == "solid" { marks.add("~") }
  if properties.get("fo:font-style") == "italic" { marks.add("/") }
  text.char_list().map(char => "{marks}{char}").join("")
}

fn defaults(nodes: [Node]) -> Properties {
  at = flat_xml.find(nodes, "style:default-style") else return Map()
  with_own(nodes, at, Map())
}

fn applied(nodes: [Node], family: Str, name: Str, outer: Properties) -> Properties {
  for at, node in nodes {
    if node is :open(style)
        and style.get("style:name") == name
        and style.get("style:family") == family {
      parent = style.get("style:parent-style-name") else ""
      return with_own(nodes, at, applied(nodes, family, parent, outer))
    }
  }

  outer
}

fn with_own(nodes: [Node], style: Size, take properties: Properties) -> Properties {
  for node in nodes[style..flat_xml.closing(nodes, style)] {
    if node is :open(Element { name: "style:text-properties", attributes }) {
      for (name, value) in attributes { properties[name] = value }
    }
  }

  properties
}
