// Shows a finished file as its reader would see it, without the program's own code for reading one.
// A raised character has ^ before it, a lowered one _, a struck one ~ and an italic one /.
import ./flat_xml { Node }

// `body` has brackets around what each comment covers, and `rows` leaves out the tables' headers.
pub data View { body: Text, margin: List<Text>, rows: List<List<Text>> }

type Properties = Map<Text, Text>

pub fn view(source: Str) -> View {
  nodes = flat_xml.parse(source)
  styles = stylesheet(nodes)
  defaults = applied(styles, "paragraph", "", Map())
  var margin = List<Text>(), rows = List<List<Text>>(), texts: List<Text> = [""]
  var open: List<(Text, Properties)> = [("", Map())]
  for node in nodes {
    (outer, inherited) = open[open.size - 1]
    is_in_paragraph = outer is "text:p" | "text:h" | "text:span" | "text:a"
    match node {
      :open(element) => {
        style = element.get("text:style-name") else ""
        var properties = copy inherited
        match element.name {
          "text:p" | "text:h" => properties = applied(styles, "paragraph", style, defaults)
          "text:span" => properties = applied(styles, "text", style, inherited)
          "text:s" => texts[texts.size - 1].add(marked(" ", inherited))
          "text:tab" => texts[texts.size - 1].add(marked("\t", inherited))
          "text:line-break" => texts[texts.size - 1].add("\n")
          "office:annotation-end" => texts[texts.size - 1].add("]")
          "office:annotation" | "table:table-cell" => texts.push("")
          "table:table-row" => rows.push([])
          else => {}
        }

        open.push((element.name, properties))
      }
      :close => {
        match outer {
          "text:p" | "text:h" => texts[texts.size - 1].add("\n")
          "office:annotation" => {
            margin.push(finished(edit texts))
            texts[texts.size - 1].add("[")
          }
          "table:table-cell" => rows[rows.size - 1].push(finished(edit texts))
          "table:table-header-rows" => _ = rows.pop()
          else => {}
        }

        _ = open.pop()
      }
      :text(text) => if is_in_paragraph { texts[texts.size - 1].add(marked(text, inherited)) }
      :verbatim(_) => {}
    }
  }

  View { body: finished(edit texts), margin, rows }
}

pub fn View.locations(self) -> List<Text> { @rows.map(row => row[1]) }
pub fn View.passages(self) -> List<Text> { @rows.map(row => row[2]) }
pub fn View.comments(self) -> List<Text> { @rows.map(row => row[4]) }

fn finished(edit texts: List<Text>) -> Text {
  (texts.pop() else panic("one was begun")).trim_suffix("\n")
}

fn marked(text: Str, properties: Properties) -> Text {
  position = properties.get("style:text-position") else ""
  var marks = ""
  if position.starts_with("super") { marks.add("^") }
  if position.starts_with("sub") { marks.add("_") }
  if properties.get("style:text-line-through-style") == "solid" { marks.add("~") }
  if properties.get("fo:font-style") == "italic" { marks.add("/") }
  text.char_list().map(char => "{marks}{char}").join("")
}

// The default style has no name.
data Style { parent: Text?, properties: Properties = Map() }
type Stylesheet = Map<(Text, Text), Style>

fn stylesheet(nodes: [Node]) -> Stylesheet {
  var styles: Stylesheet = Map(), key: (Text, Text) = ("", "")
  for node in nodes {
    :open(element) = node else continue
    if element.get("style:family") is some(family) {
      key = (family, element.get("style:name") else "")
      styles[key] = Style { parent: element.get("style:parent-style-name") }
    }

    if element.name == "style:text-properties" {
      styles[key].properties = Map.of_pairs(element.attributes)
    }
  }

  styles
}

fn applied(styles: Stylesheet, family: Str, name: Str, outer: Properties) -> Properties {
  style = styles.get((family, name)) else return outer
  var properties = if style.parent is some(parent) {
    applied(styles, family, parent, outer)
  } else {
    outer
  }

  for key, value in style.properties { properties[key] = value }
  properties
}
