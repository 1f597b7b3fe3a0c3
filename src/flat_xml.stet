// XML as a flat list of nodes. Python's ElementTree parses it, in flat_xml.py, and this module
// writes it. Nothing here recurses, so a file can nest as deeply as it likes.

// A name has OpenDocument's usual prefix, as in "text:p", whichever one the file chose. The root
// element's attributes declare every prefix.
pub data Element { name: Text, attributes: List<(Text, Text)> = [] }

pub type Node =
  | open(Element)
  | close
  | text(Text)
  | verbatim(Text)  // The source of an XML comment or a processing instruction.

pub data Malformed { reason: Text }

pub port ElementTree {
  parse(source: [u8]) readonly within forever -> ok(List<Node>) | failed(Malformed)
}

// Returns the root element's nodes.
pub fn parse(source: [u8]) -> List<Node> {
  match take ElementTree.parse(source) {
    :ok(nodes) => nodes
    :failed(problem) => fail problem
    :timed_out | :canceled | :malformed => fail NoAnswer {}
  }
}

pub fn Element.get(self, name: Str) -> Str? {
  for (key, value) in @attributes {
    if key == name { return value }
  }

  none
}

// Returns the index of the first element that has this name.
pub fn find(nodes: [Node], name: Str) -> Size? {
  nodes.find_where(node => node is :open(opened) and opened.name == name)
}

// Returns the index of the node that closes the element at `opened`.
pub fn closing(nodes: [Node], opened: Size) -> Size {
  var depth = 0
  for at in opened..nodes.size {
    if nodes[at] is :open(_) { depth += 1 }
    if nodes[at] is :close { depth -= 1 }
    if depth == 0 { return at }
  }

  panic("every element is closed")
}

// Returns the elements that are directly in the one at `opened`, each with its index.
pub fn children(nodes: [Node], opened: Size) -> List<(Size, Element)> {
  var found = List<(Size, Element)>(), at = opened + 1
  while nodes[at] is not :close {
    if nodes[at] is :open(child) {
      found.push((at, child))
      at = closing(nodes, at)
    }

    at += 1
  }

  found
}

// Returns the elements that have one of these names and are within the one at `opened`, but not
// within each other.
pub fn outermost(nodes: [Node], opened: Size, names: [Str]) -> List<(Size, Element)> {
  var found = List<(Size, Element)>(), at = opened + 1
  end = closing(nodes, opened)
  while at < end {
    if nodes[at] is :open(inner) and names.has(inner.name) {
      found.push((at, inner))
      at = closing(nodes, at)
    }

    at += 1
  }

  found
}

pub fn element(name: Str, attributes: [(Text, Text)], children: [Node]) -> List<Node> {
  var nodes: List<Node> = [:open(Element { name, attributes })]
  nodes.extend(children)
  nodes.push(:close)
  nodes
}

pub fn write(nodes: [Node]) -> Text {
  var source = "<?xml version=\"1.0\" encoding=\"UTF-8\"?>\n", open_names = List<Str>()
  for node in nodes {
    match node {
      :open(opened) => {
        source.add("<{opened.name}")
        for (name, value) in opened.attributes { source.add(" {name}=\"{escape_value(value)}\"") }
        source.add(">")
        open_names.push(opened.name)
      }
      :close => source.add("</{open_names.pop() else panic("only an open element is closed")}>")
      :text(text) => source.add(escape_text(text))
      :verbatim(markup) => source.add(markup)
    }
  }

  source + "\n"
}

// A parser would turn a plain carriage return into a line feed.
fn escape_text(text: Str) -> Text {
  text.replace("&", "&amp;").replace("<", "&lt;").replace(">", "&gt;").replace("\r", "&#13;")
}

// In an attribute, a parser would turn a plain tab or line feed into a space.
fn escape_value(value: Str) -> Text {
  escape_text(value).replace("\"", "&quot;").replace("\t", "&#9;").replace("\n", "&#10;")
}
