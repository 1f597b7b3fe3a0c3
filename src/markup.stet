// Compares an annotated draft with the draft, node by node. It needn't know what the markup means,
// so it also covers the formatting that the rest of the program doesn't read.
import ./document
import ./flat_xml { Element, Node }

const automatic_styles = "office:automatic-styles"

// Returns true if `after` is `before`, with a start and an end for each of the named comments, and
// with automatic styles that nothing in `before` could refer to.
pub fn only_adds(before: [Node], after: [Node], comment_names: [Text]) -> Bool {
  var starts = Set.of(comment_names), ends = Set.of(comment_names)
  mentioned = names_in(before)
  had_styles = flat_xml.children(before, 0).any(part => part.1.name == automatic_styles)

  var kept = List<Node>(), path = List<Str>(), next = 0
  for at, node in after {
    if at < next { continue }
    is_in_styles = path.size == 2 and path[1] == automatic_styles
    match node {
      :open(opened) => {
        name = opened.get("office:name") else ""
        is_in_text = path.last() is some(parent) and document.holds_text(parent)
        is_added = match opened.name {
          "office:annotation" => is_in_text and starts.swap_remove(name)
          "office:annotation-end" => is_in_text and ends.swap_remove(name)
          else => is_in_styles and is_new_style(opened, mentioned)
        }

        if is_added {
          next = flat_xml.closing(after, at) + 1
          continue
        }

        path.push(opened.name)
      }
      :close => {
        _ = path.pop()
        if is_in_styles and not had_styles and kept.last() is some(:open(_)) {
          _ = kept.pop()
          continue
        }
      }
      else => {}
    }

    kept.push(node)
  }

  starts.is_empty() and ends.is_empty() and with_text_joined(kept) == with_text_joined(before)
}

fn is_new_style(style: Element, mentioned: Set<Text>) -> Bool {
  style.name == "style:style" and style.get("style:name") is some(name) and not mentioned.has(name)
}

// An attribute may name one style, or list several.
fn names_in(nodes: [Node]) -> Set<Text> {
  var names = Set<Text>()
  for node in nodes {
    :open(opened) = node else continue
    for (_, value) in opened.attributes {
      _ = names.add(value)
      for name in value.words() { _ = names.add(name) }
    }
  }

  names
}

// Adding or removing a comment leaves a text in two nodes, either of which may be empty.
fn with_text_joined(nodes: [Node]) -> List<Node> {
  var joined = List<Node>()
  for node in nodes {
    if node is :text(text) and edit joined.last() is some(:text(last)) {
      last.add(text)
    } else if node != :text("") {
      joined.push(node)
    }
  }

  joined
}
