// Puts back the text that a reviewer struck out as a tracked change. It's still in the authors'
// draft, and the comment on it often says why it should go.
import ./document { Document }
import ./flat_xml { Node }

// Reads a reviewer's copy. Text that was struck by somebody who has no comment in it stays out,
// since that's an author's change.
pub fn read_copy(nodes: [Node]) -> Document {
  as_saved = document.read(nodes)
  if flat_xml.find(nodes, "text:deletion") is none { return as_saved }
  document.read(restored(nodes, Set.of(as_saved.comments.map(comment => comment.remark.author))))
}

// A file lists its deletions first, and has a marker at the place that each came from.
fn restored(nodes: [Node], reviewers: Set<Text>) -> List<Node> {
  var result = List<Node>(), waiting = Map<Text, List<Node>>(), at = 0
  while at < nodes.size {
    start = at
    at += 1
    :open(opened) = nodes[start] else {
      result.push(nodes[start])
      continue
    }

    if opened.name is "text:changed-region" | "office:annotation" {
      at = flat_xml.closing(nodes, start) + 1
    }

    id = opened.get("text:id") else opened.get("xml:id") else opened.get("text:change-id") else ""
    if opened.name == "text:change" and waiting.swap_remove(id) is some(region) {
      result.append(region.map(node => unhidden(node)))
    }

    if opened.name == "text:changed-region"
        and not waiting.has(id)
        and is_struck_by(nodes[start..at], reviewers) {
      waiting[id] = nodes[start..at]
    } else {
      result.extend(nodes[start..at])
    }
  }

  // A deletion that has no marker may still hold comments.
  result + waiting.values().flat_map(region => region)
}

fn is_struck_by(region: [Node], reviewers: Set<Text>) -> Bool {
  creator = flat_xml.find(region, "dc:creator") else return false
  reviewers.has(document.value_at(region, creator))
    and flat_xml.find(region, "text:deletion") is not none
}

// A section is read as part of the story around it.
fn unhidden(node: Node) -> Node {
  if node is :open(opened) and opened.name == "text:deletion" {
    :open(flat_xml.Element { name: "text:section" })
  } else {
    node
  }
}
