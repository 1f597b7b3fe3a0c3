// Puts back the text that a reviewer struck out as a tracked change. It's still in the authors'
// draft, and the comment on it often says why it should go.
import ./document { Document }
import ./flat_xml { Node, element }

// Reads a reviewer's copy. Text that was struck by somebody who has no comment in it stays out,
// since that's an author's change.
pub fn read_copy(nodes: [Node]) -> Document {
  as_saved = document.read(nodes)
  if flat_xml.find(nodes, "text:deletion") is none { return as_saved }
  document.read(restored(nodes, Set.of(as_saved.comments.map(comment => comment.remark.author))))
}

// A file lists its deletions first, and has a marker at the place that each came from.
fn restored(nodes: [Node], reviewers: Set<Text>) -> List<Node> {
  var result = List<Node>(), waiting = Map<Text, List<Node>>(), at = 0
  var open_names = List<Str>()
  while at < nodes.size {
    start = at
    at += 1
    :open(opened) = nodes[start] else {
      if nodes[start] is :close { _ = open_names.pop() }
      result.push(nodes[start])
      continue
    }

    is_in_paragraph = open_names.last() is some(parent) and document.holds_text(parent)
    if opened.name is "text:changed-region" | "office:annotation" {
      at = flat_xml.closing(nodes, start) + 1
    } else {
      open_names.push(opened.name)
    }

    id = opened.get("text:id") else opened.get("xml:id") else opened.get("text:change-id") else ""
    if opened.name == "text:change" and waiting.swap_remove(id) is some(region) {
      text = run_on(region)
      result.append(if is_in_paragraph { text } else { element("text:p", [], text) })
    }

    if opened.name == "text:changed-region"
        and not waiting.has(id)
        and is_struck_by(nodes[start..at], reviewers) {
      waiting[id] = nodes[start..at]
    } else {
      result.extend(nodes[start..at])
    }
  }

  // A deletion that has no marker may still hold comments.
  result + waiting.values().flat_map(region => region)
}

fn is_struck_by(region: [Node], reviewers: Set<Text>) -> Bool {
  creator = flat_xml.find(region, "dc:creator") else return false
  reviewers.has(document.value_at(region, creator))
    and flat_xml.find(region, "text:deletion") is not none
}

// Returns a region's struck text as part of a paragraph. It runs on with the text around its
// marker, so there's only a break where it had two paragraphs.
fn run_on(region: [Node]) -> List<Node> {
  parts = flat_xml.children(region, 0).flat_map(((at, part)) => {
    if part.name == "text:deletion" { flat_xml.children(region, at) } else { [(at, part)] }
  })

  var nodes = List<Node>(), follows_paragraph = false
  for (at, part) in parts {
    end = flat_xml.closing(region, at)
    is_paragraph = part.name is "text:p" | "text:h"
    if follows_paragraph { nodes.append(element("text:line-break", [], [])) }
    nodes.extend(if is_paragraph { region[at + 1..end] } else { region[at..end + 1] })
    follows_paragraph = is_paragraph
  }

  nodes
}
