// Puts back the text that a reviewer struck out as a tracked change. It's still in the authors'
// draft, and the comment on it often says why it should go.
import ./document { Document }
import ./flat_xml { Element, Node, element }
import ./replacements

// Reads a reviewer's copy. Text that was struck by somebody who has no comment in it stays out,
// since that's an author's change.
pub fn read_copy(nodes: [Node]) -> Document {
  as_saved = document.read(nodes)
  if flat_xml.find(nodes, "text:deletion") is none { return as_saved }
  document.read(undone(nodes, as_saved.comments.map(comment => comment.remark.author)))
}

data Change { id: Text, author: Text, is_deletion: Bool }

fn changes_in(nodes: [Node]) -> List<Change> {
  var changes = List<Change>()
  for at, node in nodes {
    :open(opened) = node else continue
    if opened.name != "text:changed-region" { continue }
    region = nodes[at..flat_xml.closing(nodes, at)]
    creator = flat_xml.find(region, "dc:creator") else continue
    changes.push(Change {
      id: id_of(opened),
      author: document.value_at(region, creator),
      is_deletion: flat_xml.find(region, "text:deletion") is not none,
    })
  }

  changes
}

fn id_of(opened: Element) -> Str {
  opened.get("text:id") else opened.get("xml:id") else opened.get("text:change-id") else ""
}

// Undoes these people's deletions and replacements.
fn undone(nodes: [Node], people: [Text]) -> List<Node> {
  changes = changes_in(nodes).filter(change => people.has(change.author))
  deletions = Set.of(changes.filter(change => change.is_deletion).map(change => change.id))
  restored(replacements.without_new_text(nodes, Set.of(changes.map(it => it.id))), deletions)
}

// A file lists its deletions first, and has a marker at the place that each came from.
fn restored(nodes: [Node], deletions: Set<Text>) -> List<Node> {
  var result = List<Node>(), waiting = Map<Text, List<Node>>(), at = 0
  var open_names = List<Str>()
  while at < nodes.size {
    start = at
    at += 1
    :open(opened) = nodes[start] else {
      if nodes[start] is :close { _ = open_names.pop() }
      result.push(nodes[start])
      continue
    }

    is_in_paragraph = open_names.last() is some(parent) and document.holds_text(parent)
    if opened.name is "text:changed-region" | "office:annotation" {
      at = flat_xml.closing(nodes, start) + 1
    } else {
      open_names.push(opened.name)
    }

    id = id_of(opened)
    if opened.name == "text:change" and waiting.swap_remove(id) is some(region) {
      text = run_on(region)
      result.append(if is_in_paragraph { text } else { element("text:p", [], text) })
    }

    if opened.name == "text:changed-region" and deletions.has(id) and not waiting.has(id) {
      waiting[id] = nodes[start..at]
    } else {
      result.extend(nodes[start..at])
    }
  }

  // A deletion that has no marker may still hold comments.
  result + waiting.values().flat_map(region => region)
}

// Returns a region's struck text as part of a paragraph. It runs on with the text around its
// marker, so there's only a break where it had two paragraphs.
fn run_on(region: [Node]) -> List<Node> {
  var nodes = List<Node>(), follows_paragraph = false, next = 1
  for at, node in region {
    :open(part) = node else continue
    if at < next or only_holds_paragraphs(part.name) { continue }
    end = flat_xml.closing(region, at)
    is_paragraph = part.name is "text:p" | "text:h"
    if follows_paragraph { nodes.append(element("text:line-break", [], [])) }
    nodes.extend(if is_paragraph { region[at + 1..end] } else { region[at..end + 1] })
    follows_paragraph = is_paragraph
    next = end + 1
  }

  nodes
}

fn only_holds_paragraphs(name: Str) -> Bool {
  name is "text:deletion" | "text:list" | "text:list-item" | "text:list-header" | "text:section"
}
