// Puts back the text that a reviewer struck out as a tracked change. It's still in the authors'
// draft, and the comment on it often says why it should go.
import ./document { Comment, Document, Insertion, Remark }
import ./flat_xml { Element, Node, element }
import ./new_text

// Reads a reviewer's copy, as the versions of its text that its comments were made on. Each comment
// is in just one of them.
pub fn read_copy(nodes: [Node]) -> List<Document> {
  as_saved = document.read(nodes)

  // Somebody who has no comment in the copy is one of the chapter's authors.
  versions_of(nodes, as_saved, Set.of(as_saved.comments.map(comment => comment.remark.author)))
}

// Reads the current draft in the same way. All its changes are the authors'.
pub fn read_draft(nodes: [Node]) -> List<Document> {
  versions_of(nodes, document.read(nodes), Set())
}

fn versions_of(nodes: [Node], take as_saved: Document, reviewers: Set<Text>) -> List<Document> {
  changes = changes_in(nodes)
  inserters = Map.of(
    changes.filter(it => it.is_insertion and reviewers.has(it.author)),
    it => (it.id, it.author),
  )
  for edit insertion in as_saved.insertions { insertion.author = inserters.get(insertion.id) }

  strikers = Set.of(changes.filter(it => it.is_deletion).map(it => it.author)).keys()
  if strikers.is_empty() { return [as_saved] }

  last_dates = strikers.filter(it => reviewers.has(it)).map(it => (it, last_date(it, changes)))
  groups = List
    .filled_by(as_saved.comments.size, at => at)
    .group_by(at => undone_for(as_saved.comments[at].remark, last_dates))

  // If a comment's words are out of its reach, they're in text that somebody else struck.
  oldest = read_undone(nodes, as_saved, changes, strikers)
  var versions = List<Document>(), stranded = List<Comment>()
  for people, numbers in groups {
    version = if people == strikers {
      copy oldest
    } else {
      read_undone(nodes, as_saved, changes, people)
    }

    var comments = List<Comment>()
    for at in numbers {
      if footing(version, at) < footing(oldest, at) {
        stranded.push(oldest.comments[at])
      } else {
        comments.push(version.comments[at])
      }
    }

    versions.push(Document { ..version, comments })
  }

  versions + [Document { ..oldest, comments: stranded }]
}

// Returns the reviewers whose changes weren't in the text that this remark is about. Its writer saw
// anybody else's that are known to be older.
fn undone_for(remark: Remark, last_dates: [(Text, Text)]) -> List<Text> {
  last_dates.filter_map(((name, date)) => {
    is_older = not date.is_empty() and date < remark.date
    if name == remark.author or not is_older { copy name } else { none }
  })
}

fn last_date(author: Str, changes: [Change]) -> Text {
  changes.filter(it => it.author == author).map(it => it.date).max() else ""
}

// Says whether the comment is in the chapter's text, and whether it covers any words.
fn footing(version: Document, number: Size) -> (Bool, Bool) {
  Comment { story, start, end, .. } = version.comments[number]
  (
    version.stories[story].takes_comments,
    not version.stories[story].text.plain[start..end].is_blank(),
  )
}

data Change { id: Text, author: Text, date: Text, is_deletion: Bool, is_insertion: Bool }

fn changes_in(nodes: [Node]) -> List<Change> {
  var changes = List<Change>()
  for at, node in nodes {
    :open(opened) = node else continue
    if opened.name != "text:changed-region" { continue }
    region = nodes[at..flat_xml.closing(nodes, at)]
    creator = flat_xml.find(region, "dc:creator") else continue
    changes.push(Change {
      id: id_of(opened),
      author: document.value_at(region, creator),
      date: flat_xml.find(region, "dc:date").map(date => document.value_at(region, date)) else "",
      is_deletion: flat_xml.find(region, "text:deletion") is not none,
      is_insertion: flat_xml.find(region, "text:insertion") is not none,
    })
  }

  changes
}

fn id_of(opened: Element) -> Str {
  opened.get("text:id") else opened.get("xml:id") else opened.get("text:change-id") else ""
}

// Reads the copy with these people's deletions and replacements undone. That moves comments, so
// they're put back in the order that they were saved in.
fn read_undone(nodes: [Node], as_saved: Document, all: [Change], people: [Text]) -> Document {
  changes = all.filter(change => people.has(change.author))
  ids = Set.of(changes.filter(it => it.is_deletion or it.is_insertion).map(change => change.id))
  deletions = Set.of(changes.filter(change => change.is_deletion).map(change => change.id))
  (emptied, replacing) = new_text.taken_out(with_positions(nodes), ids)
  undone = restored(emptied, deletions)
  positions =
    undone.filter_map(node => if node is :open(it) { it.get(position)?.to_int() } else { none })

  Document { stories, comments, insertions } = take document.read(undone)
  order = List.filled_by(comments.size, at => at).sorted_by(at => positions[at])
  Document {
    stories,
    comments: order.map(at => comments[at]),
    insertions: as_typed(insertions, as_saved, replacing),
  }
}

// Gives each insertion its author, and each that's `replacing` something the text that it lost.
fn as_typed(insertions: [Insertion], as_saved: Document, replacing: Set<Text>) -> List<Insertion> {
  by_id = Map.of(as_saved.insertions, it => (it.id, it))
  insertions.filter_map(it => {
    saved = try by_id.get(it.id)
    text = as_saved.stories[saved.story].quote(saved.start, saved.end)
    Insertion { ..it, author: saved.author, typed: if replacing.has(it.id) { text } else { none } }
  })
}

// No file can have an attribute of this name.
const position = "#position"

// Notes on each comment where it is among the nodes.
fn with_positions(take nodes: List<Node>) -> List<Node> {
  for at in 0..nodes.size {
    if edit nodes[at] is :open(opened) and opened.name == "office:annotation" {
      opened.attributes.push((position, "{at}"))
    }
  }

  nodes
}

// A file lists its deletions first, and has a marker at the place that each came from.
fn restored(nodes: [Node], deletions: Set<Text>) -> List<Node> {
  var result = List<Node>(), waiting = Map<Text, List<Node>>(), at = 0
  var open_names = List<Str>()
  while at < nodes.size {
    start = at
    at += 1
    :open(opened) = nodes[start] else {
      if nodes[start] is :close { _ = open_names.pop() }
      result.push(nodes[start])
      continue
    }

    is_in_paragraph = open_names.last() is some(parent) and document.holds_text(parent)
    if opened.name is "text:changed-region" | "office:annotation" {
      at = flat_xml.closing(nodes, start) + 1
    } else {
      open_names.push(opened.name)
    }

    id = id_of(opened)
    if opened.name == "text:change" and waiting.swap_remove(id) is some(region) {
      text = run_on(region)
      result.append(if is_in_paragraph { text } else { element("text:p", [], text) })
    }

    if opened.name == "text:changed-region" and deletions.has(id) and not waiting.has(id) {
      waiting[id] = nodes[start..at]
    } else {
      result.extend(nodes[start..at])
    }
  }

  // A deletion that has no marker may still hold comments.
  result + waiting.values().flat_map(region => region)
}

// Returns a region's struck text as part of a paragraph. It runs on with the text around its
// marker, so there's only a break where it had two paragraphs.
fn run_on(region: [Node]) -> List<Node> {
  var nodes = List<Node>(), follows_paragraph = false, next = 1
  for at, node in region {
    :open(part) = node else continue
    if at < next or only_holds_paragraphs(part.name) { continue }
    end = flat_xml.closing(region, at)
    is_paragraph = part.name is "text:p" | "text:h"
    if follows_paragraph { nodes.append(element("text:line-break", [], [])) }
    nodes.extend(if is_paragraph { region[at + 1..end] } else { region[at..end + 1] })
    follows_paragraph = is_paragraph
    next = end + 1
  }

  nodes
}

fn only_holds_paragraphs(name: Str) -> Bool {
  name is "text:deletion" | "text:list" | "text:list-item" | "text:list-header" | "text:section"
}
