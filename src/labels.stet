// A comment in the annotated draft has its row's number before its author, as in "[#12] Ann", so
// that its wording stays as it was. An annotated draft may come back, as a draft or as a copy.
import ./document
import ./flat_xml { Node }

pub fn labeled(author: Str, number: Int) -> Text { "[#{number}] {author}".trim_end() }

pub fn unlabeled(author: Str) -> Str {
  rest = author.strip_prefix("[#") else return author
  (digits, some(name)) = rest.cut(']') else return author
  if digits.to_u64() is none { author } else { name.trim_start() }
}

pub fn is_labeled(author: Str) -> Bool { unlabeled(author) != author }

pub fn number_of(author: Str) -> Int? {
  (digits, some(_)) = (try author.strip_prefix("[#")).cut(']') else return none
  digits.parse_digits(10)
}

// Removes the comments that an earlier run added, so that they can be written afresh.
pub fn without_labeled(nodes: [Node]) -> List<Node> {
  var kept = List<Node>(), removed_names = Set<Text>(), next = 0
  for at, node in nodes {
    if at < next { continue }
    if node is :open(opened) {
      name = opened.get("office:name") else ""
      starts_one =
        opened.name == "office:annotation" and has_label(nodes[at..flat_xml.closing(nodes, at)])
      if starts_one { _ = removed_names.add(name) }
      if starts_one or (opened.name == "office:annotation-end" and removed_names.has(name)) {
        next = flat_xml.closing(nodes, at) + 1
        continue
      }
    }

    kept.push(node)
  }

  kept
}

fn has_label(annotation: [Node]) -> Bool {
  creator = flat_xml.find(annotation, "dc:creator") else return false
  is_labeled(document.value_at(annotation, creator))
}
