// Takes the new text of tracked replacements out of a file's markup, for struck.stet. A replacement
// is a deletion with an insertion right beside it. If the struck text is put back, the new text has
// to go, or the two would run together, as in "0.200.25".
import ./flat_xml { Node }

type Kind =
  | deletion  // The marker where struck text was.
  | insertion_start(Text)
  | insertion_end(Text)
  | comment_start
  | comment_end
  | text
  | paragraph_start
  | other

// The nodes from `start` to `end`, which are only ever moved or dropped together.
data Unit { kind: Kind, start: Size, end: Size }

// Takes out the new text of each replacement that's made of the changes with these ids. A comment
// on any of that text then covers the deletion's marker, and so do its insertions, whose ids are
// returned too.
pub fn taken_out(nodes: [Node], ids: Set<Text>) -> (List<Node>, Set<Text>) {
  units = units_of(nodes, ids)
  var insertion_ends = Map<Text, Size>()
  for at, unit in units {
    if unit.kind is :insertion_end(id) { insertion_ends[id] = at }
  }

  var kept = List<Node>(), replacing = Set<Text>(), at = 0
  while at < units.size {
    run = units[at..run_end(units, at, insertion_ends)]
    is_replacement = run.any(unit => unit.kind is :deletion)
    for unit in if is_replacement { emptied(run) } else { copy run } {
      if is_replacement and unit.kind is :insertion_start(id) { _ = replacing.add(id) }
      kept.extend(nodes[unit.start..unit.end])
    }

    at += run.size
  }

  (kept, replacing)
}

// Returns the end of the changes that begin at `start` and have no other text between them. A
// second deletion begins another run, since it may have a comment of its own.
fn run_end(units: [Unit], start: Size, insertion_ends: Map<Text, Size>) -> Size {
  var at = start, end = start + 1, has_deletion = false
  while at < units.size {
    match units[at].kind {
      :deletion => {
        if has_deletion { break }
        has_deletion = true
        end = at + 1
      }
      :insertion_start(id) => {
        at = max(at, insertion_ends.get(id) else at)
        end = at + 1
      }
      :text | :paragraph_start => break
      else => if at == start { break }
    }

    at += 1
  }

  end
}

fn emptied(run: [Unit]) -> List<Unit> {
  run.filter(unit => unit.kind is not :text).sorted_by(unit => match unit.kind {
    :comment_start | :insertion_start(_) => 0
    :comment_end | :insertion_end(_) => 2
    else => 1
  })
}

fn units_of(nodes: [Node], ids: Set<Text>) -> List<Unit> {
  var units = List<Unit>(), start = 0
  while start < nodes.size {
    unit = unit_at(nodes, start, ids)
    units.push(unit)
    start = unit.end
  }

  units
}

fn unit_at(nodes: [Node], start: Size, ids: Set<Text>) -> Unit {
  :open(opened) = nodes[start] else return Unit {
    kind: if nodes[start] is :text(_) { :text } else { :other },
    start,
    end: start + 1,
  }

  id = opened.get("text:change-id") else ""
  kind: Kind = match opened.name {
    "text:change" if ids.has(id) => :deletion
    "text:change-start" if ids.has(id) => :insertion_start(id)
    "text:change-end" => :insertion_end(id)
    "office:annotation" => :comment_start
    "office:annotation-end" => :comment_end
    "text:s" | "text:tab" | "text:line-break" if nodes[start + 1] is :close => :text
    "text:p" | "text:h" => :paragraph_start
    else => :other
  }

  is_whole =
    kind is not :deletion | :paragraph_start | :other or opened.name == "text:changed-region"
  Unit { kind, start, end: 1 + if is_whole { flat_xml.closing(nodes, start) } else { start } }
}
