import ./flat_xml { Element, Node }
import ./struck
import ./samples { comment, document_of, footnote, p, pin }

fn sight(copy_body: Str, draft_body: Str) -> (Excerpt, Text?) {
  draft = Chapter(document_of(draft_body).stories)
  sighting = in_file(1, document_of(copy_body), draft)[0]
  (sighting.excerpt, if sighting.place is :found(span) { draft.quote(span).plain } else { none })
}

test "the quotation is exactly what the reviewer marked" {
  marked = p("The s{comment("Ann", "?", "eas  ri")}se ever faster.")
  expect sight(marked, p("News. The seas rise ever faster."))
    == (samples.excerpt("The s", "eas ri", "se ever faster."), "seas rise")
}

test "a comment on a point goes with the word beside it" {
  expect sight(p("The seas{pin("Ann", "?")} rise."), p("News. The seas rise."))
    == (samples.excerpt("The ", "seas", " rise."), "seas")
}

test "so does one on a space, of any kind" {
  expect sight(
    p("The seas{comment("Ann", "?", each(" ", "\u{a0}"))}rise."),
    p("The seas rise."),
  ).0.quotation.plain == "seas"
}

test "a comment in a paragraph with no words keeps only its surroundings" {
  expect sight(p("Seas rise.") + p(pin("Ann", "?")) + p("Ice melts."), p("Seas rise."))
    == (samples.excerpt("Seas rise.\n", "", "\nIce melts."), none)
}

test "a comment in a footnote is found in the footnote" {
  note = "Measured by {comment("Ann", "?", "tide gauges")} since 1880."
  draft =
    p("Ice{footnote("New.")} melts. Seas{footnote("Measured by tide gauges since 1880.")} rise.")
  expect sight(p("Seas{footnote(note)} rise."), draft).1 == "tide gauges"
}

test "in a copy of the current draft, a repeated passage keeps its place" {
  line = p("The seas rise.")
  draft = Chapter(document_of(line.repeat(40)).stories)
  marked = line.repeat(20) + p("The {comment("Ann", "?", "seas")} rise.") + line.repeat(19)
  expect in_file(1, document_of(marked), draft)[0].place
    == :found(Span { story: 1, start: 61, end: 62 })
}

table Tag   | element: Str {
  paragraph | "text:p"
  remark    | "office:annotation"
  range_end | "office:annotation-end"
  creator   | "dc:creator"
  field     | "text:sequence"
  note      | "text:note-body"
  frame     | "draw:frame"
  region    | "text:changed-region"
  deletion  | "text:deletion"
  marker    | "text:change"
}

type Step = open(Tag) | close | write

// Elements are nested in any way at all, and share one name and id.
fn tangled(steps: [Step]) -> List<Node> {
  var nodes = List<Node>(), depth = 0
  for name in ["office:document", "office:text", "text:p"] { nodes.push(:open(Element { name })) }
  for step in steps {
    match step {
      :open(tag) => {
        nodes.push(:open(Element {
          name: tag.element,
          attributes: [("office:name", "a"), ("text:id", "a")],
        }))

        depth += 1
      }
      :close => if depth > 0 {
        nodes.push(:close)
        depth -= 1
      }
      :write => nodes.push(:text(" The  seas rise. É"))
    }
  }

  nodes + List.filled(depth + 3, Node.close)
}

test "however odd a copy is, each of its comments is sighted" (
  steps: List<Step>,
  draft_steps: List<Step>,
) {
  draft = Chapter(document.read(tangled(draft_steps)).stories)
  found = in_file(1, struck.read_copy(tangled(steps)), draft)
  expect found.size == steps.count(step => step == :open(:remark))
}
