import ./struck
import ./samples { Step, comment, document_of, footnote, p, pin, tangled }

fn sight(copy_body: Str, draft_body: Str) -> (Excerpt, Text?) {
  draft = Chapter(document_of(draft_body).stories)
  sighting = in_file(1, [document_of(copy_body)], draft)[0]
  (sighting.excerpt, if sighting.place is :found(span) { draft.quote(span).plain } else { none })
}

test "the quotation is exactly what the reviewer marked" {
  marked = p("The s{comment("Ann", "?", "eas  ri")}se ever faster.")
  expect sight(marked, p("News. The seas rise ever faster."))
    == (samples.excerpt("The s", "eas ri", "se ever faster."), "seas rise")
}

test "a comment on a point goes with the word beside it" {
  expect sight(p("The seas{pin("Ann", "?")} rise."), p("News. The seas rise."))
    == (samples.excerpt("The ", "seas", " rise."), "seas")
}

test "so does one on a space, of any kind" {
  expect sight(
    p("The seas{comment("Ann", "?", each(" ", "\u{a0}"))}rise."),
    p("The seas rise."),
  ).0.quotation.plain == "seas"
}

test "a comment in a paragraph with no words keeps only its surroundings" {
  expect sight(p("Seas rise.") + p(pin("Ann", "?")) + p("Ice melts."), p("Seas rise."))
    == (samples.excerpt("Seas rise.\n", "", "\nIce melts."), none)
}

test "a comment in a footnote is found in the footnote" {
  note = "Measured by {comment("Ann", "?", "tide gauges")} since 1880."
  draft =
    p("Ice{footnote("New.")} melts. Seas{footnote("Measured by tide gauges since 1880.")} rise.")
  expect sight(p("Seas{footnote(note)} rise."), draft).1 == "tide gauges"
}

test "a comment in a field is on all its words, even if it holds a paragraph" {
  draft = p("See <text:unknown>the {p("seas")} rise</text:unknown> here.")
  expect sight(draft.replace("the", comment("Ann", "?", "the")), draft).1 == "the seas\nrise"
}

test "in a copy of the current draft, a repeated passage keeps its place" {
  line = p("The seas rise.")
  draft = Chapter(document_of(line.repeat(40)).stories)
  marked = line.repeat(20) + p("The {comment("Ann", "?", "seas")} rise.") + line.repeat(19)
  expect in_file(1, [document_of(marked)], draft)[0].place
    == :found(Span { story: 1, start: 61, end: 62 })
}

test "however odd a copy is, each of its comments is sighted" (
  steps: List<Step>,
  draft_steps: List<Step>,
) {
  draft = Chapter(document.read(tangled(draft_steps)).stories)
  found = in_file(1, struck.read_copy(tangled(steps)), draft)
  expect found.size == steps.count(step => step == :open(:remark))
}

test "a numbered comment that covers no word is gone, wherever it is and whatever it has left" {
  (before, after) = each(
    ("Seas rise", " fast."),
    ("Seas ri", "se fast."),
    ("", " Seas rise."),
    ("Seas rise.</text:p><text:p>", ""),
  )

  left = each("", " ", "\u{a0}", "</text:p><text:p>", ",")
  if left == "," and not before.ends_with("rise") { return }
  body = p(before + comment("[#1] Ann", "?", left.replace(" ", "<text:s/>")) + after)
  draft = Chapter(document_of(each(copy body, p("News.") + body)).stories)
  sighting = in_file(1, [document_of(body)], draft)[0]
  expect sighting.place is :gone
  expect sighting.excerpt.quotation.plain == left.replace("</text:p><text:p>", "\n")
}

test "one that still has some of a word, or a whole sign, is placed" {
  (marked, word) = each(("se", "rise"), ("2", "2"), ("×", "×"))
  body = p("They rise 2 × faster.".replace(marked, comment("[#1] Ann", "?", marked)))
  expect sight(body, body).1 == word
}
