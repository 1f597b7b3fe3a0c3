// An editor places a comment with a line in its row's Location: "Place: " and words from the draft.
import unicode
import ./chapter { Chapter, Span }
import ./placement { Place }
import ./responses
import ./sightings { Excerpt }
import ./words

// Returns what follows "Place:", if the line begins with that.
pub fn words_in(line: Str) -> Str? {
  (label, rest) = line.cut(':')
  if unicode.trim(label).equals_no_case_ascii("place") { rest } else { none }
}

// Returns where the line puts a comment on this excerpt, or none if the draft lacks its words.
pub fn place_of(line: Str, seen: Excerpt, draft: Chapter) -> Place? {
  spans = occurrences(try words_in(line), draft)
  if spans.size > 1 { return :tied(spans.first_items(placement.max_contenders)) }
  span = try spans.first()
  passages = draft.occurrences(seen.keys(), span)
  :found(draft.with_whole_fields(if passages is [passage] { passage } else { span }))
}

// The words may have been copied from the table, which marks where a paragraph ends.
fn occurrences(text: Str, draft: Chapter) -> List<Span> {
  for spelling in Set.of([copy text, text.replace(responses.line_end.trim(), " ")]) {
    keys = words.split(spelling).map(it => it.key)
    spans = draft.running_text().flat_map(story => draft.occurrences(keys, story))
    if not spans.is_empty() { return spans }
  }

  []
}
