// A comment that's only on text which its reviewer added is on the point where that would go,
// unless the draft has adopted it there. One that's on other words too is on those.
part of sightings

// Finds a comment that's only on this addition. `original` is the text without any.
fn on_addition(
  comment: Comment,
  addition: Addition,
  marked: EditedSource,
  original: Source,
  draft: Chapter,
) -> Finding {
  at = marked.edits.shifted(addition.story, addition.at)
  point = Comment { remark: Remark {}, story: addition.story, start: at, end: at }
  on_text = marked.source.find(comment, draft)
  gap = original.gap_at(point, words.split(addition.text.plain).size, draft)

  // A copy that reads just as the draft does has nothing that's still to be adopted.
  is_adopted = not marked.source.twins.is_empty() or on_text.place.spans().any(span => {
    if addition.story == comment.story { gap.holds(span) } else { gap.has_note(span, draft) }
  })

  if not is_adopted { return original.find(point, draft) }
  Finding { ..on_text, vicinity: on_text.place.spans().map(span => span.widened(1)) + gap.sides() }
}

// A passage that has some words that its reviewer added, and some that were there. `added` has the
// words of each addition, and `bare` is the comment as it would be in the text without them.
data Mixed { passage: Span, added: List<Span>, bare: Comment }

// Finds a comment on such a passage. `marked` has the additions, and `bare` doesn't.
fn among_additions(
  comment: Comment,
  mixed: Mixed,
  edit marked: EditedSource,
  edit bare: EditedSource,
  draft: Chapter,
) -> Finding {
  whole = marked.find(comment, draft)
  without = bare.find(mixed.bare, draft)
  if mixed.is_adopted(whole.place, without.place, marked.source, bare.source, draft) {
    Finding { ..whole, vicinity: whole.vicinity + whole.place.spans() }
  } else if without.place is :gone {
    whole
  } else {
    Finding { ..without, excerpt: whole.excerpt }
  }
}

// The draft has the passage at `whole` if it's looked for with its additions, and at `bare` if not.
// Returns true if the first is the same place, and has gained at least half of an addition.
fn Mixed.is_adopted(
  self,
  whole: Place,
  bare: Place,
  source: Source,
  original: Source,
  draft: Chapter,
) -> Bool {
  :found(span) = whole else return false
  was = original.passage_of(@bare) else return true
  if not source.twins.is_empty() { return true }
  if bare is :found(kept) {
    if draft.keys_around(kept, shown_words) == original.chapter.keys_around(was, shown_words) {
      return false
    }

    if not kept.widened(1).overlaps(span) and draft.keys(span) != source.chapter.keys(@passage) {
      return false
    }
  }

  var gains = Map<u64, Int>()
  for key in draft.keys(span) { gains.increment(key) }
  for key in original.chapter.keys(was) { gains.get_or_insert(key, 0) -= 1 }
  @added.any(
    it => 2 * source.chapter.keys(it).count(key => (gains.get(key) else 0) > 0) >= it.size()
  )
}
