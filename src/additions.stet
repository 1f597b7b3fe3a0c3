// A comment that's only on text which its reviewer added is on the point where that would go,
// unless the draft has adopted it there. One that's on other words too is on those.
part of sightings

// Returns a finding for each such comment. `source` has the version's text.
fn on_additions(
  version: Document,
  source: Source,
  edits: Map<Text, Edits>,
  draft: Chapter,
) -> Map<Comment, Finding> {
  var findings = Map<Comment, Finding>()
  for author, own in edits {
    added = version.comments.filter_map(comment => {
      if comment.remark.author != author { return none }
      (copy comment, try own.addition_under(comment, source.chapter))
    })

    if added.is_empty() { continue }
    original = Source(own.without_additions(copy version.stories), draft)
    for (comment, addition) in added {
      at = own.shifted(addition.story, addition.at)
      point = Comment { remark: Remark {}, story: addition.story, start: at, end: at }
      on_text = source.find(comment, draft)
      gap = original.gap_at(point, words.split(addition.text.plain).size, draft)

      // A copy that reads just as the draft does has nothing that's still to be adopted.
      is_adopted = not source.twins.is_empty() or on_text.place.spans().any(span => {
        if addition.story == comment.story { gap.holds(span) } else { gap.has_note(span, draft) }
      })

      findings[comment] = if is_adopted {
        vicinity = on_text.place.spans().map(span => span.widened(1)) + gap.sides()
        Finding { ..on_text, vicinity }
      } else {
        original.find(point, draft)
      }
    }
  }

  findings
}

// Returns a finding for each comment that's on some words that its reviewer added, and some that
// were there. `typed_over` has what `on_replacements` found.
fn among_additions(
  version: Document,
  source: Source,
  edits: Map<Text, Edits>,
  typed_over: Map<Comment, Finding>,
  draft: Chapter,
) -> Map<Comment, Finding> {
  var findings = Map<Comment, Finding>()
  for author, own in edits {
    mixed = version.comments.filter_map(comment => {
      if comment.remark.author != author { return none }
      if own.addition_under(comment, source.chapter) is not none { return none }
      passage = try source.passage_of(comment)
      added = own.added_words(passage, source.chapter)
      if added.is_empty() { return none }
      (start, end) =
        (own.shifted(comment.story, comment.start), own.shifted(comment.story, comment.end))
      Mixed { comment, passage, added, bare: Comment { ..comment, start, end } }
    })

    if mixed.is_empty() { continue }
    earlier = Document {
      stories: own.without_additions(copy version.stories),
      comments: mixed.map(it => it.bare),
    }

    original = Source(earlier.stories, draft)
    replacements = Map.of_pairs([(copy author, own.only_replacements())])
    bare_typed_over = on_replacements(earlier, original, replacements, draft)
    for it in mixed {
      whole = typed_over.get(it.comment) else source.find(it.comment, draft)
      bare = bare_typed_over.get(it.bare) else original.find(it.bare, draft)
      findings[it.comment] = if it.is_adopted(whole.place, bare.place, source, original, draft) {
        Finding { ..whole, vicinity: whole.vicinity + whole.place.spans() }
      } else if bare.place is :gone {
        whole
      } else {
        Finding { ..bare, excerpt: whole.excerpt }
      }
    }
  }

  findings
}

// `added` has the words of each addition in the comment's passage. `bare` is the comment as it
// would be in the text without them.
data Mixed { comment: Comment, passage: Span, added: List<Span>, bare: Comment }

// The draft has the passage at `whole` if it's looked for with its additions, and at `bare` if not.
// Returns true if the first is the same place, and has gained at least half of an addition.
fn Mixed.is_adopted(
  self,
  whole: Place,
  bare: Place,
  source: Source,
  original: Source,
  draft: Chapter,
) -> Bool {
  :found(span) = whole else return false
  was = original.passage_of(@bare) else return true
  if not source.twins.is_empty() { return true }
  if bare is :found(kept) {
    if draft.keys_around(kept, shown_words) == original.chapter.keys_around(was, shown_words) {
      return false
    }

    if not kept.widened(1).overlaps(span) and draft.keys(span) != source.chapter.keys(@passage) {
      return false
    }
  }

  var gains = Map<u64, Int>()
  for key in draft.keys(span) { gains.increment(key) }
  for key in original.chapter.keys(was) { gains.get_or_insert(key, 0) -= 1 }
  @added.any(
    it => 2 * source.chapter.keys(it).count(key => (gains.get(key) else 0) > 0) >= it.size()
  )
}
