// A comment that's only on text which its reviewer added is on the point where that would go,
// unless the draft has adopted it there. One that's on other words too is on those.
part of sightings

// Returns a finding for each such comment. `source` has the version's text.
fn on_additions(
  version: Document,
  source: Source,
  edits: Map<Text, Edits>,
  draft: Chapter,
) -> Map<Comment, Finding> {
  var findings = Map<Comment, Finding>()
  for author, own in edits {
    added = version.comments.filter_map(comment => {
      if comment.remark.author != author { return none }
      (copy comment, try own.addition_under(comment, source.chapter))
    })

    if added.is_empty() { continue }
    original = Source(own.without_additions(copy version.stories), draft)
    for (comment, addition) in added {
      at = own.shifted(addition.story, addition.at)
      point = Comment { remark: Remark {}, story: addition.story, start: at, end: at }
      on_text = source.find(comment, draft)
      gap = original.gap_at(point, words.split(addition.text.plain).size, draft)

      // A copy that reads just as the draft does has nothing that's still to be adopted.
      is_adopted = not source.twins.is_empty() or on_text.place.spans().any(span => {
        if addition.story == comment.story { gap.holds(span) } else { gap.has_note(span, draft) }
      })

      findings[comment] = if is_adopted {
        vicinity = on_text.place.spans().map(span => span.widened(1)) + gap.sides()
        Finding { ..on_text, vicinity }
      } else {
        original.find(point, draft)
      }
    }
  }

  findings
}

// Returns a finding for each comment that's on some words that its reviewer added, and some that
// were there. `typed_over` has what `on_replacements` found.
fn among_additions(
  version: Document,
  source: Source,
  edits: Map<Text, Edits>,
  typed_over: Map<Comment, Finding>,
  draft: Chapter,
) -> Map<Comment, Finding> {
  var findings = Map<Comment, Finding>()
  for author, own in edits {
    mixed = version.comments.filter_map(comment => {
      if comment.remark.author != author { return none }
      if own.addition_under(comment, source.chapter) is not none { return none }
      passage = try source.passage_of(comment)
      added = own.added_words(passage, source.chapter)
      if added.is_empty() { return none }
      (start, end) =
        (own.shifted(comment.story, comment.start), own.shifted(comment.story, comment.end))
      Mixed { comment, passage, added, bare: Comment { ..comment, start, end } }
    })

    if mixed.is_empty() { continue }
    earlier = Document {
      stories: own.without_additions(copy version.stories),
      comments: mixed.map(it => it.bare),
    }

    original = Source(earlier.stories, draft)
    replacements = Map.of_pairs([(copy author, own.only_replacements())])
    bare_typed_over = on_replacements(earlier, original, replacements, draft)
    for it in mixed {
      whole = typed_over.get(it.comment) else source.find(it.comment, draft)
      bare = bare_typed_over.get(it.bare) else original.find(it.bare, draft)
      findings[it.comment] = if it.is_adopted(whole.place, bare.place, source, original, draft) {
        Finding { ..whole, vicinity: whole.vicinity + whole.place.spans() }
      } else if bare.place is :gone {
        whole
      } else {
        Finding { ..bare, excerpt: whole.excerpt }
      }
    }
  }

  findings
}

// `added` has the words of each addition in the comment's passage. `bare` is the comment as it
// would be in the text without them.
data Mixed { comment: Comment, passage: Span, added: List<Span>, bare: Comment }

// The draft has the passage at `whole` if it's looked for with its additions, and at `bare` if not.
// Returns true if the first is the same place, and has gained at least half of an addition.
fn Mixed.is_adopted(
  self,
  whole: Place,
  bare: Place,
  source: Source,
  original: Source,
  draft: Chapter,
) -> Bool {
  :found(span) = whole else return false
  was = original.passage_of(@bare) else return true
  if not source.twins.is_empty() { return true }
  if bare is :found(kept) {
    if draft.keys_around(kept, shown_words) == original.chapter.keys_around(was, shown_words) {
      return false
    }

    if not kept.widened(1).overlaps(span) and draft.keys(span) != source.chapter.keys(@passage) {
      return false
    }
  }

  var gains = Map<u64, Int>()
  for key in draft.keys(span) { gains.increment(key) }
  for key in original.chapter.keys(was) { gains.get_or_insert(key, 0) -= 1 }
  @added.any(
    it => 2 * source.chapter.keys(it).count(key => (gains.get(key) else 0) > 0) >= it.size()
  )
}

// Where the draft has the words on each side of a point, if that's known. `room` is how many words
// were to go between them.
data Gap { before: Span?, after: Span?, room: Size }

fn Source.gap_at(self, point: Comment, room: Size, draft: Chapter) -> Gap {
  next = @chapter.words[point.story].partition_point(word => word.start < point.start)
  Gap {
    before: @find_word(point.story, next - 1, draft),
    after: @find_word(point.story, next, draft),
    room,
  }
}

fn Source.gap_around(self, passage: Span, draft: Chapter) -> Gap {
  Gap {
    before: @find_word(passage.story, passage.start - 1, draft),
    after: @find_word(passage.story, passage.end, draft),
    room: 0,
  }
}

fn Source.find_word(self, story: Size, at: Int, draft: Chapter) -> Span? {
  if not (0 <= at < @chapter.words[story].size) { return none }
  if @place_of(Span { story, start: at, end: at + 1 }, draft) is :found(span) { span } else { none }
}

fn Gap.sides(self) -> List<Span> { [@before, @after].filter_map(side => side) }

// Returns the word next to each side, toward the other.
fn Gap.inner_words(self) -> List<Span> {
  [@before?.widened(1).last_word(), @after?.widened(1).first_word()].filter_map(word => word)
}

// If neither side was found, nothing says that the span is anywhere else.
fn Gap.holds(self, span: Span) -> Bool {
  match (@before, @after) {
    (none, none) => true
    (some(before), some(after)) if before.widened(1).overlaps(after) => false
    else => (@before is some(word) and @is_near(word, span) and word.end < span.end)
      or (@after is some(word) and @is_near(word, span) and span.start < word.start)
  }
}

fn Gap.is_near(self, side: Span, span: Span) -> Bool { side.widened(@room + 1).overlaps(span) }

// An added footnote leaves no gap in the text that it hangs from. Nothing says where a text box is.
fn Gap.has_note(self, span: Span, draft: Chapter) -> Bool {
  spot = draft.hung_from(span.story) else return true
  @sides().is_empty() or @sides().any(side => side.widened(1).overlaps(spot))
}
