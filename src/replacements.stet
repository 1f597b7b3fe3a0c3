// A comment on words that its reviewer typed over is on the new ones, if the draft has adopted them
// in that spot. It still quotes the old ones.
part of sightings

// A text, and one reviewer's edits to it. `retyped` is the text with their replacements made. That
// takes long to index, so it's left until a comment needs it.
data EditedSource { source: read Source, edits: read Edits, retyped: Source? = none }

// Finds a comment by its old words, and moves it to the new ones if the draft has adopted those.
fn EditedSource.find(edit self, comment: Comment, draft: Chapter) -> Finding {
  finding = @source.find(comment, draft)
  if @edits.replacements_under(comment, @source.chapter).is_empty() { return finding }
  passage = @source.passage_of(comment) else return finding
  is_untouched = finding.place is :found(kept)
    and draft.keys_around(kept, shown_words) == @source.chapter.keys_around(passage, shown_words)
  if is_untouched { return finding }

  if @retyped is none {
    @retyped = Source(@edits.with_replacements(copy @source.chapter.stories), draft)
  }

  span = @retyped?.find_typed(comment, @edits, @source.chapter, draft) else return finding
  if not @source.is_replaced_by(passage, finding.place, span, draft) { return finding }
  Finding { ..finding, place: :found(span), vicinity: [span.widened(1)] }
}

// This source has the replacements, and `original` doesn't. Returns where the draft has the
// comment's passage, if every word that was typed in it is there.
fn Source.find_typed(
  self,
  comment: Comment,
  own: Edits,
  original: Chapter,
  draft: Chapter,
) -> Span? {
  story = comment.story
  replaced = own.replacements_under(comment, original)
  start = min(comment.start, replaced[0].start)
  end = max(comment.end, replaced[replaced.size - 1].end)
  passage = try @chapter.covered(story, own.retyped(story, start), own.retyped(story, end))
  :found(span) = @place_of(passage, draft) else return none

  typed = replaced
    .filter(it => it.typed is some(text) and not unicode.trim(text.plain).is_empty())
    .filter_map(
      it => @chapter.covered(story, own.retyped(story, it.start), own.retyped(story, it.end))
    )
  has_them = typed.all(it => not draft.occurrences(@chapter.keys(it), span).is_empty())
  if has_them and not typed.is_empty() { span } else { none }
}

// Returns true if the draft's `span` stands where the passage stood. `place` is where a search for
// the passage's own words led.
fn Source.is_replaced_by(self, passage: Span, place: Place, span: Span, draft: Chapter) -> Bool {
  // The old words may have been kept beside the new ones, or may contain them.
  is_kept = place is :found(kept)
    and draft.keys(kept) == @chapter.keys(passage)
    and kept.widened(1).overlaps(span)
    and not span.covers(kept)
  if is_kept { return false }

  gap = @gap_around(passage, draft)
  if not gap.sides().is_empty() { return gap.holds(span) }

  // A short text, such as a footnote, has too few words for a search to find its neighbors by.
  (was, now) = (@chapter.words[passage.story][..], draft.words[span.story][..])
  place is not :found(_)
    and was.get(passage.start - 1)?.key == now.get(span.start - 1)?.key
    and was.get(passage.end)?.key == now.get(span.end)?.key
}
