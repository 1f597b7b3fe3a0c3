// A comment on words that its reviewer typed over is on the new ones, if the draft has adopted them
// in that spot. It still quotes the old ones.
part of sightings

// Returns a finding for each comment on such words. `source` has the version's text.
fn on_replacements(
  version: Document,
  source: Source,
  edits: Map<Text, Edits>,
  draft: Chapter,
) -> Map<Comment, Finding> {
  var findings = Map<Comment, Finding>()
  for author, own in edits {
    var changed = List<(Comment, Span)>()
    for comment in version.comments {
      if comment.remark.author != author { continue }
      if own.replacements_under(comment, source.chapter).is_empty() { continue }
      passage = source.passage_of(comment) else continue
      finding = source.find(comment, draft)
      is_untouched = finding.place is :found(span)
        and draft.keys_around(span, shown_words) == source.chapter.keys_around(passage, shown_words)
      if not is_untouched { changed.push((comment, passage)) }
      findings[comment] = finding
    }

    if changed.is_empty() { continue }
    retyped = Source(own.with_replacements(copy version.stories), draft)
    for (comment, passage) in changed {
      span = retyped.find_typed(comment, own, source.chapter, draft) else continue
      edit finding = findings[comment]
      if source.is_replaced_by(passage, finding.place, span, draft) {
        finding.place = :found(span)
        finding.vicinity = [span.widened(1)]
      }
    }
  }

  findings
}

// This source has the replacements, and `original` doesn't. Returns where the draft has the
// comment's passage, if every word that was typed in it is there.
fn Source.find_typed(
  self,
  comment: Comment,
  own: Edits,
  original: Chapter,
  draft: Chapter,
) -> Span? {
  story = comment.story
  replaced = own.replacements_under(comment, original)
  start = min(comment.start, replaced[0].start)
  end = max(comment.end, replaced[replaced.size - 1].end)
  passage = try @chapter.covered(story, own.retyped(story, start), own.retyped(story, end))
  :found(span) = @place_of(passage, draft) else return none

  typed = replaced
    .filter(it => it.typed is some(text) and not unicode.trim(text.plain).is_empty())
    .filter_map(
      it => @chapter.covered(story, own.retyped(story, it.start), own.retyped(story, it.end))
    )
  has_them = typed.all(it => not draft.occurrences(@chapter.keys(it), span).is_empty())
  if has_them and not typed.is_empty() { span } else { none }
}

// Returns true if the draft's `span` stands where the passage stood. `place` is where a search for
// the passage's own words led.
fn Source.is_replaced_by(self, passage: Span, place: Place, span: Span, draft: Chapter) -> Bool {
  // The old words may have been kept beside the new ones, or may contain them.
  is_kept = place is :found(kept)
    and draft.keys(kept) == @chapter.keys(passage)
    and kept.widened(1).overlaps(span)
    and not span.covers(kept)
  if is_kept { return false }

  gap = @gap_around(passage, draft)
  if not gap.sides().is_empty() { return gap.holds(span) }

  // A short text, such as a footnote, has too few words for a search to find its neighbors by.
  (was, now) = (@chapter.words[passage.story][..], draft.words[span.story][..])
  place is not :found(_)
    and was.get(passage.start - 1)?.key == now.get(span.start - 1)?.key
    and was.get(passage.end)?.key == now.get(span.end)?.key
}
