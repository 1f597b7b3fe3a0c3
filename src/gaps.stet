// Finds where something would stand in the draft, by the words on each side of it. That works for
// text that the draft doesn't have, such as a proposal or a passage that was deleted.
part of sightings

// Where the draft has the words on each side of a point, if that's known. `room` is how many words
// were to go between them.
data Gap { before: Span?, after: Span?, room: Size }

fn Source.gap_at(self, point: Comment, room: Size, draft: Chapter) -> Gap {
  next = @chapter.words[point.story].partition_point(word => word.start < point.start)
  Gap {
    before: @find_word(point.story, next - 1, draft),
    after: @find_word(point.story, next, draft),
    room,
  }
}

fn Source.gap_around(self, passage: Span, draft: Chapter) -> Gap {
  Gap {
    before: @find_word(passage.story, passage.start - 1, draft),
    after: @find_word(passage.story, passage.end, draft),
    room: 0,
  }
}

fn Source.find_word(self, story: Size, at: Int, draft: Chapter) -> Span? {
  if not (0 <= at < @chapter.words[story].size) { return none }
  if @place_of(Span { story, start: at, end: at + 1 }, draft) is :found(span) { span } else { none }
}

fn Gap.sides(self) -> List<Span> { [@before, @after].filter_map(side => side) }

// Returns the word next to each side, toward the other.
fn Gap.inner_words(self) -> List<Span> {
  [@before?.widened(1).last_word(), @after?.widened(1).first_word()].filter_map(word => word)
}

// If neither side was found, nothing says that the span is anywhere else.
fn Gap.holds(self, span: Span) -> Bool {
  match (@before, @after) {
    (none, none) => true
    (some(before), some(after)) if before.widened(1).overlaps(after) => false
    else => (@before is some(word) and @is_near(word, span) and word.end < span.end)
      or (@after is some(word) and @is_near(word, span) and span.start < word.start)
  }
}

fn Gap.is_near(self, side: Span, span: Span) -> Bool { side.widened(@room + 1).overlaps(span) }

// An added footnote leaves no gap in the text that it hangs from. Nothing says where a text box is.
fn Gap.has_note(self, span: Span, draft: Chapter) -> Bool {
  spot = draft.hung_from(span.story) else return true
  @sides().is_empty() or @sides().any(side => side.widened(1).overlaps(spot))
}
