// Reviewers repeat their remarks, and a chapter repeats its words. So before a comment is taken for
// another file's, this says whether it may be on a passage of its own.
part of sightings

// What a comment's own file shows about its passage. `gap` has the draft's words that stand where
// the passage stood, and is only looked for if they may be needed.
pub data Bearings {
  is_anchored: Bool = false,  // It's placed, and one side of it is as it was.
  // It isn't anchored, and the file has a passage that it's easily taken for.
  has_like: Bool = false,
  is_repeated: Bool = false,  // The file has its quotation and surroundings more than once.
  gap: List<Span> = [],
}

// Returns true if the two are on some of the same words, or their passages stood there.
pub fn Sighting.meets(self, other: Sighting) -> Bool {
  theirs = other.spots()
  @spots().any(span => span.overlaps_any(theirs))
}

fn Sighting.spots(self) -> List<Span> {
  if @place is :found(span) { [span] + @bearings.gap } else { @bearings.gap }
}

// Returns false if this comment's file may well have a numbered one's passage besides its own.
pub fn Sighting.may_follow(self, numbered: Sighting) -> Bool {
  @meets(numbered) or not (@bearings.is_anchored or @bearings.has_like)
}

fn Source.bearings(
  self,
  passage: Span,
  place: Place,
  is_numbered: Bool,
  draft: Chapter,
) -> Bearings {
  is_repeated = @chapter.is_repeated(@chapter.around(passage, shown_words))
  was = flanks.in_text(@chapter, passage)
  if place is :found(span) and flanks.in_text(draft, span).share_a_side(was) {
    return Bearings { is_anchored: true, is_repeated }
  }

  has_like = @has_flanks_again(passage)
    or (place is :tied(_) and @chapter.is_repeated(@chapter.rough_sentences(passage)))

  // If a repeated passage is tied, so are the words beside it, and looking for them is slow.
  needs_gap = (has_like or is_numbered) and not (is_repeated and place is :tied(_))
  gap = if needs_gap { @gap_around(passage, draft).inner_words() } else { [] }
  Bearings { has_like, is_repeated, gap }
}

// Returns true if another passage, of about this one's size, is between the same words.
fn Source.has_flanks_again(self, passage: Span) -> Bool {
  Flanks { before, after } = flanks.in_text(@chapter, passage)
  @chapter.running_text().any(story => {
    starts: List<Size> = if before.is_empty() {
      [0]
    } else {
      @chapter.occurrences(before, story).map(it => it.end)
    }

    starts.any(start => {
      reach = Span {
        ..story,
        start,
        end: min(start + 2 * (passage.size() + shown_words), story.end),
      }

      (story.story, start) != (passage.story, passage.start)
        and (after.is_empty() or not @chapter.occurrences(after, reach).is_empty())
    })
  })
}
