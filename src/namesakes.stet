// A heading or a footnote may be too short for a search to find, or to be sure of. If the draft has
// one of just the same words, an editor should see it.
import ./align { Pattern }
import ./chapter { Chapter, Span }
import ./placement { Place }

// `spot` is where it stands in the text: a heading's own words, or the word that a footnote hangs
// from, if there is one.
data Namesake { span: Span, spot: Span? }

// The passage is gone unless it's a whole heading or footnote.
pub fn place_of(source: Chapter, passage: Span, draft: Chapter) -> Place {
  claim result is :tied(_) | :gone

  keys = source.keys(passage)
  is_footnote = source.stories[passage.story].anchor is not none
  in_copy = named(source, keys, is_footnote)
  own = in_copy.first_where(it => it.span == passage) else return :gone
  rivals = in_copy.filter(it => it.span != passage)

  var ranked = named(draft, keys, is_footnote).map(it => {
    pattern = it.spot.map(spot => draft.pattern(spot))
    ScoredNamesake { span: it.span, score: own.score(pattern, source), pattern }
  })

  ranked.sort_by(it => -it.score)
  var spans = List<Span>()
  for candidate in ranked {
    if spans.size == placement.max_contenders { break }
    if not candidate.is_one_of(rivals, source) { spans.push(candidate.span) }
  }

  if spans.is_empty() { :gone } else { :tied(spans) }
}

// One of the draft's, and how well its surroundings agree with the passage's.
data ScoredNamesake { span: Span, score: Int, pattern: Pattern? }

// A chapter may have hundreds of "Ibid.", so only the rival that a search leads to is scored.
fn ScoredNamesake.is_one_of(self, rivals: [Namesake], source: Chapter) -> Bool {
  pattern = @pattern else return false
  likeliest = source.search(pattern).max_by(it => it.score)?.span else return false
  rivals.any(it => {
    it.spot is some(spot)
      and spot.overlaps(likeliest.widened(1))
      and placement.is_clear_lead(it.score(pattern, source), @score, pattern.perfect_score())
  })
}

fn Namesake.score(self, pattern: Pattern?, source: Chapter) -> Int {
  if pattern is some(sought) and @spot is some(spot) {
    source.score_around(sought, spot)
  } else {
    0
  }
}

// Returns the headings, or else the footnotes, that have just these words.
fn named(chapter: Chapter, keys: [u64], is_footnote: Bool) -> List<Namesake> {
  spans = if is_footnote { chapter.footnotes() } else { chapter.headings() }
  spans.filter(span => span.size() == keys.size and chapter.keys(span) == keys).map(span => {
    Namesake { span, spot: if is_footnote { chapter.hung_from(span.story) } else { span } }
  })
}
