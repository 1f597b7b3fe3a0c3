// Decides where a passage of a reviewer's copy is in the current draft.
import ./align { Pattern, word_score }
import ./chapter { Chapter, Match, Span }

pub type Place =
  | found(Span)
  | tied(List<Span>)  // None of these is clearly right, so an editor has to decide.
  | gone

// Fewer words than this could agree by chance, as "it is very likely that" does.
const convincing_words = 6

// An editor is shown at most this many locations.
pub const max_contenders = 5

// Aligning a passage takes time by the square of its size, so a longer one is found in pieces.
const max_piece_words = 100

// A passage in a reviewer's copy, and the draft to find it in.
data Search { source: read Chapter, passage: Span, pattern: Pattern, draft: read Chapter }

pub fn locate(source: Chapter, passage: Span, draft: Chapter) -> Place {
  count = passage.size().ceil_div(max_piece_words)
  pieces = List.filled_by(count, at => Span {
    story: passage.story,
    start: passage.start + passage.size() * at / count,
    end: passage.start + passage.size() * (at + 1) / count,
  })

  if count == 1 { return locate_piece(source, passage, draft) }
  joined(pieces.map(piece => locate_piece(source, piece, draft)), passage.size())
}

// A long passage is where most of its pieces are, near each other. If most survive but are tied or
// scattered, an editor has to choose.
fn joined(places: [Place], size: Int) -> Place {
  var spans = places.filter_map(place => if place is :found(span) { span } else { none })
  spans.sort_by(span => (span.story, span.start))
  var most = spans[..0]
  for at, first in spans {
    near = spans[at..].count(it => it.story == first.story and it.end <= first.start + size * 3 / 2)
    if near > most.size { most = spans[at..at + near] }
  }

  if 2 * most.size > places.size {
    return :found(Span { ..most[0], end: most[most.size - 1].end })
  }

  if 2 * places.count(place => place is :gone) >= places.size { return :gone }
  places.first_where(place => place is :tied(_)) else :tied(spans.first_items(max_contenders))
}

fn locate_piece(source: Chapter, passage: Span, draft: Chapter) -> Place {
  search = Search { source, passage, pattern: source.pattern(passage), draft }
  place = choose(search.contenders(), search.pattern.perfect_score())
  if place is :found(span) { search.confirmed(span) } else { place }
}

// The worse the best match is, the further ahead it has to be, since more of its lead is chance.
fn is_clear_lead(best: Int, other: Int, perfect: Int) -> Bool {
  best > other and 3 * (best - other) > perfect - best
}

// `contenders` are different places, with the best one first.
fn choose(contenders: [Match], perfect: Int) -> Place {
  require every other in contenders { other.score <= contenders[0].score }

  // A passage is only given a location that's better than every other.
  claim if result is :found(span) {
    span == contenders[0].span
      and every at in 1..contenders.size { contenders[at].score < contenders[0].score }
  }

  // Equally good locations are all shown to the editor.
  claim every at in 1..contenders.size {
    if contenders[at].score == contenders[0].score {
      result is :tied(spans) and spans.has(contenders[0].span) and spans.has(contenders[at].span)
    }
  }

  // Nothing is given up on needlessly.
  claim (result is :gone) == contenders.is_empty()
  claim if contenders.size == 1 { result is :found(_) }

  best = contenders.first() else return :gone
  rivals = contenders[1..].filter(other => not is_clear_lead(best.score, other.score, perfect))
  if rivals.is_empty() { :found(best.span) } else { :tied([best.span] + rivals.map(it => it.span)) }
}

// Returns the best places that could be the passage, in order. No two of them overlap.
fn Search.contenders(self) -> List<Match> {
  var matches = @draft.search(@pattern)
  is_cut_out = matches.any(it => @is_gap(it))
  matches.retain(it => @is_recognizable(it))
  matches.sort_by(it => (-it.score, it.span.size()))

  var tried = List<Span>(), contenders = List<Match>()
  for found in matches {
    if contenders.first() is some(best) and found.score < best.score {
      if is_clear_lead(best.score, found.score, @pattern.perfect_score()) { break }

      // The same words in another sentence are no rival to a sentence that's intact.
      if @is_same_sentence(best.span) and not @is_same_sentence(found.span) { continue }
    }

    if tried.any(span => span.overlaps(found.span)) { continue }
    tried.push(found.span)
    if @is_convincing(found, is_cut_out) and not @belongs_elsewhere(found.span) {
      contenders.push(found)
      if contenders.size == max_contenders { break }
    }
  }

  contenders
}

// Most of the passage's words have to be there. Half will do if the rest were replaced, as when
// "medium confidence" becomes "high confidence".
fn Search.is_recognizable(self, found: Match) -> Bool {
  size = @passage.size()
  2 * found.kept > size or (2 * found.kept == size and found.span.size() >= size)
}

// Returns true if the passage's surroundings are there, and nothing between them resembles it.
fn Search.is_gap(self, found: Match) -> Bool {
  found.kept == 0 and 4 * (found.score + @passage.size()) >= 3 * @pattern.context_score()
}

fn Search.is_convincing(self, found: Match, is_cut_out: Bool) -> Bool {
  perfect = @pattern.perfect_score()
  if found.score == perfect or @is_same_sentence(found.span) { return true }

  // A few words that were cut from their sentence haven't moved, even if they're used elsewhere.
  if is_cut_out and found.kept < convincing_words and 4 * found.score < 3 * perfect { return false }
  found.score >= word_score * convincing_words
}

fn Search.is_same_sentence(self, span: Span) -> Bool {
  @source.sentences(@passage) is some(keys) and keys.size >= 3 and @draft.sentences(span) == keys
}

// How well a place in the draft matches the reviewer's copy, at the passage and at its best rival.
data Ancestry { own: Int, rival: Int, perfect: Int }

fn Search.ancestry(self, span: Span) -> Ancestry {
  pattern = @draft.pattern(span)
  var rival = 0
  for found in @source.search(pattern) {
    if 2 * found.kept >= span.size() and not found.span.overlaps(@passage) {
      rival = max(rival, found.score)
    }
  }

  Ancestry { own: @source.score_at(pattern, @passage), rival, perfect: pattern.perfect_score() }
}

// A chapter repeats its findings in its summary. If the body's sentence is deleted, the summary's
// is the best match that's left, but the reviewer's copy shows that it was there all along.
fn Search.belongs_elsewhere(self, span: Span) -> Bool {
  ancestry = @ancestry(span)
  is_clear_lead(ancestry.rival, ancestry.own, ancestry.perfect)
}

// A place is only accepted if looking for it in the reviewer's copy leads back to the passage. If
// that copy had the sentence twice, it may not be clear which of them survived.
fn Search.confirmed(self, span: Span) -> Place {
  claim if result is :found(accepted) { accepted == span }

  Ancestry { own, rival, perfect } = @ancestry(span)
  if own == perfect or is_clear_lead(own, rival, perfect) { return :found(span) }
  if own >= rival and @is_same_sentence(span) { :tied([span]) } else { :gone }
}
