// Decides where a passage of a reviewer's copy is in the current draft.
part ties

import ./align { Pattern, word_score }
import ./chapter { Chapter, Match, Span }
import ./lineage { Lineage }
import ./phrases
import ./placement { Place, convincing_words, is_clear_lead, max_contenders }
import ./sentences

// Aligning a passage takes time by the square of its size, so a longer one is found in pieces.
const max_piece_words = 100

// A passage of the lineage's copy, to be found in its draft. In a search by sentences, `intact` has
// each place in the draft that has them all, and `repetitions` has the copy's other such places.
data Search {
  lineage: read Lineage,
  passage: Span,
  pattern: Pattern,
  intact: Set<Span> = Set(),
  repetitions: List<Span> = [],
}

fn Search.new(lineage: Lineage, passage: Span) -> Search {
  Search { lineage, passage, pattern: lineage.source.pattern(passage) }
}

pub fn locate(lineage: Lineage, passage: Span) -> Place {
  spec by_words = locate_by_words(lineage, passage)

  // Nothing overrules the last search that was made, except in which places an editor is shown.
  claim if sentence_search(lineage, passage, by_words) is some(search) {
    (result is :tied(_) and search.locate_by_sentences(by_words) is :tied(_))
      or result == search.locate_by_sentences(by_words)
  } else {
    result == by_words
  }

  // A phrase is never placed on its own words alone.
  claim if result is :found(span) and phrases.is_phrase(lineage.source, passage) {
    not phrases.surroundings(lineage.source, passage, lineage.draft, span).are_gone()
  }

  aligned = locate_by_words(lineage, passage)
  search = sentence_search(lineage, passage, aligned) else return aligned
  place = search.locate_by_sentences(aligned)
  has_grown = search.intact.any(span => span.size() > passage.size())
  if not has_grown and place is :tied(_) and aligned is :tied(_) { aligned } else { place }
}

// Returns none if looking for the passage's whole sentences can't add to what its words found.
fn sentence_search(lineage: Lineage, passage: Span, aligned: Place) -> Search? {
  Lineage { source, draft, .. } = lineage
  sought = try sentences.of_passage(source, passage)
  if sought.size == 1 { return none }
  intact = sentences.places(sought, draft)

  // If nothing was added, the sentences can only help where the words weren't found, or were found
  // in pieces. Most pieces can't see the passage's surroundings, which tell it from a repetition.
  has_grown = intact.any(span => span.size() > passage.size())
  is_settled = not has_grown and aligned is not :gone and passage.size() <= max_piece_words
  if intact.is_empty() or is_settled { return none }

  Search {
    ..Search(lineage, passage),
    intact: Set.of(intact),
    repetitions: sentences.places(sought, source).filter(span => not span.overlaps(passage)),
  }
}

fn Search.locate_by_sentences(self, aligned: Place) -> Place {
  spec matches = @sentence_matches(aligned)
  claim if @has_tie(matches, false) { result is :tied(_) }

  // The passage goes to the best match of all. Or else it stays where its words were found, and no
  // separate place that has its sentences is as good.
  claim if result is :found(span) {
    @is_rightly_chosen(span, matches, false)
      or (result == aligned
        and @outranks_all(@lineage.draft.match_at(@pattern, span), matches, false))
  }

  contenders = @best_of(@sentence_matches(aligned), is_cut_out: false)
  is_elsewhere =
    @rivals(aligned) == aligned.spans() and not contenders.any(it => @intact.has(it.span))

  // This step makes the proof quicker.
  prove if is_elsewhere and aligned is not :tied(_) { contenders.size <= 1 }
  if is_elsewhere { aligned } else { @decided(contenders) }
}

// Returns a match for each place that has the sentences, and for each other that the words found.
fn Search.sentence_matches(self, aligned: Place) -> List<Match> {
  claim every span in @intact {
    any it in result { it.span == span }
  }

  claim every span in aligned.spans() {
    if @lineage.draft.match_at(@pattern, span) is some(rival) {
      result.has(rival) or any place in @intact { span.overlaps(place) }
    }
  }

  claim every it in result {
    @intact.has(it.span)
      or any span in aligned.spans() { @lineage.draft.match_at(@pattern, span) == it }
  }

  @intact.keys().map(span => @intact_match(span))
    + @rivals(aligned).filter_map(span => @lineage.draft.match_at(@pattern, span))
}

// Aligning the words may have found just one side of an addition, or a rival somewhere else.
fn Search.rivals(self, aligned: Place) -> List<Span> {
  intact = @intact.keys()
  aligned.spans().filter(span => not span.overlaps_any(intact))
}

// An addition costs as much as one edit, however long it is.
fn Search.intact_match(self, span: Span) -> Match {
  cost = if span.size() > @passage.size() { 1 } else { 0 }
  Match { span, score: @lineage.draft.score_around(@pattern, span) - cost, kept: @passage.size() }
}

fn locate_by_words(lineage: Lineage, passage: Span) -> Place {
  count = passage.size().ceil_div(max_piece_words)
  if count == 1 {
    search = Search(lineage, passage)
    return search.locate_by(search.matches())
  }

  pieces = List.filled_by(count, at => locate_piece(lineage, Span {
    story: passage.story,
    start: passage.start + passage.size() * at / count,
    end: passage.start + passage.size() * (at + 1) / count,
  }))

  places = pieces.map(piece => piece.place)
  place = unrivaled(joined(places, passage.size()), pieces)
  if place is :gone { remains(places, lineage.source.keys(passage), lineage.draft) } else { place }
}

// A piece that's gone may have left nearly half of its words, so most of a passage can be there
// though half of its pieces aren't.
fn remains(places: [Place], keys: [u64], draft: Chapter) -> Place {
  // A tie with one place may be a repetition that the reviewer's copy had too.
  spans = places.flat_map(it => if it is :tied([_]) { [] } else { it.spans() })
  is_mostly_there = 2 * draft.count_left(keys, spans) > keys.size
  if is_mostly_there { :tied(spans.first_items(max_contenders)) } else { :gone }
}

// Where a piece of a passage is. If it's found, `runner_up` is a worse place that could be it too.
data Piece { place: Place, runner_up: Span? = none }

// If a long passage is in the draft twice, its pieces may prefer different places, and the place
// that most of them prefer needn't be the better one.
fn unrivaled(place: Place, pieces: [Piece]) -> Place {
  claim result == place or (place is :found(_) and result is :tied(_))

  // Either every piece chose the location, in order, or most of them have no other to choose.
  claim if result is :found(whole) {
    2 * pieces.count(it => is_found_in(it.place, whole) and it.runner_up is none) > pieces.size
      or every at, it in pieces {
        is_found_in(it.place, whole) and (at == 0 or is_in_order(pieces[at - 1].place, it.place))
      }
  }

  :found(whole) = place else return place
  only_here = pieces.count(it => start_in(it.place, whole) is not none and it.runner_up is none)
  is_unanimous = every at, it in pieces {
    start_in(it.place, whole) is some(start)
      and (at == 0 or (start_in(pieces[at - 1].place, whole) is some(last) and last < start))
  }

  if is_unanimous or 2 * only_here > pieces.size { return place }
  for piece in pieces {
    if piece is Piece { place: :found(span), runner_up: some(other) } {
      return :tied([span, other])
    }
  }

  panic("most pieces are in the location, so one of them has a runner-up")
}

fn start_in(piece: Place, whole: Span) -> Size? {
  if piece is :found(span) and whole.covers(span) { span.start } else { none }
}

spec fn is_in_order(first: Place, second: Place) -> Bool {
  first is :found(one) and second is :found(other) and one.start < other.start
}

// A long passage is where most of its pieces are, near each other. If most survive but are tied or
// scattered, an editor has to choose.
fn joined(places: [Place], size: Size) -> Place {
  // A location has more than half of the pieces.
  claim if result is :found(span) {
    2 * places.count(piece => is_found_in(piece, span)) > places.size
      and span.size() <= size * 3 / 2
  }

  // The pieces only give up on a passage if half of them are gone.
  claim (result is :gone) == (2 * places.count(piece => piece is :gone) >= places.size)

  var spans = places.filter_map(place => if place is :found(span) { span } else { none })
  spans.sort_by(span => (span.story, span.start))
  var most: Span? = none, most_pieces = 0
  for first in spans {
    span = stretch_from(first, spans, size * 3 / 2)
    pieces = places.count(piece => piece is :found(it) and span.covers(it))
    if pieces > most_pieces {
      most = span
      most_pieces = pieces
    }
  }

  if most is some(span) and 2 * most_pieces > places.size { return :found(span) }
  if 2 * places.count(place => place is :gone) >= places.size { return :gone }
  places.first_where(place => place is :tied(_)) else :tied(spans.first_items(max_contenders))
}

spec fn is_found_in(piece: Place, whole: Span) -> Bool {
  piece is :found(span)
    and span.story == whole.story
    and whole.start <= span.start
    and span.end <= whole.end
}

// Returns the words from the start of `first` to the end of the last span that's within reach.
fn stretch_from(first: Span, spans: [Span], reach: Size) -> Span {
  claim result.size() <= reach

  near = Span { ..first, end: first.start + reach }
  Span {
    ..first,
    end: spans.filter(it => near.covers(it)).map(it => it.end).max() else first.start,
  }
}

fn locate_piece(lineage: Lineage, passage: Span) -> Piece {
  search = Search(lineage, passage)
  matches = search.matches()
  place = search.locate_by(matches)
  :found(span) = place else return Piece { place }
  Piece { place, runner_up: search.runner_up(matches, span) }
}

// Only the next few places are tried, since ruling one out takes a search, and a table may have
// hundreds.
fn Search.runner_up(self, matches: [Match], best: Span) -> Span? {
  var tried: List<Span> = [best]
  for found in matches.filter(it => @is_recognizable(it)).sorted_by(it => -it.score) {
    if tried.size == max_contenders { break }
    if found.span.overlaps_any(tried) { continue }
    if not @belongs_elsewhere(found.span) { return found.span }
    tried.push(found.span)
  }

  none
}

// Only the best match that ends at each word is found. If that begins in another sentence's words,
// the rest of it may still be the passage, so that's aligned again by itself.
fn Search.matches(self) -> List<Match> {
  all = @lineage.draft.search(@pattern)
  starts = all.filter_map(it => {
    if @has_enough_words(it) { @lineage.start_after_strangers(@passage, it.span) } else { none }
  })

  all + Set.of(starts).keys().flat_map(word => @lineage.draft.matches_from(word, @pattern))
}

fn Search.locate_by(self, matches: [Match]) -> Place {
  @locate_among(matches, is_cut_out: matches.any(it => @is_gap(it)))
}

fn Search.locate_among(self, matches: [Match], is_cut_out: Bool) -> Place {
  claim if @has_tie(matches, is_cut_out) { result is :tied(_) }
  claim if result is :found(span) { @is_rightly_chosen(span, matches, is_cut_out) }

  @decided(@best_of(matches, is_cut_out))
}

fn Search.decided(self, contenders: [Match]) -> Place {
  place = choose(contenders, @pattern.perfect_score())
  if place is :found(span) { @confirmed(span) } else { place }
}

// `contenders` are different places, with the best one first.
fn choose(contenders: [Match], perfect: Int) -> Place {
  require every other in contenders { other.score <= contenders[0].score }

  // A passage is only given a location that's better than every other.
  claim if result is :found(span) {
    span == contenders[0].span
      and every at in 1..contenders.size { contenders[at].score < contenders[0].score }
  }

  // Equally good locations are all shown to the editor.
  claim every at in 1..contenders.size {
    if contenders[at].score == contenders[0].score {
      result is :tied(spans) and spans.has(contenders[0].span) and spans.has(contenders[at].span)
    }
  }

  // Nothing is given up on needlessly.
  claim (result is :gone) == contenders.is_empty()
  claim if contenders.size == 1 { result is :found(_) }

  best = contenders.first() else return :gone
  rivals = contenders[1..].filter(other => not is_clear_lead(best.score, other.score, perfect))
  if rivals.is_empty() { :found(best.span) } else { :tied([best.span] + rivals.map(it => it.span)) }
}

// Returns the best places that could be the passage, in order. No two of them overlap.
fn Search.best_of(self, matches: [Match], is_cut_out: Bool) -> List<Match> {
  claim result.size <= max_contenders
  claim every it in result { matches.has(it) and @is_eligible(it, is_cut_out) }
  claim is_best_first(result) and are_separate(result)

  // Skipping matches, and stopping early, never hides a better place or a tie.
  claim every it in matches {
    if @is_candidate(it, matches, is_cut_out) { accounts_for(result, it) }
  }

  var ranked = matches.filter(it => @is_recognizable(it))
  ranked.sort_by(it => (-it.score, it.span.size()))

  var tried = List<Span>(), contenders = List<Match>()
  for at, found in ranked {
    invariant contenders.size < max_contenders
    invariant every it in contenders { ranked[..at].has(it) and @is_eligible(it, is_cut_out) }
    invariant is_best_first(contenders) and are_separate(contenders)
    invariant every it in contenders { tried.has(it.span) }
    invariant every span in tried {
      any it in ranked[..at] {
        it.span == span and (contenders.has(it) or not @is_eligible(it, is_cut_out))
      }
    }

    invariant every it in ranked[..at] {
      if @is_candidate(it, matches, is_cut_out) { accounts_for(contenders, it) }
    }

    // These steps make the proof quicker.
    prove every it in ranked[..at] {
      matches.has(it) and @is_recognizable(it) and it.score >= found.score
    }

    prove every it in contenders { it.score >= found.score }
    prove if @is_candidate(found, matches, is_cut_out) and found.span.overlaps_any(tried) {
      any it in contenders { it.span.overlaps(found.span) }
    }

    prove if @is_candidate(found, matches, is_cut_out) and found.span.overlaps_any(tried) {
      accounts_for(contenders, found)
    }

    if contenders.first() is some(best) and found.score < best.score {
      if is_clear_lead(best.score, found.score, @pattern.perfect_score()) { break }

      // The same words in another sentence are no rival to a sentence that's intact.
      if @is_same_sentence(best.span) and not @is_same_sentence(found.span) { continue }
    }

    if found.span.overlaps_any(tried) { continue }
    tried.push(found.span)
    if @is_convincing(found, is_cut_out) and not @belongs_elsewhere(found.span) {
      contenders.push(found)
      if contenders.size == max_contenders { break }
    }
  }

  contenders
}

fn Search.is_recognizable(self, found: Match) -> Bool {
  @has_enough_words(found) and not @lineage.are_strangers(@passage, found.span)
}

// Most of the passage's words have to be there. Half will do if the rest were replaced, as when
// "medium confidence" becomes "high confidence".
fn Search.has_enough_words(self, found: Match) -> Bool {
  size = @passage.size()
  found.span.size() > 0
    and (2 * found.kept > size or (2 * found.kept == size and found.span.size() >= size))
}

// Returns true if the passage's surroundings are there, and nothing between them resembles it. A
// like finding has those surroundings too, and says nothing about this one.
fn Search.is_gap(self, found: Match) -> Bool {
  found.kept == 0
    and 4 * (found.score + @passage.size()) >= 3 * @pattern.context_score()
    and not @lineage.is_lookalike(@passage, found.span)
}

fn Search.is_convincing(self, found: Match, is_cut_out: Bool) -> Bool {
  perfect = @pattern.perfect_score()
  if found.score == perfect or @is_same_sentence(found.span) { return true }

  // A few words that were cut from their sentence haven't moved, even if they're used elsewhere.
  if is_cut_out and found.kept < convincing_words and 4 * found.score < 3 * perfect { return false }
  found.score >= word_score * convincing_words
}

fn Search.is_same_sentence(self, span: Span) -> Bool {
  @intact.has(span) or @lineage.is_same_sentence(@passage, span)
}

// How well a place in the draft matches the reviewer's copy, at the passage and at its best rival.
data Ancestry { own: Int, rival: Int, perfect: Int }

fn Search.ancestry(self, span: Span) -> Ancestry {
  if @intact.has(span) { return @intact_ancestry(span) }
  pattern = @lineage.draft.pattern(span)
  others = @lookalikes(pattern)
  is_displaced = @lineage.is_displaced(@passage, others.map(it => it.span), span)
  Ancestry {
    own: if is_displaced { 0 } else { @lineage.source.score_at(pattern, @passage) },
    rival: best_score(others, it => {
      @lineage.may_become(it, span) and not @lineage.is_displaced(it, [@passage], span)
    }),
    perfect: pattern.perfect_score(),
  }
}

// What was added is left out of the pattern, or it would count against the passage.
fn Search.intact_ancestry(self, span: Span) -> Ancestry {
  pattern = Pattern { ..@lineage.draft.pattern(span), passage: @pattern.passage }
  own = @lineage.source.score_around(pattern, @passage)
  others = if @passage.size() <= max_piece_words { @lookalikes(pattern) } else { [] }
  var rival = best_score(others, it => not @is_elsewhere_now(it, span))

  // A repetition that already had the same additions is a little ahead.
  grown = if span.size() > @passage.size() { @lineage.draft.keys(span) } else { [] }
  for other in @repetitions {
    if @is_elsewhere_now(other, span) { continue }
    lead = if @lineage.source.keys(other) == grown { 1 } else { 0 }
    rival = max(rival, @lineage.source.score_around(pattern, other) + lead)
  }

  // With no rival, it doesn't matter how much the surroundings have changed.
  Ancestry { own, rival, perfect: if rival == 0 { own } else { pattern.perfect_score() } }
}

// Returns true if the draft still has these words of the copy, and not at the span.
fn Search.is_elsewhere_now(self, other: Span, span: Span) -> Bool {
  @lineage.is_still_there(other) and not @lineage.may_become(other, span)
}

// Returns the copy's other places that resemble the pattern.
fn Search.lookalikes(self, pattern: Pattern) -> List<Match> {
  @lineage.source.search(pattern)
    .filter(it => 2 * it.kept >= pattern.passage.size and not it.span.overlaps(@passage))
}

// A table may have thousands of like cells, so only a match that would lead is tested.
fn best_score(matches: [Match], is_rival: fn(Span) -> Bool) -> Int {
  var best = 0
  for it in matches {
    if it.score > best and is_rival(it.span) { best = it.score }
  }

  best
}

// A chapter repeats its findings in its summary. If the body's sentence is deleted, the summary's
// is the best match that's left, but the reviewer's copy shows that it was there all along.
fn Search.belongs_elsewhere(self, span: Span) -> Bool {
  ancestry = @ancestry(span)
  is_clear_lead(ancestry.rival, ancestry.own, ancestry.perfect)
}

// A place is only accepted if looking for it in the reviewer's copy leads back to the passage. If
// that copy had the sentence twice, it may not be clear which of them survived.
fn Search.confirmed(self, span: Span) -> Place {
  claim if result is :found(accepted) { accepted == span and @leads_back(span) }
  claim if result is :found(_) and phrases.is_phrase(@lineage.source, @passage) {
    not phrases.surroundings(@lineage.source, @passage, @lineage.draft, span).are_gone()
  }

  Ancestry { own, rival, perfect } = @ancestry(span)
  is_ahead = is_clear_lead(own, rival, perfect)
  if phrases.is_phrase(@lineage.source, @passage) {
    around = phrases.surroundings(@lineage.source, @passage, @lineage.draft, span)
    if is_ahead and around.are_gone() { return :tied([span]) }

    // A long new sentence hides even a perfect match's lead, and puts its neighbors out of reach.
    if not is_ahead and own >= rival and @passage.size() >= convincing_words {
      is_on_the_spot = own > rival and around.has_previous and around.has_next
      return if is_on_the_spot { :found(span) } else { :tied([span]) }
    }
  }

  if is_ahead { return :found(span) }
  if own == perfect or (own >= rival and @is_same_sentence(span)) { :tied([span]) } else { :gone }
}
