// Chooses among the matches that a search has found, or leaves them to an editor. Both searches end
// here.
part of locate

fn Search.decided(self, contenders: [Match]) -> Place {
  place = choose(contenders, @pattern.perfect_score())
  if place is :found(span) { @confirmed(span) } else { place }
}

// `contenders` are different places, with the best one first.
fn choose(contenders: [Match], perfect: Int) -> Place {
  require every other in contenders { other.score <= contenders[0].score }

  // A passage is only given a location that's better than every other.
  claim if result is :found(span) {
    span == contenders[0].span
      and every at in 1..contenders.size { contenders[at].score < contenders[0].score }
  }

  // Equally good locations are all shown to the editor.
  claim every at in 1..contenders.size {
    if contenders[at].score == contenders[0].score {
      result is :tied(spans) and spans.has(contenders[0].span) and spans.has(contenders[at].span)
    }
  }

  // Nothing is given up on needlessly.
  claim (result is :gone) == contenders.is_empty()
  claim if contenders.size == 1 { result is :found(_) }

  best = contenders.first() else return :gone
  rivals = contenders[1..].filter(other => not is_clear_lead(best.score, other.score, perfect))
  if rivals.is_empty() { :found(best.span) } else { :tied([best.span] + rivals.map(it => it.span)) }
}

// Returns the best places that could be the passage, in order. No two of them overlap.
fn Search.best_of(self, matches: [Match], is_cut_out: Bool) -> List<Match> {
  claim result.size <= max_contenders
  claim every it in result { matches.has(it) and @is_eligible(it, is_cut_out) }
  claim is_best_first(result) and are_separate(result)

  // Skipping matches, and stopping early, never hides a better place or a tie.
  claim every it in matches {
    if @is_candidate(it, matches, is_cut_out) { accounts_for(result, it) }
  }

  var ranked = matches.filter(it => @is_recognizable(it))
  ranked.sort_by(it => (-it.score, it.span.size()))

  var tried = List<Span>(), contenders = List<Match>()
  for at, found in ranked {
    invariant contenders.size < max_contenders
    invariant every it in contenders { ranked[..at].has(it) and @is_eligible(it, is_cut_out) }
    invariant is_best_first(contenders) and are_separate(contenders)
    invariant every it in contenders { tried.has(it.span) }
    invariant every span in tried {
      any it in ranked[..at] {
        it.span == span and (contenders.has(it) or not @is_eligible(it, is_cut_out))
      }
    }

    invariant every it in ranked[..at] {
      if @is_candidate(it, matches, is_cut_out) { accounts_for(contenders, it) }
    }

    // These steps make the proof quicker.
    prove every it in ranked[..at] {
      matches.has(it) and @is_recognizable(it) and it.score >= found.score
    }

    prove every it in contenders { it.score >= found.score }
    prove if @is_candidate(found, matches, is_cut_out) and found.span.overlaps_any(tried) {
      any it in contenders { it.span.overlaps(found.span) }
    }

    prove if @is_candidate(found, matches, is_cut_out) and found.span.overlaps_any(tried) {
      accounts_for(contenders, found)
    }

    if contenders.first() is some(best) and found.score < best.score {
      if is_clear_lead(best.score, found.score, @pattern.perfect_score()) { break }

      // The same words in another sentence are no rival to a sentence that's intact.
      if @is_same_sentence(best.span) and not @is_same_sentence(found.span) { continue }
    }

    if found.span.overlaps_any(tried) { continue }
    tried.push(found.span)
    if @is_convincing(found, is_cut_out) and not @belongs_elsewhere(found.span) {
      contenders.push(found)
      if contenders.size == max_contenders { break }
    }
  }

  contenders
}

fn Search.is_recognizable(self, found: Match) -> Bool {
  @has_enough_words(found) and not @lineage.are_strangers(@passage, found.span)
}

// Most of the passage's words have to be there. Half will do if the rest were replaced, as when
// "medium confidence" becomes "high confidence".
fn Search.has_enough_words(self, found: Match) -> Bool {
  size = @passage.size()
  found.span.size() > 0
    and (2 * found.kept > size or (2 * found.kept == size and found.span.size() >= size))
}

fn Search.is_convincing(self, found: Match, is_cut_out: Bool) -> Bool {
  perfect = @pattern.perfect_score()
  if found.score == perfect or @is_same_sentence(found.span) { return true }

  // A few words that were cut from their sentence haven't moved, even if they're used elsewhere.
  if is_cut_out and found.kept < convincing_words and 4 * found.score < 3 * perfect { return false }
  found.score >= word_score * convincing_words
}

fn Search.is_same_sentence(self, span: Span) -> Bool {
  @intact.has(span) or @lineage.is_same_sentence(@passage, span)
}
