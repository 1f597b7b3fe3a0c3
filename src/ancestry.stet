// Looks for a place of the draft in the reviewer's copy. If that leads to another passage, the
// place is that one's, however well it matches.
part of locate

// How well a place in the draft matches the reviewer's copy, at the passage and at its best rival.
data Ancestry { own: Int, rival: Int, perfect: Int }

fn Search.ancestry(self, span: Span) -> Ancestry {
  if @intact.has(span) { return @intact_ancestry(span) }
  pattern = @lineage.draft.pattern(span)
  others = @lookalikes(pattern)
  is_displaced = @lineage.is_displaced(@passage, others.map(it => it.span), span)
  Ancestry {
    own: if is_displaced { 0 } else { @lineage.source.score_at(pattern, @passage) },
    rival: best_score(others, it => {
      @lineage.may_become(it, span) and not @lineage.is_displaced(it, [@passage], span)
    }),
    perfect: pattern.perfect_score(),
  }
}

// What was added is left out of the pattern, or it would count against the passage.
fn Search.intact_ancestry(self, span: Span) -> Ancestry {
  pattern = Pattern { ..@lineage.draft.pattern(span), passage: @pattern.passage }
  own = @lineage.source.score_around(pattern, @passage)
  others = if @passage.size() <= max_piece_words { @lookalikes(pattern) } else { [] }
  var rival = best_score(others, it => not @is_elsewhere_now(it, span))

  // A repetition that already had the same additions is a little ahead.
  grown = if span.size() > @passage.size() { @lineage.draft.keys(span) } else { [] }
  for other in @repetitions {
    if @is_elsewhere_now(other, span) { continue }
    lead = if @lineage.source.keys(other) == grown { 1 } else { 0 }
    rival = max(rival, @lineage.source.score_around(pattern, other) + lead)
  }

  // With no rival, it doesn't matter how much the surroundings have changed.
  Ancestry { own, rival, perfect: if rival == 0 { own } else { pattern.perfect_score() } }
}

// Returns true if the draft still has these words of the copy, and not at the span.
fn Search.is_elsewhere_now(self, other: Span, span: Span) -> Bool {
  @lineage.is_still_there(other) and not @lineage.may_become(other, span)
}

// Returns the copy's other places that resemble the pattern.
fn Search.lookalikes(self, pattern: Pattern) -> List<Match> {
  @lineage.source.search(pattern)
    .filter(it => 2 * it.kept >= pattern.passage.size and not it.span.overlaps(@passage))
}

// A table may have thousands of like cells, so only a match that would lead is tested.
fn best_score(matches: [Match], is_rival: fn(Span) -> Bool) -> Int {
  var best = 0
  for it in matches {
    if it.score > best and is_rival(it.span) { best = it.score }
  }

  best
}

// A chapter repeats its findings in its summary. If the body's sentence is deleted, the summary's
// is the best match that's left, but the reviewer's copy shows that it was there all along.
fn Search.belongs_elsewhere(self, span: Span) -> Bool {
  ancestry = @ancestry(span)
  is_clear_lead(ancestry.rival, ancestry.own, ancestry.perfect)
}

// A place is only accepted if looking for it in the reviewer's copy leads back to the passage. If
// that copy had the sentence twice, it may not be clear which of them survived.
fn Search.confirmed(self, span: Span) -> Place {
  claim if result is :found(accepted) { accepted == span and @leads_back(span) }
  claim if result is :found(_) and phrases.is_phrase(@lineage.source, @passage) {
    not phrases.surroundings(@lineage.source, @passage, @lineage.draft, span).are_gone()
  }

  Ancestry { own, rival, perfect } = @ancestry(span)
  is_ahead = is_clear_lead(own, rival, perfect)
  if phrases.is_phrase(@lineage.source, @passage) {
    around = phrases.surroundings(@lineage.source, @passage, @lineage.draft, span)
    if is_ahead and around.are_gone() { return :tied([span]) }

    // A long new sentence hides even a perfect match's lead, and puts its neighbors out of reach.
    if not is_ahead and own >= rival and @passage.size() >= convincing_words {
      is_on_the_spot = own > rival and around.has_previous and around.has_next
      return if is_on_the_spot { :found(span) } else { :tied([span]) }
    }
  }

  if is_ahead { return :found(span) }
  if own == perfect or (own >= rival and @is_same_sentence(span)) { :tied([span]) } else { :gone }
}
