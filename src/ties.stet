// The terms of the claims about choosing a passage's place. None of this runs.
part of locate

// The match has enough of the passage, and isn't a repetition that the reviewer's copy had too.
spec fn Search.is_eligible(self, found: Match, is_cut_out: Bool) -> Bool {
  @is_recognizable(found)
    and @is_convincing(found, is_cut_out)
    and not @belongs_elsewhere(found.span)
}

// A match is out of the running if it's ruled out, or if one as good on the same words is.
spec fn Search.is_candidate(self, found: Match, matches: [Match], is_cut_out: Bool) -> Bool {
  @is_eligible(found, is_cut_out) and every other in matches {
    if other.score >= found.score and other.span.overlaps(found.span) and @is_recognizable(other) {
      @is_eligible(other, is_cut_out)
    }
  }
}

// The other match is worse, or else it's as good and is on some of the same words.
spec fn outranks(best: Match, other: Match) -> Bool {
  other.score < best.score or (other.score == best.score and share_words(best.span, other.span))
}

spec fn share_words(one: Span, other: Span) -> Bool {
  one.story == other.story and max(one.start, other.start) < min(one.end, other.end)
}

spec fn Search.outranks_all(self, best: Match?, matches: [Match], is_cut_out: Bool) -> Bool {
  every other in matches {
    if @is_candidate(other, matches, is_cut_out) { best is some(it) and outranks(it, other) }
  }
}

// Some match is in the running, and none beats all the others.
spec fn Search.has_tie(self, matches: [Match], is_cut_out: Bool) -> Bool {
  (any it in matches { @is_candidate(it, matches, is_cut_out) }) and not any best in matches {
    @is_eligible(best, is_cut_out) and @outranks_all(best, matches, is_cut_out)
  }
}

spec fn Search.is_rightly_chosen(self, span: Span, matches: [Match], is_cut_out: Bool) -> Bool {
  @leads_back(span) and any best in matches {
    best.span == span
      and @is_eligible(best, is_cut_out)
      and @outranks_all(best, matches, is_cut_out)
  }
}

// The place is more like the passage than like anything else in the reviewer's copy.
spec fn Search.leads_back(self, span: Span) -> Bool { @ancestry(span).own > @ancestry(span).rival }

// The first contender outranks the other match, or else the first two show that there's a tie.
spec fn accounts_for(contenders: [Match], other: Match) -> Bool {
  (contenders.size > 0 and outranks(contenders[0], other))
    or (contenders.size > 1
      and contenders[0].score == other.score
      and contenders[1].score == other.score)
}

spec fn is_best_first(matches: [Match]) -> Bool {
  every i in 0..matches.size {
    every j in 0..i { matches[i].score <= matches[j].score }
  }
}

spec fn are_separate(matches: [Match]) -> Bool {
  every i in 0..matches.size {
    every j in 0..i { not share_words(matches[i].span, matches[j].span) }
  }
}
