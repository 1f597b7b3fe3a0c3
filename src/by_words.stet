// The first search, which aligns a passage's words and their surroundings with the draft's.
part of locate

fn locate_by_words(lineage: Lineage, passage: Span) -> Place {
  if passage.size() > max_piece_words { return locate_in_pieces(lineage, passage) }
  search = Search(lineage, passage)
  search.locate_by(search.matches())
}

// Only the best match that ends at each word is found. If that begins in another sentence's words,
// the rest of it may still be the passage, so that's aligned again by itself.
fn Search.matches(self) -> List<Match> {
  all = @lineage.draft.search(@pattern)
  starts = all.filter_map(it => {
    if @has_enough_words(it) { @lineage.start_after_strangers(@passage, it.span) } else { none }
  })

  all + Set.of(starts).keys().flat_map(word => @lineage.draft.matches_from(word, @pattern))
}

fn Search.locate_by(self, matches: [Match]) -> Place {
  @locate_among(matches, is_cut_out: matches.any(it => @is_gap(it)))
}

fn Search.locate_among(self, matches: [Match], is_cut_out: Bool) -> Place {
  claim if @has_tie(matches, is_cut_out) { result is :tied(_) }
  claim if result is :found(span) { @is_rightly_chosen(span, matches, is_cut_out) }

  @decided(@best_of(matches, is_cut_out))
}

// Returns true if the passage's surroundings are there, and nothing between them resembles it. A
// like finding has those surroundings too, and says nothing about this one.
fn Search.is_gap(self, found: Match) -> Bool {
  found.kept == 0
    and 4 * (found.score + @passage.size()) >= 3 * @pattern.context_score()
    and not @lineage.is_lookalike(@passage, found.span)
}
