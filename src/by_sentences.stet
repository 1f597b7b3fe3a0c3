// The second search, for a passage of several whole sentences. It finds them though much was added
// between them, which aligning their words doesn't.
part of locate

// Returns none if looking for the passage's whole sentences can't add to what its words found.
fn sentence_search(lineage: Lineage, passage: Span, aligned: Place) -> Search? {
  Lineage { source, draft, .. } = lineage
  sought = try sentences.of_passage(source, passage)
  if sought.size == 1 { return none }
  intact = sentences.places(sought, draft)

  // If nothing was added, the sentences can only help where the words weren't found, or were found
  // in pieces. Most pieces can't see the passage's surroundings, which tell it from a repetition.
  has_grown = intact.any(span => span.size() > passage.size())
  is_settled = not has_grown and aligned is not :gone and passage.size() <= max_piece_words
  if intact.is_empty() or is_settled { return none }

  Search {
    ..Search(lineage, passage),
    intact: Set.of(intact),
    repetitions: sentences.places(sought, source).filter(span => not span.overlaps(passage)),
  }
}

fn Search.locate_by_sentences(self, aligned: Place) -> Place {
  spec matches = @sentence_matches(aligned)
  claim if @has_tie(matches, false) { result is :tied(_) }

  // The passage goes to the best match of all. Or else it stays where its words were found, and no
  // separate place that has its sentences is as good.
  claim if result is :found(span) {
    @is_rightly_chosen(span, matches, false)
      or (result == aligned
        and @outranks_all(@lineage.draft.match_at(@pattern, span), matches, false))
  }

  contenders = @best_of(@sentence_matches(aligned), is_cut_out: false)

  // A tie shows in the first two contenders. This step makes the proof quicker.
  prove if @has_tie(matches, false) {
    contenders.size > 1 and contenders[1].score == contenders[0].score
  }

  is_elsewhere =
    @rivals(aligned) == aligned.spans() and not contenders.any(it => @intact.has(it.span))

  // This step makes the proof quicker.
  prove if is_elsewhere and aligned is not :tied(_) { contenders.size <= 1 }
  if is_elsewhere { aligned } else { @decided(contenders) }
}

// Returns a match for each place that has the sentences, and for each other that the words found.
fn Search.sentence_matches(self, aligned: Place) -> List<Match> {
  claim every span in @intact {
    any it in result { it.span == span }
  }

  claim every span in aligned.spans() {
    if @lineage.draft.match_at(@pattern, span) is some(rival) {
      result.has(rival) or any place in @intact { span.overlaps(place) }
    }
  }

  claim every it in result {
    @intact.has(it.span)
      or any span in aligned.spans() { @lineage.draft.match_at(@pattern, span) == it }
  }

  @intact.keys().map(span => @intact_match(span))
    + @rivals(aligned).filter_map(span => @lineage.draft.match_at(@pattern, span))
}

// Aligning the words may have found just one side of an addition, or a rival somewhere else.
fn Search.rivals(self, aligned: Place) -> List<Span> {
  intact = @intact.keys()
  aligned.spans().filter(span => not span.overlaps_any(intact))
}

// An addition costs as much as one edit, however long it is.
fn Search.intact_match(self, span: Span) -> Match {
  cost = if span.size() > @passage.size() { 1 } else { 0 }
  Match { span, score: @lineage.draft.score_around(@pattern, span) - cost, kept: @passage.size() }
}
