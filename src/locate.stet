// Decides where a passage of a reviewer's copy is in the current draft. It's looked for by its
// words, and then by its whole sentences if that may add anything.
part ancestry, by_sentences, by_words, contenders, pieces, ties

import ./align { Pattern, word_score }
import ./chapter { Chapter, Match, Span }
import ./lineage { Lineage }
import ./phrases
import ./placement { Place, convincing_words, is_clear_lead, max_contenders }
import ./sentences

// A passage of the lineage's copy, to be found in its draft. In a search by sentences, `intact` has
// each place in the draft that has them all, and `repetitions` has the copy's other such places.
data Search {
  lineage: read Lineage,
  passage: Span,
  pattern: Pattern,
  intact: Set<Span> = Set(),
  repetitions: List<Span> = [],
}

fn Search.new(lineage: Lineage, passage: Span) -> Search {
  Search { lineage, passage, pattern: lineage.source.pattern(passage) }
}

pub fn locate(lineage: Lineage, passage: Span) -> Place {
  spec by_words = locate_by_words(lineage, passage)

  // Nothing overrules the last search that was made, except in which places an editor is shown.
  claim if sentence_search(lineage, passage, by_words) is some(search) {
    (result is :tied(_) and search.locate_by_sentences(by_words) is :tied(_))
      or result == search.locate_by_sentences(by_words)
  } else {
    result == by_words
  }

  // A phrase is never placed on its own words alone.
  claim if result is :found(span) and phrases.is_phrase(lineage.source, passage) {
    not phrases.surroundings(lineage.source, passage, lineage.draft, span).are_gone()
  }

  aligned = locate_by_words(lineage, passage)
  search = sentence_search(lineage, passage, aligned) else return aligned
  place = search.locate_by_sentences(aligned)
  has_grown = search.intact.any(span => span.size() > passage.size())
  if not has_grown and place is :tied(_) and aligned is :tied(_) { aligned } else { place }
}
