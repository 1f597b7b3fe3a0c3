// Where a comment belongs in the current draft, and the measures that every way of finding that
// goes by.
import ./chapter { Span }

pub type Place =
  | found(Span)
  | tied(List<Span>)  // None of these is clearly right, so an editor has to decide.
  | outside           // The comment isn't on the running text, so that's for an editor too.
  | gone

pub fn Place.spans(self) -> List<Span> {
  match self {
    :found(span) => [span]
    :tied(spans) => spans
    :outside | :gone => []
  }
}

// Fewer words than this could agree by chance, as "it is very likely that" does.
pub const convincing_words = 6

// An editor is shown at most this many locations.
pub const max_contenders = 5

// The worse the best match is, the further ahead it has to be, since more of its lead is chance.
pub fn is_clear_lead(best: Int, other: Int, perfect: Int) -> Bool {
  best > other and 3 * (best - other) > perfect - best
}
