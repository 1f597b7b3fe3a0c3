// Finds a long passage by the words of its pieces.
part of locate

// Aligning a passage takes time by the square of its size, so a longer one is found in pieces.
const max_piece_words = 100

fn locate_in_pieces(lineage: Lineage, passage: Span) -> Place {
  count = passage.size().ceil_div(max_piece_words)
  pieces = List.filled_by(count, at => locate_piece(lineage, Span {
    story: passage.story,
    start: passage.start + passage.size() * at / count,
    end: passage.start + passage.size() * (at + 1) / count,
  }))

  places = pieces.map(piece => piece.place)
  place = unrivaled(joined(places, passage.size()), pieces)
  if place is :gone { remains(places, lineage.source.keys(passage), lineage.draft) } else { place }
}

// A piece that's gone may have left nearly half of its words, so most of a passage can be there
// though half of its pieces aren't.
fn remains(places: [Place], keys: [u64], draft: Chapter) -> Place {
  // A tie with one place may be a repetition that the reviewer's copy had too.
  spans = places.flat_map(it => if it is :tied([_]) { [] } else { it.spans() })
  is_mostly_there = 2 * draft.count_left(keys, spans) > keys.size
  if is_mostly_there { :tied(spans.first_items(max_contenders)) } else { :gone }
}

// Where a piece of a passage is. If it's found, `runner_up` is a worse place that could be it too.
data LocatedPiece { place: Place, runner_up: Span? = none }

// If a long passage is in the draft twice, its pieces may prefer different places, and the place
// that most of them prefer needn't be the better one.
fn unrivaled(place: Place, pieces: [LocatedPiece]) -> Place {
  claim result == place or (place is :found(_) and result is :tied(_))

  // Either every piece chose the location, in order, or most of them have no other to choose.
  claim if result is :found(whole) {
    2 * pieces.count(it => is_found_in(it.place, whole) and it.runner_up is none) > pieces.size
      or every at, it in pieces {
        is_found_in(it.place, whole) and (at == 0 or is_in_order(pieces[at - 1].place, it.place))
      }
  }

  :found(whole) = place else return place
  only_here = pieces.count(it => start_in(it.place, whole) is not none and it.runner_up is none)
  is_unanimous = every at, it in pieces {
    start_in(it.place, whole) is some(start)
      and (at == 0 or (start_in(pieces[at - 1].place, whole) is some(last) and last < start))
  }

  if is_unanimous or 2 * only_here > pieces.size { return place }
  for piece in pieces {
    if piece is LocatedPiece { place: :found(span), runner_up: some(other) } {
      return :tied([span, other])
    }
  }

  panic("most pieces are in the location, so one of them has a runner-up")
}

fn start_in(piece: Place, whole: Span) -> Size? {
  if piece is :found(span) and whole.covers(span) { span.start } else { none }
}

spec fn is_in_order(first: Place, second: Place) -> Bool {
  first is :found(one) and second is :found(other) and one.start < other.start
}

// A long passage is where most of its pieces are, near each other. If most survive but are tied or
// scattered, an editor has to choose.
fn joined(places: [Place], size: Size) -> Place {
  // A location has more than half of the pieces.
  claim if result is :found(span) {
    2 * places.count(piece => is_found_in(piece, span)) > places.size
      and span.size() <= size * 3 / 2
  }

  // The pieces only give up on a passage if half of them are gone.
  claim (result is :gone) == (2 * places.count(piece => piece is :gone) >= places.size)

  var spans = places.filter_map(place => if place is :found(span) { span } else { none })
  spans.sort_by(span => (span.story, span.start))
  var most: Span? = none, most_pieces = 0
  for first in spans {
    span = stretch_from(first, spans, size * 3 / 2)
    pieces = places.count(piece => piece is :found(it) and span.covers(it))
    if pieces > most_pieces {
      most = span
      most_pieces = pieces
    }
  }

  if most is some(span) and 2 * most_pieces > places.size { return :found(span) }
  if 2 * places.count(place => place is :gone) >= places.size { return :gone }
  places.first_where(place => place is :tied(_)) else :tied(spans.first_items(max_contenders))
}

spec fn is_found_in(piece: Place, whole: Span) -> Bool {
  piece is :found(span)
    and span.story == whole.story
    and whole.start <= span.start
    and span.end <= whole.end
}

// Returns the words from the start of `first` to the end of the last span that's within reach.
fn stretch_from(first: Span, spans: [Span], reach: Size) -> Span {
  claim result.size() <= reach

  near = Span { ..first, end: first.start + reach }
  Span {
    ..first,
    end: spans.filter(it => near.covers(it)).map(it => it.end).max() else first.start,
  }
}

fn locate_piece(lineage: Lineage, passage: Span) -> LocatedPiece {
  search = Search(lineage, passage)
  matches = search.matches()
  place = search.locate_by(matches)
  :found(span) = place else return LocatedPiece { place }
  LocatedPiece { place, runner_up: search.runner_up(matches, span) }
}

// Only the next few places are tried, since ruling one out takes a search, and a table may have
// hundreds.
fn Search.runner_up(self, matches: [Match], best: Span) -> Span? {
  var tried: List<Span> = [best]
  for found in matches.filter(it => @is_recognizable(it)).sorted_by(it => -it.score) {
    if tried.size == max_contenders { break }
    if found.span.overlaps_any(tried) { continue }
    if not @belongs_elsewhere(found.span) { return found.span }
    tried.push(found.span)
  }

  none
}
