// A table's cells are often alike, and its rows and columns get reordered. So a cell is known by
// its labels, and not by the words around it.
part of lineage

// Returns the copy's cell that has become this one of the draft, if their labels say so.
fn Lineage.former(self, now: GridCell) -> GridCell? {
  _ = try @draft.grids.find(now.grid, now.labels)
  @source.grids.find(try @tables.origins.get(now.grid), now.labels)
}

// Returns true if the labels show that `now` is in another row or column than any of `was`, even
// though some of them are new or repeated.
fn Lineage.is_out_of_line(self, was: Span, now: GridCell) -> Bool {
  own = @source.grids.under(was)
  if own.is_empty() { return false }
  Axis.all.any(axis => {
    label = now.labels.of(axis)
    own.all(it => it.labels.of(axis) != label)
      and (own.any(it => @source.grids.has_label(it.grid, axis, label))
        or own.all(it => @draft.grids.has_label(now.grid, axis, it.labels.of(axis))))
  })
}

// Returns the passage's place, which is in its own cell if that still has it. `search` looks for it
// by its words and their surroundings.
pub fn Lineage.place_of(self, passage: Span, search: fn() -> Place) -> Place {
  was = @source.grids.under(passage.first_word()).first() else return search()
  if @source.grids.find(was.grid, was.labels) is none { return search() }
  is_paired = @tables.heirs.has(was.grid)
  cells = @tables.candidates(was.grid).filter_map(grid => @draft.grids.find(grid, was.labels))
  spans = cells.flat_map(now => @occurrences(passage, was, now))
  if spans.is_empty() { return search() }
  if is_paired and @is_intact(was, cells[0]) { return :found(spans[0]) }

  // A search would choose between like tables by which of them kept the order of its cells.
  if cells.count(now => now.span.overlaps_any(spans)) > 1 {
    return :tied(spans.first_items(max_contenders))
  }

  // If the cell has the passage less often than it did, what's left may be another occurrence.
  keys = @source.keys(passage)
  is_there = is_paired
    and @draft.occurrences(keys, cells[0].span).size >= @source.occurrences(keys, was.span).size
  match search() {
    :found(span) if not is_there or span.overlaps(cells[0].span) => :found(span)
    :tied(others) if not is_there => :tied(others)
    else => if is_there and spans is [span] {
      :found(span)
    } else {
      :tied(spans.first_items(max_contenders))
    }
  }
}

fn Lineage.is_intact(self, was: GridCell, now: GridCell) -> Bool {
  @source.keys(was.span) == @draft.keys(now.span)
}

// Returns where a cell has the passage. In one that's intact, that's only where it was.
fn Lineage.occurrences(self, passage: Span, was: GridCell, now: GridCell) -> List<Span> {
  var within = copy now.span
  if @is_intact(was, now) {
    within.start += passage.start - was.span.start
    within.end = min(within.start + passage.size(), @draft.words[within.story].size)
  }

  @draft.occurrences(@source.keys(passage), within).filter(it => not @are_strangers(passage, it))
}
