// A draft's tables. A row is known by its first cell, and a column by its top cell.
import ./axes { Axis, PerAxis }
import ./census
import ./chapter { Chapter, Span }
import ./document { Slot }
import ./placement

// A cell that has text. `labels` stand for the words of its row's label, and of its column's.
pub data GridCell { grid: Size, span: Span, labels: PerAxis<u64> }

// `lines` has the rows and the columns that have each label. `values` stands for each cell that
// isn't a label.
data Grid {
  cells: Map<PerAxis<u64>, GridCell> = Map(),
  lines: PerAxis<Map<u64, Set<Size>>> = PerAxis { row: Map(), column: Map() },
  labels: Set<u64> = Set(),
  values: Set<u64> = Set(),
  neighbors: Neighbors,
}

// `paragraphs` has the words of each one that's in a cell, in order.
pub data Grids { all: List<Grid> = [], paragraphs: List<(Span, GridCell)> = [] }

pub fn Grids.new(text: Chapter) -> Grids {
  var grids = Grids {}
  for Span { story, .. } in text.running_text() {
    parts = text.stories[story].paragraphs.filter_map(it => {
      span = text.words_of(story, it)
      if span.size() > 0 { Part { slot: try it.slot, span } } else { none }
    })

    for _, its_parts in parts.group_by(it => it.slot.table_node) { grids.add(its_parts, text) }
  }

  grids.paragraphs.sort_by(it => (it.0.story, it.0.start))
  grids
}

// Some or all of a cell's words.
data Part { slot: Slot, span: Span }

fn extent(parts: [Part]) -> Span {
  var whole = copy parts[0].span
  for it in parts {
    whole = Span {
      ..whole,
      start: min(whole.start, it.span.start),
      end: max(whole.end, it.span.end),
    }
  }

  whole
}

fn Grids.add(edit self, parts: [Part], text: Chapter) {
  by_slot = parts.group_by(it => it.slot)
  wholes = by_slot.map((slot, its_parts) => Part { slot, span: extent(its_parts) })
  labels = PerAxis { row: labels_of(wholes, :row, text), column: labels_of(wholes, :column, text) }
  var grid = Grid { neighbors: neighbors_of(extent(parts), text) }
  for Part { slot, span } in wholes {
    cell = GridCell {
      grid: @all.size,
      span,
      labels: PerAxis {
        row: label_of(slot, :row, labels.row),
        column: label_of(slot, :column, labels.column),
      },
    }

    grid.cells[cell.labels] = cell
    for axis in Axis.all {
      label = cell.labels.of(axis)
      _ = grid.lines.of(axis).get_or_insert(label, Set()).add(slot.at.of(axis))
      _ = grid.labels.add(label)
    }

    if slot.at.row > 0 and slot.at.column > 0 {
      _ = grid.values.add(
        census.key_of([cell.labels.row, cell.labels.column][..] + text.keys(span))
      )
    }

    for it in by_slot[slot] { @paragraphs.push((it.span, cell)) }
  }

  @all.push(grid)
}

// The keys of the sentences on each side of a table.
data Neighbors { before: u64?, after: u64? }

fn neighbors_of(whole: Span, text: Chapter) -> Neighbors {
  around = text.census.under(whole.widened(1))
  Neighbors {
    before: around.first_where(it => it.span.end <= whole.start)?.key,
    after: around.last_where(it => it.span.start >= whole.end)?.key,
  }
}

data LabelCell { slot: Slot, key: u64 }

// The rows' labels are in the first column, and the columns' are in the first row.
fn labels_of(cells: [Part], axis: Axis, text: Chapter) -> List<LabelCell> {
  cells
    .filter(it => it.slot.at.of(axis.other()) == 0)
    .map(it => LabelCell { slot: it.slot, key: census.key_of(text.keys(it.span)) })
}

// A merged cell is the label of each row or column that it spans.
fn label_of(slot: Slot, axis: Axis, labels: [LabelCell]) -> u64 {
  line = slot.at.of(axis)
  last = labels[..labels.partition_point(it => it.slot.at.of(axis) <= line)].last()
  if last is some(label) and line < label.slot.at.of(axis) + label.slot.spans.of(axis) {
    label.key
  } else {
    census.key_of([])
  }
}

// Returns the cell of each paragraph that the span has any of.
pub fn Grids.under(self, span: Span) -> List<GridCell> {
  rest = @paragraphs[
    @paragraphs.partition_point(it => { (it.0.story, it.0.end) <= (span.story, span.start) })..
  ]
  rest[..rest.partition_point(it => it.0.overlaps(span))].map(it => it.1)
}

// Returns the table's cell that has these labels, unless it has either of them twice.
pub fn Grids.find(self, grid: Size, labels: PerAxis<u64>) -> GridCell? {
  is_sole = Axis.all.all(axis => @all[grid].lines.of(axis).get(labels.of(axis))?.size == 1)
  if is_sole { @all[grid].cells.get(labels) } else { none }
}

pub fn Grids.has_label(self, grid: Size, axis: Axis, label: u64) -> Bool {
  @all[grid].lines.of(axis).has(label)
}

// Which of the draft's tables each of a copy's has become, and the reverse. If that isn't clear,
// `options` has those that it may have, with the likeliest first.
pub data Pairing {
  heirs: Map<Size, Size> = Map(),
  origins: Map<Size, Size> = Map(),
  options: Map<Size, List<Size>> = Map(),
}

pub fn Pairing.candidates(self, grid: Size) -> List<Size> {
  if @heirs.get(grid) is some(heir) { [heir] } else { @options.get(grid) else [] }
}

data Pair { was: Size, now: Size, score: Int }

// A neighbor that's the same earns this. So do the labels, and each half of the values.
const share = 100
const perfect_score = 5 * share

// Many tables have the same labels, so their values and their neighbors decide among those.
pub fn paired(source: Grids, draft: Grids) -> Pairing {
  pairs = possible_pairs(source, draft).sorted_by(it => -it.score)
  by_source = pairs.group_by(it => it.was)
  by_draft = pairs.group_by(it => it.now)
  var pairing = Pairing {}
  for pair in pairs {
    if not pairing.is_open(pair) { continue }
    is_clear = 2 * pair.score > share and (by_source[pair.was] + by_draft[pair.now]).all(it => {
      it == pair
        or not pairing.is_open(it)
        or placement.is_clear_lead(pair.score, it.score, perfect_score)
    })

    if is_clear {
      pairing.heirs[pair.was] = pair.now
      pairing.origins[pair.now] = pair.was
    } else {
      pairing.options.get_or_insert(pair.was, []).push(pair.now)
    }
  }

  pairing
}

fn Pairing.is_open(self, pair: Pair) -> Bool {
  not @heirs.has(pair.was) and not @origins.has(pair.now)
}

// A table that has only moved is never taken for another that has.
fn possible_pairs(source: Grids, draft: Grids) -> List<Pair> {
  (had, has) = (source.contents(), draft.contents())
  are_kept = had.map(key => has.count(it => it == key) >= had.count(it => it == key))
  are_old = has.map(key => has.count(it => it == key) <= had.count(it => it == key))
  var pairs = List<Pair>()
  for was, one in source.all {
    for now, other in draft.all {
      if had[was] != has[now] and are_kept[was] and are_old[now] { continue }
      if one.shares_labels_with(other) { pairs.push(Pair { was, now, score: one.likeness(other) }) }
    }
  }

  pairs
}

// Returns a key for each table's cells, whatever their order.
fn Grids.contents(self) -> List<u64> {
  @all.map(it => census.key_of((it.values.keys() + it.labels.keys()).sorted()))
}

fn Grid.shares_labels_with(self, other: Grid) -> Bool {
  Axis.all.all(axis => @lines.of(axis).any((label, _) => other.lines.of(axis).has(label)))
}

fn Grid.likeness(self, other: Grid) -> Int {
  (if @neighbors.before == other.neighbors.before { share } else { 0 })
    + (if @neighbors.after == other.neighbors.after { share } else { 0 })
    + shared_part(@labels, other.labels)
    + 2 * shared_part(@values, other.values)
}

fn shared_part(one: Set<u64>, other: Set<u64>) -> Int {
  2 * share * one.count(it => other.has(it)) / max(one.size + other.size, 1)
}
