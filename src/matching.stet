// Decides which row of an earlier table is which comment's.
part clashes, numbers, passes, shifts

import ./chapter { Chapter }
import ./collation { Entry }
import ./earlier { Row, Rows }
import ./placement { Place }
import ./pool { Clash, Table }
import ./responses
import ./sightings { Excerpt, Sighting }

// The position of a comment, and of one of its sightings.
pub data Id { comment: Size, sighting: Size }

// Returns the number of each sighting's row, if it has one.
pub fn row_numbers(entries: [Entry], rows: Rows, draft: Chapter, names: [Text]) -> Map<Id, Int> {
  by_remark = rows.keys().group_by(number => rows[number].remark)
  positions = List.filled_by(entries.size, at => at)
  var numbers = Map<Id, Int>()
  for remark, alike in positions.group_by(at => entries[at].sighting.remark) {
    its_rows = by_remark.get(remark) else continue
    var matcher = Matcher {
      rows: Map.of(its_rows, number => (number, RowClues(rows[number], draft))),
      comments: alike.map(at => CommentClues(entries[at], draft)),
      names,
    }

    matcher.run_passes(collation.has_time(remark))
    shifted = matcher.shifted_rows()
    for id, number in matcher.numbers {
      if not shifted.has(number) { numbers[Id { ..id, comment: alike[id.comment] }] = number }
    }
  }

  numbers
}

// A quotation and its surroundings, as far as a saved table can tell them apart.
data Passage { before: Text, quotation: Text = "", after: Text = "" }

fn Passage.new(excerpt: Excerpt) -> Passage {
  Excerpt { before, quotation, after } = excerpt
  if quotation.plain.is_blank() {
    return Passage { before: on_one_line(before.plain + quotation.plain + after.plain) }
  }

  Passage {
    before: on_one_line(before.plain),
    quotation: on_one_line(quotation.plain),
    after: on_one_line(after.plain),
  }
}

fn on_one_line(text: Str) -> Text {
  text.replace("\n", responses.line_end).words().list().join(" ")
}

// What a row is known by. `chosen` is where an editor's line puts its comment.
data RowClues {
  passage: Passage,
  keys: List<u64>,
  location: List<Text>,
  chosen: Place?,
  was_matched: Bool,
  files: List<Text>,
  details: List<Text>,
}

fn RowClues.new(row: Row, draft: Chapter) -> RowClues {
  excerpt = row.excerpt()
  RowClues {
    passage: Passage(excerpt),
    keys: excerpt.keys(),
    location: row.location.lines,
    chosen: row.chosen_place(excerpt, draft),
    was_matched: row.was_matched,
    files: row.reviewer.filled_lines(),
    details: row.passage.filled_lines(),
  }
}

// Returns the row's Location without its paragraphs' numbers.
fn RowClues.headings(self) -> List<Text> { @location.map(line => copy line.trim_end_chars(digits)) }

const digits = ascii_set("0123456789")

// A comment in the files. `passages` has one for each sighting, and `distinct` has the same.
data CommentClues {
  sightings: List<Sighting>,
  passages: List<Passage>,
  distinct: Set<Passage>,
  location: List<Text>,
}

fn CommentClues.new(entry: Entry, draft: Chapter) -> CommentClues {
  passages = entry.group.map(it => Passage(it.excerpt))
  CommentClues {
    sightings: entry.group,
    distinct: Set.of(passages),
    passages,
    location: responses.location_lines(entry.sighting.place, entry.sighting.excerpt, draft),
  }
}

// The rows and the comments that have one remark.
data Matcher {
  rows: Map<Int, RowClues>,
  comments: List<CommentClues>,
  names: [Text],
  numbers: Map<Id, Int> = Map(),
  // The sightings so far of each row that was found by its number.
  pinned: Map<Int, List<Id>> = Map(),
  paired: Set<Int> = Set(),       // The rows that have been given a comment in another way.
  by_location: Set<Int> = Set(),  // Those of them that have nothing surer than their Locations.
}

// Returns the comment's sightings that have no row yet.
fn Matcher.rest_of(self, comment: Size) -> List<Id> {
  List
    .filled_by(@comments[comment].sightings.size, sighting => Id { comment, sighting })
    .filter(id => not @numbers.has(id))
}

fn Matcher.sighting(self, id: Id) -> read Sighting { @comments[id.comment].sightings[id.sighting] }

fn Matcher.passage(self, id: Id) -> read Passage { @comments[id.comment].passages[id.sighting] }

fn Matcher.give(edit self, number: Int, comment: Size) {
  rest = @rest_of(comment)
  if rest.is_empty() or not @can_join(number, rest) { return }
  for id in rest { @numbers[id] = number }
  if edit @pinned.get(number) is some(ids) { ids.extend(rest) }
  _ = @paired.add(number)
}
