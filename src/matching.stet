// Decides which row of an earlier table is which comment's.
part clashes, numbers

import ./chapter { Chapter }
import ./collation { Entry }
import ./earlier { Row, Rows }
import ./locate { Place }
import ./pool { Clash, Table }
import ./responses
import ./sightings { Excerpt, Sighting }

// The position of a comment, and of one of its sightings.
pub data Id { comment: Size, sighting: Size }

// Returns the number of each sighting's row, if it has one.
pub fn row_numbers(entries: [Entry], rows: Rows, draft: Chapter, names: [Text]) -> Map<Id, Int> {
  by_remark = rows.keys().group_by(number => rows[number].remark)
  positions = List.filled_by(entries.size, at => at)
  var numbers = Map<Id, Int>()
  for remark, alike in positions.group_by(at => entries[at].sighting.remark) {
    its_rows = by_remark.get(remark) else continue
    var matcher = Matcher {
      rows: Map.of(its_rows, number => (number, Clues(rows[number], draft))),
      comments: alike.map(at => Candidate(entries[at], draft)),
      names,
    }

    matcher.pin_numbered()
    for pass in Pass.all {
      // An unmatched row mustn't take an original that a numbered comment had last time.
      if pass is :located { matcher.gather_originals() }
      matcher.pair(pass)
    }

    matcher.withdraw_shifted()
    if collation.has_time(remark) { matcher.pair_by_time() }
    for id, number in matcher.numbers { numbers[Id { ..id, comment: alike[id.comment] }] = number }
  }

  numbers
}

// A quotation and its surroundings, as far as a saved table can tell them apart.
data Passage { before: Text, quotation: Text = "", after: Text = "" }

fn Passage.new(excerpt: Excerpt) -> Passage {
  Excerpt { before, quotation, after } = excerpt
  if quotation.plain.is_blank() {
    return Passage { before: on_one_line(before.plain + quotation.plain + after.plain) }
  }

  Passage {
    before: on_one_line(before.plain),
    quotation: on_one_line(quotation.plain),
    after: on_one_line(after.plain),
  }
}

fn on_one_line(text: Str) -> Text {
  text.replace("\n", responses.line_end).words().list().join(" ")
}

// What a row is known by. `chosen` is where an editor's line puts its comment.
data Clues {
  passage: Passage,
  keys: List<u64>,
  location: List<Text>,
  chosen: Place?,
  was_matched: Bool,
  files: List<Text>,
  details: List<Text>,
}

fn Clues.new(row: Row, draft: Chapter) -> Clues {
  excerpt = row.excerpt()
  Clues {
    passage: Passage(excerpt),
    keys: excerpt.keys(),
    location: row.located.lines,
    chosen: row.chosen_place(excerpt, draft),
    was_matched: row.was_matched,
    files: row.reviewer.filled_lines(),
    details: row.passage.filled_lines(),
  }
}

// Returns the row's Location without its paragraphs' numbers.
fn Clues.headings(self) -> List<Text> { @location.map(line => copy line.trim_end_chars(digits)) }

const digits = ascii_set("0123456789")

// A comment in the files. `passages` has one for each sighting, and `distinct` has the same.
data Candidate {
  sightings: List<Sighting>,
  passages: List<Passage>,
  distinct: Set<Passage>,
  location: List<Text>,
}

fn Candidate.new(entry: Entry, draft: Chapter) -> Candidate {
  passages = entry.group.map(it => Passage(it.excerpt))
  Candidate {
    sightings: entry.group,
    distinct: Set.of(passages),
    passages,
    location: responses.location_lines(entry.sighting.place, entry.sighting.excerpt, draft),
  }
}

// The rows and the comments that have one remark.
data Matcher {
  rows: Map<Int, Clues>,
  comments: List<Candidate>,
  names: [Text],
  numbers: Map<Id, Int> = Map(),
  // The sightings so far of each row that was found by its number.
  pinned: Map<Int, List<Id>> = Map(),
  paired: Set<Int> = Set(),       // The rows that have been given a comment in another way.
  by_location: Set<Int> = Set(),  // Those of them that have nothing surer than their Locations.
}

// Returns the comment's sightings that have no row yet.
fn Matcher.rest_of(self, comment: Size) -> List<Id> {
  List
    .filled_by(@comments[comment].sightings.size, sighting => Id { comment, sighting })
    .filter(id => not @numbers.has(id))
}

fn Matcher.sighting(self, id: Id) -> read Sighting { @comments[id.comment].sightings[id.sighting] }

fn Matcher.passage(self, id: Id) -> read Passage { @comments[id.comment].passages[id.sighting] }

fn Matcher.give(edit self, number: Int, comment: Size) {
  rest = @rest_of(comment)
  if rest.is_empty() or not @can_join(number, rest) { return }
  for id in rest { @numbers[id] = number }
  if edit @pinned.get(number) is some(ids) { ids.extend(rest) }
  _ = @paired.add(number)
}

// The surest pairs are made first, and each pass leaves fewer choices to the next.
table Pass  | uses_location: Bool {
  unrivaled | false  // There's no choice.
  numbered  | false  // All the rows have their numbered comments, so no response is at stake.
  searched  | true   // The row's Location is from a search, and not from an editor.
  recent    | true   // The row was matched last time.
  moved     | false  // Some of the Locations aren't from a search.
  located   | true
}

fn Pass.takes(self, row: Clues) -> Bool {
  match self {
    :unrivaled | :numbered | :located => true
    :searched => row.was_matched and row.chosen is none
    :recent | :moved => row.was_matched
  }
}

fn Pass.key(self, passage: Passage, location: [Text]) -> (Passage, List<Text>) {
  (passage, if @uses_location { location } else { [] })
}

// Pairs rows with comments that have their passage. Several that are alike were numbered in the
// order that they're still in, so they're paired too if none is missing.
fn Matcher.pair(edit self, pass: Pass) {
  var waiting = Map<(Passage, List<Text>), List<Size>>()
  for at, comment in @comments {
    for key in Set.of(@rest_of(at).map(id => pass.key(@passage(id), comment.location))) {
      waiting.get_or_insert(key, []).push(at)
    }
  }

  free = @rows.keys().filter(it => not @paired.has(it) and pass.takes(@rows[it]))
  var offers = Map<Size, List<Int?>>()
  for key, alike in free.group_by(it => pass.key(@rows[it].passage, @rows[it].location)) {
    comments = waiting.get(key) else continue
    numbers = alike.filter(number => comments.any(it => @can_join(number, @rest_of(it))))
    is_clear = comments.size == numbers.size and match pass {
      :unrivaled => numbers.size == 1 and not @may_be_on_repetition(comments[0], numbers[0])
      :numbered => numbers.all(it => @pinned.has(it))
      :moved => every at, comment in comments { @may_be_at(comment, numbers[at]) }
      :searched | :recent | :located => true
    }

    for at, comment in comments {
      offers.get_or_insert(comment, []).push(if is_clear { numbers[at] } else { none })
    }
  }

  // A comment has a passage in each of its files, and those may lead to different rows.
  for comment, numbers in offers {
    clear = numbers.filter_map(it => it)
    if clear is [number] and (pass is not :unrivaled or numbers.size == 1) {
      @give(number, comment)
      if pass is not :unrivaled and @paired.has(number) and not @pinned.has(number) {
        _ = @by_location.add(number)
      }
    }
  }
}

// Adding or cutting a paragraph renumbers the rest under its heading, and may shift a comment to a
// like row's Location. That shows if a row is left over there, and a like comment is too.
fn Matcher.withdraw_shifted(edit self) {
  left_over = Set.of(
    List.filled_by(@comments.size, at => at).flat_map(at => @rest_of(at)).map(id => @passage(id))
  )

  var withdrawn = Set<Int>()
  for (passage, _), alike in @rows.keys()
      .group_by(it => (@rows[it].passage, @rows[it].headings())) {
    if left_over.has(passage) and alike.any(it => not @paired.has(it) and not @pinned.has(it)) {
      withdrawn.extend(alike.filter(it => @by_location.has(it)))
    }
  }

  withdrawn.extend(@crossed())
  @numbers.retain((_, number) => not withdrawn.has(number))
}

// A row that an editor moved has lost its own Location, and takes the comment that's left over.
// Then a shift shows only in that one file's like comments are no longer in the order of their
// numbers.
fn Matcher.crossed(self) -> List<Int> {
  comment_of = Map.of_pairs(@numbers.map((id, number) => (number, id.comment)))
  groups = @by_location.keys().sorted().group_by(it => (@rows[it].passage, @rows[it].files))
  groups.values().flat_map(alike => {
    is_crossed = alike.any(it => @rows[it].chosen is not none)
      and not alike.map(it => comment_of[it]).is_sorted()
    if is_crossed { copy alike } else { [] }
  })
}

// If an editor or a numbered comment gave a row its Location, only its files tell it from its like.
fn Matcher.may_be_at(self, comment: Size, number: Int) -> Bool {
  row = @rows[number]
  @has_location(comment, number)
    or ((row.chosen is not none or @pinned.has(number))
      and @comments[comment].sightings.any(it => row.files.has(@names[it.file])))
}

// A row's own copy may be missing, and another may have its remark on a repetition of its passage.
fn Matcher.may_be_on_repetition(self, comment: Size, number: Int) -> Bool {
  not @pinned.has(number)
    and not @has_location(comment, number)
    and @comments[comment].sightings.all(it => {
      it.bearings.is_repeated and not @rows[number].files.has(@names[it.file])
    })
}

fn Matcher.pair_by_time(edit self) {
  if @rows.size == 1 and @comments.size == 1 { @give(@rows.key_at(0), 0) }
}
