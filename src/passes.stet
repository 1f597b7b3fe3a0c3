// Pairs the rows of one remark with its comments, in passes. A pass only adds pairs.
part of matching

// The surest pairs are made first, and each pass leaves fewer choices to the next.
fn Matcher.run_passes(edit self, has_time: Bool) {
  @pin_numbered()
  @pair_unrivaled()
  @pair_pinned()

  // Rows that were matched last time choose next, beginning with those that no editor has moved.
  @pair_by_location(row => row.was_matched and row.chosen is none)
  @pair_by_location(row => row.was_matched)
  @pair_moved()

  // A row that was unmatched mustn't take an original that a numbered comment had last time.
  @gather_originals()
  @pair_by_location(_ => true)
  if has_time { @pair_by_time() }
}

// Pairs a row and a comment that have the same passage, if neither has any other choice.
fn Matcher.pair_unrivaled(edit self) {
  offered = offers(@alike(:passage, _ => true), it => {
    it.numbers is [number] and not @may_be_on_repetition(it.comments[0], number)
  })

  for comment, numbers in offered {
    if numbers is [some(number)] { @give(number, comment) }
  }
}

// A row's own copy may be missing, and another may have its remark on a repetition of its passage.
fn Matcher.may_be_on_repetition(self, comment: Size, number: Int) -> Bool {
  not @pinned.has(number)
    and not @has_location(comment, number)
    and @comments[comment].sightings.all(it => {
      it.bearings.is_repeated and not @rows[number].files.has(@names[it.file])
    })
}

// If like rows all have their numbered comments, no response depends on which original each gets.
fn Matcher.pair_pinned(edit self) {
  @accept(offers(@alike(:passage, _ => true), it => it.numbers.all(number => @pinned.has(number))))
}

fn Matcher.pair_by_location(edit self, takes: fn(RowClues) -> Bool) {
  @accept(offers(@alike(:passage_and_location, takes), _ => true))
}

// Pairs like rows that were matched last time, though some of their Locations aren't from a search.
fn Matcher.pair_moved(edit self) {
  offered = offers(@alike(:passage, row => row.was_matched), it => {
    every at, comment in it.comments { @may_be_at(comment, it.numbers[at]) }
  })

  @accept(offered)
}

// If an editor or a numbered comment gave a row its Location, only its files tell it from its like.
fn Matcher.may_be_at(self, comment: Size, number: Int) -> Bool {
  row = @rows[number]
  @has_location(comment, number)
    or ((row.chosen is not none or @pinned.has(number))
      and @comments[comment].sightings.any(it => row.files.has(@names[it.file])))
}

// A time of day is enough, whatever became of the passage, if nothing else has the remark.
fn Matcher.pair_by_time(edit self) {
  if @rows.size == 1 and @comments.size == 1 { @give(@rows.key_at(0), 0) }
}

// What a pass compares.
type Likeness = passage | passage_and_location

fn Likeness.key(self, passage: Passage, location: [Text]) -> (Passage, List<Text>) {
  (passage, if self is :passage_and_location { location } else { [] })
}

// Rows and comments that are still free, and that a pass can't tell apart. Each list is in order.
data Alike { numbers: List<Int>, comments: List<Size> }

// Groups the free comments with the free rows that the pass `takes`.
fn Matcher.alike(self, likeness: Likeness, takes: fn(RowClues) -> Bool) -> List<Alike> {
  var waiting = Map<(Passage, List<Text>), List<Size>>()
  for at, comment in @comments {
    for key in Set.of(@rest_of(at).map(id => likeness.key(@passage(id), comment.location))) {
      waiting.get_or_insert(key, []).push(at)
    }
  }

  free = @rows.keys().filter(it => not @paired.has(it) and takes(@rows[it]))
  free
    .group_by(it => likeness.key(@rows[it].passage, @rows[it].location))
    .filter_map((key, rows) => {
      comments = try waiting.get(key)
      numbers = rows.filter(number => comments.any(it => @can_join(number, @rest_of(it))))
      Alike { numbers, comments }
    })
}

// A comment has a passage in each of its files, so it may be in several groups. For each of those,
// this has the row that it's offered, or none if the group isn't clear.
type Offers = Map<Size, List<Int?>>

// Like rows were numbered in the order that their comments are still in. So a group is paired in
// order, if none of it is missing and it meets the pass's own test.
fn offers(groups: [Alike], passes_test: fn(Alike) -> Bool) -> Offers {
  var offered: Offers = Map()
  for group in groups {
    is_clear = group.comments.size == group.numbers.size and passes_test(group)
    for at, comment in group.comments {
      offered.get_or_insert(comment, []).push(if is_clear { group.numbers[at] } else { none })
    }
  }

  offered
}

// Gives each comment its row, if it's offered just one. These pairs were chosen among rivals, so
// unless a number vouches for them, they're still open to the test for a shift.
fn Matcher.accept(edit self, offered: Offers) {
  for comment, numbers in offered {
    [number] = numbers.filter_map(it => it) else continue
    @give(number, comment)
    if @paired.has(number) and not @pinned.has(number) { _ = @by_location.add(number) }
  }
}
