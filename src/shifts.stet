// Adding or cutting a paragraph renumbers the rest under its heading, and may shift a comment to a
// like row's Location. That only shows in the outcome of all the passes.
part of matching

// Returns the rows that a shift may have paired with the wrong comments. They're left unmatched.
fn Matcher.shifted_rows(self) -> Set<Int> { Set.of(@beside_left_over() + @crossed()) }

// Returns the rows that were paired by their Locations, under a heading where a like row is left
// over, if a like comment is left over too.
fn Matcher.beside_left_over(self) -> List<Int> {
  left_over = Set.of(
    List.filled_by(@comments.size, at => at).flat_map(at => @rest_of(at)).map(id => @passage(id))
  )

  var shifted = List<Int>()
  groups = @rows.keys().group_by(it => (@rows[it].passage, @rows[it].headings()))
  for (passage, _), alike in groups {
    if left_over.has(passage) and alike.any(it => not @paired.has(it) and not @pinned.has(it)) {
      shifted.append(alike.filter(it => @by_location.has(it)))
    }
  }

  shifted
}

// A row that an editor moved has lost its own Location, and takes the comment that's left over.
// Then a shift shows only in that one file's like comments are no longer in the order of their
// numbers.
fn Matcher.crossed(self) -> List<Int> {
  comment_of = Map.of_pairs(@numbers.map((id, number) => (number, id.comment)))
  groups = @by_location.keys().sorted().group_by(it => (@rows[it].passage, @rows[it].files))
  groups.values().flat_map(alike => {
    is_crossed = alike.any(it => @rows[it].chosen is not none)
      and not alike.map(it => comment_of[it]).is_sorted()
    if is_crossed { copy alike } else { [] }
  })
}
