// A comment in an annotated draft has its row's number, whatever became of its passage. Its
// original is then found by what the row quotes.
part of matching

// A sighting that has the number of a row with its remark.
data Numbered { id: Id, file: Size, number: Int, place: Place }

fn Matcher.numbered_sightings(self) -> List<Numbered> {
  List.filled_by(@comments.size, at => at).flat_map(at => @rest_of(at)).filter_map(id => {
    Sighting { file, place, .. } = @sighting(id)
    number = try @sighting(id).number
    if @rows.has(number) { Numbered { id, file, number, place } } else { none }
  })
}

fn Matcher.pin_numbered(edit self) {
  all = @numbered_sightings()
  if all.is_empty() { return }
  fits_already = @fits_one_for_one()
  current = all.filter(it => not @is_outdated(it, all, fits_already))
  for (_, number), alike in current.group_by(it => (it.file, it.number)) {
    // Copying a passage copies its comment, number and all.
    located = alike.filter(it => @has_location(it.id.comment, number))
    chosen = if located.is_empty() { alike } else { located }
    if chosen.any(it => it.id.comment != chosen[0].id.comment) { continue }
    for it in chosen {
      @numbers[it.id] = number
      @pinned.get_or_insert(number, []).push(it.id)
    }
  }

  // An original that was collated with its numbered comment needs no Location.
  for it in all {
    is_with_original = @numbers.has(it.id)
      and not @paired.has(it.number)
      and not @is_moved_onto_another(it, all)
      and @rest_of(it.id.comment).any(id => @passage(id) == @rows[it.number].passage)
    if is_with_original { @give(it.number, it.id.comment) }
  }
}

// An editor may have put a comment on a like one's words, whose original isn't its own.
fn Matcher.is_moved_onto_another(self, numbered: Numbered, all: [Numbered]) -> Bool {
  @rows[numbered.number].chosen is not none
    and all.any(it => it.place == numbered.place and @rows[it.number].chosen is none)
}

fn Matcher.has_location(self, comment: Size, number: Int) -> Bool {
  @comments[comment].location == @rows[number].location
}

fn Matcher.has_passage(self, comment: Size, number: Int) -> Bool {
  @comments[comment].distinct.has(@rows[number].passage)
}

// Returns true if the table could have been made from just these comments.
fn Matcher.fits_one_for_one(self) -> Bool {
  shown = @rows.values().filter(it => it.was_matched).map(it => (it.passage, it.location))
  known = Set.of(shown)
  shown.size == @comments.size
    and @comments.all(
      comment => comment.distinct.any(it => known.has((copy it, copy comment.location)))
    )
}

// An annotated draft may be from before a run that numbered the rows afresh. If its reviewer made
// one remark several times, a number may then be that of the same remark on another passage.
fn Matcher.is_outdated(self, numbered: Numbered, all: [Numbered], fits_already: Bool) -> Bool {
  (comment, own) = (numbered.id.comment, numbered.number)
  if @rows[own].chosen is some(:found(span)) and span.overlaps_any(numbered.place.spans()) {
    return false
  }

  is_located = @has_location(comment, own)
  if @has_passage(comment, own) { return fits_already and not is_located }

  // A row whose own number is here too, or on its passage, is no rival. Nor is one whose original
  // a search only put there for its likeness.
  fits_already or @rows.any((rival, row) => {
    @has_passage(comment, rival)
      and (@has_location(comment, rival) or not is_located)
      and @sighting(numbered.id).excerpt.keys() == row.keys
      and @passage(numbered.id).letters().contains(row.passage.letters())
      and not all.any(it => {
        it.number == rival
          and it.file == numbered.file
          and (it.place == numbered.place or @passage(it.id) == row.passage)
      })
  })
}

// A numbered comment covers whole words, so it may show a little more than its original.
fn Passage.letters(self) -> Text { (@before + @quotation + @after).replace(" ", "") }

// Gives a numbered comment's row the rest of its originals: those that were collated with it, and
// those whose file and words the row gives. It only has the surroundings of one.
fn Matcher.gather_originals(edit self) {
  for it in @numbered_sightings() {
    if @pinned.get(it.number) is some(ids) and ids.has(it.id) { @give(it.number, it.id.comment) }
  }

  for comment in 0..@comments.size {
    rest = @rest_of(comment).filter(id => not @sighting(id).is_numbered)
    if rest.is_empty() { continue }
    citing = @pinned.keys().filter(number => rest.any(id => @cites(number, id)))
    if citing is [number] { @give(number, comment) }
  }
}

fn Matcher.cites(self, number: Int, id: Id) -> Bool {
  row = @rows[number]
  name = @names[@sighting(id).file]
  quotation = @passage(id).quotation
  (row.files.has(name) and row.passage.quotation == quotation)
    or (row.details.size > 1 and row.details.has("In {name}: {quotation}"))
}

// Two comments of one file are never one.
fn Matcher.can_join(self, number: Int, joining: [Id]) -> Bool {
  ids = @pinned.get(number) else return true
  ids.all(one => joining.all(other => @sighting(one).file != @sighting(other).file))
    and joining.any(id => @may_be_original(number, id, ids))
}

// A comment that's apart from a row's numbered one may be a like remark on a repetition. It isn't
// if the row quotes words that its file has just once. Nor is it if the row gives its file, and an
// editor or a rewriting has parted the two.
fn Matcher.may_be_original(self, number: Int, id: Id, pinned: [Id]) -> Bool {
  row = @rows[number]
  it = @sighting(id)
  is_rewritten = not it.bearings.is_anchored or not pinned.any(one => {
    @sighting(one).is_numbered and @passage(one).letters().contains(row.passage.letters())
  })

  pinned.any(one => one.comment == id.comment or it.meets(@sighting(one)))
    or (@passage(id) == row.passage and not it.bearings.is_repeated)
    or (@cites(number, id) and (row.chosen is not none or is_rewritten))
}
