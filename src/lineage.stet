// Parallel findings differ by a word or two, so a search takes one that has moved into another's
// place for a rewording of it. This says which of the draft's words can't have come from which of
// the copy's, whatever is around them.
part heirs

import ./axes { Axis }
import ./census { Sentence }
import ./chapter { Chapter, Span }
import ./grids { GridCell, Pairing }
import ./placement { Place, convincing_words, max_contenders }

// A reviewer's copy, and the current draft. Below, `was` is in the one and `now` in the other.
pub data Lineage { source: read Chapter, draft: read Chapter, tables: read Pairing }

// Returns true if `now` begins or ends in a sentence or a cell that isn't one of those of `was`.
pub fn Lineage.are_strangers(self, was: Span, now: Span) -> Bool {
  ends = @draft.census.under(now)
  [ends.first(), ends.last()].any(end => {
    it = end else return false
    not @may_come_from(was, it)
      or (@cell_of(it) is some(cell) and @is_out_of_line(was, cell) and not @is_followed(was, it))
  })
}

// If `now` only begins in such a sentence, returns the first of its words that isn't in one.
pub fn Lineage.start_after_strangers(self, was: Span, now: Span) -> Span? {
  if not @are_strangers(was, now.first_word()) or @are_strangers(was, now.last_word()) {
    return none
  }

  @draft.census.under(now)[1..]
    .map(it => it.span.first_word())
    .first_where(word => not @are_strangers(was, word))
}

// Returns true if `was` may have become just `now`, from end to end.
pub fn Lineage.may_become(self, was: Span, now: Span) -> Bool {
  ends = @draft.census.under(now)
  @may_come_from(was.first_word(), ends[0]) and @may_come_from(was.last_word(), ends[ends.size - 1])
}

// Returns false if the copy had the draft's sentence, or its cell, somewhere else than at `was`.
fn Lineage.may_come_from(self, was: Span, now: Sentence) -> Bool {
  if @cell_of(now) is some(cell) and @former(cell) is some(former) {
    if not former.span.overlaps(was) { return @is_followed(was, now) }

    // A cell that now reads as another one did has only been reworded.
    if not @source.census.under(former.span).any(it => it.key == now.key) { return true }
  }

  not @has_only_moved(now)
    or @source.census.under(was).any(it => it.key == now.key and not @have_other_homes(it, now))
}

fn Lineage.cell_of(self, now: Sentence) -> GridCell? { @draft.grids.under(now.span).first() }

// A sentence of `was` is followed even to another cell, if there's no mistaking it.
fn Lineage.is_followed(self, was: Span, now: Sentence) -> Bool {
  now.span.size() >= convincing_words
    and @source.census.count(now.key) == 1
    and @draft.census.count(now.key) == 1
    and @source.census.under(was).any(it => it.key == now.key)
}

// If the draft has a sentence more often than the copy did, another may have been brought into line
// with it. So may a short one, such as "High confidence.", if it's less often.
fn Lineage.has_only_moved(self, now: Sentence) -> Bool {
  (had, has) = (@source.census.count(now.key), @draft.census.count(now.key))
  had == has or (had > has and now.span.size() >= convincing_words)
}

// A sentence that two paragraphs or sections share stays with each, if neither has changed. Failing
// that, it stays under its heading, unless its whole paragraph or its table has moved.
fn Lineage.have_other_homes(self, was: Sentence, now: Sentence) -> Bool {
  if @are_both_old(was.paragraph, now.paragraph) { return true }
  has_moved_whole = was.paragraph == now.paragraph
    and (@source.census.count(was.paragraph) == 1
      or (@cell_of(now) is some(cell) and @former(cell) is not none))
  not has_moved_whole
    and (@are_both_old(was.section, now.section) or @are_both_old(was.heading, now.heading))
}

// Returns true if these homes differ, and the copy and the draft each have both.
fn Lineage.are_both_old(self, was: u64, now: u64) -> Bool {
  was != now and @is_kept(was) and @source.census.count(now) >= @draft.census.count(now)
}

fn Lineage.is_kept(self, key: u64) -> Bool { @draft.census.count(key) >= @source.census.count(key) }

// Returns true if the draft still has the sentences of `was`, wherever they are.
pub fn Lineage.is_still_there(self, was: Span) -> Bool {
  @source.census.under(was).all(it => @is_kept(it.key))
}

// Returns true if `now` is in just the sentences of `was`. Each test finds some that the other
// misses. Only the first takes a line that has no stop, such as a heading. Only the second takes a
// short sentence, a new repetition, or one that was changed beyond an "et al."
pub fn Lineage.is_same_sentence(self, was: Span, now: Span) -> Bool {
  @is_unchanged(was, now) or @has_same_rough_sentences(was, now)
}

// Returns true if the census has both in the same sentences, which have only moved, and are too
// long to agree by chance.
fn Lineage.is_unchanged(self, was: Span, now: Span) -> Bool {
  found = @draft.census.under(now)
  found.map(it => it.key) == @source.census.under(was).map(it => it.key)
    and found.sum(it => it.span.size()) >= convincing_words
    and found.all(it => @has_only_moved(it))
}

fn Lineage.has_same_rough_sentences(self, was: Span, now: Span) -> Bool {
  @source.rough_sentence_keys(was) is some(keys)
    and keys.size >= 3
    and @draft.rough_sentence_keys(now) == keys
}

// Returns true if `was` is still there, and `now` is a light rewording of another of the copy's
// places, which it's more like.
pub fn Lineage.is_displaced(self, was: Span, others: [Span], now: Span) -> Bool {
  if not @is_still_there(was) { return false }
  wording = wording_of(@draft, now)
  own_changes = difference(wording, wording_of(@source, was))
  own_changes > 0 and others.any(it => {
    other = wording_of(@source, it)
    are_alike(wording, other) and difference(wording, other) < own_changes and @may_become(it, now)
  })
}

// Returns true if `now` is in another sentence than `was`, which reads much the same.
pub fn Lineage.is_lookalike(self, was: Span, now: Span) -> Bool {
  @are_strangers(was, now) and are_alike(wording_of(@draft, now), wording_of(@source, was))
}

fn are_alike(now: Set<u64>, was: Set<u64>) -> Bool { 2 * difference(now, was) <= now.size }

fn wording_of(text: Chapter, span: Span) -> Set<u64> {
  Set.of(text.keys(text.rough_sentences(span)))
}

fn difference(one: Set<u64>, other: Set<u64>) -> Int {
  one.size + other.size - 2 * one.count(key => other.has(key))
}
