// Parallel findings differ by a word or two, so a search takes one that has moved into another's
// place for a rewording of it. This says which of the draft's words can't have come from which of
// the copy's, whatever is around them.
import ./census { Sentence }
import ./chapter { Chapter, Span }
import ./locate { convincing_words }

// A reviewer's copy, and the current draft. Below, `was` is in the one and `now` in the other.
pub data Lineage { source: read Chapter, draft: read Chapter }

// Returns true if `now` begins or ends in a sentence that the copy had somewhere else than at
// `was`.
pub fn Lineage.are_strangers(self, was: Span, now: Span) -> Bool {
  own = @source.census.under(was)
  ends = @draft.census.under(now)
  [ends.first(), ends.last()].any(end => end is some(it) and @is_foreign(it, own))
}

// If `now` only begins in such a sentence, returns the first of its words that isn't in one.
pub fn Lineage.start_after_strangers(self, was: Span, now: Span) -> Span? {
  if not @are_strangers(was, now.first_word()) or @are_strangers(was, now.last_word()) {
    return none
  }

  @draft.census.under(now)[1..]
    .map(it => Span { ..now, start: it.start, end: it.start + 1 })
    .first_where(word => not @are_strangers(was, word))
}

// Returns true if `was` may have become just `now`, from end to end.
pub fn Lineage.may_become(self, was: Span, now: Span) -> Bool {
  not @are_strangers(was.first_word(), now.first_word())
    and not @are_strangers(was.last_word(), now.last_word())
}

fn Lineage.is_foreign(self, now: Sentence, own: [Sentence]) -> Bool {
  @has_only_moved(now) and own.all(was => was.key != now.key or @have_other_homes(was, now))
}

// If the draft has a sentence more often than the copy did, another may have been brought into line
// with it. So may a short one, such as "High confidence.", if it's less often.
fn Lineage.has_only_moved(self, now: Sentence) -> Bool {
  (had, has) = (@source.census.count(now.key), @draft.census.count(now.key))
  had == has or (had > has and now.size() >= convincing_words)
}

// A sentence that two paragraphs or sections share stays with each, if neither has changed.
fn Lineage.have_other_homes(self, was: Sentence, now: Sentence) -> Bool {
  any at, home in was.homes {
    home != now.homes[at]
      and @is_kept(home)
      and @source.census.count(now.homes[at]) >= @draft.census.count(now.homes[at])
  }
}

fn Lineage.is_kept(self, key: u64) -> Bool { @draft.census.count(key) >= @source.census.count(key) }

// Returns true if the draft still has the sentences of `was`, wherever they are.
pub fn Lineage.is_still_there(self, was: Span) -> Bool {
  @source.census.under(was).all(it => @is_kept(it.key))
}

// Returns true if `now` is in just the sentences of `was`, which are too long to agree by chance.
pub fn Lineage.is_unchanged(self, was: Span, now: Span) -> Bool {
  found = @draft.census.under(now)
  found.map(it => it.key) == @source.census.under(was).map(it => it.key)
    and found.sum(it => it.size()) >= convincing_words
    and found.all(it => @has_only_moved(it))
}

// Returns true if `was` is still there, and `now` is a light rewording of `other`, which it's more
// like.
pub fn Lineage.is_displaced(self, was: Span, other: Span, now: Span) -> Bool {
  if not @is_still_there(was) { return false }
  wording = wording_of(@draft, now)
  changes = difference(wording, wording_of(@source, other))
  2 * changes <= wording.size and changes < difference(wording, wording_of(@source, was))
}

fn wording_of(text: Chapter, span: Span) -> Set<u64> {
  Set.of(text.keys(text.whole_sentences(span)))
}

fn difference(one: Set<u64>, other: Set<u64>) -> Int {
  one.size + other.size - 2 * one.count(key => other.has(key))
}
