// Turns the sightings in all the files into one entry for each distinct comment.
import ./chapter { Chapter, Span }
import ./document { Remark }
import ./formatted { Formatted }
import ./placement { Place }
import ./sightings { Identity, Sighting }

// `sighting` is the one that the row quotes, with the best place that any of them had. The rest is
// gathered from all of them, which are in `group`.
pub data Entry {
  sighting: Sighting,
  files: List<Size>,
  links: List<Text> = [],
  quotations: List<Quotation> = [],
  proposals: List<Formatted> = [],
  group: List<Sighting> = [],
}

// What a comment covers in a file where it has no number.
pub data Quotation { file: Size, text: Formatted }

// Returns the entries in the order of the response table.
pub fn collate(all: [Sighting], draft: Chapter) -> List<Entry> {
  // Nobody's comment is lost or reworded. It keeps its own passage, unless it may have been carried
  // from one draft to the next, and then it gets none that's worse. Its entry has what its
  // reviewer saw and proposed.
  claim every sighting in all {
    any entry in result { stands_for(entry, sighting, all) }
  }

  // No comment is made up, or given a quotation or a place that it didn't have in any file.
  claim every entry in result { is_sighted(entry.sighting, all) }

  // A comment that's wrongly put down to the draft would be left out of the margin.
  claim every entry in result { has_true_files(entry, all) }

  // No comment is listed twice, even if its passage was reworded as it was carried.
  claim has_no_repeats(result, all)

  // One remark on two separate passages is on both of them in the table.
  claim every one in all {
    every other in all {
      if one.remark == other.remark and are_apart(one.place, other.place) {
        any entry in result {
          entry.sighting.remark == one.remark and entry.sighting.place == one.place
        }
      }
    }
  }

  var entries = distinct(all)
  entries.sort_by(entry => rank(entry.sighting, draft))
  entries
}

// This says again what `identity` does, so that a slip there doesn't change the claims too.
spec fn is_same_comment(one: Sighting, other: Sighting) -> Bool {
  if one.remark != other.remark or one.repeat != other.repeat { return false }
  if one.place is :found(_) or other.place is :found(_) { return one.place == other.place }
  one.excerpt.before.plain == other.excerpt.before.plain
    and one.excerpt.quotation.plain == other.excerpt.quotation.plain
    and one.excerpt.after.plain == other.excerpt.after.plain
}

// The remark has a time of day, no file has it twice, and it isn't placed on separate passages.
spec fn may_be_carried(remark: Remark, all: [Sighting]) -> Bool {
  has_time(remark) and could_all_be_one(all.filter(it => it.remark == remark))
}

spec fn could_all_be_one(group: [Sighting]) -> Bool {
  every i, one in group {
    every j, other in group {
      (i == j or one.file != other.file) and not are_apart(one.place, other.place)
    }
  }
}

spec fn are_apart(one: Place, other: Place) -> Bool {
  one is :found(a)
    and other is :found(b)
    and (a.story != b.story or a.end <= b.start or b.end <= a.start)
}

// A placed comment stays on some of its words, and one for an editor isn't given up on.
spec fn is_placed_as_well(now: Place, was: Place) -> Bool {
  match was {
    :found(_) => now == was or (now is :found(_) and not are_apart(now, was))
    :tied(_) => now is :found(_) | :tied(_)
    :outside => now is not :gone
    :gone => true
  }
}

spec fn is_sighted(listed: Sighting, all: [Sighting]) -> Bool {
  (any it in all { it.remark == listed.remark and it.place == listed.place }) and any it in all {
    it.remark == listed.remark
      and it.excerpt == listed.excerpt
      and it.is_numbered == listed.is_numbered
  }
}

spec fn has_true_files(entry: Entry, all: [Sighting]) -> Bool {
  every file in entry.files {
    any it in all { it.file == file and it.remark == entry.sighting.remark }
  }
}

spec fn has_no_repeats(entries: [Entry], all: [Sighting]) -> Bool {
  every i in 0..entries.size {
    every j in 0..i { are_distinct(entries[i].sighting, entries[j].sighting, all) }
  }
}

spec fn are_distinct(one: Sighting, other: Sighting, all: [Sighting]) -> Bool {
  not is_same_comment(one, other)
    and (one.remark != other.remark or not may_be_carried(one.remark, all))
}

// The authors may have rewritten what a numbered comment covers, so only the others show what the
// reviewer saw.
spec fn lists(entry: Entry, sighting: Sighting) -> Bool {
  entry.sighting.remark == sighting.remark
    and entry.files.has(sighting.file)
    and entry.group.has(sighting)
    and (every proposal in sighting.proposals { entry.proposals.has(proposal) })
    and is_placed_as_well(entry.sighting.place, sighting.place)
    and (sighting.is_numbered
      or (not entry.sighting.is_numbered and any it in entry.quotations {
        it.file == sighting.file and it.text == sighting.excerpt.quotation
      }))
}

spec fn stands_for(entry: Entry, sighting: Sighting, all: [Sighting]) -> Bool {
  lists(entry, sighting)
    and (may_be_carried(sighting.remark, all) or is_same_comment(entry.sighting, sighting))
}

pub spec fn have_one_remark(group: [Sighting]) -> Bool {
  every one in group {
    every other in group { one.remark == other.remark }
  }
}

spec fn agree_on_place(group: [Sighting]) -> Bool {
  every one in group {
    every other in group {
      one.place == other.place or not are_apart(one.place, other.place)
    }
  }
}

// A comment that was carried from one draft to the next may cover different words in each, so it's
// known by its remark alone.
fn distinct(all: [Sighting]) -> List<Entry> {
  claim every sighting in all {
    any entry in result { stands_for(entry, sighting, all) }
  }

  claim every entry in result {
    is_sighted(entry.sighting, all) and has_true_files(entry, all)
  }

  claim has_no_repeats(result, all)

  carried = carried_remarks(all)
  groups = all.group_by(it => key_of(it, carried))
  var entries = Map<Key, Entry>()
  for key, group in groups {
    invariant every done, _ in groups { entries.has(done) == not _rest.has(done) }
    invariant every done, entry in entries {
      key_of(entry.sighting, carried) == done
        and is_sighted(entry.sighting, all)
        and has_true_files(entry, all)
    }

    invariant every it in all {
      if entries.get(key_of(it, carried)) is some(entry) { stands_for(entry, it, all) }
    }

    // These steps carry what `entry_of` says of the group over to all the sightings.
    prove group == all.filter(it => key_of(it, carried) == key)
    prove every it in all {
      if key_of(it, carried) == key { group.has(it) }
    }

    prove every it in group { all.has(it) and key_of(it, carried) == key }
    prove if key is :carried(remark) { group == all.filter(it => it.remark == remark) }
    prove have_one_remark(group)
    prove agree_on_place(group)
    entry = entry_of(group)
    prove key_of(entry.sighting, carried) == key
    prove is_sighted(entry.sighting, all)
    prove has_true_files(entry, all)
    prove every it in group { stands_for(entry, it, all) }
    entries[key] = entry
  }

  entries.values()
}

type Key = carried(Remark) | other(Identity)

fn key_of(sighting: Sighting, carried: Set<Remark>) -> Key {
  if carried.has(sighting.remark) { :carried(sighting.remark) } else { :other(sighting.identity()) }
}

// Returns the remarks that are one comment wherever they are.
pub fn carried_remarks(all: [Sighting]) -> Set<Remark> {
  claim every it in all { result.has(it.remark) == may_be_carried(it.remark, all) }

  groups = all.group_by(sighting => sighting.remark)
  var carried = Set<Remark>()
  for remark, group in groups {
    invariant every key, _ in groups {
      carried.has(key) == (not _rest.has(key) and may_be_carried(key, all))
    }

    if has_time(remark) and can_be_one_comment(group) { _ = carried.add(remark) }
  }

  carried
}

// `group` has the sightings of one comment.
pub fn entry_of(group: [Sighting]) -> Entry {
  claim if have_one_remark(group) {
    is_sighted(result.sighting, group) and has_true_files(result, group)
  }

  claim if have_one_remark(group) {
    every it in group {
      result.sighting.remark == it.remark and result.files.has(it.file) and result.group.has(it)
    }
  }

  claim if have_one_remark(group) and agree_on_place(group) {
    every it in group { lists(result, it) }
  }

  claim if every it in group { it.identity() == group[0].identity() } {
    result.sighting.identity() == group[0].identity()
  }

  // The row quotes a file that placed the comment, if any where it has no number did.
  claim if any it in group { not it.is_numbered and it.place is :found(_) } {
    any it in group {
      not it.is_numbered and it.place is :found(_) and it.excerpt == result.sighting.excerpt
    }
  }

  unnumbered = group.filter(it => not it.is_numbered)
  quoted = best_to_quote(if unnumbered.is_empty() { group } else { unnumbered })
  Entry {
    sighting: Sighting { ..quoted, place: best_placed(group).place },
    files: Set.of(group.map(it => it.file)).keys(),
    links: Set.of(group.flat_map(it => it.links)).keys(),
    quotations: unnumbered.map(it => Quotation { file: it.file, text: it.excerpt.quotation }),
    proposals: Set.of(group.flat_map(it => it.proposals)).keys(),
    group,
  }
}

fn best_placed(group: [Sighting]) -> Sighting {
  claim group.has(result)
  claim if agree_on_place(group) {
    every it in group { is_placed_as_well(result.place, it.place) }
  }

  group.first_where(it => it.place is :found(_))
    else group.first_where(it => it.place is :tied(_))
    else group.first_where(it => it.place is :outside)
    else group[0]
}

// A comment that was left in an emptied paragraph has nothing to quote.
fn best_to_quote(group: [Sighting]) -> Sighting {
  claim group.has(result)
  claim if any it in group { it.place is :found(_) } { result.place is :found(_) }

  best = best_placed(group)
  if best.place is :found(_) or best.excerpt.has_words() { return best }
  group.first_where(it => it.excerpt.has_words()) else best
}

// Removing personal details from a file drops its comments' dates, or sets them all to a midnight.
pub fn has_time(remark: Remark) -> Bool {
  remark.date.contains("T") and not remark.date.contains("T00:00:00")
}

// A reviewer can paste one remark on several passages within a minute.
fn can_be_one_comment(group: [Sighting]) -> Bool {
  claim result == could_all_be_one(group)

  spans = Set.of(group.filter_map(it => if it.place is :found(span) { span } else { none }))
  Set.of(group.map(it => it.file)).size == group.size
    and spans.all(span => spans.all(other => span.overlaps(other)))
}

// Placed comments come first, in reading order. The rest are grouped by what they quote.
pub fn rank(sighting: Sighting, draft: Chapter) -> (Int, Size, Size, Text, Text, Text) {
  Remark { author, date, .. } = sighting.remark
  (section, span) = match sighting.place {
    :found(found) => (0, found)
    :tied(spans) => (1, spans[0])
    :outside => return (2, 0, 0, sighting.excerpt.quotation.plain, author, date)
    :gone => return (3, 0, 0, sighting.excerpt.quotation.plain, author, date)
  }

  position = draft.start_of(span)
  (section, position.node, position.offset, "", author, date)
}
