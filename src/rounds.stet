// Gives each comment its number, and what it carries from an earlier table.
import ./annotate
import ./chapter { Chapter }
import ./collation { Entry }
import ./document { Remark }
import ./earlier { Row, Rows }
import ./formatted { Formatted }
import ./matching { Id }
import ./placement { Place }
import ./sightings { Sighting }

// `row` is the comment's row in the earlier table.
pub data Listing { number: Int, entry: Entry, row: Row? = none }

pub fn Listing.choices(self) -> List<Formatted> { @row.map(it => it.location.choices()) else [] }

// Says why an editor's line has no effect, if it hasn't.
fn Listing.warning(self, draft: Chapter) -> Text? {
  row = try @row
  if @choices().is_empty() { return none }
  if @entry.files.has(annotate.draft_file) {
    return "{row.placed_in}: row {@number}: the draft's own comments never move"
  }

  if row.chosen_place(@entry.sighting.excerpt, draft) is not none { return none }
  "{row.placed_in}: row {@number}: the draft doesn't have the words to place it on"
}

// All that goes in a response table, in its order.
pub data Round { listings: List<Listing>, unmatched: Rows = Map() }

pub fn Round.warnings(self, draft: Chapter) -> List<Text> {
  @listings.filter_map(it => it.warning(draft))
    + @listings.filter_map(it => disagreement(it.number, try it.row))
    + @unmatched.filter_map((number, row) => disagreement(number, row))
}

fn disagreement(number: Int, row: Row) -> Text? {
  if row.answered_in.size < 2 { return none }
  "{row.answered_in.join(", ")}: row {number}: the responses differ, so each is kept"
}

pub fn first(entries: [Entry]) -> Round {
  claim result.unmatched.is_empty() and result.listings.size == entries.size
  claim every at, it in result.listings {
    it.number == at + 1 and it.entry == entries[at] and it.row is none
  }

  Round {
    listings: List.filled_by(entries.size, at => Listing { number: at + 1, entry: entries[at] }),
  }
}

pub fn next(entries: [Entry], rows: Rows, draft: Chapter, names: [Text]) -> Round {
  // No row is lost or doubled, so neither is its response, and none is made up.
  claim keeps_rows(result, rows)

  // A number has its own row or none, and that row has the comment's author, date and wording.
  claim every it in result.listings { has_own_row(it, rows) }
  claim have_own_numbers(result.listings)

  // No file's comment is lost or reworded.
  claim every entry in entries {
    every sighting in entry.group {
      any it in result.listings { includes(it.entry, sighting) }
    }
  }

  all = members(entries, matching.row_numbers(entries, rows, draft, names), rows)
  var owned = regrouped(all, rows, draft)
  owned.sort_by(it => collation.rank(it.entry.sighting, draft))
  numbered(owned, rows)
}

spec fn keeps_rows(round: Round, rows: Rows) -> Bool {
  (every number, _ in rows {
    round.unmatched.has(number) != any it in round.listings { it.number == number }
  }) and every number, row in round.unmatched { rows.get(number) == row }
}

// A new comment's number is above all the table's, so it can't be that of a row in a gap.
spec fn has_own_row(listing: Listing, rows: Rows) -> Bool {
  listing.row == rows.get(listing.number)
    and if listing.row is some(row) {
      row.remark == listing.entry.sighting.remark
    } else {
      every number, _ in rows { number < listing.number }
    }
}

spec fn have_own_numbers(listings: [Listing]) -> Bool {
  every i in 0..listings.size {
    every j in 0..i { listings[i].number != listings[j].number }
  }
}

spec fn includes(entry: Entry, sighting: Sighting) -> Bool {
  entry.sighting.remark == sighting.remark
    and entry.files.has(sighting.file)
    and entry.group.has(sighting)
}

// A sighting belongs to an earlier row, or else to the entry that it was collated in.
type Owner = row(number: Int) | entry(at: Size, remark: Remark)
data Member { sighting: Sighting, owner: Owner }

fn Owner.remark(self, rows: Rows) -> Remark? {
  match self {
    :row(number) => rows.get(number)?.remark
    :entry(_, remark) => remark
  }
}

fn members(entries: [Entry], numbers: Map<Id, Int>, rows: Rows) -> List<Member> {
  claim every it in result { it.owner.remark(rows) == it.sighting.remark }
  claim every entry in entries {
    every sighting in entry.group {
      any it in result { it.sighting == sighting }
    }
  }

  var all = List<Member>()
  for comment, entry in entries { all.append(members_of(entry, comment, numbers, rows)) }

  all
}

fn members_of(entry: Entry, comment: Size, numbers: Map<Id, Int>, rows: Rows) -> List<Member> {
  claim result.size == entry.group.size and every at, it in result {
    it.sighting == entry.group[at] and it.owner.remark(rows) == it.sighting.remark
  }

  var all = List<Member>()
  for at, sighting in entry.group {
    number = numbers.get(Id { comment, sighting: at })
    owner: Owner = if number is some(it) { :row(it) } else { :entry(comment, sighting.remark) }
    if owner.remark(rows) != sighting.remark { panic("a row only matches its own remark") }
    all.push(Member { sighting, owner })
  }

  all
}

data OwnedEntry { entry: Entry, owner: Owner }

spec fn have_own_owners(owned: [OwnedEntry], rows: Rows) -> Bool {
  every i, one in owned {
    one.owner.remark(rows) == one.entry.sighting.remark
      and every j in 0..i { one.owner != owned[j].owner }
  }
}

fn regrouped(all: [Member], rows: Rows, draft: Chapter) -> List<OwnedEntry> {
  proved require every it in all { it.owner.remark(rows) == it.sighting.remark }
  claim have_own_owners(result, rows)
  claim every member in all {
    any it in result { includes(it.entry, member.sighting) }
  }

  all.group_by(it => it.owner).map((owner, group) => owned_entry(owner, group, rows, draft))
}

fn owned_entry(owner: Owner, group: [Member], rows: Rows, draft: Chapter) -> OwnedEntry {
  claim result.owner == owner
  claim if every it in group { owner.remark(rows) == it.sighting.remark } {
    owner.remark(rows) == result.entry.sighting.remark
      and every it in group { includes(result.entry, it.sighting) }
  }

  var entry = collation.entry_of(group.map(it => it.sighting).sorted_by(it => it.file))
  if owner is :row(number) { carry(rows[number], edit entry, draft) }
  OwnedEntry { entry, owner }
}

fn carry(row: Row, edit entry: Entry, draft: Chapter) {
  // The draft's own comments never move, and no editor's line changes what a reviewer saw.
  claim if entry.files.has(annotate.draft_file) { entry.sighting.place == old entry.sighting.place }
  claim entry.sighting.is_numbered or entry.sighting.excerpt == old entry.sighting.excerpt
  claim entry.sighting.remark == old entry.sighting.remark
  claim entry.files == old entry.files and entry.group == old entry.group

  // The entry only quotes a numbered comment if no file shows what its reviewer saw.
  if entry.sighting.is_numbered {
    entry.sighting.excerpt = row.excerpt()
    entry.links = Set.of(row.links() + entry.links).keys()
  }

  entry.sighting.place = place_of(entry, row, draft)
}

// Unless an editor moves it, a numbered comment is where the authors left it, even if a search for
// its original's words leads somewhere else.
fn place_of(entry: Entry, row: Row, draft: Chapter) -> Place {
  place = entry.sighting.place
  if entry.files.has(annotate.draft_file) { return place }
  if row.chosen_place(entry.sighting.excerpt, draft) is some(chosen) { return chosen }
  latest = entry.group.last_where(it => it.is_numbered and it.place is :found(_)) else return place
  if latest.place.spans()[0].overlaps_any(place.spans()) { place } else { latest.place }
}

fn numbered(owned: [OwnedEntry], rows: Rows) -> Round {
  proved require have_own_owners(owned, rows)
  claim keeps_rows(result, rows) and have_own_numbers(result.listings)
  claim result.listings.size == owned.size
    and every at, it in result.listings { it.entry == owned[at].entry and has_own_row(it, rows) }

  var listings = List<Listing>(), highest = rows.keys().max() else 0
  for at, it in owned {
    invariant listings.size == at and have_own_numbers(listings)
    invariant every number, _ in rows { number <= highest }
    invariant every done, listing in listings {
      listing.entry == owned[done].entry
        and has_own_row(listing, rows)
        and listing.number <= highest
        and (listing.row is none or owned[done].owner == :row(listing.number))
    }

    if it.owner is :row(number) {
      listings.push(Listing { number, entry: it.entry, row: rows[number] })
    } else {
      highest += 1
      listings.push(Listing { number: highest, entry: it.entry })
    }
  }

  taken = Set.of(listings.map(it => it.number))
  Round { listings, unmatched: rows.filter((number, _) => not taken.has(number)) }
}
