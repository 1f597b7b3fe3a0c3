// Gives each comment its number, and what it carries from an earlier table.
import ./annotate
import ./chapter { Chapter }
import ./collation { Entry }
import ./earlier { Row, Rows }
import ./formatted { Formatted }
import ./locate { Place }
import ./matching { Id }
import ./sightings { Sighting }

// `row` is the comment's row in the earlier table.
pub data Listing { number: Int, entry: Entry, row: Row? = none }

pub fn Listing.choices(self) -> List<Formatted> {
  @row.map(it => it.read_location().choices) else []
}

// Says why an editor's line has no effect, if it hasn't.
pub fn Listing.warning(self, draft: Chapter) -> Text? {
  row = try @row
  if @choices().is_empty() { return none }
  if @entry.files.has(annotate.draft_file) {
    return "row {@number}: the draft's own comments never move"
  }

  if row.chosen_place(@entry.sighting.excerpt, draft) is not none { return none }
  "row {@number}: the draft doesn't have the words to place it on"
}

// All that goes in a response table, in its order.
pub data Round { listings: List<Listing>, unmatched: Rows = Map() }

pub fn first(entries: [Entry]) -> Round {
  claim result.unmatched.is_empty() and result.listings.size == entries.size
  claim every at, it in result.listings {
    it.number == at + 1 and it.entry == entries[at] and it.row is none
  }

  Round {
    listings: List.filled_by(entries.size, at => Listing { number: at + 1, entry: entries[at] }),
  }
}

pub fn next(entries: [Entry], rows: Rows, draft: Chapter, names: [Text]) -> Round {
  var matches = regrouped(members(entries, matching.row_numbers(entries, rows, draft, names)))
  for edit it in matches {
    if it.owner is :row(number) { carry(rows[number], edit it.entry, draft) }
  }

  matches.sort_by(it => collation.rank(it.entry.sighting, draft))
  numbered(matches, rows)
}

// A sighting belongs to an earlier row, or else to the entry that it was collated in.
type Owner = row(number: Int) | entry(at: Size)
data Member { sighting: Sighting, owner: Owner }

fn members(entries: [Entry], numbers: Map<Id, Int>) -> List<Member> {
  var all = List<Member>()
  for comment, entry in entries {
    for at, sighting in entry.group {
      number = numbers.get(Id { comment, sighting: at })
      all.push(Member {
        sighting,
        owner: if number is some(it) { :row(it) } else { :entry(comment) },
      })
    }
  }

  all
}

data Match { entry: Entry, owner: Owner }

fn regrouped(all: [Member]) -> List<Match> {
  all.group_by(it => it.owner).map((owner, group) => Match {
    entry: collation.entry_of(group.map(it => it.sighting).sorted_by(it => it.file)),
    owner,
  })
}

fn carry(row: Row, edit entry: Entry, draft: Chapter) {
  // The entry only quotes a numbered comment if no file shows what its reviewer saw.
  if entry.sighting.is_numbered {
    entry.sighting.excerpt = row.excerpt()
    entry.links = Set.of(row.links() + entry.links).keys()
  }

  entry.sighting.place = place_of(entry, row, draft)
}

// The draft's own comments never move. A numbered one is where the authors left it, even if a
// search for its original's words leads somewhere else.
fn place_of(entry: Entry, row: Row, draft: Chapter) -> Place {
  place = entry.sighting.place
  if entry.files.has(annotate.draft_file) { return place }
  if row.chosen_place(entry.sighting.excerpt, draft) is some(chosen) { return chosen }
  latest = entry.group.last_where(it => it.is_numbered and it.place is :found(_)) else return place
  if latest.place.spans()[0].overlaps_any(place.spans()) { place } else { latest.place }
}

fn numbered(matches: [Match], rows: Rows) -> Round {
  var listings = List<Listing>(), highest = rows.keys().max() else 0
  for it in matches {
    if it.owner is :row(number) {
      listings.push(Listing { number, entry: it.entry, row: rows[number] })
    } else {
      highest += 1
      listings.push(Listing { number: highest, entry: it.entry })
    }
  }

  taken = Set.of(listings.map(it => it.number))
  Round { listings, unmatched: rows.filter((number, _) => not taken.has(number)) }
}
