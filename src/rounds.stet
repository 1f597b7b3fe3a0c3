// Gives each comment its number, and what it carries from an earlier table.
import ./collation { Entry }
import ./earlier { Row, Rows }

// `row` is the comment's row in the earlier table.
pub data Listing { number: Int, entry: Entry, row: Row? = none }

// All that goes in a response table, in its order.
pub data Round { listings: List<Listing>, unmatched: Rows = Map() }

pub fn first(entries: [Entry]) -> Round {
  claim result.unmatched.is_empty() and result.listings.size == entries.size
  claim every at, it in result.listings {
    it.number == at + 1 and it.entry == entries[at] and it.row is none
  }

  Round {
    listings: List.filled_by(entries.size, at => Listing { number: at + 1, entry: entries[at] }),
  }
}
