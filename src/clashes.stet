// Tables from different rounds may give one row different passages or Locations. So may tables that
// were numbered separately, where a reviewer made one remark several times. This tells them apart.
part of matching

// Fails if a number may be on different comments. Otherwise each pooled row gets the first of its
// Locations that fits a comment, if any does.
pub fn reconcile(edit rows: Rows, tables: [Table], entries: [Entry], draft: Chapter) {
  if tables.size == 1 { return }
  positions = List.filled_by(entries.size, at => at).group_by(at => entries[at].sighting.remark)
  for remark, numbers in rows.keys().group_by(number => rows[number].remark) {
    comments = (positions.get(remark) else []).map(at => CommentClues(entries[at], draft))
    is_known_by_time = collation.has_time(remark) and numbers.size == 1 and comments.size <= 1
    evidence = Evidence(comments, is_known_by_time)
    accounts = tables.map(it => Account(it, numbers, draft))
    for number in numbers {
      evidence.check(number, accounts)
      spots = accounts.filter_map(it => it.spots.get(number))
      fitting = spots.first_where(it => evidence.spots.has(it)) else continue
      rows[number].location.lines = fitting.location
    }
  }
}

data Spot { passage: Passage, location: List<Text> }

// Where one table has the rows of one remark. Those in `moved` are where an editor put them.
data Account {
  name: Text,
  spots: Map<Int, Spot> = Map(),
  numbers: Map<Spot, List<Int>> = Map(),
  moved: Set<Int> = Set(),
}

fn Account.new(given: Table, numbers: [Int], draft: Chapter) -> Account {
  var account = Account { name: given.name }
  for number in numbers {
    row = given.rows.get(number) else continue
    excerpt = row.excerpt()
    spot = Spot { passage: Passage(excerpt), location: row.location.lines }
    chosen =
      row.chosen_place(excerpt, draft).map(it => responses.location_lines(it, excerpt, draft))
    if chosen == spot.location { _ = account.moved.add(number) }
    account.numbers.get_or_insert(spot, []).push(number)
    account.spots[number] = spot
  }

  account
}

// Returns true if only the other table has some row where this one has the row of this number.
fn Account.is_renumbered_in(self, other: Account, number: Int) -> Bool {
  spot = @spots[number]
  other.numbers.get(spot) is some(rivals)
    and rivals.any(it => @spots.get(it) != spot and not other.moved.has(it))
}

// Where the files have the comments of one remark, and which of them have each passage.
data Evidence {
  is_known_by_time: Bool,
  spots: Set<Spot> = Set(),
  comments: Map<Passage, Set<Size>> = Map(),
}

fn Evidence.new(comments: [CommentClues], is_known_by_time: Bool) -> Evidence {
  var evidence = Evidence { is_known_by_time }
  for at, comment in comments {
    for passage in comment.distinct {
      _ = evidence.spots.add(Spot { passage, location: copy comment.location })
      _ = evidence.comments.get_or_insert(passage, Set()).add(at)
    }
  }

  evidence
}

fn Evidence.check(self, number: Int, accounts: [Account]) {
  for at, other in accounts {
    for one in accounts[..at] {
      if not @agree(number, one, other) { fail Clash { number, one: one.name, other: other.name } }
    }
  }
}

fn Evidence.agree(self, number: Int, one: Account, other: Account) -> Bool {
  here = one.spots.get(number) else return true
  there = other.spots.get(number) else return true
  if @is_known_by_time or here == there { return true }
  if here.passage != there.passage {
    return @comments.get(here.passage) is some(these)
      and @comments.get(there.passage) is some(those)
      and these.has_any(those)
  }

  if one.moved.has(number) or other.moved.has(number) { return true }
  if @spots.has(here) and @spots.has(there) { return false }
  not one.is_renumbered_in(other, number) and not other.is_renumbered_in(one, number)
}
