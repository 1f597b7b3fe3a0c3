// Makes one table of the copies that several authors have filled in.
import ./cells { Cell, Paragraph, Piece }
import ./earlier { Row, Rows }
import ./formatted { Formatted }

pub data Table { name: Text, rows: Rows }

// Pooling these two tables could put a response beside another comment.
pub data Clash { number: Int, one: Text, other: Text }

pub fn Clash.message(self) -> Text {
  "{@one}, {@other}: row {@number}: the number seems to be on two different comments, "
    + "so the tables can't be pooled"
}

pub fn pooled(tables: [Table]) -> Rows {
  // No table's row or response is lost, or put beside another remark.
  claim if succeeds {
    every given in tables {
      every number, _ in given.rows { result.has(number) }
    }
  }

  claim if succeeds {
    every number, row in result { stands_for(row, number, tables) }
  }

  // Nothing else makes this refuse the tables.
  claim if fails {
    any one in tables {
      any other in tables {
        any number, row in one.rows {
          other.rows.get(number) is some(it) and it.remark != row.remark
        }
      }
    }
  }

  var rows = Map<Int, Row>()
  for number in Set.of(tables.flat_map(it => it.rows.keys())).keys().sorted() {
    rows[number] = merged(number, tables)
  }

  rows
}

spec fn stands_for(row: Row, number: Int, tables: [Table]) -> Bool {
  (any given in tables { given.rows.has(number) })
    and (every given in tables {
      if given.rows.get(number) is some(it) {
        it.remark == row.remark and any source in tables {
          source.rows.get(number) is some(kept) and keeps(row.response, kept.response, it.response)
        }
      }
    })
    and every paragraph in row.response.paragraphs {
      any given in tables {
        given.rows.get(number) is some(it) and it.response.paragraphs.has(paragraph)
      }
    }
}

// The cell has each paragraph of `kept`, which says all that `response` does.
spec fn keeps(cell: Cell, kept: Cell, response: Cell) -> Bool {
  (every it in kept.paragraphs { cell.paragraphs.has(it) })
    and says_all(statements(kept), statements(response))
}

spec fn says_all(whole: [Statement], some_of: [Statement]) -> Bool {
  every it in some_of { whole.has(it) }
}

// A row as the table of this name has it. `said` is its response.
data Version { name: Text, row: Row, said: List<Statement> }

fn versions_of(number: Int, tables: [Table]) -> List<Version> {
  claim every it in result {
    it.said == statements(it.row.response)
      and any given in tables { given.rows.get(number) == it.row }
  }

  claim every given in tables {
    if given.rows.get(number) is some(row) {
      any it in result { it.row == row }
    }
  }

  tables.filter_map(it => {
    row = try it.rows.get(number)
    Version { name: it.name, row, said: statements(row.response) }
  })
}

fn merged(number: Int, tables: [Table]) -> Row {
  claim if succeeds { stands_for(result, number, tables) }
  claim if fails {
    any one in tables {
      any other in tables {
        one.rows.get(number) is some(a)
          and other.rows.get(number) is some(b)
          and a.remark != b.remark
      }
    }
  }

  versions = versions_of(number, tables)
  first = versions[0]
  if versions.first_where(it => it.row.remark != first.row.remark) is some(other) {
    fail Clash { number, one: first.name, other: other.name }
  }

  answers = with_own_responses(versions)
  var row = Row {
    ..first.row,
    was_matched: versions.all(it => it.row.was_matched),
    response: Cell { paragraphs: answers.flat_map(it => it.row.response.paragraphs) },
    answered_in: answers.map(it => it.name),
    placed_in: first.name,
  }

  for later in versions[1..] { add_choices(edit row, later) }

  // What holds for the versions then holds for their tables.
  prove every it in versions { it.row.remark == row.remark }
  prove every it in versions {
    any kept in versions { keeps(row.response, kept.row.response, it.row.response) }
  }

  prove every paragraph in row.response.paragraphs {
    any it in versions { it.row.response.paragraphs.has(paragraph) }
  }

  row
}

fn add_choices(edit row: Row, later: Version) {
  had = Set.of(row.location.choices().map(it => spelling(it)))
  added = later.row.location.choices().filter(it => not had.has(spelling(it)))
  if added.is_empty() { return }
  row.location.add_choices(added)
  row.placed_in = later.name
}

fn spelling(line: Formatted) -> Text { evenly_spaced(line).plain }

// A response is part of another if it's empty, if its author has since added a paragraph, or if an
// earlier run has pooled it already.
fn with_own_responses(versions: [Version]) -> List<Version> {
  claim every it in result { versions.has(it) }
  claim every version in versions {
    any it in result { says_all(it.said, version.said) }
  }

  var kept = List<Version>()
  for version in versions {
    if kept.any(it => is_part_of(version.said, it.said)) { continue }
    kept.retain(it => not is_part_of(it.said, version.said))
    kept.push(version)
  }

  kept
}

fn is_part_of(some_of: [Statement], whole: [Statement]) -> Bool {
  claim if result { says_all(whole, some_of) }

  any at in 0..=whole.size - some_of.size { whole[at..at + some_of.size] == some_of }
}

// What a paragraph of a response says, whatever its style and spacing.
data Statement { text: Formatted, links: List<Piece> }

fn Statement.new(paragraph: Paragraph) -> Statement {
  linked = paragraph.pieces.filter(it => it.mark.link is not none)
  Statement {
    text: evenly_spaced(paragraph.text()),
    links: linked.map(it => Piece { ..it, text: evenly_spaced(it.text) }),
  }
}

fn evenly_spaced(text: Formatted) -> Formatted { text.trimmed().on_one_line() }

fn statements(response: Cell) -> List<Statement> {
  response.paragraphs.map(it => Statement(it)).filter(it => not it.text.plain.is_empty())
}
