import ./flat_xml
import ./samples { automatic, file_of, in_style, p, row_of, style, styled, table_of }

fn table_with(name: Str, response: Str, lines: Str = "") -> Table {
  row = row_of([p("1"), p("Not found") + lines, p("seas"), p("Ann"), p("Why?"), response])
  styles = automatic(style("Up", samples.raised) + style("Out", samples.struck_through))
  Table { name, rows: earlier.read(flat_xml.parse(file_of(table_of(row), styles))) }
}

fn link(address: Str, words: Str) -> Text { "<text:a xlink:href='{address}'>{words}</text:a>" }

test "spacing, blank paragraphs and a paragraph's style make no other response" {
  first = table_with("a", p("See {link("x", "this")}") + p("Done."))
  respaced =
    p("") + styled("Wording", "See <text:s/>{link("x", "this ")}") + p("") + p("Done.\u{a0}")
  row = pooled([first, table_with("b", respaced)])[1]
  expect row.response == first.rows[1].response and row.answered_in == ["a"]
}

test "other looks or links make another response, and so does being only some of a paragraph" {
  responses: List<Text> = [
    "Not 103",
    "103",
    "not 103",
    "Not 10{in_style("Up", "3")}",
    "{in_style("Out", "Not")} 103",
    "Not {link("x", "103")}",
    "Not {link("y", "103")}",
    "{link("y", "Not")} 103",
  ]

  tables = responses.map(it => table_with("a", p(it)))
  expect pooled(tables)[1].response.paragraphs
    == tables.map(it => it.rows[1].response.paragraphs[0])
}

// Each word is a table's response, and each of its letters is a paragraph. A _ is only a space.
fn pooled_letters(responses: Str) -> Text {
  tables = responses.words().map(word => {
    table_with(word, word.char_list().map(it => p("{it}".replace("_", "<text:s/>"))).join(""))
  })

  pooled(tables)[1].response.lines().join("")
}

test "each response is kept whole, unless it's whole in another" {
  (responses, expected) = each(
    ("_ __", " "),
    ("_ a_ _", "a "),
    ("a b a", "ab"),
    ("ab b a", "ab"),
    ("b c a ab", "cab"),
    ("ac bc", "acbc"),
    ("abc ac", "abcac"),
    ("aa a", "aa"),
  )

  expect pooled_letters(responses) == expected
}

test "a later table adds the lines that no table before it had" {
  (lines, expected, source) = each(
    ("aba", "aba", "aba"),
    ("a b a", "ab", "b"),
    ("ab ba", "ab", "ab"),
    ("b ab", "ba", "ab"),
    ("a bcb bcb", "abcb", "bcb"),
  )

  tables = lines.words().map(word => {
    table_with(word, "", word.char_list().map(it => p("Place: {it}")).join(""))
  })

  row = pooled(tables)[1]
  expect row.location.choices().map(it => it.plain).join("").replace("Place: ", "") == expected
  expect row.placed_in == source
}

test "spacing and formatting make no other line" {
  again = p(" Place: <text:s/>{in_style("Out", "seas")}\u{a0}")
  row = pooled([table_with("a", "", p("Place: seas")), table_with("b", "", again)])[1]
  expect row.location.cell().lines() == ["Not found", "Place: seas"]
}

type Letter = a | b | c

fn lettered(label: Str, letters: [Letter]) -> Text {
  letters.map(it => p("{label}{it.name}")).join("")
}

test "naming a table again changes nothing" (typed: [(List<Letter>, List<Letter>); 3]) {
  tables = List.filled_by(3, at => {
    table_with("{at}", lettered("", typed[at].0), lettered("Place: ", typed[at].1))
  })

  for at, again in tables {
    for later in at + 1..=3 {
      expect pooled(tables[..later] + [again] + tables[later..]) == pooled(tables)
    }
  }
}
