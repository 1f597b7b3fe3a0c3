import ./formatted { Formatted }
import ./samples { file_of, p, row_of, styled, table_of }

fn rows_in(body: Str) -> Rows { read(flat_xml.parse(file_of(body))) }

fn refusal(body: Str) -> Text {
  _ = rows_in(body) catch Refused(problem) { return problem.reason }
  "accepted"
}

fn row(number: Str, response: Str = "") -> Text {
  row_of([p(number), p("Not found"), p("seas"), p("Ann") + p("ann.fodt"), p("Why?"), response])
}

test "rows are read in order of number, wherever the header was sorted to" {
  body = table_of(row("10") + row("\u{a0}02 ")).replace("<table:table>", "<table:table>{row("7")}")
  expect rows_in(p("A note.") + body + table_of(row("3"))).keys() == [2, 3, 7, 10]
}

test "a table of no comments has no rows, but another document is refused" {
  expect rows_in("<text:h>{Section.placed.title}</text:h>{p("None.")}").is_empty()
  expect refusal(each(p("Seas rise."), "<table:table>{row("1")}</table:table>"))
    == "it isn't a response table"
}

test "other columns are refused" {
  good = "<text:h>{Section.placed.title}</text:h>" + table_of(row("1"))
  extra = "<table:table-cell>{p("Done")}</table:table-cell></table:table-row>"
  expect refusal(
    each(
      good.replace("Response", "Status"),
      good.replace("</table:table-row>", extra),
      good.replace("<table:table-cell></table:table-cell>", "<table:covered-table-cell/>"),
      good + "<table:table>{row("2")}</table:table>",
    )
  ).starts_with("it has other columns")
}

test "a number has to be positive, whole and used once" {
  for number in ["", "0", "-1", "+1", "1.5", "2a", "1 2"] {
    expect refusal(table_of(row(number)))
      == "a row's number, '{number}', isn't a positive whole number"
  }

  expect refusal(table_of(row("1")) + table_of(row("01"))) == "the number 1 is used twice"
  expect refusal(table_of(row("{Int.max_value()}"))).ends_with("too large to count on from")
}

test "work that can't be carried is refused, in a row or outside" {
  ways: List<(Text, Text)> = [
    (p(samples.pin("Bo", "Check this.")), "a margin comment"),
    (p("<draw:frame><draw:image/></draw:frame>"), "a picture"),
    (p(samples.footnote("Own data.")), "a footnote"),
    (table_of(row("2", table_of(""))), "a nested table"),
    (samples.insertion("Bo") + p(samples.inserted("Agreed.")), "pending tracked changes"),
  ]

  (work, name) = each(ways)
  expect refusal(each(table_of(row("1", work)), work + table_of(row("1")))).contains(name)
}

test "a letterhead isn't refused, or taken for the body" {
  logo =
    "<office:master-styles><draw:object>{file_of(p("IPCC"))}</draw:object></office:master-styles>"
  expect read(flat_xml.parse(file_of(table_of(row("1")), logo))).keys() == [1]
}

test "changes that were all accepted are no obstacle" {
  expect refusal("<text:tracked-changes/>" + table_of(row("1"))) == "accepted"
}

test "a row's wording leaves out its links, and nothing else" {
  comment = styled("Wording", "See") + styled("Wording", "Link: a") + styled("Detail", "Link: b")
  expect rows_in(table_of(row("1").replace(p("Why?"), comment)))[1].remark.wording.plain
    == "See\nLink: a"
}

test "a date is told from a file's name, and no name from a name" {
  (lines, author, date) = each(
    ("Ann|2026-11-02T09:30:00.5|a", "Ann", "2026-11-02T09:30:00.5"),
    ("Ann|2026-11-02.fodt|a", "Ann", ""),
    ("Ann|2026-11-03|a", "Ann", ""),
    ("Ann|Monday|a", "Ann", "Monday"),
    ("(no name)|a", "", ""),
    ("(no name)|a", "(no name)", ""),
  )

  remark = Remark { author, date, wording: Formatted("Why?") }
  signed = row("1").replace(p("Ann") + p("ann.fodt"), lines.split('|').map(it => p(it)).join(""))
  expect clarified(rows_in(table_of(signed)), Set.of([remark]), ["a", "2026-11-03"])[1].remark
    == remark
}

test "a response of only spaces is none" {
  rows = rows_in(table_of(row("1", p("\u{a0}<text:s/>") + p("")) + row("2", p("") + p("No."))))
  expect rows.values().map(it => it.has_response()) == [false, true]
}
