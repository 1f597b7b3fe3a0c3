// Does to a saved response table what its authors and editors would.
import ../samples { p, style }
import ./runs { saved }

// Returns a saved table in which each empty response is "Re" and its row's number.
pub fn answered(folder: Str) -> Text {
  empty = `<text:p text:style-name="Plain"></text:p>`
  numbered = `<text:p text:style-name="Number">`
  saved("{folder}/responses.fodt")
    .split_text(numbered)
    .map(row => row.replace(empty, p("Re {row.cut('<').0}")))
    .join(numbered)
}

// Returns the table as LibreOffice might save it, after sorting the rows of its one section.
pub fn resaved(filled: Str) -> Text {
  (head, some(rest)) = filled.cut_text("</table:table-header-rows>") else panic("it has rows")
  (rows, some(tail)) = rest.cut_text("</table:table>") else panic("they end")
  sorted =
    rows.split_text("<table:table-row>")[1..].reversed().map(it => "\n <table:table-row>{it}")
  var source =
    "{head}</table:table-header-rows><text:soft-page-break/>{sorted.join("")}</table:table>{tail}"
  for at, name in ["Number", "Plain", "Wording", "Detail", "Label"] {
    source = source
      .replace("text:style-name=\"{name}\"", "text:style-name=\"P{at}\"")
      .replace(
        "</office:automatic-styles>",
        style("P{at}", "", name, "paragraph") + "</office:automatic-styles>",
      )
  }

  source.replace("<text:s></text:s>", " ")
}

// Adds a line to the Location of each of these rows.
pub fn with_lines(take filled: Text, lines: [(Int, Text)]) -> Text {
  for (number, line) in lines {
    start = ">{number}</text:p></table:table-cell>"
    (before, some(rest)) = filled.cut_text(start) else panic("the row is there")
    (location, some(after)) = rest.cut_text("</table:table-cell>") else panic("it has a Location")
    filled = "{before}{start}{location}{p(line)}</table:table-cell>{after}"
  }

  filled
}

// Returns an author's copy of a saved table, in which just these rows are answered.
pub fn share(folder: Str, numbers: [Int]) -> Text {
  blank = saved("{folder}/responses.fodt").split_text(row_start)
  filled = answered(folder).split_text(row_start)
  List
    .filled_by(blank.size, at => if is_one_of(blank[at], numbers) { filled[at] } else { blank[at] })
    .join(row_start)
}

pub fn without_rows(filled: Str, numbers: [Int]) -> Text {
  var kept = copy filled
  for rest in filled.split_text(row_start) {
    row = "{row_start}{rest.cut_text(row_end).0}{row_end}"
    if is_one_of(row, numbers) { kept = kept.replace(row, "") }
  }

  kept
}

const row_start = "<table:table-row>"

const row_end = "</table:table-row>"

fn is_one_of(row: Str, numbers: [Int]) -> Bool { numbers.any(it => row.contains("Number\">{it}<")) }
