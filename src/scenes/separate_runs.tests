// Tables from different rounds are pooled, but those that were numbered separately are refused.
import server/scenarios { CommandResult, read_file, run_command, write_file }
import ../main { with_program }
import ../prose { causes, soils }
import ../samples { p }
import ./drafts { chapter_with, on, regions, undated, with_first_round }
import ./filled_tables { answered, share, with_lines }
import ./runs { collated, collated_by_name, exchanges, run_with, saved }

with scenarios

fn expect_clash(files: Str, one: Str, other: Str, number: Int) {
  for (first, second) in [(one, other), (other, one)] {
    expect run_with(files, "{first} {second}", "next") == CommandResult {
      exit_code: 1,
      stderr: "collate: {first}, {second}: row {number}: the number seems to be on two different "
        + "comments, so the tables can't be pooled\n",
    }

    expect read_file("next/responses.fodt") is none
  }
}

// Pools a slow author's answers to the round in "out" with the table in "second", in either order.
fn expect_late_answers(files: Str, expected: [Text]) {
  write_file("slow", answered("out"))
  for at, tables in ["slow second/responses.fodt", "second/responses.fodt slow"] {
    expect exchanges(collated_by_name(files, "third{at}", " 0 unmatched", earlier: tables).1)
      == expected
  }
}

test "tables that have one number on different remarks are refused" {
  with_first_round(() => {
    expect run_command("draft ann bo -o afresh").exit_code == 0
    expect_clash("draft ann bo", "sea", "afresh/responses.fodt", 1)
  })
}

test "tables that have one number on one remark about different passages are refused" {
  (is_dated, files) =
    each((true, "a0 a1 b1"), (false, "a0 a1 b1"), (false, "a0 a1"), (false, "a0 b0"))
  with_program(() => {
    for (folder, passage) in [("a", causes), ("b", soils)] {
      marked = chapter_with([(passage, on(passage))])
      _ = collated([chapter_with([]), if is_dated { marked } else { undated(marked) }], folder)
    }

    expect_clash(files, "a/responses.fodt", "b/responses.fodt", 1)
  })
}

test "tables that have one number on different repetitions of a passage are refused" {
  (marked, files) = each(("Aa", "a0 a1 b1"), ("Aa Bb", "a0 b1"), ("Aa Bb", "a0 b0"))
  line = each("", "Place: Cc")
  with_program(() => {
    _ = collated([regions("Aa Bb Cc"), regions("Aa Bb Cc", "Bb")], "a")
    _ = collated([regions("Aa Bb Cc"), regions("Aa Bb Cc", marked)], "b")
    write_file("filled", with_lines(answered("a"), [(1, line)]))
    expect_clash(files, "filled", "b/responses.fodt", 1)
  })
}

test "a row is still one if a later round quoted another of its comment's files" {
  (is_dated, files) = each((true, "out0 out1"), (false, "out0 out1 out2"))
  with_program(() => {
    marked = chapter_with([(causes, on(causes))])
    ann = if is_dated { marked } else { undated(marked) }
    (_, first) = collated([chapter_with([]), ann])
    older = ann.replace("1960s", "1970s")
    (_, second) =
      collated([chapter_with([]), older, ann], "second", "1 matched", earlier: share("out", []))
    expect second.passages() != first.passages()
    expect_late_answers(files, ["1 ? Re 1"])
  })
}

test "like rows are still one each if a new draft or an editor has changed their Locations" {
  (headings, line) = each(("Aa Bb Cc", ""), ("Xx Yy", ""), ("Aa Bb Cc", "Place: Bb Arctic"))

  with_program(() => {
    ann = regions("Aa Bb Cc", "Aa Bb")
    (_, first) = collated([regions("Aa Bb Cc"), ann])
    opening = if line.is_empty() { p("In brief.") } else { "" }
    revised = regions(headings).replace("</text:h>", "</text:h>{opening}")
    filled = with_lines(share("out", []), [(1, line)])
    (_, second) =
      collated([revised, ann, saved("out/annotated.fodt")], "second", "2 matched", earlier: filled)
    expect second.locations()[0].lines()[0] != first.locations()[0]
    expect_late_answers("out0 out1", ["1 ? Re 1", "2 ? Re 2"])
  })
}

test "a row that an editor moved to a like row's old Location wasn't renumbered" {
  with_program(() => {
    _ = collated([regions("Aa Bb Cc"), regions("Aa Bb Cc", "Aa Bb")])
    renamed = saved("out/annotated.fodt").replace(">Aa<", ">Xx<").replace(">Cc<", ">Aa<")
    filled = with_lines(share("out", []), [(2, "Place: Aa Arctic")])
    _ = collated([renamed, regions("Aa")], "second", "2 matched", earlier: filled)
    expect_late_answers("out0 out1", ["1 ? Re 1", "2 ? Re 2"])
  })
}
