// These tests run the real main, with the real Python, on a simulated disk. They cover the command
// line and saving, and scenes/ has a file for each other subject.
import server/scenarios {
  CommandResult, check_all_or_nothing, check_concurrent, read_file, run_command, write_file,
}
import ./prose { causes, fire, floods, ice, rain, seas, soils }
import ./samples { comment, p }
import ./scenes/drafts { chapter_with, on, regions, undated, with_first_round, with_review }
import ./scenes/filled_tables { answered, share, with_lines, without_rows }
import ./scenes/runs { collated, collated_by_name, exchanges, margin, output, run_with, saved }
import ./viewer

with scenarios

pub fn with_program(scene: fn()) { scenarios.run(main, autostart: false, scene) }

fn expect_clash(files: Str, one: Str, other: Str, number: Int) {
  for (first, second) in [(one, other), (other, one)] {
    expect run_with(files, "{first} {second}", "next") == CommandResult {
      exit_code: 1,
      stderr: "collate: {first}, {second}: row {number}: the number seems to be on two different "
        + "comments, so the tables can't be pooled\n",
    }

    expect read_file("next/responses.fodt") is none
  }
}

// Pools a slow author's answers to the round in "out" with the table in "second", in either order.
fn expect_late_answers(files: Str, expected: [Text]) {
  write_file("slow", answered("out"))
  for at, tables in ["slow second/responses.fodt", "second/responses.fodt slow"] {
    expect exchanges(collated_by_name(files, "third{at}", " 0 unmatched", earlier: tables).1)
      == expected
  }
}

// The simulation runs this hundreds of times, so it leaves out the parsing, which writes nothing.
fn only_save() -> u8 {
  save("out", "the draft", "the table") catch _ { return 1 }
  0
}

fn save_arguments() -> u8 {
  name = Env.args().first() else panic("the test gives one")
  save("out", "{name}'s draft", "{name}'s table") catch e { return io.report(1, "{e}") }
  0
}

test "comments are placed, left for an editor or listed as not found" {
  with_review(() => {
    expect run_command("draft ann bo ann --out out")
      == CommandResult { stdout: "3 comments: 1 placed, 1 for an editor to place, 1 not found\n" }

    expect margin("out/annotated.fodt") == ["[#1] Ann: By how much? {rain}"]
    expect output("out/annotated.fodt").stories[1].text.plain == "{ice}\n{seas}\n{rain}\n{seas}\n"
    rows = read_file("out/responses.fodt") else ""
    expect rows.contains(">{fire}</text:span>")
    expect ["By how much?", "Which years?", "Source?"].all(wording => rows.count(wording) == 1)
  })
}

test "the draft's own comment is listed, and isn't added again" {
  with_review(() => {
    write_file("again", read_file("ann") else "")
    expect run_command("ann again -o out").stdout.starts_with("1 comment: 1 placed")
    expect margin("out/annotated.fodt") == ["Ann: By how much? {rain}"]
  })
}

test "every unreadable copy is named, and nothing is written" {
  with_review(() => {
    write_file("zipped", "PK\x03\x04")
    write_file("page", "<html/>")
    expect run_command("draft zipped ann page missing -o out") == CommandResult {
      exit_code: 1,
      stderr: """
        collate: zipped: not flat OpenDocument text (.fodt): not well-formed (invalid token): line 1, column 2
        collate: page: not flat OpenDocument text (.fodt)
        collate: missing: no such file or folder

        """,
    }

    expect read_file("out/responses.fodt") is none
  })
}

test "responses that have been filled in aren't overwritten" {
  with_review(() => {
    expect run_command("draft ann -o out").exit_code == 0
    write_file("out/responses.fodt", "Agreed.")
    expect run_command("draft ann bo -o out").stderr.contains("already exists")
    expect read_file("out/responses.fodt") == "Agreed."
  })
}

test "a copy and a folder have to be named" {
  with_review(() => {
    expect run_command(each("draft -o out", "draft ann")).exit_code == 2
  })
}

test "a row that's in several tables is one, with the response that any of them has" {
  with_first_round(() => {
    counts = "4 comments: 3 placed, 0 for an editor to place, 1 not found\nEarlier rows:"
    (_, first) = collated_by_name(
      "draft ann bo",
      "first",
      "{counts} 3 matched, 0 unmatched, 2 with a response\n",
      earlier: "sea land",
    )
    expect exchanges(first) == ["4 Range? ", "1 Source? Re 1", "2 How much? Re 2", "3 Too strong. "]

    (_, second) = collated_by_name(
      "draft ann bo",
      "second",
      "{counts} 4 matched, 0 unmatched, 2 with a response\n",
      earlier: "first/responses.fodt sea",
    )
    expect second == first
  })
}

test "an unmatched row that's in several tables is counted and listed once" {
  with_first_round(() => {
    counts = "1 comment: 1 placed, 0 for an editor to place, 0 not found\n"
      + "Earlier rows: 0 matched, 3 unmatched, 2 with a response\n"
    expect exchanges(collated_by_name("draft bo", "next", counts, earlier: "land sea").1)
      == ["4 Range? ", "1 Source? Re 1", "2 How much? Re 2", "3 Too strong. "]
  })
}

test "authors may delete each other's rows, and new ones are numbered on from any table's" {
  with_first_round(() => {
    write_file("sea", without_rows(saved("sea"), [2, 3]))
    write_file("land", without_rows(saved("land"), [1, 3]))
    write_file("cities", without_rows(saved("cities"), [1, 2]))
    expect viewer.view(saved("land")).comments() == ["How much?"]
    counts = "4 comments: 3 placed, 0 for an editor to place, 1 not found\n"
      + "Earlier rows: 3 matched, 0 unmatched, 3 with a response\n"
    expect exchanges(collated_by_name("draft ann bo", "next", counts, earlier: "cities sea land").1)
      == ["4 Range? ", "1 Source? Re 1", "2 How much? Re 2", "3 Too strong. Re 3"]
  })
}

test "different responses in one row are both kept, and reported" {
  files = each("draft ann bo", "draft bo")
  with_first_round(() => {
    write_file("other", saved("sea").replace("Re 1", "Rejected."))
    warning = "collate: sea, other: row 1: the responses differ, so each is kept\n"
    (_, responses) = collated_by_name(
      files,
      "next",
      "2 with a response",
      earlier: "land sea other",
      warnings: warning,
    )
    expect exchanges(responses)[1] == "1 Source? Re 1\nRejected."
  })
}

test "a row gets an editor's line from one table, and its response from another" {
  tables = each("editor cities", "cities editor")
  with_first_round(() => {
    write_file("editor", with_lines(share("out", []), [(3, "Place: {floods}")]))
    counts = "3 comments: 3 placed, 0 for an editor to place, 0 not found\n"
      + "Earlier rows: 3 matched, 0 unmatched, 1 with a response\n"
    (_, responses) = collated_by_name("draft ann", "next", counts, earlier: tables)
    expect exchanges(responses) == ["1 Source? ", "3 Too strong. Re 3", "2 How much? "]
    expect margin("next/annotated.fodt")[1] == "[#3] Ann: Too strong. {floods}"
  })
}

test "the last line that a table adds counts, also after a round as an unmatched row" {
  with_first_round(() => {
    for (name, words) in [("sea", "Drought"), ("land", "Soils"), ("cities", "Drought")] {
      write_file(name, with_lines(saved(name), [(3, "Place: {words}")]))
    }

    (_, matched) =
      collated_by_name("draft ann bo", "matched", "3 matched", earlier: "sea land cities")
    expect matched.locations()[3] == "Land, paragraph 2\nPlace: Drought\nPlace: Soils"
    expect margin("matched/annotated.fodt")[3] == "[#3] Ann: Too strong. Soils"

    (_, unmatched) =
      collated_by_name("draft bo", "unmatched", "3 unmatched", earlier: "sea land cities")
    expect unmatched.locations()[3] == "Not found\nPlace: Drought\nPlace: Soils"
    expect collated_by_name(
      "draft ann bo",
      "later",
      "4 matched",
      earlier: "unmatched/responses.fodt",
    ).1 == matched
  })
}

test "a warning about a line names the table that it came from" {
  with_first_round(() => {
    for name in ["editor", "same"] {
      write_file(name, with_lines(share("out", []), [(3, "Place: floods in Venice")]))
    }

    write_file("other", with_lines(share("out", []), [(3, "Place: Soils")]))
    for at, tables in ["editor sea", "sea editor", "other editor sea same other"] {
      expect run_with("draft ann", tables, "next{at}") == CommandResult {
        stdout: "3 comments: 2 placed, 0 for an editor to place, 1 not found\n"
          + "Earlier rows: 3 matched, 0 unmatched, 1 with a response\n",
        stderr: "collate: editor: row 3: the draft doesn't have the words to place it on\n",
      }
    }

    expect run_with("ann bo", "sea editor land", "own").stderr
      == "collate: editor: row 3: the draft's own comments never move\n"
  })
}

test "a table that's refused alone is refused wherever it's named" {
  with_first_round(() => {
    write_file("sea", saved("sea").replace(">1<", ">1a<"))
    for tables in ["sea", "sea land", "land sea", "land sea cities", "sea sea"] {
      expect run_with("draft ann", tables, "next") == CommandResult {
        exit_code: 1,
        stderr: "collate: sea: a row's number, '1a', isn't a positive whole number\n",
      }

      expect read_file("next/responses.fodt") is none
    }
  })
}

test "tables that have one number on different remarks are refused" {
  with_first_round(() => {
    expect run_command("draft ann bo -o afresh").exit_code == 0
    expect_clash("draft ann bo", "sea", "afresh/responses.fodt", 1)
  })
}

test "tables that have one number on one remark about different passages are refused" {
  (is_dated, files) =
    each((true, "a0 a1 b1"), (false, "a0 a1 b1"), (false, "a0 a1"), (false, "a0 b0"))
  with_program(() => {
    for (folder, passage) in [("a", causes), ("b", soils)] {
      marked = chapter_with([(passage, on(passage))])
      _ = collated([chapter_with([]), if is_dated { marked } else { undated(marked) }], folder)
    }

    expect_clash(files, "a/responses.fodt", "b/responses.fodt", 1)
  })
}

test "tables that have one number on different repetitions of a passage are refused" {
  (marked, files) = each(("Aa", "a0 a1 b1"), ("Aa Bb", "a0 b1"), ("Aa Bb", "a0 b0"))
  line = each("", "Place: Cc")
  with_program(() => {
    _ = collated([regions("Aa Bb Cc"), regions("Aa Bb Cc", "Bb")], "a")
    _ = collated([regions("Aa Bb Cc"), regions("Aa Bb Cc", marked)], "b")
    write_file("filled", with_lines(answered("a"), [(1, line)]))
    expect_clash(files, "filled", "b/responses.fodt", 1)
  })
}

test "a row is still one if a later round quoted another of its comment's files" {
  (is_dated, files) = each((true, "out0 out1"), (false, "out0 out1 out2"))
  with_program(() => {
    marked = chapter_with([(causes, on(causes))])
    ann = if is_dated { marked } else { undated(marked) }
    (_, first) = collated([chapter_with([]), ann])
    older = ann.replace("1960s", "1970s")
    (_, second) =
      collated([chapter_with([]), older, ann], "second", "1 matched", earlier: share("out", []))
    expect second.passages() != first.passages()
    expect_late_answers(files, ["1 ? Re 1"])
  })
}

test "like rows are still one each if a new draft or an editor has changed their Locations" {
  (headings, line) = each(("Aa Bb Cc", ""), ("Xx Yy", ""), ("Aa Bb Cc", "Place: Bb Arctic"))

  with_program(() => {
    ann = regions("Aa Bb Cc", "Aa Bb")
    (_, first) = collated([regions("Aa Bb Cc"), ann])
    opening = if line.is_empty() { p("In brief.") } else { "" }
    revised = regions(headings).replace("</text:h>", "</text:h>{opening}")
    filled = with_lines(share("out", []), [(1, line)])
    (_, second) =
      collated([revised, ann, saved("out/annotated.fodt")], "second", "2 matched", earlier: filled)
    expect second.locations()[0].lines()[0] != first.locations()[0]
    expect_late_answers("out0 out1", ["1 ? Re 1", "2 ? Re 2"])
  })
}

test "a row that an editor moved to a like row's old Location wasn't renumbered" {
  with_program(() => {
    _ = collated([regions("Aa Bb Cc"), regions("Aa Bb Cc", "Aa Bb")])
    renamed = saved("out/annotated.fodt").replace(">Aa<", ">Xx<").replace(">Cc<", ">Aa<")
    filled = with_lines(share("out", []), [(2, "Place: Aa Arctic")])
    _ = collated([renamed, regions("Aa")], "second", "2 matched", earlier: filled)
    expect_late_answers("out0 out1", ["1 ? Re 1", "2 ? Re 2"])
  })
}

test "of two runs that save to one folder at once, one gets it whole and the other fails" {
  scenarios.run(save_arguments, autostart: false, () => check_concurrent("ann", "bo", busy: [
    "in progress",
  ]))
}

test "a folder that was made while the copies were being read is left alone" {
  scenarios.run(only_save, autostart: false, files: [("out/notes", "Agreed.".bytes)], () => {
    expect run_command("").exit_code == 1
    expect read_file("out/notes") == "Agreed." and read_file("out/responses.fodt") is none
  })
}

test "whatever fails, there are both files or neither" {
  scenarios.run(only_save, autostart: false, () => check_all_or_nothing(""))
}
