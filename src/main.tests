// These tests run the real main, with the real Python, on a simulated disk. They cover the command
// line and saving, and scenes/ has a file for each other subject.
import random
import server/scenarios {
  CommandResult, check_all_or_nothing, check_concurrent, read_file, run_command, write_file,
}
import ./prose {
  carbon, causes, deltas, drought, expansion, fire, floods, ice, rain, rate, rose, seas, shading,
  soils, venice_floods,
}
import ./samples { automatic, comment, file_of, in_style, p, raised }
import ./scenes/drafts {
  chapter_with, copy_saying, copy_with_proposals, h, on, regions, repeating, undated, wet,
  with_first_round, with_review, with_twins,
}
import ./scenes/filled_tables { answered, resaved, share, with_lines, without_rows }
import ./scenes/runs {
  below_quotations, collated, collated_by_name, exchanges, margin, new_wordings, output, run_with,
  saved,
}
import ./typist { Typist }
import ./viewer

with scenarios

pub fn with_program(scene: fn()) { scenarios.run(main, autostart: false, scene) }

fn expect_clash(files: Str, one: Str, other: Str, number: Int) {
  for (first, second) in [(one, other), (other, one)] {
    expect run_with(files, "{first} {second}", "next") == CommandResult {
      exit_code: 1,
      stderr: "collate: {first}, {second}: row {number}: the number seems to be on two different "
        + "comments, so the tables can't be pooled\n",
    }

    expect read_file("next/responses.fodt") is none
  }
}

// Pools a slow author's answers to the round in "out" with the table in "second", in either order.
fn expect_late_answers(files: Str, expected: [Text]) {
  write_file("slow", answered("out"))
  for at, tables in ["slow second/responses.fodt", "second/responses.fodt slow"] {
    expect exchanges(collated_by_name(files, "third{at}", " 0 unmatched", earlier: tables).1)
      == expected
  }
}

// Returns a chapter that has a like paragraph for each letter, and a comment on the capitals. A dot
// stands for another paragraph, and a bar for a heading.
fn shaded(layout: Str) -> Text {
  var body = h("First")
  for at, mark in layout.char_list() {
    body.add(match mark {
      '.' => p("Finding {at}.")
      '|' => h("Second")
      'A'..='Z' => p(shading.replace("CMIP6 models", on("CMIP6 models")))
      else => p(shading)
    })
  }

  file_of(body)
}

// The simulation runs this hundreds of times, so it leaves out the parsing, which writes nothing.
fn only_save() -> u8 {
  save("out", "the draft", "the table") catch _ { return 1 }
  0
}

fn save_arguments() -> u8 {
  name = Env.args().first() else panic("the test gives one")
  save("out", "{name}'s draft", "{name}'s table") catch e { return io.report(1, "{e}") }
  0
}

test "comments are placed, left for an editor or listed as not found" {
  with_review(() => {
    expect run_command("draft ann bo ann --out out")
      == CommandResult { stdout: "3 comments: 1 placed, 1 for an editor to place, 1 not found\n" }

    expect margin("out/annotated.fodt") == ["[#1] Ann: By how much? {rain}"]
    expect output("out/annotated.fodt").stories[1].text.plain == "{ice}\n{seas}\n{rain}\n{seas}\n"
    rows = read_file("out/responses.fodt") else ""
    expect rows.contains(">{fire}</text:span>")
    expect ["By how much?", "Which years?", "Source?"].all(wording => rows.count(wording) == 1)
  })
}

test "the draft's own comment is listed, and isn't added again" {
  with_review(() => {
    write_file("again", read_file("ann") else "")
    expect run_command("ann again -o out").stdout.starts_with("1 comment: 1 placed")
    expect margin("out/annotated.fodt") == ["Ann: By how much? {rain}"]
  })
}

test "every unreadable copy is named, and nothing is written" {
  with_review(() => {
    write_file("zipped", "PK\x03\x04")
    write_file("page", "<html/>")
    expect run_command("draft zipped ann page missing -o out") == CommandResult {
      exit_code: 1,
      stderr: """
        collate: zipped: not flat OpenDocument text (.fodt): not well-formed (invalid token): line 1, column 2
        collate: page: not flat OpenDocument text (.fodt)
        collate: missing: no such file or folder

        """,
    }

    expect read_file("out/responses.fodt") is none
  })
}

test "responses that have been filled in aren't overwritten" {
  with_review(() => {
    expect run_command("draft ann -o out").exit_code == 0
    write_file("out/responses.fodt", "Agreed.")
    expect run_command("draft ann bo -o out").stderr.contains("already exists")
    expect read_file("out/responses.fodt") == "Agreed."
  })
}

test "a copy and a folder have to be named" {
  with_review(() => {
    expect run_command(each("draft -o out", "draft ann")).exit_code == 2
  })
}

test "numbers and responses outlast a late copy, a missing one and a new draft" {
  with_program(() => {
    current = chapter_with([])
    ann = chapter_with([
      (
        causes,
        "{comment("Ann", "Source?", causes)} {comment("Ann", "Too strong.", venice_floods)}",
      ),
      ("methane", comment("Ann", "How much?", "methane")),
    ])
    bo = chapter_with([("0.20 m", comment("Bo", "Range?", "0.20 m"))])
    _ = collated([current, ann])
    amount = "Re 2</text:p><text:p>10{in_style("collated-raised", "9")} t"
    expected: List<Text> = [
      "4 Range? ",
      "1 Source? Re 1",
      "2 How much? Re 2\n10^9 t",
      "3 Too strong. ",
    ]

    (_, late) = collated(
      [current, ann, bo],
      "late",
      "4 comments: 3 placed, 0 for an editor to place, 1 not found\n"
        + "Earlier rows: 3 matched, 0 unmatched, 2 with a response\n",
      earlier: answered("out").replace("Re 2", amount).replace("Re 3", ""),
    )
    expect exchanges(late) == expected
    expect margin("late/annotated.fodt").map(it => copy it.cut(':').0)
      == ["[#4] Bo", "[#1] Ann", "[#2] Ann"]

    (draft, missing) = collated(
      [current, bo],
      "missing",
      "1 comment: 1 placed, 0 for an editor to place, 0 not found\n"
        + "Earlier rows: 1 matched, 3 unmatched, 2 with a response\n",
      earlier: saved("late/responses.fodt"),
    )
    expect draft.margin == ["Range?"] and missing.rows[1..] == late.rows[1..]

    (_, revised) = collated(
      [chapter_with([("{carbon} ", "")]), ann, bo],
      "revised",
      "4 comments: 2 placed, 0 for an editor to place, 2 not found\n"
        + "Earlier rows: 4 matched, 0 unmatched, 2 with a response\n",
      earlier: saved("missing/responses.fodt"),
    )
    expect exchanges(revised).sorted() == expected.sorted()
  })
}

test "any comment is matched, and any response reads as its author wrote it" {
  set_time_limit(120s)
  (seed, is_named) = each((u8(0), true), (u8(1), false))
  with_program(() => {
    var rng = random.new(seed), author = Typist { habit: seed }
    current = file_of(p("The seas rise."))
    ann = copy_saying(List.filled_by(100, _ => typist.any_wording(edit rng)), seed)
    (_, first) = collated([current, ann])
    answers = first.rows.map(_ => typist.any_wording(edit rng))
    var filled = answered("out")
    for at, lines in answers {
      filled = filled.replace(p("Re {at + 1}"), author.paragraphs(lines))
    }

    filled = filled
      .replace("</office:styles>", "{author.common}</office:styles>")
      .replace("</office:automatic-styles>", "{author.automatic}</office:automatic-styles>")

    counts = if is_named { " 0 unmatched" } else { " 0 matched" }
    (_, second) =
      collated([current, if is_named { ann } else { current }], "next", counts, earlier: filled)
    expect second.comments() == first.comments()
    expect second.rows.map(it => it[5]) == answers.map(lines => typist.as_viewed(lines))
  })
}

test "a like remark on another passage only gets the row if it has a time of day" {
  is_dated = each(false, true)
  with_program(() => {
    copies = [causes, "methane"]
      .map(it => chapter_with([(it, on(it))]))
      .map(it => if is_dated { it } else { undated(it) })
    _ = collated([chapter_with([]), copies[0]])
    (_, responses) =
      collated([chapter_with([]), copies[1]], "next", "1 comment:", earlier: answered("out"))
    expect exchanges(responses).join("|") == if is_dated { "1 ? Re 1" } else { "2 ? |1 ? Re 1" }
  })
}

test "a time of day doesn't match a row if another row or comment has it too" {
  with_program(() => {
    one = chapter_with([(causes, on(causes))])
    two = chapter_with([(soils, on(soils)), (rose, on(rose))])
    (first, second) = each((one, two), (two, one))
    _ = collated([chapter_with([]), first])
    _ = collated(
      [chapter_with([]), second],
      "next",
      "Earlier rows: 0 matched",
      earlier: answered("out"),
    )
  })
}

test "among like passages the Location decides, or else the row is unmatched" {
  (first, headings, second, expected) = each(
    ("B", "A B C", "A B C", "2 ? |1 ? Re 1|3 ? "),
    ("A B", "A B C", "B", "2 ? Re 2|1 ? Re 1"),
    ("A B", "B X C", "B X", "2 ? Re 2|3 ? |1 ? Re 1"),
    ("B", "X Y", "X Y", "2 ? |3 ? |1 ? Re 1"),
    ("A B", "X Y", "X Y", "3 ? |4 ? |1 ? Re 1|2 ? Re 2"),
  )

  with_program(() => {
    _ = collated([regions("A B C"), regions("A B C", first)])
    (_, responses) =
      collated([regions(headings), regions(headings, second)], "next", earlier: answered("out"))
    expect exchanges(responses).join("|") == expected
  })
}

test "rows that read just alike keep their numbers, unless a comment is missing" {
  with_program(() => {
    (plain, marked) = (samples.footnote("Ibid."), samples.footnote(on("Ibid.")))
    files = [plain + plain, marked + marked, plain + marked].map(it => file_of(p(ice + it)))
    _ = collated(files[..2])
    expect exchanges(collated(files[..2], "both", "2 matched", earlier: answered("out")).1)
      == ["1 ? Re 1", "2 ? Re 2"]
    _ = collated([files[0], files[2]], "one", "0 matched", earlier: answered("out"))
  })
}

test "a number makes one comment of a rewritten passage and its original" {
  with_program(() => {
    ann = undated(chapter_with([("0.20 m", on("0.20 m")), (causes, on(causes))]))
    older = ann.replace("since the 1960s", "since the 1970s")
    _ = collated([chapter_with([]), ann, older], counts: "2 comments")
    rewriting = "Warmer water accounts for most of it."
    revised = saved("out/annotated.fodt")
      .replace(causes, rewriting)
      .replace("Coastal flooding", "Floods on coasts")
      .replace(drought, each(copy drought, "{causes} {drought}"))

    (draft, responses) = collated(
      [revised, ann, older],
      "next",
      "2 comments: 2 placed, 0 for an editor to place, 0 not found\n"
        + "Earlier rows: 2 matched, 0 unmatched, 2 with a response\n",
      earlier: resaved(answered("out")),
    )
    expect exchanges(responses) == ["1 ? Re 1", "2 ? Re 2"] and draft.body.contains("[{rewriting}]")
    expect responses.passages()[1].contains(causes) and new_wordings(responses) == [none, rewriting]
  })
}

test "a number outranks a Location that has shifted, and a like passage keeps its own comment" {
  with_program(() => {
    _ = collated([regions("A B C"), regions("A B C", "A B")])
    renamed = saved("out/annotated.fodt").replace(">B<", ">X<").replace(">A<", ">B<")
    (_, shifted) = collated(
      [renamed, regions("A")],
      "shifted",
      "2 matched",
      earlier: answered("out"),
      are_poolable: false,
    )
    expect exchanges(shifted) == ["1 ? Re 1", "2 ? Re 2"]

    _ = collated([regions("A B C"), regions("A B C", "A")], "one")
    (_, late) = collated(
      [saved("one/annotated.fodt"), regions("A B C", "C"), regions("A B C", "A")],
      "late",
      "2 comments",
      earlier: answered("one"),
    )
    expect exchanges(late) == ["1 ? Re 1", "2 ? "]
  })
}

test "a number from before the rows were renumbered doesn't move a response" {
  with_program(() => {
    files = each(
      [regions("A B C"), regions("A B C", "B C"), regions("A B C", "A")],
      [
        chapter_with([]),
        chapter_with([("methane", on("methane")), ("doubled", on("doubled"))]),
        chapter_with([("thaw", on("thaw"))]),
      ],
    )

    _ = collated(files[..2], "first")
    again = [saved("first/annotated.fodt")][..] + files[1..]
    _ = collated(again, counts: "3 comments")
    (_, responses) = collated(again, "next", "3 matched", earlier: answered("out"))
    expect exchanges(responses) == ["1 ? Re 1", "2 ? Re 2", "3 ? Re 3"]
    expect saved("next/annotated.fodt") == saved("out/annotated.fodt")
  })
}

test "like originals that are both gone keep their rows, whether or not both are numbered" {
  is_numbered = each(false, true)
  with_program(() => {
    ann = regions("A B C", "A B")
    _ = collated([regions("A B C"), ann])
    second = if is_numbered { comment("[#2] Ann", "?", soils) } else { copy soils }
    revised = chapter_with([(rose, comment("[#1] Ann", "?", rose)), (soils, second)])
    filled = with_lines(answered("out"), [(2, "Place: {soils}")])
    (_, responses) = collated([revised, ann], "next", "2 comments: 2 placed", earlier: filled)
    expect exchanges(responses) == ["1 ? Re 1", "2 ? Re 2"]
  })
}

test "an old number that happens to fit one of two like rows leaves the other its comment" {
  with_program(() => {
    both = comment("[#2] Ann", "?", comment("[#7] Ann", "?", rose))
    files = [chapter_with([(rose, both)]), regions("A")]
    _ = collated(files)
    _ = collated(files, "next", "2 matched", earlier: answered("out"))
  })
}

test "a number isn't out of date because a like remark was on some of the same words" {
  with_program(() => {
    (part, more) = ("is likely", "is likely to increase")
    sections = [part, more].map(it => h("Asia") + p("{ice} {rain.replace(it, on(it))} {seas}"))
    ann = file_of(sections.join(""))
    _ = collated([regions("Asia Asia"), ann])
    kept = rain.replace(more, comment("[#2] Ann", "?", more))
    revised = file_of(h("India") + p("{ice} {kept} {seas.replace("rose", "climbed")}"))
    _ = collated([revised, ann], "next", "2 comments", earlier: answered("out"))
    expect margin("next/annotated.fodt").has("[#2] Ann: ? {more}")
  })
}

test "a numbered comment that was copied keeps its row at its Location" {
  with_program(() => {
    _ = collated([chapter_with([]), chapter_with([(soils, on(soils))])])
    copied = comment("[#1] Ann", "?", "Peat holds most.")
    (_, responses) = collated(
      [chapter_with([(rate, copied), (soils, copied)]), regions("A")],
      "next",
      "2 comments",
      earlier: answered("out"),
    )
    expect exchanges(responses) == ["2 ? ", "1 ? Re 1"]
  })
}

test "without its copies, a row keeps its quotations, proposals and links" {
  with_program(() => {
    linked = "See <text:a xlink:href='https://example.org'>this</text:a>."
    copies = [copy expansion, expansion.replace("half", "most")].map(it => chapter_with([
      (expansion, comment("Bo", linked, it)),
    ]))
    (_, first) =
      collated([chapter_with([("half", "38%")]), copies[0], copies[1], copy_with_proposals()])
    revised = saved("out/annotated.fodt").replace("38%", "42%")
    (_, second) =
      collated([revised, regions("A")], "next", "4 matched", earlier: resaved(answered("out")))
    expect second.passages() == first.passages().map(it => it.replace("38%", "42%"))
    expect below_quotations(second)[..2] == [
      "Proposed: 0.25",
      "Now reads: {expansion.replace("half", "42%")},\nIn out2: {expansion.replace("half", "most")}",
    ]
    expect second.comments()[1] == "See this.\nLink: https://example.org"
  })
}

test "a paragraph of the present wording isn't kept as a quotation" {
  with_program(() => {
    passage = "{ice}</text:p><text:p>In short: {rain}"
    _ = collated([file_of(p(passage.replace("1979", "1980"))), file_of(p(on(passage)))])
    restored = saved("out/annotated.fodt").replace("1980", "1979")
    (_, responses) =
      collated([restored, regions("A")], "next", "1 matched", earlier: answered("out"))
    expect responses.passages() == ["{ice}\nIn short: {rain}"]
  })
}

test "an editor's words place a comment, or are offered, or are reported" {
  with_program(() => {
    (picture, caption) = ("<draw:frame/>", p("Figure 1. Sea level since 1900."))
    current = h("Sea level")
      + p("{rose} {rate}")
      + p(picture)
      + caption
      + h("Deltas")
      + p("Sinking land adds to the rise. {floods} Rice farms are the most exposed.")
      + h("Islands")
      + p("Reefs give less shelter as they erode. {floods} Fresh water may turn salty.")
    ann = h("Sea level")
      + p("{rose} {rate}".replace("0.20 m", comment("Ann", "Range?", "0.20 m")))
      + p(comment("Ann", "Axis?", picture))
      + caption
      + p(comment("Ann", "Not all.", "Tide gauges are unreliable before 1950."))
      + p("{comment("Ann", "Too strong.", venice_floods)} Satellites now cover most of the ocean.")
      + h("Impacts")
      + p(comment("Ann", "How much?", floods))
    files = [file_of(current), file_of(ann)]
    (_, first) = collated(files, counts: "1 placed, 2 for an editor to place, 2 not found")
    filled = with_lines(answered("out"), [
      (1, "Place: rose by two metres"),
      (2, "Place: as they erode. {floods}"),
      (3, "Place: figure 1"),
      (4, "Place: between 1901 and 2018"),
      (5, "Place: Coastal flooding"),
    ])

    counts = "5 comments: 4 placed, 1 for an editor to place, 0 not found\nEarlier rows: 5 matched"
    warning = "collate: table: row 1: the draft doesn't have the words to place it on\n"
    second = collated(files, "second", counts, earlier: filled, warnings: warning)
    third = collated(
      [saved("second/annotated.fodt"), files[1]],
      "third",
      counts,
      earlier: saved("second/responses.fodt"),
      warnings: warning,
    )
    for (draft, responses) in [second, third] {
      expect responses.rows.map(it => "{it[0]} {it[5]}").join("|")
        == "1 Re 1|4 Re 4|3 Re 3|2 Re 2|5 Re 5"
      expect draft.body.contains("[0.20 m] [between 1901 and 2018.]")
      expect draft.body.contains("[Figure 1.]") and draft.body.contains("erode. [{floods}]")
      expect responses.locations()[0] == "Sea level, paragraph 1\nPlace: rose by two metres"
      expect responses.locations()[4].starts_with("One of these:\nDeltas, paragraph 1\n")
      expect responses.locations().all(it => it.count("\nPlace: ") == 1)
      expect responses.passages().map(it => copy it.lines()[0]).sorted()
        == first.passages().sorted()
    }
  })
}

test "the last of an editor's lines counts, and never moves the draft's own comment" {
  with_program(() => {
    files = [chapter_with([(rose, comment("Bo", "Mine.", rose))]), chapter_with([(rate, on(rate))])]
    _ = collated(files)
    filled = with_lines(answered("out"), [
      (1, "Place: Soils"),
      (2, "Place: Drought"),
      (2, "Place: methane"),
    ])
    (draft, responses) = collated(
      files,
      "next",
      "2 placed",
      earlier: filled,
      warnings: "collate: table: row 1: the draft's own comments never move\n",
    )
    expect draft.body == viewer.view(files[0]).body.replace("methane", "[methane]")
    expect responses.locations() == [
      "Sea level, paragraph 1\nPlace: Soils",
      "Land, paragraph 1\nPlace: Drought\nPlace: methane",
    ]
  })
}

test "like rows keep their numbers wherever an editor moves one" {
  (number, heading, expected) =
    each((1, "Bb", "1 Bb|2 Bb"), (1, "Cc", "1 Cc|2 Bb"), (2, "Aa", "1 Aa|2 Aa"))
  with_program(() => {
    files = [regions("Aa Bb Cc"), regions("Aa Bb Cc", "Aa Bb")]
    _ = collated(files)
    filled = with_lines(answered("out"), [(number, "Place: {heading} {ice} {rain}")])
    second = collated(files, "second", "2 matched", earlier: filled)
    again = [saved("second/annotated.fodt"), files[1]]
    third = collated(again, "third", "2 comments", earlier: saved("second/responses.fodt"))
    for (_, responses) in [second, third] {
      expect responses.rows.map(it => "{it[0]} {it[1].cut(',').0}").sorted().join("|") == expected
    }
  })
}

test "a heading that begins with 'Place:' isn't taken for an editor's line" {
  count = each(1, 2)
  with_program(() => {
    files = [file_of((h("Place: deltas") + p(rain)).repeat(count)), file_of(p(on(rain)))]
    (_, first) = collated(files)
    expect collated(files, "next", "1 matched", earlier: answered("out")).1.locations()
      == first.locations()
  })
}

test "a table that can't be carried is named, and nothing is written" {
  with_review(() => {
    expect run_command("draft ann bo -o out").exit_code == 0
    write_file("twice", answered("out").replace(">2<", ">1<"))
    write_file("page", "<html/>")
    for (name, reason) in [
      ("twice", "the number 1 is used twice"),
      ("ann", "it isn't a response table"),
      ("page", "it isn't a response table (.fodt)"),
      ("missing", "no such file or folder"),
    ] {
      expect run_command("draft ann --earlier {name} -o next")
        == CommandResult { exit_code: 1, stderr: "collate: {name}: {reason}\n" }
      expect read_file("next/responses.fodt") is none
    }
  })
}

test "a row that's in several tables is one, with the response that any of them has" {
  with_first_round(() => {
    counts = "4 comments: 3 placed, 0 for an editor to place, 1 not found\nEarlier rows:"
    (_, first) = collated_by_name(
      "draft ann bo",
      "first",
      "{counts} 3 matched, 0 unmatched, 2 with a response\n",
      earlier: "sea land",
    )
    expect exchanges(first) == ["4 Range? ", "1 Source? Re 1", "2 How much? Re 2", "3 Too strong. "]

    (_, second) = collated_by_name(
      "draft ann bo",
      "second",
      "{counts} 4 matched, 0 unmatched, 2 with a response\n",
      earlier: "first/responses.fodt sea",
    )
    expect second == first
  })
}

test "an unmatched row that's in several tables is counted and listed once" {
  with_first_round(() => {
    counts = "1 comment: 1 placed, 0 for an editor to place, 0 not found\n"
      + "Earlier rows: 0 matched, 3 unmatched, 2 with a response\n"
    expect exchanges(collated_by_name("draft bo", "next", counts, earlier: "land sea").1)
      == ["4 Range? ", "1 Source? Re 1", "2 How much? Re 2", "3 Too strong. "]
  })
}

test "authors may delete each other's rows, and new ones are numbered on from any table's" {
  with_first_round(() => {
    write_file("sea", without_rows(saved("sea"), [2, 3]))
    write_file("land", without_rows(saved("land"), [1, 3]))
    write_file("cities", without_rows(saved("cities"), [1, 2]))
    expect viewer.view(saved("land")).comments() == ["How much?"]
    counts = "4 comments: 3 placed, 0 for an editor to place, 1 not found\n"
      + "Earlier rows: 3 matched, 0 unmatched, 3 with a response\n"
    expect exchanges(collated_by_name("draft ann bo", "next", counts, earlier: "cities sea land").1)
      == ["4 Range? ", "1 Source? Re 1", "2 How much? Re 2", "3 Too strong. Re 3"]
  })
}

test "different responses in one row are both kept, and reported" {
  files = each("draft ann bo", "draft bo")
  with_first_round(() => {
    write_file("other", saved("sea").replace("Re 1", "Rejected."))
    warning = "collate: sea, other: row 1: the responses differ, so each is kept\n"
    (_, responses) = collated_by_name(
      files,
      "next",
      "2 with a response",
      earlier: "land sea other",
      warnings: warning,
    )
    expect exchanges(responses)[1] == "1 Source? Re 1\nRejected."
  })
}

test "a row gets an editor's line from one table, and its response from another" {
  tables = each("editor cities", "cities editor")
  with_first_round(() => {
    write_file("editor", with_lines(share("out", []), [(3, "Place: {floods}")]))
    counts = "3 comments: 3 placed, 0 for an editor to place, 0 not found\n"
      + "Earlier rows: 3 matched, 0 unmatched, 1 with a response\n"
    (_, responses) = collated_by_name("draft ann", "next", counts, earlier: tables)
    expect exchanges(responses) == ["1 Source? ", "3 Too strong. Re 3", "2 How much? "]
    expect margin("next/annotated.fodt")[1] == "[#3] Ann: Too strong. {floods}"
  })
}

test "the last line that a table adds counts, also after a round as an unmatched row" {
  with_first_round(() => {
    for (name, words) in [("sea", "Drought"), ("land", "Soils"), ("cities", "Drought")] {
      write_file(name, with_lines(saved(name), [(3, "Place: {words}")]))
    }

    (_, matched) =
      collated_by_name("draft ann bo", "matched", "3 matched", earlier: "sea land cities")
    expect matched.locations()[3] == "Land, paragraph 2\nPlace: Drought\nPlace: Soils"
    expect margin("matched/annotated.fodt")[3] == "[#3] Ann: Too strong. Soils"

    (_, unmatched) =
      collated_by_name("draft bo", "unmatched", "3 unmatched", earlier: "sea land cities")
    expect unmatched.locations()[3] == "Not found\nPlace: Drought\nPlace: Soils"
    expect collated_by_name(
      "draft ann bo",
      "later",
      "4 matched",
      earlier: "unmatched/responses.fodt",
    ).1 == matched
  })
}

test "a warning about a line names the table that it came from" {
  with_first_round(() => {
    for name in ["editor", "same"] {
      write_file(name, with_lines(share("out", []), [(3, "Place: floods in Venice")]))
    }

    write_file("other", with_lines(share("out", []), [(3, "Place: Soils")]))
    for at, tables in ["editor sea", "sea editor", "other editor sea same other"] {
      expect run_with("draft ann", tables, "next{at}") == CommandResult {
        stdout: "3 comments: 2 placed, 0 for an editor to place, 1 not found\n"
          + "Earlier rows: 3 matched, 0 unmatched, 1 with a response\n",
        stderr: "collate: editor: row 3: the draft doesn't have the words to place it on\n",
      }
    }

    expect run_with("ann bo", "sea editor land", "own").stderr
      == "collate: editor: row 3: the draft's own comments never move\n"
  })
}

test "a table that's refused alone is refused wherever it's named" {
  with_first_round(() => {
    write_file("sea", saved("sea").replace(">1<", ">1a<"))
    for tables in ["sea", "sea land", "land sea", "land sea cities", "sea sea"] {
      expect run_with("draft ann", tables, "next") == CommandResult {
        exit_code: 1,
        stderr: "collate: sea: a row's number, '1a', isn't a positive whole number\n",
      }

      expect read_file("next/responses.fodt") is none
    }
  })
}

test "tables that have one number on different remarks are refused" {
  with_first_round(() => {
    expect run_command("draft ann bo -o afresh").exit_code == 0
    expect_clash("draft ann bo", "sea", "afresh/responses.fodt", 1)
  })
}

test "tables that have one number on one remark about different passages are refused" {
  (is_dated, files) =
    each((true, "a0 a1 b1"), (false, "a0 a1 b1"), (false, "a0 a1"), (false, "a0 b0"))
  with_program(() => {
    for (folder, passage) in [("a", causes), ("b", soils)] {
      marked = chapter_with([(passage, on(passage))])
      _ = collated([chapter_with([]), if is_dated { marked } else { undated(marked) }], folder)
    }

    expect_clash(files, "a/responses.fodt", "b/responses.fodt", 1)
  })
}

test "tables that have one number on different repetitions of a passage are refused" {
  (marked, files) = each(("Aa", "a0 a1 b1"), ("Aa Bb", "a0 b1"), ("Aa Bb", "a0 b0"))
  line = each("", "Place: Cc")
  with_program(() => {
    _ = collated([regions("Aa Bb Cc"), regions("Aa Bb Cc", "Bb")], "a")
    _ = collated([regions("Aa Bb Cc"), regions("Aa Bb Cc", marked)], "b")
    write_file("filled", with_lines(answered("a"), [(1, line)]))
    expect_clash(files, "filled", "b/responses.fodt", 1)
  })
}

test "a row is still one if a later round quoted another of its comment's files" {
  (is_dated, files) = each((true, "out0 out1"), (false, "out0 out1 out2"))
  with_program(() => {
    marked = chapter_with([(causes, on(causes))])
    ann = if is_dated { marked } else { undated(marked) }
    (_, first) = collated([chapter_with([]), ann])
    older = ann.replace("1960s", "1970s")
    (_, second) =
      collated([chapter_with([]), older, ann], "second", "1 matched", earlier: share("out", []))
    expect second.passages() != first.passages()
    expect_late_answers(files, ["1 ? Re 1"])
  })
}

test "like rows are still one each if a new draft or an editor has changed their Locations" {
  (headings, line) = each(("Aa Bb Cc", ""), ("Xx Yy", ""), ("Aa Bb Cc", "Place: Bb Arctic"))

  with_program(() => {
    ann = regions("Aa Bb Cc", "Aa Bb")
    (_, first) = collated([regions("Aa Bb Cc"), ann])
    opening = if line.is_empty() { p("In brief.") } else { "" }
    revised = regions(headings).replace("</text:h>", "</text:h>{opening}")
    filled = with_lines(share("out", []), [(1, line)])
    (_, second) =
      collated([revised, ann, saved("out/annotated.fodt")], "second", "2 matched", earlier: filled)
    expect second.locations()[0].lines()[0] != first.locations()[0]
    expect_late_answers("out0 out1", ["1 ? Re 1", "2 ? Re 2"])
  })
}

test "a row that an editor moved to a like row's old Location wasn't renumbered" {
  with_program(() => {
    _ = collated([regions("Aa Bb Cc"), regions("Aa Bb Cc", "Aa Bb")])
    renamed = saved("out/annotated.fodt").replace(">Aa<", ">Xx<").replace(">Cc<", ">Aa<")
    filled = with_lines(share("out", []), [(2, "Place: Aa Arctic")])
    _ = collated([renamed, regions("Aa")], "second", "2 matched", earlier: filled)
    expect_late_answers("out0 out1", ["1 ? Re 1", "2 ? Re 2"])
  })
}

test "a response doesn't pass to a like comment that new paragraphs shift to its Location" {
  added = each(p(soils), p(soils) + p(drought))
  with_program(() => {
    body = [rose, shading, causes, shading, carbon].map(it => p(it)).join("")
    ann = file_of(body.replace("CMIP6 models", on("CMIP6 models")))
    _ = collated([file_of(body), ann])
    (_, responses) = collated(
      [file_of(added + body), ann],
      "next",
      "2 comments: 2 placed, 0 for an editor to place, 0 not found\n"
        + "Earlier rows: 0 matched, 2 unmatched, 2 with a response\n",
      earlier: answered("out"),
    )
    expect exchanges(responses) == ["3 ? ", "4 ? ", "1 ? Re 1", "2 ? Re 2"]
  })
}

test "the Location still decides if it leaves only rows or only comments over, or another heading's" {
  (first, second, expected) = each(
    (".A.B", ".a.B", "2 ? Re 2|1 ? Re 1"),
    (".A.B.c", ".A.B.C", "1 ? Re 1|2 ? Re 2|3 ? "),
    (".A.B|C", ".A.B|.C", "1 ? Re 1|2 ? Re 2|4 ? |3 ? Re 3"),
    (".A.B", "...A|B", "3 ? |4 ? |1 ? Re 1|2 ? Re 2"),
  )

  with_program(() => {
    _ = collated([shaded(first.lower_ascii()), shaded(first)])
    files = [shaded(second.lower_ascii()), shaded(second)]
    expect exchanges(collated(files, "next", earlier: answered("out")).1).join("|") == expected
  })
}

test "a row that an editor moved doesn't unsettle a like one under its heading, or hide a shift" {
  (number, shifted) = each((1, "....A.B"), (2, "A.B"))
  with_program(() => {
    files = [shaded("..a.b"), shaded("..A.B")]
    _ = collated(files)
    filled = with_lines(answered("out"), [(number, "Place: First")])
    (_, responses) = collated(files, "next", "2 matched", earlier: filled)
    expect exchanges(responses).sorted() == ["1 ? Re 1", "2 ? Re 2"]
    _ = collated(
      [shaded(shifted.lower_ascii()), shaded(shifted)],
      "shifted",
      "0 matched",
      earlier: filled,
    )
  })
}

test "a comment that an editor moved to a like passage still has one row" {
  with_program(() => {
    early = with_twins(0, cites: false)
    _ = collated([with_twins(), early])
    filled = with_lines(answered("out"), [(1, "Place: {wet.cut_text(" in most").0}")])
    _ = collated([with_twins(), early], "moved", "1 matched", earlier: filled)
    (_, responses) = collated(
      [saved("moved/annotated.fodt"), early],
      "next",
      "1 comment: 1 placed, 0 for an editor to place, 0 not found\n"
        + "Earlier rows: 1 matched, 0 unmatched, 1 with a response\n",
      earlier: saved("moved/responses.fodt"),
    )
    expect responses.locations()[0].starts_with("Body, paragraph 2\n")
  })
}

test "a late comment on a repetition doesn't take the row of one that an editor moved, or that's missing" {
  (current, line) = each(("moved/annotated.fodt", "Place: {soils}"), ("draft", ""))
  with_program(() => {
    write_file("draft", repeating(floods, floods))
    write_file("early", repeating(on(floods), floods))
    write_file("late", repeating(floods, on(floods)))
    expect run_command("draft early -o first").exit_code == 0
    write_file("table", with_lines(answered("first"), [(1, line)]))
    expect run_with("draft early", "table", "moved").exit_code == 0

    earlier = "moved/responses.fodt"
    expect exchanges(collated_by_name("{current} early", "own", "1 comment:", earlier: earlier).1)
      == ["1 ? Re 1"]
    expect exchanges(collated_by_name("{current} late", "next", earlier: earlier).1).sorted()
      == ["1 ? Re 1", "2 ? "]
  })
}

test "of two runs that save to one folder at once, one gets it whole and the other fails" {
  scenarios.run(save_arguments, autostart: false, () => check_concurrent("ann", "bo", busy: [
    "in progress",
  ]))
}

test "a folder that was made while the copies were being read is left alone" {
  scenarios.run(only_save, autostart: false, files: [("out/notes", "Agreed.".bytes)], () => {
    expect run_command("").exit_code == 1
    expect read_file("out/notes") == "Agreed." and read_file("out/responses.fodt") is none
  })
}

test "whatever fails, there are both files or neither" {
  scenarios.run(only_save, autostart: false, () => check_all_or_nothing(""))
}
