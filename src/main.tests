// These tests run the real main, with the real Python, on a simulated disk. They cover the command
// line and saving, and scenes/ has a file for each other subject.
import random
import server/scenarios {
  CommandResult, check_all_or_nothing, check_concurrent, read_file, run_command, write_file,
}
import ./prose {
  carbon, causes, century, deltas, drought, expansion, fire, floods, heatwaves, ice, islands, rain,
  rate, rose, seas, shading, soils, venice_floods,
}
import ./samples { automatic, comment, file_of, in_style, lowered, p, raised, style }
import ./scenes/drafts {
  chapter_with, copy_saying, copy_with_proposals, h, on, regions, repeating, undated, wet,
  with_first_round, with_review, with_twins,
}
import ./scenes/filled_tables { answered, resaved, share, with_lines, without_rows }
import ./scenes/runs {
  below_quotations, collated, collated_by_name, exchanges, margin, new_wordings, output, run_with,
  saved,
}
import ./typist { Typist }
import ./viewer

with scenarios

pub fn with_program(scene: fn()) { scenarios.run(main, autostart: false, scene) }

// Returns a file in which Bo, an author, changed "medium" to `now` and left a comment.
fn revised_by_bo(now: Str) -> Text {
  changes = samples.deletion("Bo", "medium") + samples.insertion("Bo")
  finding = "Seas rise ({samples.marker}{samples.inserted(now)} confidence)."
  file_of(
    changes.replace("</dc:creator>", "</dc:creator><dc:date>2026-10-01T12:00:00</dc:date>")
      + p(comment("Bo", "Revised.", ice))
      + p(finding)
  )
}

// Returns ways for Ann to edit "by 0.20 m", each with the proposals that her row should have. The
// deletion is her own, of `struck`, and the insertion ct4 is Bo's.
fn ways_to_propose() -> List<(Text, Text, List<Text>)> {
  (marker, pin) = (samples.marker, samples.pin("Ann", "?"))
  (typed, other) = (samples.inserted("0.25"), samples.inserted("7", "ct3"))
  units = "10{in_style("Up", "3")} t CO{in_style("Down", "2")}"
  [
    ("0.20", "by {on(marker + typed)} m", ["0.25"]),
    ("0.20", "by {on(typed)}{marker} m", ["0.25"]),
    (on("0.20"), "by {marker}{typed} m", ["0.25"]),
    ("0.20", on("by {marker}{typed} m"), ["0.25"]),
    ("0.20", "by {marker}{typed}{pin} m", ["0.25"]),
    ("0.20", "by {on(marker + typed + other)} m", ["0.257"]),
    ("0.20", "by {marker}{on(samples.inserted(units))} m", ["10^3 t CO_2"]),
    ("0.20", "by {on(marker)} m", []),
    ("0.20", "{on("by")} {marker}{typed} m", []),
    ("0.20", "by {on(marker + samples.inserted("0.25", "ct4"))} m", []),
    ("", "by 0.20 m{samples.inserted(" or {on(units)}")}", ["or 10^3 t CO_2"]),
    ("", "by 0.20 m{samples.inserted(" or{pin} so")}", ["or so"]),
    ("", "by{on(" {samples.inserted("0.25-")}")}{other}0.20 m", ["0.25-7"]),
    ("", "by 0.20 m {on(samples.inserted("One.</text:p><text:p>Two."))}", ["One.\nTwo."]),
    ("", "by 0.20 m{samples.inserted(samples.footnote(on("Own data.")))}", ["Own data."]),
    ("", "by {on("{samples.inserted("about ")}0.20")} m", ["about"]),
    ("", "by {samples.inserted("about ")}{pin}0.20 m", []),
    ("", "by {on(samples.inserted("about ", "ct4"))}0.20 m", []),
  ]
}

fn expect_clash(files: Str, one: Str, other: Str, number: Int) {
  for (first, second) in [(one, other), (other, one)] {
    expect run_with(files, "{first} {second}", "next") == CommandResult {
      exit_code: 1,
      stderr: "collate: {first}, {second}: row {number}: the number seems to be on two different "
        + "comments, so the tables can't be pooled\n",
    }

    expect read_file("next/responses.fodt") is none
  }
}

// Pools a slow author's answers to the round in "out" with the table in "second", in either order.
fn expect_late_answers(files: Str, expected: [Text]) {
  write_file("slow", answered("out"))
  for at, tables in ["slow second/responses.fodt", "second/responses.fodt slow"] {
    expect exchanges(collated_by_name(files, "third{at}", " 0 unmatched", earlier: tables).1)
      == expected
  }
}

// Returns a chapter that has a like paragraph for each letter, and a comment on the capitals. A dot
// stands for another paragraph, and a bar for a heading.
fn shaded(layout: Str) -> Text {
  var body = h("First")
  for at, mark in layout.char_list() {
    body.add(match mark {
      '.' => p("Finding {at}.")
      '|' => h("Second")
      'A'..='Z' => p(shading.replace("CMIP6 models", on("CMIP6 models")))
      else => p(shading)
    })
  }

  file_of(body)
}

// What the authors made of a passage in the annotated draft.
table Outcome | text: Str {
  kept        | floods
  rewritten   | "Storm surges will reach further inland."
  deleted     | ""
}

// The simulation runs this hundreds of times, so it leaves out the parsing, which writes nothing.
fn only_save() -> u8 {
  save("out", "the draft", "the table") catch _ { return 1 }
  0
}

fn save_arguments() -> u8 {
  name = Env.args().first() else panic("the test gives one")
  save("out", "{name}'s draft", "{name}'s table") catch e { return io.report(1, "{e}") }
  0
}

test "comments are placed, left for an editor or listed as not found" {
  with_review(() => {
    expect run_command("draft ann bo ann --out out")
      == CommandResult { stdout: "3 comments: 1 placed, 1 for an editor to place, 1 not found\n" }

    expect margin("out/annotated.fodt") == ["[#1] Ann: By how much? {rain}"]
    expect output("out/annotated.fodt").stories[1].text.plain == "{ice}\n{seas}\n{rain}\n{seas}\n"
    rows = read_file("out/responses.fodt") else ""
    expect rows.contains(">{fire}</text:span>")
    expect ["By how much?", "Which years?", "Source?"].all(wording => rows.count(wording) == 1)
  })
}

test "the draft's own comment is listed, and isn't added again" {
  with_review(() => {
    write_file("again", read_file("ann") else "")
    expect run_command("ann again -o out").stdout.starts_with("1 comment: 1 placed")
    expect margin("out/annotated.fodt") == ["Ann: By how much? {rain}"]
  })
}

test "an annotated draft can be collated again, and its comments get their new numbers" {
  with_review(() => {
    write_file("cy", file_of(p(comment("Cy", "Since when?", ice))))
    expect run_command("draft ann -o first").exit_code == 0
    expect run_command(
      each(
        "first/annotated.fodt cy",
        "first/annotated.fodt cy ann",
        "draft cy first/annotated.fodt",
      ) + " -o second"
    ).stdout.starts_with("2 comments: 2 placed")
    expect margin("second/annotated.fodt")
      == ["[#1] Cy: Since when? {ice}", "[#2] Ann: By how much? {rain}"]
  })
}

test "a comment beside a citation isn't doubled by collating again" {
  with_program(() => {
    cited = "Seas rise <text:bibliography-mark>(Smith et al., 2020)</text:bibliography-mark>"
    ann = file_of(p("{cited}<office:annotation>{p("Too old.")}</office:annotation> and ice melts."))
    _ = collated([file_of(p("{cited} and ice melts.")), ann])
    (draft, responses) = collated([saved("out/annotated.fodt"), ann], "again")
    expect responses.comments() == ["Too old."] and new_wordings(responses) == [none]
    expect draft.margin == ["Too old."]
  })
}

test "one remark on both ends of a range has two rows, also when it's collated again" {
  with_program(() => {
    range = ["1.5", "4.5"].map(number => comment("Ann", "Check this.", number)).join("–")
    ann = file_of(p("Warming of {range} degrees is expected."))
    first = collated([file_of(p("Warming of 1.5–4.5 degrees is expected.")), ann, ann])
    again = collated([saved("out/annotated.fodt"), ann], "again")
    alone = collated([saved("out/annotated.fodt"), file_of(p(ice))], "alone")
    for (draft, responses) in [first, again, alone] {
      expect draft.margin == ["Check this.", "Check this."] and responses.comments() == draft.margin
    }
  })
}

test "every unreadable copy is named, and nothing is written" {
  with_review(() => {
    write_file("zipped", "PK\x03\x04")
    write_file("page", "<html/>")
    expect run_command("draft zipped ann page missing -o out") == CommandResult {
      exit_code: 1,
      stderr: """
        collate: zipped: not flat OpenDocument text (.fodt): not well-formed (invalid token): line 1, column 2
        collate: page: not flat OpenDocument text (.fodt)
        collate: missing: no such file or folder

        """,
    }

    expect read_file("out/responses.fodt") is none
  })
}

test "responses that have been filled in aren't overwritten" {
  with_review(() => {
    expect run_command("draft ann -o out").exit_code == 0
    write_file("out/responses.fodt", "Agreed.")
    expect run_command("draft ann bo -o out").stderr.contains("already exists")
    expect read_file("out/responses.fodt") == "Agreed."
  })
}

test "a copy and a folder have to be named" {
  with_review(() => {
    expect run_command(each("draft -o out", "draft ann")).exit_code == 2
  })
}

test "a comment on a number that its reviewer typed over is on that number" {
  with_program(() => {
    sentence = "Sea level rose by 0.20 m between 1901 and 2018."
    typed_over = comment("Ann", "Out of date.", samples.marker + samples.inserted("0.25"))
    changes = samples.deletion("Ann", "0.20") + samples.insertion("Ann")
    (draft, responses) =
      collated([file_of(p(sentence)), file_of(changes + p(sentence.replace("0.20", typed_over)))])
    expect responses.passages() == ["{sentence}\nProposed: 0.25"]
    expect draft.body == sentence.replace("0.20", "[0.20]")
  })
}

test "a comment on an author's new word is on that word, though he left a comment too" {
  with_program(() => {
    (draft, _) =
      collated([revised_by_bo("high"), revised_by_bo(comment("Ann", "Too strong.", "high"))])
    expect draft.body.ends_with("Seas rise [(high] confidence).")
  })
}

test "a comment on a sentence that an author struck isn't put on the next one" {
  with_program(() => {
    body = p("{ice} {comment("Ann", "Source?", samples.marker)} {rain}")
    (_, responses) =
      collated([file_of(p("{ice} {rain}")), file_of(samples.deletion("Bo", fire) + body)])
    expect responses.locations() == ["Not found"] and responses.passages()[0].contains(fire)
  })
}

test "an author's comment in an annotated draft isn't doubled by his own tracked change" {
  with_program(() => {
    softened = undated(comment("Bo", "Softened.", "{samples.marker}likely"))
    body = p(comment("[#1] Ann", "Why?", ice)) + p("It is {softened} to rain.")
    (_, responses) = collated([file_of(samples.deletion("Bo", "very ") + body), file_of(p(ice))])
    expect responses.comments() == ["Why?", "Softened."]
  })
}

test "collating a revised annotated draft again leaves each comment once, on the words that it's on" {
  with_program(() => {
    changed = samples.marker + each("", samples.inserted("high "))
    authors = each(("Bo", "[#1] Ann"), ("[#1] Ann", "Bo"))
    finding =
      comment(authors.0, "Outer.", "We have {comment(authors.1, "Inner.", "{changed}faith")} now.")
    twice = p(rain) + p(comment("[#2] Cy", "Again?", rain))
    revised = file_of(
      samples.deletion("Bo", "low ")
        + samples.insertion("Bo")
        + p(undated(finding))
        + twice.repeat(9)
    )

    (draft, responses) = collated([revised, file_of(p(ice))])
    expect draft.body == viewer.view(revised).body
    expect responses.comments() == ["Outer.", "Inner."] + List<Text>.filled(9, "Again?")
  })
}

test "a numbered comment whose sentence was deleted isn't put on the next one" {
  with_program(() => {
    annotated = chapter_with([("{causes} ", comment("[#1] Ann", "Source?", ""))])
    ann = chapter_with([(causes, comment("Ann", "Source?", causes))])
    (draft, responses) = collated([annotated, ann], counts: "1 comment: 0 placed, 0 for an editor")
    expect draft.margin.is_empty() and responses.locations() == ["Not found"]
    expect responses.passages()[0].contains(causes)
  })
}

test "a row says what its reviewer added, or typed over the passage" {
  with_program(() => {
    (_, responses) = collated([chapter_with([]), copy_with_proposals()])
    expect below_quotations(responses).sorted()
      == ["Proposed: 0.25", "Proposed: {islands}", "Proposed: much"]
  })
}

test "a row proposes just what its own reviewer typed, however the comment lies on it" {
  (struck_text, edited, proposed) = each(ways_to_propose())
  with_program(() => {
    changes = samples.deletion("Ann", struck_text)
      + samples.insertion("Ann")
      + samples.insertion("Ann", "ct3")
      + samples.insertion("Bo", "ct4")
    styles = automatic(style("Up", raised) + style("Down", lowered))
    ann = file_of(changes + p(rose.replace("by 0.20 m", edited)), styles)
    (_, responses) = collated([file_of(p(rose)), ann, ann], counts: "1 comment:")
    expect responses.passages()[0].split_text("\nProposed: ")[1..].map(it => copy it) == proposed
  })
}

test "a comment on text that its reviewer added is placed where that would go" {
  with_program(() => {
    current = chapter_with([])
    (draft, _) = collated([current, copy_with_proposals()], counts: "3 comments: 3 placed")
    expect draft.body
      == viewer.view(current).body
        .replace("0.20", "[0.20]")
        .replace("Coastal", "[Coastal]")
        .replace("more", "[more]")
  })
}

test "a proposal has one row when the authors adopt it in the annotated draft" {
  with_program(() => {
    _ = collated([chapter_with([]), copy_with_proposals()])
    adopted = saved("out/annotated.fodt").replace("fifth. ", "fifth. {islands} ")
    (draft, responses) = collated([adopted, copy_with_proposals()], "again", "3 comments: 3 placed")
    expect draft.body.contains("fifth. [{islands}] Coastal")
    expect below_quotations(responses)[1] == "Proposed: {islands}"
  })
}

test "a comment on a number that was typed over and adopted is on it, and quotes the old one" {
  with_program(() => {
    (draft, responses) =
      collated([chapter_with([("0.20", "0.25")]), copy_with_proposals()], counts: "3 placed")
    expect draft.body.contains("rose by [0.25] m") and responses.passages()[0].contains(rose)
    expect below_quotations(responses)[0] == "Now reads: 0.25\nProposed: 0.25"
  })
}

test "a comment on an adopted replacement has one row, wherever its numbered comment was left" {
  (before, covered, after) = each(("", "0.25", ""), ("0.25", "", ""), ("", "", "0.25"))
  is_dated = each(false, true)
  with_program(() => {
    adopted = chapter_with([("0.20", before + comment("[#1] Ann", "Use this.", covered) + after)])
    files = [adopted, copy_with_proposals()].map(it => if is_dated { it } else { undated(it) })
    (draft, _) = collated(files, counts: "3 comments: 3 placed")
    expect draft.body.contains("rose by [0.25] m")
  })
}

test "each of several proposals with one remark keeps its one row, whichever are adopted" {
  adopted = each("", "{islands} ", "{deltas} ", "{islands} {deltas} ")
  is_dated = each(false, true)
  with_program(() => {
    // The same remark is also on the word that both proposals go with.
    marked = samples.inserted("{on(islands)} {on(deltas)} ") + on("Coastal")
    dated = file_of(samples.insertion("Ann") + p("{causes} {floods.replace("Coastal", marked)}"))
    ann = if is_dated { dated } else { undated(dated) }
    _ = collated([file_of(p("{causes} {floods}")), ann], counts: "3 comments: 3 placed")

    first = saved("out/annotated.fodt")
    revised = first.replace("fifth. ", "fifth. {adopted}")
    (draft, _) = collated([revised, ann, first], "again", "3 comments: 3 placed")
    expect [islands, deltas].all(it => draft.body.contains("[{it}]") == adopted.contains(it))
  })
}

test "a comment that's placed in the annotated draft isn't offered the same place again" {
  with_program(() => {
    numbered = "Annual floods reach the lagoon city {comment("[#1] Ann", "?", "{century}.")}"
    files = [
      chapter_with([(drought, "{numbered} {drought}")]),
      chapter_with([(floods, "Venice will be flooded every winter {on(century)}. {floods}")]),
    ]

    is_dated = each(false, true)
    _ = collated(
      files.map(it => if is_dated { it } else { undated(it) }),
      counts: "1 comment: 1 placed",
    )
  })
}

test "a numbered comment without a time of its own keeps one row, whatever became of its passage" {
  left = each("Warmer water accounts for 38% of it", "Expansion explained half of the rise too", "")
  is_pasted = each(false, true)
  with_program(() => {
    other = if is_pasted { "methane" } else { "no such word" }
    files = [
      chapter_with([
        (expansion, comment("[#1] Ann", "?", left)),
        (other, comment("[#2] Ann", "?", other)),
      ]),
      chapter_with([(expansion, on(expansion)), (other, on(other))]),
    ].map(it => if is_pasted { it } else { undated(it) })

    (draft, responses) = collated(files)
    expect responses.rows.size == if is_pasted { 2 } else { 1 }
    expect responses.passages().count(it => it.lines()[0].contains(causes)) == 1
    expect draft.margin.size == responses.rows.size - if left.is_empty() { 1 } else { 0 }
  })
}

test "the same undated remark on another passage isn't taken for a numbered one" {
  with_program(() => {
    annotated = chapter_with([(expansion, comment("[#1] Ann", "?", each("Warmer water", "")))])
    ann = chapter_with([(floods, "{on("Venice")} will be flooded every winter. {floods}")])
    _ = collated([undated(annotated), undated(ann)], counts: "2 comments")
  })
}

test "numbers and responses outlast a late copy, a missing one and a new draft" {
  with_program(() => {
    current = chapter_with([])
    ann = chapter_with([
      (
        causes,
        "{comment("Ann", "Source?", causes)} {comment("Ann", "Too strong.", venice_floods)}",
      ),
      ("methane", comment("Ann", "How much?", "methane")),
    ])
    bo = chapter_with([("0.20 m", comment("Bo", "Range?", "0.20 m"))])
    _ = collated([current, ann])
    amount = "Re 2</text:p><text:p>10{in_style("collated-raised", "9")} t"
    expected: List<Text> = [
      "4 Range? ",
      "1 Source? Re 1",
      "2 How much? Re 2\n10^9 t",
      "3 Too strong. ",
    ]

    (_, late) = collated(
      [current, ann, bo],
      "late",
      "4 comments: 3 placed, 0 for an editor to place, 1 not found\n"
        + "Earlier rows: 3 matched, 0 unmatched, 2 with a response\n",
      earlier: answered("out").replace("Re 2", amount).replace("Re 3", ""),
    )
    expect exchanges(late) == expected
    expect margin("late/annotated.fodt").map(it => copy it.cut(':').0)
      == ["[#4] Bo", "[#1] Ann", "[#2] Ann"]

    (draft, missing) = collated(
      [current, bo],
      "missing",
      "1 comment: 1 placed, 0 for an editor to place, 0 not found\n"
        + "Earlier rows: 1 matched, 3 unmatched, 2 with a response\n",
      earlier: saved("late/responses.fodt"),
    )
    expect draft.margin == ["Range?"] and missing.rows[1..] == late.rows[1..]

    (_, revised) = collated(
      [chapter_with([("{carbon} ", "")]), ann, bo],
      "revised",
      "4 comments: 2 placed, 0 for an editor to place, 2 not found\n"
        + "Earlier rows: 4 matched, 0 unmatched, 2 with a response\n",
      earlier: saved("missing/responses.fodt"),
    )
    expect exchanges(revised).sorted() == expected.sorted()
  })
}

test "any comment is matched, and any response reads as its author wrote it" {
  set_time_limit(120s)
  (seed, is_named) = each((u8(0), true), (u8(1), false))
  with_program(() => {
    var rng = random.new(seed), author = Typist { habit: seed }
    current = file_of(p("The seas rise."))
    ann = copy_saying(List.filled_by(100, _ => typist.any_wording(edit rng)), seed)
    (_, first) = collated([current, ann])
    answers = first.rows.map(_ => typist.any_wording(edit rng))
    var filled = answered("out")
    for at, lines in answers {
      filled = filled.replace(p("Re {at + 1}"), author.paragraphs(lines))
    }

    filled = filled
      .replace("</office:styles>", "{author.common}</office:styles>")
      .replace("</office:automatic-styles>", "{author.automatic}</office:automatic-styles>")

    counts = if is_named { " 0 unmatched" } else { " 0 matched" }
    (_, second) =
      collated([current, if is_named { ann } else { current }], "next", counts, earlier: filled)
    expect second.comments() == first.comments()
    expect second.rows.map(it => it[5]) == answers.map(lines => typist.as_viewed(lines))
  })
}

test "a like remark on another passage only gets the row if it has a time of day" {
  is_dated = each(false, true)
  with_program(() => {
    copies = [causes, "methane"]
      .map(it => chapter_with([(it, on(it))]))
      .map(it => if is_dated { it } else { undated(it) })
    _ = collated([chapter_with([]), copies[0]])
    (_, responses) =
      collated([chapter_with([]), copies[1]], "next", "1 comment:", earlier: answered("out"))
    expect exchanges(responses).join("|") == if is_dated { "1 ? Re 1" } else { "2 ? |1 ? Re 1" }
  })
}

test "a time of day doesn't match a row if another row or comment has it too" {
  with_program(() => {
    one = chapter_with([(causes, on(causes))])
    two = chapter_with([(soils, on(soils)), (rose, on(rose))])
    (first, second) = each((one, two), (two, one))
    _ = collated([chapter_with([]), first])
    _ = collated(
      [chapter_with([]), second],
      "next",
      "Earlier rows: 0 matched",
      earlier: answered("out"),
    )
  })
}

test "among like passages the Location decides, or else the row is unmatched" {
  (first, headings, second, expected) = each(
    ("B", "A B C", "A B C", "2 ? |1 ? Re 1|3 ? "),
    ("A B", "A B C", "B", "2 ? Re 2|1 ? Re 1"),
    ("A B", "B X C", "B X", "2 ? Re 2|3 ? |1 ? Re 1"),
    ("B", "X Y", "X Y", "2 ? |3 ? |1 ? Re 1"),
    ("A B", "X Y", "X Y", "3 ? |4 ? |1 ? Re 1|2 ? Re 2"),
  )

  with_program(() => {
    _ = collated([regions("A B C"), regions("A B C", first)])
    (_, responses) =
      collated([regions(headings), regions(headings, second)], "next", earlier: answered("out"))
    expect exchanges(responses).join("|") == expected
  })
}

test "rows that read just alike keep their numbers, unless a comment is missing" {
  with_program(() => {
    (plain, marked) = (samples.footnote("Ibid."), samples.footnote(on("Ibid.")))
    files = [plain + plain, marked + marked, plain + marked].map(it => file_of(p(ice + it)))
    _ = collated(files[..2])
    expect exchanges(collated(files[..2], "both", "2 matched", earlier: answered("out")).1)
      == ["1 ? Re 1", "2 ? Re 2"]
    _ = collated([files[0], files[2]], "one", "0 matched", earlier: answered("out"))
  })
}

test "a number makes one comment of a rewritten passage and its original" {
  with_program(() => {
    ann = undated(chapter_with([("0.20 m", on("0.20 m")), (causes, on(causes))]))
    older = ann.replace("since the 1960s", "since the 1970s")
    _ = collated([chapter_with([]), ann, older], counts: "2 comments")
    rewriting = "Warmer water accounts for most of it."
    revised = saved("out/annotated.fodt")
      .replace(causes, rewriting)
      .replace("Coastal flooding", "Floods on coasts")
      .replace(drought, each(copy drought, "{causes} {drought}"))

    (draft, responses) = collated(
      [revised, ann, older],
      "next",
      "2 comments: 2 placed, 0 for an editor to place, 0 not found\n"
        + "Earlier rows: 2 matched, 0 unmatched, 2 with a response\n",
      earlier: resaved(answered("out")),
    )
    expect exchanges(responses) == ["1 ? Re 1", "2 ? Re 2"] and draft.body.contains("[{rewriting}]")
    expect responses.passages()[1].contains(causes) and new_wordings(responses) == [none, rewriting]
  })
}

test "a number outranks a Location that has shifted, and a like passage keeps its own comment" {
  with_program(() => {
    _ = collated([regions("A B C"), regions("A B C", "A B")])
    renamed = saved("out/annotated.fodt").replace(">B<", ">X<").replace(">A<", ">B<")
    (_, shifted) = collated(
      [renamed, regions("A")],
      "shifted",
      "2 matched",
      earlier: answered("out"),
      are_poolable: false,
    )
    expect exchanges(shifted) == ["1 ? Re 1", "2 ? Re 2"]

    _ = collated([regions("A B C"), regions("A B C", "A")], "one")
    (_, late) = collated(
      [saved("one/annotated.fodt"), regions("A B C", "C"), regions("A B C", "A")],
      "late",
      "2 comments",
      earlier: answered("one"),
    )
    expect exchanges(late) == ["1 ? Re 1", "2 ? "]
  })
}

test "a number from before the rows were renumbered doesn't move a response" {
  with_program(() => {
    files = each(
      [regions("A B C"), regions("A B C", "B C"), regions("A B C", "A")],
      [
        chapter_with([]),
        chapter_with([("methane", on("methane")), ("doubled", on("doubled"))]),
        chapter_with([("thaw", on("thaw"))]),
      ],
    )

    _ = collated(files[..2], "first")
    again = [saved("first/annotated.fodt")][..] + files[1..]
    _ = collated(again, counts: "3 comments")
    (_, responses) = collated(again, "next", "3 matched", earlier: answered("out"))
    expect exchanges(responses) == ["1 ? Re 1", "2 ? Re 2", "3 ? Re 3"]
    expect saved("next/annotated.fodt") == saved("out/annotated.fodt")
  })
}

test "like originals that are both gone keep their rows, whether or not both are numbered" {
  is_numbered = each(false, true)
  with_program(() => {
    ann = regions("A B C", "A B")
    _ = collated([regions("A B C"), ann])
    second = if is_numbered { comment("[#2] Ann", "?", soils) } else { copy soils }
    revised = chapter_with([(rose, comment("[#1] Ann", "?", rose)), (soils, second)])
    filled = with_lines(answered("out"), [(2, "Place: {soils}")])
    (_, responses) = collated([revised, ann], "next", "2 comments: 2 placed", earlier: filled)
    expect exchanges(responses) == ["1 ? Re 1", "2 ? Re 2"]
  })
}

test "an old number that happens to fit one of two like rows leaves the other its comment" {
  with_program(() => {
    both = comment("[#2] Ann", "?", comment("[#7] Ann", "?", rose))
    files = [chapter_with([(rose, both)]), regions("A")]
    _ = collated(files)
    _ = collated(files, "next", "2 matched", earlier: answered("out"))
  })
}

test "a number isn't out of date because a like remark was on some of the same words" {
  with_program(() => {
    (part, more) = ("is likely", "is likely to increase")
    sections = [part, more].map(it => h("Asia") + p("{ice} {rain.replace(it, on(it))} {seas}"))
    ann = file_of(sections.join(""))
    _ = collated([regions("Asia Asia"), ann])
    kept = rain.replace(more, comment("[#2] Ann", "?", more))
    revised = file_of(h("India") + p("{ice} {kept} {seas.replace("rose", "climbed")}"))
    _ = collated([revised, ann], "next", "2 comments", earlier: answered("out"))
    expect margin("next/annotated.fodt").has("[#2] Ann: ? {more}")
  })
}

test "a numbered comment that was copied keeps its row at its Location" {
  with_program(() => {
    _ = collated([chapter_with([]), chapter_with([(soils, on(soils))])])
    copied = comment("[#1] Ann", "?", "Peat holds most.")
    (_, responses) = collated(
      [chapter_with([(rate, copied), (soils, copied)]), regions("A")],
      "next",
      "2 comments",
      earlier: answered("out"),
    )
    expect exchanges(responses) == ["2 ? ", "1 ? Re 1"]
  })
}

test "without its copies, a row keeps its quotations, proposals and links" {
  with_program(() => {
    linked = "See <text:a xlink:href='https://example.org'>this</text:a>."
    copies = [copy expansion, expansion.replace("half", "most")].map(it => chapter_with([
      (expansion, comment("Bo", linked, it)),
    ]))
    (_, first) =
      collated([chapter_with([("half", "38%")]), copies[0], copies[1], copy_with_proposals()])
    revised = saved("out/annotated.fodt").replace("38%", "42%")
    (_, second) =
      collated([revised, regions("A")], "next", "4 matched", earlier: resaved(answered("out")))
    expect second.passages() == first.passages().map(it => it.replace("38%", "42%"))
    expect below_quotations(second)[..2] == [
      "Proposed: 0.25",
      "Now reads: {expansion.replace("half", "42%")},\nIn out2: {expansion.replace("half", "most")}",
    ]
    expect second.comments()[1] == "See this.\nLink: https://example.org"
  })
}

test "a paragraph of the present wording isn't kept as a quotation" {
  with_program(() => {
    passage = "{ice}</text:p><text:p>In short: {rain}"
    _ = collated([file_of(p(passage.replace("1979", "1980"))), file_of(p(on(passage)))])
    restored = saved("out/annotated.fodt").replace("1980", "1979")
    (_, responses) =
      collated([restored, regions("A")], "next", "1 matched", earlier: answered("out"))
    expect responses.passages() == ["{ice}\nIn short: {rain}"]
  })
}

test "an editor's words place a comment, or are offered, or are reported" {
  with_program(() => {
    (picture, caption) = ("<draw:frame/>", p("Figure 1. Sea level since 1900."))
    current = h("Sea level")
      + p("{rose} {rate}")
      + p(picture)
      + caption
      + h("Deltas")
      + p("Sinking land adds to the rise. {floods} Rice farms are the most exposed.")
      + h("Islands")
      + p("Reefs give less shelter as they erode. {floods} Fresh water may turn salty.")
    ann = h("Sea level")
      + p("{rose} {rate}".replace("0.20 m", comment("Ann", "Range?", "0.20 m")))
      + p(comment("Ann", "Axis?", picture))
      + caption
      + p(comment("Ann", "Not all.", "Tide gauges are unreliable before 1950."))
      + p("{comment("Ann", "Too strong.", venice_floods)} Satellites now cover most of the ocean.")
      + h("Impacts")
      + p(comment("Ann", "How much?", floods))
    files = [file_of(current), file_of(ann)]
    (_, first) = collated(files, counts: "1 placed, 2 for an editor to place, 2 not found")
    filled = with_lines(answered("out"), [
      (1, "Place: rose by two metres"),
      (2, "Place: as they erode. {floods}"),
      (3, "Place: figure 1"),
      (4, "Place: between 1901 and 2018"),
      (5, "Place: Coastal flooding"),
    ])

    counts = "5 comments: 4 placed, 1 for an editor to place, 0 not found\nEarlier rows: 5 matched"
    warning = "collate: table: row 1: the draft doesn't have the words to place it on\n"
    second = collated(files, "second", counts, earlier: filled, warnings: warning)
    third = collated(
      [saved("second/annotated.fodt"), files[1]],
      "third",
      counts,
      earlier: saved("second/responses.fodt"),
      warnings: warning,
    )
    for (draft, responses) in [second, third] {
      expect responses.rows.map(it => "{it[0]} {it[5]}").join("|")
        == "1 Re 1|4 Re 4|3 Re 3|2 Re 2|5 Re 5"
      expect draft.body.contains("[0.20 m] [between 1901 and 2018.]")
      expect draft.body.contains("[Figure 1.]") and draft.body.contains("erode. [{floods}]")
      expect responses.locations()[0] == "Sea level, paragraph 1\nPlace: rose by two metres"
      expect responses.locations()[4].starts_with("One of these:\nDeltas, paragraph 1\n")
      expect responses.locations().all(it => it.count("\nPlace: ") == 1)
      expect responses.passages().map(it => copy it.lines()[0]).sorted()
        == first.passages().sorted()
    }
  })
}

test "the last of an editor's lines counts, and never moves the draft's own comment" {
  with_program(() => {
    files = [chapter_with([(rose, comment("Bo", "Mine.", rose))]), chapter_with([(rate, on(rate))])]
    _ = collated(files)
    filled = with_lines(answered("out"), [
      (1, "Place: Soils"),
      (2, "Place: Drought"),
      (2, "Place: methane"),
    ])
    (draft, responses) = collated(
      files,
      "next",
      "2 placed",
      earlier: filled,
      warnings: "collate: table: row 1: the draft's own comments never move\n",
    )
    expect draft.body == viewer.view(files[0]).body.replace("methane", "[methane]")
    expect responses.locations() == [
      "Sea level, paragraph 1\nPlace: Soils",
      "Land, paragraph 1\nPlace: Drought\nPlace: methane",
    ]
  })
}

test "like rows keep their numbers wherever an editor moves one" {
  (number, heading, expected) =
    each((1, "Bb", "1 Bb|2 Bb"), (1, "Cc", "1 Cc|2 Bb"), (2, "Aa", "1 Aa|2 Aa"))
  with_program(() => {
    files = [regions("Aa Bb Cc"), regions("Aa Bb Cc", "Aa Bb")]
    _ = collated(files)
    filled = with_lines(answered("out"), [(number, "Place: {heading} {ice} {rain}")])
    second = collated(files, "second", "2 matched", earlier: filled)
    again = [saved("second/annotated.fodt"), files[1]]
    third = collated(again, "third", "2 comments", earlier: saved("second/responses.fodt"))
    for (_, responses) in [second, third] {
      expect responses.rows.map(it => "{it[0]} {it[1].cut(',').0}").sorted().join("|") == expected
    }
  })
}

test "a heading that begins with 'Place:' isn't taken for an editor's line" {
  count = each(1, 2)
  with_program(() => {
    files = [file_of((h("Place: deltas") + p(rain)).repeat(count)), file_of(p(on(rain)))]
    (_, first) = collated(files)
    expect collated(files, "next", "1 matched", earlier: answered("out")).1.locations()
      == first.locations()
  })
}

test "a table that can't be carried is named, and nothing is written" {
  with_review(() => {
    expect run_command("draft ann bo -o out").exit_code == 0
    write_file("twice", answered("out").replace(">2<", ">1<"))
    write_file("page", "<html/>")
    for (name, reason) in [
      ("twice", "the number 1 is used twice"),
      ("ann", "it isn't a response table"),
      ("page", "it isn't a response table (.fodt)"),
      ("missing", "no such file or folder"),
    ] {
      expect run_command("draft ann --earlier {name} -o next")
        == CommandResult { exit_code: 1, stderr: "collate: {name}: {reason}\n" }
      expect read_file("next/responses.fodt") is none
    }
  })
}

test "a row that's in several tables is one, with the response that any of them has" {
  with_first_round(() => {
    counts = "4 comments: 3 placed, 0 for an editor to place, 1 not found\nEarlier rows:"
    (_, first) = collated_by_name(
      "draft ann bo",
      "first",
      "{counts} 3 matched, 0 unmatched, 2 with a response\n",
      earlier: "sea land",
    )
    expect exchanges(first) == ["4 Range? ", "1 Source? Re 1", "2 How much? Re 2", "3 Too strong. "]

    (_, second) = collated_by_name(
      "draft ann bo",
      "second",
      "{counts} 4 matched, 0 unmatched, 2 with a response\n",
      earlier: "first/responses.fodt sea",
    )
    expect second == first
  })
}

test "an unmatched row that's in several tables is counted and listed once" {
  with_first_round(() => {
    counts = "1 comment: 1 placed, 0 for an editor to place, 0 not found\n"
      + "Earlier rows: 0 matched, 3 unmatched, 2 with a response\n"
    expect exchanges(collated_by_name("draft bo", "next", counts, earlier: "land sea").1)
      == ["4 Range? ", "1 Source? Re 1", "2 How much? Re 2", "3 Too strong. "]
  })
}

test "authors may delete each other's rows, and new ones are numbered on from any table's" {
  with_first_round(() => {
    write_file("sea", without_rows(saved("sea"), [2, 3]))
    write_file("land", without_rows(saved("land"), [1, 3]))
    write_file("cities", without_rows(saved("cities"), [1, 2]))
    expect viewer.view(saved("land")).comments() == ["How much?"]
    counts = "4 comments: 3 placed, 0 for an editor to place, 1 not found\n"
      + "Earlier rows: 3 matched, 0 unmatched, 3 with a response\n"
    expect exchanges(collated_by_name("draft ann bo", "next", counts, earlier: "cities sea land").1)
      == ["4 Range? ", "1 Source? Re 1", "2 How much? Re 2", "3 Too strong. Re 3"]
  })
}

test "different responses in one row are both kept, and reported" {
  files = each("draft ann bo", "draft bo")
  with_first_round(() => {
    write_file("other", saved("sea").replace("Re 1", "Rejected."))
    warning = "collate: sea, other: row 1: the responses differ, so each is kept\n"
    (_, responses) = collated_by_name(
      files,
      "next",
      "2 with a response",
      earlier: "land sea other",
      warnings: warning,
    )
    expect exchanges(responses)[1] == "1 Source? Re 1\nRejected."
  })
}

test "a row gets an editor's line from one table, and its response from another" {
  tables = each("editor cities", "cities editor")
  with_first_round(() => {
    write_file("editor", with_lines(share("out", []), [(3, "Place: {floods}")]))
    counts = "3 comments: 3 placed, 0 for an editor to place, 0 not found\n"
      + "Earlier rows: 3 matched, 0 unmatched, 1 with a response\n"
    (_, responses) = collated_by_name("draft ann", "next", counts, earlier: tables)
    expect exchanges(responses) == ["1 Source? ", "3 Too strong. Re 3", "2 How much? "]
    expect margin("next/annotated.fodt")[1] == "[#3] Ann: Too strong. {floods}"
  })
}

test "the last line that a table adds counts, also after a round as an unmatched row" {
  with_first_round(() => {
    for (name, words) in [("sea", "Drought"), ("land", "Soils"), ("cities", "Drought")] {
      write_file(name, with_lines(saved(name), [(3, "Place: {words}")]))
    }

    (_, matched) =
      collated_by_name("draft ann bo", "matched", "3 matched", earlier: "sea land cities")
    expect matched.locations()[3] == "Land, paragraph 2\nPlace: Drought\nPlace: Soils"
    expect margin("matched/annotated.fodt")[3] == "[#3] Ann: Too strong. Soils"

    (_, unmatched) =
      collated_by_name("draft bo", "unmatched", "3 unmatched", earlier: "sea land cities")
    expect unmatched.locations()[3] == "Not found\nPlace: Drought\nPlace: Soils"
    expect collated_by_name(
      "draft ann bo",
      "later",
      "4 matched",
      earlier: "unmatched/responses.fodt",
    ).1 == matched
  })
}

test "a warning about a line names the table that it came from" {
  with_first_round(() => {
    for name in ["editor", "same"] {
      write_file(name, with_lines(share("out", []), [(3, "Place: floods in Venice")]))
    }

    write_file("other", with_lines(share("out", []), [(3, "Place: Soils")]))
    for at, tables in ["editor sea", "sea editor", "other editor sea same other"] {
      expect run_with("draft ann", tables, "next{at}") == CommandResult {
        stdout: "3 comments: 2 placed, 0 for an editor to place, 1 not found\n"
          + "Earlier rows: 3 matched, 0 unmatched, 1 with a response\n",
        stderr: "collate: editor: row 3: the draft doesn't have the words to place it on\n",
      }
    }

    expect run_with("ann bo", "sea editor land", "own").stderr
      == "collate: editor: row 3: the draft's own comments never move\n"
  })
}

test "a table that's refused alone is refused wherever it's named" {
  with_first_round(() => {
    write_file("sea", saved("sea").replace(">1<", ">1a<"))
    for tables in ["sea", "sea land", "land sea", "land sea cities", "sea sea"] {
      expect run_with("draft ann", tables, "next") == CommandResult {
        exit_code: 1,
        stderr: "collate: sea: a row's number, '1a', isn't a positive whole number\n",
      }

      expect read_file("next/responses.fodt") is none
    }
  })
}

test "tables that have one number on different remarks are refused" {
  with_first_round(() => {
    expect run_command("draft ann bo -o afresh").exit_code == 0
    expect_clash("draft ann bo", "sea", "afresh/responses.fodt", 1)
  })
}

test "tables that have one number on one remark about different passages are refused" {
  (is_dated, files) =
    each((true, "a0 a1 b1"), (false, "a0 a1 b1"), (false, "a0 a1"), (false, "a0 b0"))
  with_program(() => {
    for (folder, passage) in [("a", causes), ("b", soils)] {
      marked = chapter_with([(passage, on(passage))])
      _ = collated([chapter_with([]), if is_dated { marked } else { undated(marked) }], folder)
    }

    expect_clash(files, "a/responses.fodt", "b/responses.fodt", 1)
  })
}

test "tables that have one number on different repetitions of a passage are refused" {
  (marked, files) = each(("Aa", "a0 a1 b1"), ("Aa Bb", "a0 b1"), ("Aa Bb", "a0 b0"))
  line = each("", "Place: Cc")
  with_program(() => {
    _ = collated([regions("Aa Bb Cc"), regions("Aa Bb Cc", "Bb")], "a")
    _ = collated([regions("Aa Bb Cc"), regions("Aa Bb Cc", marked)], "b")
    write_file("filled", with_lines(answered("a"), [(1, line)]))
    expect_clash(files, "filled", "b/responses.fodt", 1)
  })
}

test "a row is still one if a later round quoted another of its comment's files" {
  (is_dated, files) = each((true, "out0 out1"), (false, "out0 out1 out2"))
  with_program(() => {
    marked = chapter_with([(causes, on(causes))])
    ann = if is_dated { marked } else { undated(marked) }
    (_, first) = collated([chapter_with([]), ann])
    older = ann.replace("1960s", "1970s")
    (_, second) =
      collated([chapter_with([]), older, ann], "second", "1 matched", earlier: share("out", []))
    expect second.passages() != first.passages()
    expect_late_answers(files, ["1 ? Re 1"])
  })
}

test "like rows are still one each if a new draft or an editor has changed their Locations" {
  (headings, line) = each(("Aa Bb Cc", ""), ("Xx Yy", ""), ("Aa Bb Cc", "Place: Bb Arctic"))

  with_program(() => {
    ann = regions("Aa Bb Cc", "Aa Bb")
    (_, first) = collated([regions("Aa Bb Cc"), ann])
    opening = if line.is_empty() { p("In brief.") } else { "" }
    revised = regions(headings).replace("</text:h>", "</text:h>{opening}")
    filled = with_lines(share("out", []), [(1, line)])
    (_, second) =
      collated([revised, ann, saved("out/annotated.fodt")], "second", "2 matched", earlier: filled)
    expect second.locations()[0].lines()[0] != first.locations()[0]
    expect_late_answers("out0 out1", ["1 ? Re 1", "2 ? Re 2"])
  })
}

test "a row that an editor moved to a like row's old Location wasn't renumbered" {
  with_program(() => {
    _ = collated([regions("Aa Bb Cc"), regions("Aa Bb Cc", "Aa Bb")])
    renamed = saved("out/annotated.fodt").replace(">Aa<", ">Xx<").replace(">Cc<", ">Aa<")
    filled = with_lines(share("out", []), [(2, "Place: Aa Arctic")])
    _ = collated([renamed, regions("Aa")], "second", "2 matched", earlier: filled)
    expect_late_answers("out0 out1", ["1 ? Re 1", "2 ? Re 2"])
  })
}

test "a response doesn't pass to a like comment that new paragraphs shift to its Location" {
  added = each(p(soils), p(soils) + p(drought))
  with_program(() => {
    body = [rose, shading, causes, shading, carbon].map(it => p(it)).join("")
    ann = file_of(body.replace("CMIP6 models", on("CMIP6 models")))
    _ = collated([file_of(body), ann])
    (_, responses) = collated(
      [file_of(added + body), ann],
      "next",
      "2 comments: 2 placed, 0 for an editor to place, 0 not found\n"
        + "Earlier rows: 0 matched, 2 unmatched, 2 with a response\n",
      earlier: answered("out"),
    )
    expect exchanges(responses) == ["3 ? ", "4 ? ", "1 ? Re 1", "2 ? Re 2"]
  })
}

test "the Location still decides if it leaves only rows or only comments over, or another heading's" {
  (first, second, expected) = each(
    (".A.B", ".a.B", "2 ? Re 2|1 ? Re 1"),
    (".A.B.c", ".A.B.C", "1 ? Re 1|2 ? Re 2|3 ? "),
    (".A.B|C", ".A.B|.C", "1 ? Re 1|2 ? Re 2|4 ? |3 ? Re 3"),
    (".A.B", "...A|B", "3 ? |4 ? |1 ? Re 1|2 ? Re 2"),
  )

  with_program(() => {
    _ = collated([shaded(first.lower_ascii()), shaded(first)])
    files = [shaded(second.lower_ascii()), shaded(second)]
    expect exchanges(collated(files, "next", earlier: answered("out")).1).join("|") == expected
  })
}

test "a row that an editor moved doesn't unsettle a like one under its heading, or hide a shift" {
  (number, shifted) = each((1, "....A.B"), (2, "A.B"))
  with_program(() => {
    files = [shaded("..a.b"), shaded("..A.B")]
    _ = collated(files)
    filled = with_lines(answered("out"), [(number, "Place: First")])
    (_, responses) = collated(files, "next", "2 matched", earlier: filled)
    expect exchanges(responses).sorted() == ["1 ? Re 1", "2 ? Re 2"]
    _ = collated(
      [shaded(shifted.lower_ascii()), shaded(shifted)],
      "shifted",
      "0 matched",
      earlier: filled,
    )
  })
}

test "a late comment on a like passage keeps its own place, and gets its own row" {
  with_program(() => {
    write_file("draft", with_twins())
    write_file("early", with_twins(0))
    expect run_command("draft early -o first").exit_code == 0
    files = [saved("first/annotated.fodt"), with_twins(1)]
    counts = "4 comments: 4 placed, 0 for an editor to place, 0 not found\n"
    (_, afresh) = collated(files, counts: counts)
    (_, responses) = collated(
      files,
      "next",
      "{counts}Earlier rows: 2 matched, 0 unmatched, 2 with a response\n",
      earlier: answered("first"),
    )

    expect exchanges(responses) == ["1 Cite. Re 1", "2 Why? Re 2", "3 Why? ", "4 Cite. "]
    expect responses.locations() == afresh.locations()
    expect afresh.locations()[1..] == [1, 2, 3].map(it => "Body, paragraph {it}")
  })
}

test "a comment that an editor moved to a like passage still has one row" {
  with_program(() => {
    early = with_twins(0, cites: false)
    _ = collated([with_twins(), early])
    filled = with_lines(answered("out"), [(1, "Place: {wet.cut_text(" in most").0}")])
    _ = collated([with_twins(), early], "moved", "1 matched", earlier: filled)
    (_, responses) = collated(
      [saved("moved/annotated.fodt"), early],
      "next",
      "1 comment: 1 placed, 0 for an editor to place, 0 not found\n"
        + "Earlier rows: 1 matched, 0 unmatched, 1 with a response\n",
      earlier: saved("moved/responses.fodt"),
    )
    expect responses.locations()[0].starts_with("Body, paragraph 2\n")
  })
}

test "whatever became of two like passages, a remark on each has a row, and its own copy adds none" {
  set_time_limit(120s)
  (own, other) = (each(Outcome.all), each(Outcome.all))
  with_program(() => {
    write_file("draft", repeating(floods, floods))
    write_file("early", repeating(on(floods), floods))
    write_file("late", repeating(floods, on(floods)))
    write_file("revised", repeating(comment("[#1] Ann", "?", own.text), other.text))
    expect run_command("draft early -o first").exit_code == 0
    write_file("table", answered("first"))

    for at, copies in ["early", "late", "late early"] {
      for tables in ["", "table"] {
        expect run_with("revised {copies}", tables, "out{at}{tables}").exit_code == 0
        rows = viewer.view(saved("out{at}{tables}/responses.fodt")).rows
        (late, early) =
          (rows.filter(it => it[3].contains("late")), rows.filter(it => not it[3].contains("late")))

        // Two that aren't placed are one comment if they have the same quotation and surroundings.
        if copies == "late early" and own is :deleted and other is not :kept {
          expect rows.map(it => it[1]) == ["Not found"] and rows[0][3].contains("late\nearly")
          continue
        }

        expect early.size == 1 and early[0][5] == if tables.is_empty() { "" } else { "Re 1" }
        unplaced = if copies == "late" and tables.is_empty() {
          "Not on any words"
        } else {
          "Not found"
        }

        expect early[0][1] == if own is :deleted { unplaced } else { "Summary, paragraph 1" }
        expect late.map(it => (it[3], it[5])) == if at == 0 { [] } else { [("Ann\nlate", "")] }
        expect late.all(
          it => it[1] == if other is :kept { "Body, paragraph 1" } else { "Not found" }
        )
      }
    }
  })
}

test "a late comment on a repetition doesn't take the row of one that an editor moved, or that's missing" {
  (current, line) = each(("moved/annotated.fodt", "Place: {soils}"), ("draft", ""))
  with_program(() => {
    write_file("draft", repeating(floods, floods))
    write_file("early", repeating(on(floods), floods))
    write_file("late", repeating(floods, on(floods)))
    expect run_command("draft early -o first").exit_code == 0
    write_file("table", with_lines(answered("first"), [(1, line)]))
    expect run_with("draft early", "table", "moved").exit_code == 0

    earlier = "moved/responses.fodt"
    expect exchanges(collated_by_name("{current} early", "own", "1 comment:", earlier: earlier).1)
      == ["1 ? Re 1"]
    expect exchanges(collated_by_name("{current} late", "next", earlier: earlier).1).sorted()
      == ["1 ? Re 1", "2 ? "]
  })
}

test "a comment on untouched words is placed on them, though it covers an addition too" {
  with_program(() => {
    however =
      "However, newer satellite records suggest that this rise began much earlier than that."
    changes = ["ct2", "ct3", "ct4"].map(id => samples.insertion("Ann", id)).join("")
    ann = chapter_with([
      ("rate", comment("Ann", "Plural.", "rate" + samples.inserted("s"))),
      (
        "explained",
        comment("Ann", "Hedge this.", samples.inserted("very probably ", "ct3") + "explained"),
      ),
      (
        heatwaves,
        comment("Ann", "Please add this.", heatwaves + samples.inserted(" {however}", "ct4")),
      ),
      (h("Sea level"), changes + h("Sea level")),
    ])

    (draft, responses) = collated([chapter_with([]), ann], counts: "3 comments: 3 placed")
    expect ["rate", "explained", heatwaves].all(it => draft.body.contains("[{it}]"))
    expect every at, quoted in ["rates", "very probably explained", "{heatwaves} {however}"] {
      responses.passages()[at].lines()[0].contains(quoted)
    }

    expect responses.passages().map(it => copy (it.cut_text("\nProposed: ").1 else ""))
      == ["s", "very probably", however]
  })
}

test "a comment on old and added words keeps one row when the annotated draft adopts the addition" {
  with_program(() => {
    hedged = undated(on(samples.inserted("very probably ") + "explained"))
    ann = file_of(samples.insertion("Ann") + p(causes.replace("explained", hedged)))
    _ = collated([file_of(p(causes)), ann], counts: "1 placed")
    adopted = saved("out/annotated.fodt").replace("expansion ", "expansion very probably ")
    (draft, _) = collated([adopted, ann], "again", "1 comment: 1 placed")
    expect draft.body.contains("[very probably explained]")
  })
}

test "of two runs that save to one folder at once, one gets it whole and the other fails" {
  scenarios.run(save_arguments, autostart: false, () => check_concurrent("ann", "bo", busy: [
    "in progress",
  ]))
}

test "a folder that was made while the copies were being read is left alone" {
  scenarios.run(only_save, autostart: false, files: [("out/notes", "Agreed.".bytes)], () => {
    expect run_command("").exit_code == 1
    expect read_file("out/notes") == "Agreed." and read_file("out/responses.fodt") is none
  })
}

test "whatever fails, there are both files or neither" {
  scenarios.run(only_save, autostart: false, () => check_all_or_nothing(""))
}
