// What a later round carries from an earlier table, and what it refuses.
import random
import server/scenarios { CommandResult, read_file, run_command, write_file }
import ../main { with_program }
import ../prose { carbon, causes, expansion, ice, rain, venice_floods }
import ../samples { comment, file_of, in_style, p }
import ../typist { Typist }
import ./drafts { chapter_with, copy_saying, copy_with_proposals, on, regions, with_review }
import ./filled_tables { answered, resaved }
import ./runs { below_quotations, collated, exchanges, margin, saved }

with scenarios

test "numbers and responses outlast a late copy, a missing one and a new draft" {
  with_program(() => {
    current = chapter_with([])
    ann = chapter_with([
      (
        causes,
        "{comment("Ann", "Source?", causes)} {comment("Ann", "Too strong.", venice_floods)}",
      ),
      ("methane", comment("Ann", "How much?", "methane")),
    ])
    bo = chapter_with([("0.20 m", comment("Bo", "Range?", "0.20 m"))])
    _ = collated([current, ann])
    amount = "Re 2</text:p><text:p>10{in_style("collated-raised", "9")} t"
    expected: List<Text> = [
      "4 Range? ",
      "1 Source? Re 1",
      "2 How much? Re 2\n10^9 t",
      "3 Too strong. ",
    ]

    (_, late) = collated(
      [current, ann, bo],
      "late",
      "4 comments: 3 placed, 0 for an editor to place, 1 not found\n"
        + "Earlier rows: 3 matched, 0 unmatched, 2 with a response\n",
      earlier: answered("out").replace("Re 2", amount).replace("Re 3", ""),
    )
    expect exchanges(late) == expected
    expect margin("late/annotated.fodt").map(it => copy it.cut(':').0)
      == ["[#4] Bo", "[#1] Ann", "[#2] Ann"]

    (draft, missing) = collated(
      [current, bo],
      "missing",
      "1 comment: 1 placed, 0 for an editor to place, 0 not found\n"
        + "Earlier rows: 1 matched, 3 unmatched, 2 with a response\n",
      earlier: saved("late/responses.fodt"),
    )
    expect draft.margin == ["Range?"] and missing.rows[1..] == late.rows[1..]

    (_, revised) = collated(
      [chapter_with([("{carbon} ", "")]), ann, bo],
      "revised",
      "4 comments: 2 placed, 0 for an editor to place, 2 not found\n"
        + "Earlier rows: 4 matched, 0 unmatched, 2 with a response\n",
      earlier: saved("missing/responses.fodt"),
    )
    expect exchanges(revised).sorted() == expected.sorted()
  })
}

test "any comment is matched, and any response reads as its author wrote it" {
  set_time_limit(120s)
  (seed, is_named) = each((u8(0), true), (u8(1), false))
  with_program(() => {
    var rng = random.new(seed), author = Typist { habit: seed }
    current = file_of(p("The seas rise."))
    ann = copy_saying(List.filled_by(100, _ => typist.any_wording(edit rng)), seed)
    (_, first) = collated([current, ann])
    answers = first.rows.map(_ => typist.any_wording(edit rng))
    var filled = answered("out")
    for at, lines in answers {
      filled = filled.replace(p("Re {at + 1}"), author.paragraphs(lines))
    }

    filled = filled
      .replace("</office:styles>", "{author.common}</office:styles>")
      .replace("</office:automatic-styles>", "{author.automatic}</office:automatic-styles>")

    counts = if is_named { " 0 unmatched" } else { " 0 matched" }
    (_, second) =
      collated([current, if is_named { ann } else { current }], "next", counts, earlier: filled)
    expect second.comments() == first.comments()
    expect second.rows.map(it => it[5]) == answers.map(lines => typist.as_viewed(lines))
  })
}

test "without its copies, a row keeps its quotations, proposals and links" {
  with_program(() => {
    linked = "See <text:a xlink:href='https://example.org'>this</text:a>."
    copies = [copy expansion, expansion.replace("half", "most")].map(it => chapter_with([
      (expansion, comment("Bo", linked, it)),
    ]))
    (_, first) =
      collated([chapter_with([("half", "38%")]), copies[0], copies[1], copy_with_proposals()])
    revised = saved("out/annotated.fodt").replace("38%", "42%")
    (_, second) =
      collated([revised, regions("A")], "next", "4 matched", earlier: resaved(answered("out")))
    expect second.passages() == first.passages().map(it => it.replace("38%", "42%"))
    expect below_quotations(second)[..2] == [
      "Proposed: 0.25",
      "Now reads: {expansion.replace("half", "42%")},\nIn out2: {expansion.replace("half", "most")}",
    ]
    expect second.comments()[1] == "See this.\nLink: https://example.org"
  })
}

test "a paragraph of the present wording isn't kept as a quotation" {
  with_program(() => {
    passage = "{ice}</text:p><text:p>In short: {rain}"
    _ = collated([file_of(p(passage.replace("1979", "1980"))), file_of(p(on(passage)))])
    restored = saved("out/annotated.fodt").replace("1980", "1979")
    (_, responses) =
      collated([restored, regions("A")], "next", "1 matched", earlier: answered("out"))
    expect responses.passages() == ["{ice}\nIn short: {rain}"]
  })
}

test "a table that can't be carried is named, and nothing is written" {
  with_review(() => {
    expect run_command("draft ann bo -o out").exit_code == 0
    write_file("twice", answered("out").replace(">2<", ">1<"))
    write_file("page", "<html/>")
    for (name, reason) in [
      ("twice", "the number 1 is used twice"),
      ("ann", "it isn't a response table"),
      ("page", "it isn't a response table (.fodt)"),
      ("missing", "no such file or folder"),
    ] {
      expect run_command("draft ann --earlier {name} -o next")
        == CommandResult { exit_code: 1, stderr: "collate: {name}: {reason}\n" }
      expect read_file("next/responses.fodt") is none
    }
  })
}
