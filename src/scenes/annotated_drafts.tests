// Collating an annotated draft again, in which each comment has to keep its one row.
import server/scenarios { run_command, write_file }
import ../main { with_program }
import ../prose { causes, century, drought, expansion, floods, ice, rain }
import ../samples { comment, file_of, p }
import ../viewer
import ./drafts { chapter_with, on, repeating, undated, with_review, with_twins }
import ./filled_tables { answered }
import ./runs { collated, exchanges, margin, new_wordings, run_with, saved }

with scenarios

// What the authors made of a passage in the annotated draft.
table Outcome | text: Str {
  kept        | floods
  rewritten   | "Storm surges will reach further inland."
  deleted     | ""
}

test "an annotated draft can be collated again, and its comments get their new numbers" {
  with_review(() => {
    write_file("cy", file_of(p(comment("Cy", "Since when?", ice))))
    expect run_command("draft ann -o first").exit_code == 0
    expect run_command(
      each(
        "first/annotated.fodt cy",
        "first/annotated.fodt cy ann",
        "draft cy first/annotated.fodt",
      ) + " -o second"
    ).stdout.starts_with("2 comments: 2 placed")
    expect margin("second/annotated.fodt")
      == ["[#1] Cy: Since when? {ice}", "[#2] Ann: By how much? {rain}"]
  })
}

test "a comment beside a citation isn't doubled by collating again" {
  with_program(() => {
    cited = "Seas rise <text:bibliography-mark>(Smith et al., 2020)</text:bibliography-mark>"
    ann = file_of(p("{cited}<office:annotation>{p("Too old.")}</office:annotation> and ice melts."))
    _ = collated([file_of(p("{cited} and ice melts.")), ann])
    (draft, responses) = collated([saved("out/annotated.fodt"), ann], "again")
    expect responses.comments() == ["Too old."] and new_wordings(responses) == [none]
    expect draft.margin == ["Too old."]
  })
}

test "one remark on both ends of a range has two rows, also when it's collated again" {
  with_program(() => {
    range = ["1.5", "4.5"].map(number => comment("Ann", "Check this.", number)).join("–")
    ann = file_of(p("Warming of {range} degrees is expected."))
    first = collated([file_of(p("Warming of 1.5–4.5 degrees is expected.")), ann, ann])
    again = collated([saved("out/annotated.fodt"), ann], "again")
    alone = collated([saved("out/annotated.fodt"), file_of(p(ice))], "alone")
    for (draft, responses) in [first, again, alone] {
      expect draft.margin == ["Check this.", "Check this."] and responses.comments() == draft.margin
    }
  })
}

test "collating a revised annotated draft again leaves each comment once, on the words that it's on" {
  with_program(() => {
    changed = samples.marker + each("", samples.inserted("high "))
    authors = each(("Bo", "[#1] Ann"), ("[#1] Ann", "Bo"))
    finding =
      comment(authors.0, "Outer.", "We have {comment(authors.1, "Inner.", "{changed}faith")} now.")
    twice = p(rain) + p(comment("[#2] Cy", "Again?", rain))
    revised = file_of(
      samples.deletion("Bo", "low ")
        + samples.insertion("Bo")
        + p(undated(finding))
        + twice.repeat(9)
    )

    (draft, responses) = collated([revised, file_of(p(ice))])
    expect draft.body == viewer.view(revised).body
    expect responses.comments() == ["Outer.", "Inner."] + List<Text>.filled(9, "Again?")
  })
}

test "a numbered comment whose sentence was deleted isn't put on the next one" {
  with_program(() => {
    annotated = chapter_with([("{causes} ", comment("[#1] Ann", "Source?", ""))])
    ann = chapter_with([(causes, comment("Ann", "Source?", causes))])
    (draft, responses) = collated([annotated, ann], counts: "1 comment: 0 placed, 0 for an editor")
    expect draft.margin.is_empty() and responses.locations() == ["Not found"]
    expect responses.passages()[0].contains(causes)
  })
}

test "a comment that's placed in the annotated draft isn't offered the same place again" {
  with_program(() => {
    numbered = "Annual floods reach the lagoon city {comment("[#1] Ann", "?", "{century}.")}"
    files = [
      chapter_with([(drought, "{numbered} {drought}")]),
      chapter_with([(floods, "Venice will be flooded every winter {on(century)}. {floods}")]),
    ]

    is_dated = each(false, true)
    _ = collated(
      files.map(it => if is_dated { it } else { undated(it) }),
      counts: "1 comment: 1 placed",
    )
  })
}

test "a numbered comment without a time of its own keeps one row, whatever became of its passage" {
  left = each("Warmer water accounts for 38% of it", "Expansion explained half of the rise too", "")
  is_pasted = each(false, true)
  with_program(() => {
    other = if is_pasted { "methane" } else { "no such word" }
    files = [
      chapter_with([
        (expansion, comment("[#1] Ann", "?", left)),
        (other, comment("[#2] Ann", "?", other)),
      ]),
      chapter_with([(expansion, on(expansion)), (other, on(other))]),
    ].map(it => if is_pasted { it } else { undated(it) })

    (draft, responses) = collated(files)
    expect responses.rows.size == if is_pasted { 2 } else { 1 }
    expect responses.passages().count(it => it.lines()[0].contains(causes)) == 1
    expect draft.margin.size == responses.rows.size - if left.is_empty() { 1 } else { 0 }
  })
}

test "the same undated remark on another passage isn't taken for a numbered one" {
  with_program(() => {
    annotated = chapter_with([(expansion, comment("[#1] Ann", "?", each("Warmer water", "")))])
    ann = chapter_with([(floods, "{on("Venice")} will be flooded every winter. {floods}")])
    _ = collated([undated(annotated), undated(ann)], counts: "2 comments")
  })
}

test "a late comment on a like passage keeps its own place, and gets its own row" {
  with_program(() => {
    write_file("draft", with_twins())
    write_file("early", with_twins(0))
    expect run_command("draft early -o first").exit_code == 0
    files = [saved("first/annotated.fodt"), with_twins(1)]
    counts = "4 comments: 4 placed, 0 for an editor to place, 0 not found\n"
    (_, afresh) = collated(files, counts: counts)
    (_, responses) = collated(
      files,
      "next",
      "{counts}Earlier rows: 2 matched, 0 unmatched, 2 with a response\n",
      earlier: answered("first"),
    )

    expect exchanges(responses) == ["1 Cite. Re 1", "2 Why? Re 2", "3 Why? ", "4 Cite. "]
    expect responses.locations() == afresh.locations()
    expect afresh.locations()[1..] == [1, 2, 3].map(it => "Body, paragraph {it}")
  })
}

test "whatever became of two like passages, a remark on each has a row, and its own copy adds none" {
  set_time_limit(120s)
  (own, other) = (each(Outcome.all), each(Outcome.all))
  with_program(() => {
    write_file("draft", repeating(floods, floods))
    write_file("early", repeating(on(floods), floods))
    write_file("late", repeating(floods, on(floods)))
    write_file("revised", repeating(comment("[#1] Ann", "?", own.text), other.text))
    expect run_command("draft early -o first").exit_code == 0
    write_file("table", answered("first"))

    for at, copies in ["early", "late", "late early"] {
      for tables in ["", "table"] {
        expect run_with("revised {copies}", tables, "out{at}{tables}").exit_code == 0
        rows = viewer.view(saved("out{at}{tables}/responses.fodt")).rows
        (late, early) =
          (rows.filter(it => it[3].contains("late")), rows.filter(it => not it[3].contains("late")))

        // Two that aren't placed are one comment if they have the same quotation and surroundings.
        if copies == "late early" and own is :deleted and other is not :kept {
          expect rows.map(it => it[1]) == ["Not found"] and rows[0][3].contains("late\nearly")
          continue
        }

        expect early.size == 1 and early[0][5] == if tables.is_empty() { "" } else { "Re 1" }
        unplaced = if copies == "late" and tables.is_empty() {
          "Not on any words"
        } else {
          "Not found"
        }

        expect early[0][1] == if own is :deleted { unplaced } else { "Summary, paragraph 1" }
        expect late.map(it => (it[3], it[5])) == if at == 0 { [] } else { [("Ann\nlate", "")] }
        expect late.all(
          it => it[1] == if other is :kept { "Body, paragraph 1" } else { "Not found" }
        )
      }
    }
  })
}
