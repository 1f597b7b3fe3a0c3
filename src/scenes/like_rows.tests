// Which row a comment gets, when its reviewer made the same remark more than once.
import server/scenarios { run_command, write_file }
import ../main { with_program }
import ../prose { carbon, causes, drought, floods, ice, rose, shading, soils }
import ../samples { file_of, p }
import ./drafts { chapter_with, h, on, regions, repeating, undated }
import ./filled_tables { answered, with_lines }
import ./runs { collated, collated_by_name, exchanges, run_with }

with scenarios

// Returns a chapter that has a like paragraph for each letter, and a comment on the capitals. A dot
// stands for another paragraph, and a bar for a heading.
fn shaded(layout: Str) -> Text {
  var body = h("First")
  for at, mark in layout.char_list() {
    body.add(match mark {
      '.' => p("Finding {at}.")
      '|' => h("Second")
      'A'..='Z' => p(shading.replace("CMIP6 models", on("CMIP6 models")))
      else => p(shading)
    })
  }

  file_of(body)
}

test "a like remark on another passage only gets the row if it has a time of day" {
  is_dated = each(false, true)
  with_program(() => {
    copies = [causes, "methane"]
      .map(it => chapter_with([(it, on(it))]))
      .map(it => if is_dated { it } else { undated(it) })
    _ = collated([chapter_with([]), copies[0]])
    (_, responses) =
      collated([chapter_with([]), copies[1]], "next", "1 comment:", earlier: answered("out"))
    expect exchanges(responses).join("|") == if is_dated { "1 ? Re 1" } else { "2 ? |1 ? Re 1" }
  })
}

test "a time of day doesn't match a row if another row or comment has it too" {
  with_program(() => {
    one = chapter_with([(causes, on(causes))])
    two = chapter_with([(soils, on(soils)), (rose, on(rose))])
    (first, second) = each((one, two), (two, one))
    _ = collated([chapter_with([]), first])
    _ = collated(
      [chapter_with([]), second],
      "next",
      "Earlier rows: 0 matched",
      earlier: answered("out"),
    )
  })
}

test "among like passages the Location decides, or else the row is unmatched" {
  (first, headings, second, expected) = each(
    ("B", "A B C", "A B C", "2 ? |1 ? Re 1|3 ? "),
    ("A B", "A B C", "B", "2 ? Re 2|1 ? Re 1"),
    ("A B", "B X C", "B X", "2 ? Re 2|3 ? |1 ? Re 1"),
    ("B", "X Y", "X Y", "2 ? |3 ? |1 ? Re 1"),
    ("A B", "X Y", "X Y", "3 ? |4 ? |1 ? Re 1|2 ? Re 2"),
  )

  with_program(() => {
    _ = collated([regions("A B C"), regions("A B C", first)])
    (_, responses) =
      collated([regions(headings), regions(headings, second)], "next", earlier: answered("out"))
    expect exchanges(responses).join("|") == expected
  })
}

test "rows that read just alike keep their numbers, unless a comment is missing" {
  with_program(() => {
    (plain, marked) = (samples.footnote("Ibid."), samples.footnote(on("Ibid.")))
    files = [plain + plain, marked + marked, plain + marked].map(it => file_of(p(ice + it)))
    _ = collated(files[..2])
    expect exchanges(collated(files[..2], "both", "2 matched", earlier: answered("out")).1)
      == ["1 ? Re 1", "2 ? Re 2"]
    _ = collated([files[0], files[2]], "one", "0 matched", earlier: answered("out"))
  })
}

test "a response doesn't pass to a like comment that new paragraphs shift to its Location" {
  added = each(p(soils), p(soils) + p(drought))
  with_program(() => {
    body = [rose, shading, causes, shading, carbon].map(it => p(it)).join("")
    ann = file_of(body.replace("CMIP6 models", on("CMIP6 models")))
    _ = collated([file_of(body), ann])
    (_, responses) = collated(
      [file_of(added + body), ann],
      "next",
      "2 comments: 2 placed, 0 for an editor to place, 0 not found\n"
        + "Earlier rows: 0 matched, 2 unmatched, 2 with a response\n",
      earlier: answered("out"),
    )
    expect exchanges(responses) == ["3 ? ", "4 ? ", "1 ? Re 1", "2 ? Re 2"]
  })
}

test "the Location still decides if it leaves only rows or only comments over, or another heading's" {
  (first, second, expected) = each(
    (".A.B", ".a.B", "2 ? Re 2|1 ? Re 1"),
    (".A.B.c", ".A.B.C", "1 ? Re 1|2 ? Re 2|3 ? "),
    (".A.B|C", ".A.B|.C", "1 ? Re 1|2 ? Re 2|4 ? |3 ? Re 3"),
    (".A.B", "...A|B", "3 ? |4 ? |1 ? Re 1|2 ? Re 2"),
  )

  with_program(() => {
    _ = collated([shaded(first.lower_ascii()), shaded(first)])
    files = [shaded(second.lower_ascii()), shaded(second)]
    expect exchanges(collated(files, "next", earlier: answered("out")).1).join("|") == expected
  })
}

test "a row that an editor moved doesn't unsettle a like one under its heading, or hide a shift" {
  (number, shifted) = each((1, "....A.B"), (2, "A.B"))
  with_program(() => {
    files = [shaded("..a.b"), shaded("..A.B")]
    _ = collated(files)
    filled = with_lines(answered("out"), [(number, "Place: First")])
    (_, responses) = collated(files, "next", "2 matched", earlier: filled)
    expect exchanges(responses).sorted() == ["1 ? Re 1", "2 ? Re 2"]
    _ = collated(
      [shaded(shifted.lower_ascii()), shaded(shifted)],
      "shifted",
      "0 matched",
      earlier: filled,
    )
  })
}

test "a late comment on a repetition doesn't take the row of one that an editor moved, or that's missing" {
  (current, line) = each(("moved/annotated.fodt", "Place: {soils}"), ("draft", ""))
  with_program(() => {
    write_file("draft", repeating(floods, floods))
    write_file("early", repeating(on(floods), floods))
    write_file("late", repeating(floods, on(floods)))
    expect run_command("draft early -o first").exit_code == 0
    write_file("table", with_lines(answered("first"), [(1, line)]))
    expect run_with("draft early", "table", "moved").exit_code == 0

    earlier = "moved/responses.fodt"
    expect exchanges(collated_by_name("{current} early", "own", "1 comment:", earlier: earlier).1)
      == ["1 ? Re 1"]
    expect exchanges(collated_by_name("{current} late", "next", earlier: earlier).1).sorted()
      == ["1 ? Re 1", "2 ? "]
  })
}
