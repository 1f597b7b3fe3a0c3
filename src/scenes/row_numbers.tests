// Matching a row by its number in an annotated draft, which may be out of date.
import server/scenarios
import ../main { with_program }
import ../prose { causes, drought, ice, rain, rate, rose, seas, soils }
import ../samples { comment, file_of, p }
import ./drafts { chapter_with, h, on, regions, undated }
import ./filled_tables { answered, resaved, with_lines }
import ./runs { collated, exchanges, margin, new_wordings, saved }

with scenarios

test "a number makes one comment of a rewritten passage and its original" {
  with_program(() => {
    ann = undated(chapter_with([("0.20 m", on("0.20 m")), (causes, on(causes))]))
    older = ann.replace("since the 1960s", "since the 1970s")
    _ = collated([chapter_with([]), ann, older], counts: "2 comments")
    rewriting = "Warmer water accounts for most of it."
    revised = saved("out/annotated.fodt")
      .replace(causes, rewriting)
      .replace("Coastal flooding", "Floods on coasts")
      .replace(drought, each(copy drought, "{causes} {drought}"))

    (draft, responses) = collated(
      [revised, ann, older],
      "next",
      "2 comments: 2 placed, 0 for an editor to place, 0 not found\n"
        + "Earlier rows: 2 matched, 0 unmatched, 2 with a response\n",
      earlier: resaved(answered("out")),
    )
    expect exchanges(responses) == ["1 ? Re 1", "2 ? Re 2"] and draft.body.contains("[{rewriting}]")
    expect responses.passages()[1].contains(causes) and new_wordings(responses) == [none, rewriting]
  })
}

test "a number outranks a Location that has shifted, and a like passage keeps its own comment" {
  with_program(() => {
    _ = collated([regions("A B C"), regions("A B C", "A B")])
    renamed = saved("out/annotated.fodt").replace(">B<", ">X<").replace(">A<", ">B<")
    (_, shifted) = collated(
      [renamed, regions("A")],
      "shifted",
      "2 matched",
      earlier: answered("out"),
      are_poolable: false,
    )
    expect exchanges(shifted) == ["1 ? Re 1", "2 ? Re 2"]

    _ = collated([regions("A B C"), regions("A B C", "A")], "one")
    (_, late) = collated(
      [saved("one/annotated.fodt"), regions("A B C", "C"), regions("A B C", "A")],
      "late",
      "2 comments",
      earlier: answered("one"),
    )
    expect exchanges(late) == ["1 ? Re 1", "2 ? "]
  })
}

test "a number from before the rows were renumbered doesn't move a response" {
  with_program(() => {
    files = each(
      [regions("A B C"), regions("A B C", "B C"), regions("A B C", "A")],
      [
        chapter_with([]),
        chapter_with([("methane", on("methane")), ("doubled", on("doubled"))]),
        chapter_with([("thaw", on("thaw"))]),
      ],
    )

    _ = collated(files[..2], "first")
    again = [saved("first/annotated.fodt")][..] + files[1..]
    _ = collated(again, counts: "3 comments")
    (_, responses) = collated(again, "next", "3 matched", earlier: answered("out"))
    expect exchanges(responses) == ["1 ? Re 1", "2 ? Re 2", "3 ? Re 3"]
    expect saved("next/annotated.fodt") == saved("out/annotated.fodt")
  })
}

test "like originals that are both gone keep their rows, whether or not both are numbered" {
  is_numbered = each(false, true)
  with_program(() => {
    ann = regions("A B C", "A B")
    _ = collated([regions("A B C"), ann])
    second = if is_numbered { comment("[#2] Ann", "?", soils) } else { copy soils }
    revised = chapter_with([(rose, comment("[#1] Ann", "?", rose)), (soils, second)])
    filled = with_lines(answered("out"), [(2, "Place: {soils}")])
    (_, responses) = collated([revised, ann], "next", "2 comments: 2 placed", earlier: filled)
    expect exchanges(responses) == ["1 ? Re 1", "2 ? Re 2"]
  })
}

test "an old number that happens to fit one of two like rows leaves the other its comment" {
  with_program(() => {
    both = comment("[#2] Ann", "?", comment("[#7] Ann", "?", rose))
    files = [chapter_with([(rose, both)]), regions("A")]
    _ = collated(files)
    _ = collated(files, "next", "2 matched", earlier: answered("out"))
  })
}

test "a number isn't out of date because a like remark was on some of the same words" {
  with_program(() => {
    (part, more) = ("is likely", "is likely to increase")
    sections = [part, more].map(it => h("Asia") + p("{ice} {rain.replace(it, on(it))} {seas}"))
    ann = file_of(sections.join(""))
    _ = collated([regions("Asia Asia"), ann])
    kept = rain.replace(more, comment("[#2] Ann", "?", more))
    revised = file_of(h("India") + p("{ice} {kept} {seas.replace("rose", "climbed")}"))
    _ = collated([revised, ann], "next", "2 comments", earlier: answered("out"))
    expect margin("next/annotated.fodt").has("[#2] Ann: ? {more}")
  })
}

test "a numbered comment that was copied keeps its row at its Location" {
  with_program(() => {
    _ = collated([chapter_with([]), chapter_with([(soils, on(soils))])])
    copied = comment("[#1] Ann", "?", "Peat holds most.")
    (_, responses) = collated(
      [chapter_with([(rate, copied), (soils, copied)]), regions("A")],
      "next",
      "2 comments",
      earlier: answered("out"),
    )
    expect exchanges(responses) == ["2 ? ", "1 ? Re 1"]
  })
}
