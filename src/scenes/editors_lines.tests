// The "Place:" lines with which an editor places a comment.
import server/scenarios
import ../main { with_program }
import ../prose { floods, ice, rain, rate, rose, venice_floods }
import ../samples { comment, file_of, p }
import ../viewer
import ./drafts { chapter_with, h, on, regions, wet, with_twins }
import ./filled_tables { answered, with_lines }
import ./runs { collated, saved }

with scenarios

test "an editor's words place a comment, or are offered, or are reported" {
  with_program(() => {
    (picture, caption) = ("<draw:frame/>", p("Figure 1. Sea level since 1900."))
    current = h("Sea level")
      + p("{rose} {rate}")
      + p(picture)
      + caption
      + h("Deltas")
      + p("Sinking land adds to the rise. {floods} Rice farms are the most exposed.")
      + h("Islands")
      + p("Reefs give less shelter as they erode. {floods} Fresh water may turn salty.")
    ann = h("Sea level")
      + p("{rose} {rate}".replace("0.20 m", comment("Ann", "Range?", "0.20 m")))
      + p(comment("Ann", "Axis?", picture))
      + caption
      + p(comment("Ann", "Not all.", "Tide gauges are unreliable before 1950."))
      + p("{comment("Ann", "Too strong.", venice_floods)} Satellites now cover most of the ocean.")
      + h("Impacts")
      + p(comment("Ann", "How much?", floods))
    files = [file_of(current), file_of(ann)]
    (_, first) = collated(files, counts: "1 placed, 2 for an editor to place, 2 not found")
    filled = with_lines(answered("out"), [
      (1, "Place: rose by two metres"),
      (2, "Place: as they erode. {floods}"),
      (3, "Place: figure 1"),
      (4, "Place: between 1901 and 2018"),
      (5, "Place: Coastal flooding"),
    ])

    counts = "5 comments: 4 placed, 1 for an editor to place, 0 not found\nEarlier rows: 5 matched"
    warning = "collate: table: row 1: the draft doesn't have the words to place it on\n"
    second = collated(files, "second", counts, earlier: filled, warnings: warning)
    third = collated(
      [saved("second/annotated.fodt"), files[1]],
      "third",
      counts,
      earlier: saved("second/responses.fodt"),
      warnings: warning,
    )
    for (draft, responses) in [second, third] {
      expect responses.rows.map(it => "{it[0]} {it[5]}").join("|")
        == "1 Re 1|4 Re 4|3 Re 3|2 Re 2|5 Re 5"
      expect draft.body.contains("[0.20 m] [between 1901 and 2018.]")
      expect draft.body.contains("[Figure 1.]") and draft.body.contains("erode. [{floods}]")
      expect responses.locations()[0] == "Sea level, paragraph 1\nPlace: rose by two metres"
      expect responses.locations()[4].starts_with("One of these:\nDeltas, paragraph 1\n")
      expect responses.locations().all(it => it.count("\nPlace: ") == 1)
      expect responses.passages().map(it => copy it.lines()[0]).sorted()
        == first.passages().sorted()
    }
  })
}

test "the last of an editor's lines counts, and never moves the draft's own comment" {
  with_program(() => {
    files = [chapter_with([(rose, comment("Bo", "Mine.", rose))]), chapter_with([(rate, on(rate))])]
    _ = collated(files)
    filled = with_lines(answered("out"), [
      (1, "Place: Soils"),
      (2, "Place: Drought"),
      (2, "Place: methane"),
    ])
    (draft, responses) = collated(
      files,
      "next",
      "2 placed",
      earlier: filled,
      warnings: "collate: table: row 1: the draft's own comments never move\n",
    )
    expect draft.body == viewer.view(files[0]).body.replace("methane", "[methane]")
    expect responses.locations() == [
      "Sea level, paragraph 1\nPlace: Soils",
      "Land, paragraph 1\nPlace: Drought\nPlace: methane",
    ]
  })
}

test "like rows keep their numbers wherever an editor moves one" {
  (number, heading, expected) =
    each((1, "Bb", "1 Bb|2 Bb"), (1, "Cc", "1 Cc|2 Bb"), (2, "Aa", "1 Aa|2 Aa"))
  with_program(() => {
    files = [regions("Aa Bb Cc"), regions("Aa Bb Cc", "Aa Bb")]
    _ = collated(files)
    filled = with_lines(answered("out"), [(number, "Place: {heading} {ice} {rain}")])
    second = collated(files, "second", "2 matched", earlier: filled)
    again = [saved("second/annotated.fodt"), files[1]]
    third = collated(again, "third", "2 comments", earlier: saved("second/responses.fodt"))
    for (_, responses) in [second, third] {
      expect responses.rows.map(it => "{it[0]} {it[1].cut(',').0}").sorted().join("|") == expected
    }
  })
}

test "a comment that an editor moved to a like passage still has one row" {
  with_program(() => {
    early = with_twins(0, cites: false)
    _ = collated([with_twins(), early])
    filled = with_lines(answered("out"), [(1, "Place: {wet.cut_text(" in most").0}")])
    _ = collated([with_twins(), early], "moved", "1 matched", earlier: filled)
    (_, responses) = collated(
      [saved("moved/annotated.fodt"), early],
      "next",
      "1 comment: 1 placed, 0 for an editor to place, 0 not found\n"
        + "Earlier rows: 1 matched, 0 unmatched, 1 with a response\n",
      earlier: saved("moved/responses.fodt"),
    )
    expect responses.locations()[0].starts_with("Body, paragraph 2\n")
  })
}

test "a heading that begins with 'Place:' isn't taken for an editor's line" {
  count = each(1, 2)
  with_program(() => {
    files = [file_of((h("Place: deltas") + p(rain)).repeat(count)), file_of(p(on(rain)))]
    (_, first) = collated(files)
    expect collated(files, "next", "1 matched", earlier: answered("out")).1.locations()
      == first.locations()
  })
}
