// Comments on struck, typed-over and added text, before and after the draft adopts it.
import server/scenarios
import ../main { with_program }
import ../prose { carbon, causes, deltas, fire, floods, heatwaves, ice, islands, rain, rose }
import ../samples { automatic, comment, file_of, in_style, lowered, p, raised, style }
import ../viewer
import ./drafts { chapter_with, copy_with_proposals, h, on, undated }
import ./runs { below_quotations, collated, saved }

with scenarios

// Returns a file in which Bo, an author, changed "medium" to `now` and left a comment.
fn revised_by_bo(now: Str) -> Text {
  changes = samples.deletion("Bo", "medium") + samples.insertion("Bo")
  finding = "Seas rise ({samples.marker}{samples.inserted(now)} confidence)."
  file_of(
    changes.replace("</dc:creator>", "</dc:creator><dc:date>2026-10-01T12:00:00</dc:date>")
      + p(comment("Bo", "Revised.", ice))
      + p(finding)
  )
}

// Returns ways for Ann to edit "by 0.20 m", each with the proposals that her row should have. The
// deletion is her own, of `struck`, and the insertion ct4 is Bo's.
fn ways_to_propose() -> List<(Text, Text, List<Text>)> {
  (marker, pin) = (samples.marker, samples.pin("Ann", "?"))
  (typed, other) = (samples.inserted("0.25"), samples.inserted("7", "ct3"))
  units = "10{in_style("Up", "3")} t CO{in_style("Down", "2")}"
  [
    ("0.20", "by {on(marker + typed)} m", ["0.25"]),
    ("0.20", "by {on(typed)}{marker} m", ["0.25"]),
    (on("0.20"), "by {marker}{typed} m", ["0.25"]),
    ("0.20", on("by {marker}{typed} m"), ["0.25"]),
    ("0.20", "by {marker}{typed}{pin} m", ["0.25"]),
    ("0.20", "by {on(marker + typed + other)} m", ["0.257"]),
    ("0.20", "by {marker}{on(samples.inserted(units))} m", ["10^3 t CO_2"]),
    ("0.20", "by {on(marker)} m", []),
    ("0.20", "{on("by")} {marker}{typed} m", []),
    ("0.20", "by {on(marker + samples.inserted("0.25", "ct4"))} m", []),
    ("", "by 0.20 m{samples.inserted(" or {on(units)}")}", ["or 10^3 t CO_2"]),
    ("", "by 0.20 m{samples.inserted(" or{pin} so")}", ["or so"]),
    ("", "by{on(" {samples.inserted("0.25-")}")}{other}0.20 m", ["0.25-7"]),
    ("", "by 0.20 m {on(samples.inserted("One.</text:p><text:p>Two."))}", ["One.\nTwo."]),
    ("", "by 0.20 m{samples.inserted(samples.footnote(on("Own data.")))}", ["Own data."]),
    ("", "by {on("{samples.inserted("about ")}0.20")} m", ["about"]),
    ("", "by {samples.inserted("about ")}{pin}0.20 m", []),
    ("", "by {on(samples.inserted("about ", "ct4"))}0.20 m", []),
  ]
}

test "a comment on a number that its reviewer typed over is on that number" {
  with_program(() => {
    sentence = "Sea level rose by 0.20 m between 1901 and 2018."
    typed_over = comment("Ann", "Out of date.", samples.marker + samples.inserted("0.25"))
    changes = samples.deletion("Ann", "0.20") + samples.insertion("Ann")
    (draft, responses) =
      collated([file_of(p(sentence)), file_of(changes + p(sentence.replace("0.20", typed_over)))])
    expect responses.passages() == ["{sentence}\nProposed: 0.25"]
    expect draft.body == sentence.replace("0.20", "[0.20]")
  })
}

test "a comment on an author's new word is on that word, though he left a comment too" {
  with_program(() => {
    (draft, _) =
      collated([revised_by_bo("high"), revised_by_bo(comment("Ann", "Too strong.", "high"))])
    expect draft.body.ends_with("Seas rise [(high] confidence).")
  })
}

test "a comment on a sentence that an author struck isn't put on the next one" {
  with_program(() => {
    body = p("{ice} {comment("Ann", "Source?", samples.marker)} {rain}")
    (_, responses) =
      collated([file_of(p("{ice} {rain}")), file_of(samples.deletion("Bo", fire) + body)])
    expect responses.locations() == ["Not found"] and responses.passages()[0].contains(fire)
  })
}

test "an author's comment in an annotated draft isn't doubled by his own tracked change" {
  with_program(() => {
    softened = undated(comment("Bo", "Softened.", "{samples.marker}likely"))
    body = p(comment("[#1] Ann", "Why?", ice)) + p("It is {softened} to rain.")
    (_, responses) = collated([file_of(samples.deletion("Bo", "very ") + body), file_of(p(ice))])
    expect responses.comments() == ["Why?", "Softened."]
  })
}

test "a row says what its reviewer added, or typed over the passage" {
  with_program(() => {
    (_, responses) = collated([chapter_with([]), copy_with_proposals()])
    expect below_quotations(responses).sorted()
      == ["Proposed: 0.25", "Proposed: {islands}", "Proposed: much"]
  })
}

test "a row proposes just what its own reviewer typed, however the comment lies on it" {
  (struck_text, edited, proposed) = each(ways_to_propose())
  with_program(() => {
    changes = samples.deletion("Ann", struck_text)
      + samples.insertion("Ann")
      + samples.insertion("Ann", "ct3")
      + samples.insertion("Bo", "ct4")
    styles = automatic(style("Up", raised) + style("Down", lowered))
    ann = file_of(changes + p(rose.replace("by 0.20 m", edited)), styles)
    (_, responses) = collated([file_of(p(rose)), ann, ann], counts: "1 comment:")
    expect responses.passages()[0].split_text("\nProposed: ")[1..].map(it => copy it) == proposed
  })
}

test "a comment on text that its reviewer added is placed where that would go" {
  with_program(() => {
    current = chapter_with([])
    (draft, _) = collated([current, copy_with_proposals()], counts: "3 comments: 3 placed")
    expect draft.body
      == viewer.view(current).body
        .replace("0.20", "[0.20]")
        .replace("Coastal", "[Coastal]")
        .replace("more", "[more]")
  })
}

test "a comment on untouched words is placed on them, though it covers an addition too" {
  with_program(() => {
    however =
      "However, newer satellite records suggest that this rise began much earlier than that."
    changes = ["ct2", "ct3", "ct4"].map(id => samples.insertion("Ann", id)).join("")
    ann = chapter_with([
      ("rate", comment("Ann", "Plural.", "rate" + samples.inserted("s"))),
      (
        "explained",
        comment("Ann", "Hedge this.", samples.inserted("very probably ", "ct3") + "explained"),
      ),
      (
        heatwaves,
        comment("Ann", "Please add this.", heatwaves + samples.inserted(" {however}", "ct4")),
      ),
      (h("Sea level"), changes + h("Sea level")),
    ])

    (draft, responses) = collated([chapter_with([]), ann], counts: "3 comments: 3 placed")
    expect ["rate", "explained", heatwaves].all(it => draft.body.contains("[{it}]"))
    expect every at, quoted in ["rates", "very probably explained", "{heatwaves} {however}"] {
      responses.passages()[at].lines()[0].contains(quoted)
    }

    expect responses.passages().map(it => copy (it.cut_text("\nProposed: ").1 else ""))
      == ["s", "very probably", however]
  })
}

test "a comment on a number that was typed over and adopted is on it, and quotes the old one" {
  with_program(() => {
    (draft, responses) =
      collated([chapter_with([("0.20", "0.25")]), copy_with_proposals()], counts: "3 placed")
    expect draft.body.contains("rose by [0.25] m") and responses.passages()[0].contains(rose)
    expect below_quotations(responses)[0] == "Now reads: 0.25\nProposed: 0.25"
  })
}

test "a proposal has one row when the authors adopt it in the annotated draft" {
  with_program(() => {
    _ = collated([chapter_with([]), copy_with_proposals()])
    adopted = saved("out/annotated.fodt").replace("fifth. ", "fifth. {islands} ")
    (draft, responses) = collated([adopted, copy_with_proposals()], "again", "3 comments: 3 placed")
    expect draft.body.contains("fifth. [{islands}] Coastal")
    expect below_quotations(responses)[1] == "Proposed: {islands}"
  })
}

test "a comment on an adopted replacement has one row, wherever its numbered comment was left" {
  (before, covered, after) = each(("", "0.25", ""), ("0.25", "", ""), ("", "", "0.25"))
  is_dated = each(false, true)
  with_program(() => {
    adopted = chapter_with([("0.20", before + comment("[#1] Ann", "Use this.", covered) + after)])
    files = [adopted, copy_with_proposals()].map(it => if is_dated { it } else { undated(it) })
    (draft, _) = collated(files, counts: "3 comments: 3 placed")
    expect draft.body.contains("rose by [0.25] m")
  })
}

test "each of several proposals with one remark keeps its one row, whichever are adopted" {
  adopted = each("", "{islands} ", "{deltas} ", "{islands} {deltas} ")
  is_dated = each(false, true)
  with_program(() => {
    // The same remark is also on the word that both proposals go with.
    marked = samples.inserted("{on(islands)} {on(deltas)} ") + on("Coastal")
    dated = file_of(samples.insertion("Ann") + p("{causes} {floods.replace("Coastal", marked)}"))
    ann = if is_dated { dated } else { undated(dated) }
    _ = collated([file_of(p("{causes} {floods}")), ann], counts: "3 comments: 3 placed")

    first = saved("out/annotated.fodt")
    revised = first.replace("fifth. ", "fifth. {adopted}")
    (draft, _) = collated([revised, ann, first], "again", "3 comments: 3 placed")
    expect [islands, deltas].all(it => draft.body.contains("[{it}]") == adopted.contains(it))
  })
}

test "a comment on old and added words keeps one row when the annotated draft adopts the addition" {
  with_program(() => {
    hedged = undated(on(samples.inserted("very probably ") + "explained"))
    ann = file_of(samples.insertion("Ann") + p(causes.replace("explained", hedged)))
    _ = collated([file_of(p(causes)), ann], counts: "1 placed")
    adopted = saved("out/annotated.fodt").replace("expansion ", "expansion very probably ")
    (draft, _) = collated([adopted, ann], "again", "1 comment: 1 placed")
    expect draft.body.contains("[very probably explained]")
  })
}

test "a comment on an addition and a replacement follows both, one or neither into the draft" {
  // Ann adds a word before `kept`, and types over the word after it.
  (sentence, added, kept, was, typed, now) = each(
    (rose[..], "probably ", "rose by ", "0.20", "0.25", "probably rose by 0.25"),
    (causes[..], "alone ", "explained ", "half", "most", "explained most"),
    (carbon[..], "slowly ", "releases ", "carbon", "sulfur", "releases carbon"),
  )

  with_program(() => {
    changes =
      samples.deletion("Ann", was) + samples.insertion("Ann") + samples.insertion("Ann", "ct3")
    edited = samples.inserted(added, "ct3") + kept + samples.marker + samples.inserted(typed)
    ann = file_of(changes + p(sentence.replace(kept + was, on(edited))) + p(heatwaves))
    current = file_of(p(sentence.replace(kept + was, now)) + p(heatwaves))
    (draft, _) = collated([current, ann], counts: "1 comment: 1 placed")
    expect draft.body.contains("[{now}]")
  })
}
