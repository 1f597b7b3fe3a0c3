// Where a comment goes when its passage was reworded, moved, repeated or deleted.
import server/scenarios
import ../main { with_program }
import ../prose { carbon, causes, century, drought, floods, heatwaves, rate, rose, soils }
import ../samples { automatic, comment, file_of, grid, in_style, p, raised, style }
import ../viewer
import ./drafts { chapter_with, copy_with_phrases, h, on, pathways }
import ./runs { collated, new_wordings }

with scenarios

const low_path = "Under SSP1-2.6, sea level is likely to rise by 0.44 m by the end of the century."
const high_path = "Under SSP5-8.5, sea level is likely to rise by 0.77 m by the end of the century."
const in_africa = "In Africa, crop yields are likely to fall by 20% by the end of the century."
const in_asia = "In Asia, crop yields are likely to fall by 10% by the end of the century."

// Returns a file that has this markup between two paragraphs that never change.
fn amid(body: Str) -> Text {
  file_of(p("{rose} {causes}") + body + p("{carbon} {heatwaves}"))
}

test "a paragraph that grew is found, unless it's now there twice or not at all" {
  with_program(() => {
    added = "New evidence from satellite gravimetry, published after the first review, shows that "
      + "the loss of ice from Greenland and Antarctica has quadrupled, and that it now outweighs "
      + "every other contribution to the observed rise."
    ann = file_of(
      p(carbon) + p(comment("Ann", "Needs a reference.", "{rose} {rate}")) + p(heatwaves)
    )
    grown = p(carbon) + p("{rose} {added} {rate}") + p(heatwaves)

    (draft, once) = collated([file_of(grown), ann], "once")
    expect draft.body == "{carbon}\n[{rose} {added} {rate}]\n{heatwaves}"
    expect new_wordings(once) == ["{rose} {added} {rate}"]

    (_, twice) = collated([file_of(grown + grown), ann], "twice")
    expect twice.locations()[0].starts_with("One of these:\nParagraph 2\n")
    expect twice.locations()[0].contains("\nParagraph 5\n")

    (_, replaced) = collated([file_of(p(carbon) + p(added) + p(heatwaves)), ann], "replaced")
    expect replaced.locations() == ["Not found"]
  })
}

test "a comment doesn't follow a stock phrase into a sentence on another subject" {
  with_program(() => {
    current = chapter_with([
      (heatwaves, "Wheat yields fall {century}. {heatwaves}"),
      (drought, "Forests expand along {pathways}. {drought}"),
    ])

    (draft, responses) =
      collated([current, copy_with_phrases()], counts: "0 placed, 2 for an editor to place")
    expect draft.margin.is_empty()
    expect responses.locations()[0].starts_with("Possibly here:\nLand, paragraph 1\n")
    expect responses.passages()[0].contains("Venice will be flooded every winter {century}")
  })
}

test "a comment follows a stock phrase whose sentence moved, or was rewritten on the spot" {
  with_program(() => {
    current = chapter_with([
      (floods, "Annual floods reach the lagoon city {century}. {floods}"),
      (drought, "Coal use ends before 2050 in {pathways}. {drought}"),
    ])

    (draft, _) = collated([current, copy_with_phrases()], counts: "2 placed")
    expect draft.body.contains("city [{century}.]") and draft.body.contains("in [{pathways}.]")
  })
}

test "a comment stays on its own finding when two like ones change places" {
  with_program(() => {
    low = low_path
      .replace("likely", comment("Ann", "Too weak.", "likely"))
      .replace("0.44 m", comment("Ann", "Give the range.", "0.44 m"))
    africa = h("Africa") + p(comment("Ann", "Which crops?", in_africa))
    asia = h("Asia") + p(in_asia)
    ann = amid(p(low) + p(high_path) + p(soils) + africa + asia + h("Oceans"))
    again = amid(p(high_path) + p(low) + p(soils) + asia + africa + h("Oceans"))
    current =
      amid(p(high_path) + p(low_path) + p(soils) + asia + h("Africa") + p(in_africa) + h("Oceans"))

    (draft, responses) = collated([current, ann, again], counts: "3 comments: 3 placed")
    expect draft.body == viewer.view(again).body
    expect new_wordings(responses) == [none, none, none]
  })
}

test "a comment on a sentence that two sections share stays in its own when they change places" {
  with_program(() => {
    (africa, asia) = (h("Africa") + p(on(floods)), h("Asia") + p(floods))
    current = amid(asia + h("Africa") + p(floods) + h("Oceans"))
    (_, responses) = collated([current, amid(africa + asia + h("Oceans"))])
    expect responses.locations() == ["Africa, paragraph 1"]
  })
}

test "a comment stays on its finding if the summary has both, and the body's change places" {
  with_program(() => {
    summary = h("Summary") + p(low_path) + p(high_path) + p(soils) + h("Body")
    ann = amid(summary + p(low_path.replace("likely", on("likely"))) + p(high_path))
    (_, responses) = collated([amid(summary + p(high_path) + p(low_path)), ann])
    expect responses.locations() == ["Body, paragraph 2"]
  })
}

test "a comment keeps its row and column when a table is sorted or its columns are swapped" {
  with_program(() => {
    between = p(soils) + p(drought) + p(floods)
    (risk, heat) = (comment("Ann", "Too high.", "High"), comment("Ann", "Source?", "High"))
    ann = grid("Region | Risk; Asia | {risk}; Africa | High; Europe | Low")
      + between
      + grid("Region | Heat | Drought; Africa | {heat} | High; Asia | Low | Low")
    again = grid("Region | Risk; Africa | High; Asia | {risk}; Europe | Low")
      + between
      + grid("Region | Drought | Heat; Africa | High | {heat}; Asia | Low | Low")
    current = again.replace(risk, "High").replace(heat, "High")

    (draft, _) = collated([current, ann, again].map(it => amid(it)), counts: "2 comments: 2 placed")
    expect draft.rows == viewer.view(amid(again)).rows
  })
}

test "a comment on a deleted row isn't put on a like one" {
  with_program(() => {
    (up, down) = ("Increase (high confidence)", "Decrease (low confidence)")
    others = "Decrease (medium confidence) | Increase (low confidence)"
    header = "Region | Heat | Drought | Flood"
    rest =
      "Asia | {up} | {others}; Europe | Increase (low confidence) | Decrease (medium confidence)"
    ann = grid(
      "{header}; Africa | {comment("Ann", "Source?", up)} | {others};"
        + "{rest} | {comment("Ann", "Not in the north.", down)}"
    )

    (draft, _) = collated(
      [amid(grid("{header}; {rest} | {down}")), amid(ann)],
      counts: "2 comments: 1 placed, 0 for an editor to place, 1 not found",
    )
    expect draft.margin == ["Not in the north."] and draft.rows[2][3] == "[{down}]"
  })
}

test "sentences are told apart across an abbreviation, and end at a raised citation" {
  with_program(() => {
    low = "Under SSP1 (Li et al. 2021), sea level is likely to rise by 0.44 m by 2100."
    high = "Under SSP5 (Li et al. 2021), sea level is likely to rise by 0.77 m by 2100."
    cited = rose + in_style("Up", "12")
    added = "New satellite records, published after the first review, show that the loss of ice "
      + "from Greenland and Antarctica has quadrupled, and that it now outweighs every other cause."
    current = p("{high} {low}")
      + p(carbon)
      + p("{cited} {added} {rate}")
      + p("{soils} {floods}")
      + p("{heatwaves} Wheat yields fall {century}.")
    ann = p("{low.replace("likely", comment("Ann", "Too weak.", "likely"))} {high}")
      + p(carbon)
      + p(comment("Ann", "Cite more.", "{cited} {rate}"))
      + p(
        "{soils} Venice floods every winter, e.g. {comment("Ann", "Late.", "{century}.")} {floods}"
      )
      + p(heatwaves)
    styles = automatic(style("Up", raised))
    (draft, _) = collated(
      [current, ann].map(it => file_of(p(causes) + it + p(drought), styles)),
      counts: "3 comments: 2 placed, 1 for an editor to place, 0 not found",
    )

    expect draft.body.contains(low.replace("likely", "[likely]"))
    expect draft.body.contains("[{rose}^1^2 {added} {rate}]")
  })
}

test "a comment on a cell goes to the editor if its table is now there twice" {
  with_program(() => {
    was = grid("Region | Risk; Asia | {on("High")}; Africa | High")
    now = grid("Region | Risk; Africa | High; Asia | High")
    (before, after) = (p("In 2050:"), p("All are projections."))
    _ = collated(
      [amid((before + now + after).repeat(2)), amid(before + was + after)],
      counts: "1 comment: 0 placed, 1 for an editor to place, 0 not found",
    )
  })
}
