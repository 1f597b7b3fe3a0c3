// Comments on figures, shapes, page headers, headings and footnotes.
import server/scenarios
import ../main { with_program }
import ../prose { causes, century, drought, fire, floods, heatwaves, ice, rain, rate, rose, soils }
import ../samples { comment, file_of, p }
import ./drafts { chapter_with, copy_with_phrases, h }
import ./runs { collated }

with scenarios

// Markup that has a comment where the * is, which isn't on the running text.
table Aside    | markup: Str                                         | covered: Str {
  blank_line   | "<text:p>*</text:p>"                                | ""
  figure       | "<text:p>*</text:p>"                                | "<draw:frame/>"
  cell         | "<table:table><text:p>*</text:p></table:table>"     | "<text:s/>"
  frame        | "<text:p>See <draw:frame>*</draw:frame> this.</text:p>" | ""
  shape        | "<draw:g><draw:rect><text:p>*</text:p></draw:rect></draw:g>" | rain
  chart        | "<draw:object><text:p>*</text:p></draw:object>"     | rain
  header       | "<style:header><text:p>*</text:p></style:header>"   | rain
  header_frame | "<draw:text-box><text:p>*</text:p></draw:text-box>" | fire
}

fn Aside.in_file(self, content: Str, body: Str) -> Text {
  markup = @markup.replace("*", content)
  if self is not :header | :header_frame { return file_of(body + markup) }
  file_of(body, "<office:master-styles>{markup}</office:master-styles>")
}

test "a comment on a figure or in a shape goes to the editor, after those with locations" {
  with_program(() => {
    picture = "<draw:frame><draw:image xlink:href='sea.png'/></draw:frame>"
    uptake = "Ocean heat uptake"
    shape = "<draw:custom-shape>{p(uptake)}</draw:custom-shape>"
    figures = "</text:p>{p(picture)}{p("Figure 1. Sea level since 1900.")}<text:p>{shape}Figure 2."
    marked = figures
      .replace(picture, comment("Ann", "Axis is unlabeled", picture))
      .replace(uptake, comment("Ann", "The arrow is reversed.", uptake))
    ann = chapter_with([
      (drought, drought + marked),
      ("methane", comment("Ann", "How much?", "methane")),
    ])

    (draft, responses) = collated(
      [chapter_with([(drought, "{drought} Wheat fails {century}.")]), ann, copy_with_phrases()],
      counts: "1 placed, 3 for an editor to place, 1 not found",
    )

    expect draft.margin == ["How much?"]
    expect responses.comments()[1..4] == ["Late.", "Axis is unlabeled", "The arrow is reversed."]
    expect responses.locations()[2..4] == ["Not in the running text", "Not in the running text"]
    expect responses.passages()[2].contains("{drought} ¶  ¶ Figure 1.")
    expect responses.passages()[3] == uptake

    _ = collated(
      [chapter_with([(drought, drought + figures)]), ann],
      "current",
      "1 placed, 2 for an editor to place, 0 not found",
    )
  })
}

test "a comment outside the running text goes to the editor, even if the body has its words" {
  aside = each(Aside.all)
  with_program(() => {
    marked = comment("Ann", "Here.", aside.covered)
    ann = aside.in_file(marked, p(ice))
    for at, current in [ann, aside.in_file(aside.covered, p(ice)), file_of(p(rain))] {
      (_, responses) = collated([current, ann], "out{at}_", "1 comment: 0 placed, 1 for an editor")
      expect responses.locations() == ["Not in the running text"]
    }
  })
}

test "a comment in struck text, or a numbered one with no words, is gone and isn't for the editor" {
  with_program(() => {
    shape = "<draw:rect>{p(comment("Ann", "Here.", fire))}</draw:rect>"
    file = file_of(
      p(ice) + each(
        samples.deletion("Bo", comment("Ann", "Here.", fire)),
        samples.deletion("Bo", shape),
        p(comment("[#1] Ann", "Here.", "")),
      )
    )

    _ = collated([file, file], counts: "1 comment: 0 placed, 0 for an editor to place, 1 not found")
  })
}

test "a comment on a short heading or footnote that's still there goes to the editor" {
  with_program(() => {
    current = h("Sea level")
      + p("{rose}{samples.footnote("Own data.")} {rate}")
      + p("Warmer water and melting ice both add to it.")
      + h("Land")
      + p("Frozen ground is thawing across Siberia and Alaska.")
    ann = chapter_with([
      (rose, rose + samples.footnote(comment("Ann", "Which data?", "Own data."))),
      ("Land", comment("Ann", "Rename this.", "Land")),
      (p("{soils} {drought}"), h(comment("Ann", "Merge this.", "Forests")) + p(soils)),
    ])

    (_, responses) =
      collated([file_of(current), ann], counts: "0 placed, 2 for an editor to place, 1 not found")
    expect responses.comments() == ["Which data?", "Rename this.", "Merge this."]
    expect responses.locations()[0] == "Possibly here:\nSea level, paragraph 1\nOwn data."
    expect responses.locations()[1].starts_with("Possibly here:\nLand, heading\n")
  })
}

test "comments in a text box and on a citation are placed, beside the draft's own" {
  with_program(() => {
    cited = "<text:bibliography-mark>(Li et al., 2021)</text:bibliography-mark>"
    text_box = p("Box 1: small islands face the greatest risk from storms.")
    body = p(rose.replace("0.20 m", comment("Lead", "Update this.", "0.20 m")))
      + p(causes.replace(".", " {cited}."))
      + p("<draw:frame><draw:text-box>{text_box}</draw:text-box></draw:frame>{floods}")
      + p(heatwaves)
    marked = body
      .replace(cited, comment("Ann", "Too old.", cited))
      .replace("the greatest risk", comment("Ann", "Says who?", "the greatest risk"))
    title = "Second order draft"
    (_, responses) = collated(
      [
        Aside.header.in_file(title, p(soils) + body),
        Aside.header.in_file(comment("Ann", "Wrong order.", title), marked),
      ],
      counts: "4 comments: 3 placed, 1 for an editor to place, 0 not found",
    )

    expect responses.comments() == ["Update this.", "Too old.", "Says who?", "Wrong order."]
  })
}
