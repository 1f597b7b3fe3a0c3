// Superscripts, subscripts and strike-through, in comments and in quotations.
import random
import server/scenarios
import ../brackets { unmarked }
import ../flat_xml
import ../main { with_program }
import ../prose { fire, ice, rain }
import ../samples {
  automatic, comment, common, file_of, in_style, italic, lowered, p, raised, struck_through, style,
}
import ../typist
import ../viewer
import ./drafts { copy_saying }
import ./runs { collated, saved }

with scenarios

// The draft has another use for the name T1 than the copies do.
fn glacier_draft() -> Text {
  file_of(
    p("Global {in_style("T1", "mean")} sea level rose.")
      + p("The glacier lost 2 × 10{in_style("T2", "4")} tonnes of ice in one summer."),
    automatic(style("T1", italic) + style("T2", raised)),
  )
}

fn glacier_copy(in_comment: Str, in_chapter: Str, styles: Str) -> Text {
  wording = "Should be 2 × 10{in_style(in_comment, "3")} tonnes"
  passage = comment("Ann", wording, "2 × 10{in_style(in_chapter, "4")} tonnes")
  file_of(
    p("Global mean sea level rose.") + p("The glacier lost {passage} of ice in one summer."),
    styles,
  )
}

// Returns a draft that has its own use for each style that these files name.
fn clashing_draft(files: [Text], is_defined: Bool) -> Text {
  names = files.flat_map(file => flat_xml.parse(file)).filter_map(node => {
    if node is :open(opened) { opened.get("style:name").map(name => copy name) } else { none }
  })

  var styles = "", body = "The seas rise.</text:p><text:p>"
  for name in Set.of(names) {
    if is_defined { styles.add(style(name, italic)) }
    body.add(in_style(name, "x"))
  }

  file_of(p(body), common(styles))
}

test "a superscript stays one, also when the annotated draft is collated again" {
  with_program(() => {
    ann = glacier_copy("T1", "T1", automatic(style("T1", raised)))
    first = collated([glacier_draft(), ann])
    for (draft, responses) in [first, collated([saved("out/annotated.fodt"), ann], "again")] {
      expect draft.margin == ["Should be 2 × 10^3 tonnes"]
      expect draft.body
        == "Global /m/e/a/n sea level rose.\nThe glacier lost [2 × 10^4 tonnes] of ice in one summer."
      expect responses.comments() == draft.margin
      expect responses.passages()
        == ["Global mean sea level rose. ¶ The glacier lost 2 × 10^4 tonnes of ice in one summer."]
    }

    expect saved("again/annotated.fodt") == saved("out/annotated.fodt")
  })
}

test "comments are told apart by their superscripts, and not by their styles' names" {
  with_program(() => {
    inherited = common(style("Exponent", raised)) + automatic(style("T7", italic, "Exponent"))
    (draft, responses) = collated([
      glacier_draft(),
      glacier_copy("T1", "T1", automatic(style("T1", raised))),
      glacier_copy("T1", "T2", automatic(style("T1", italic) + style("T2", raised))),
      glacier_copy("T7", "Exponent", inherited),
    ])

    expect draft.margin == ["Should be 2 × 10^3 tonnes", "Should be 2 × 103 tonnes"]
    expect responses.comments() == draft.margin
  })
}

test "struck words, a subscript and a struck paragraph stay so" {
  with_program(() => {
    styles = style("T1", struck_through)
      + style("T2", lowered)
      + style("P1", struck_through, family: "paragraph")
    wording = "It is {in_style("T1", "very ")}likely CO{in_style("T2", "2")}."
      + "</text:p><text:p text:style-name='P1'>Or not."
    body = p("Thaw releases {comment("Ann", wording, "carbon dioxide")} and methane.")
    (draft, responses) = collated([
      file_of(p("Thaw releases carbon dioxide and methane.")),
      file_of(body, automatic(styles)),
      file_of(body),
    ])

    expect draft.margin
      == ["It is ~v~e~r~y~ likely CO_2.\n~O~r~ ~n~o~t~.", "It is very likely CO2.\nOr not."]
    expect responses.comments() == draft.margin
  })
}

// Parsing a file starts a process, so each run draws a hundred comments.
test "any comment reads as its reviewer wrote it, and the chapter looks as it did" {
  set_time_limit(120s)
  seed = each(u8(0), 1, 2, 3)
  with_program(() => {
    var rng = random.new(seed)
    wordings = List.filled_by(100, _ => typist.any_wording(edit rng))
    typed = copy_saying(wordings, seed)
    retyped = copy_saying(wordings.reversed(), seed + 100)
    _ = collated([file_of(p("The seas rise.")), typed], "trial")
    current = clashing_draft([typed, saved("trial/annotated.fodt")], is_defined: seed % 2 == 0)

    first = collated([current, typed, retyped])
    again = collated([saved("out/annotated.fodt"), retyped], "again")
    written = Set.of(wordings.map(lines => typist.as_viewed(lines))).keys().sorted()
    for (draft, responses) in [first, again] {
      expect draft.margin.sorted() == written and responses.comments() == draft.margin
      expect unmarked(draft.body) == viewer.view(current).body
    }
  })
}

test "every quotation of the chapter keeps its superscripts and subscripts" {
  with_program(() => {
    styles = automatic(style("Up", raised) + style("Down", lowered))
    gas = "CO{in_style("Down", "2")}"
    area = "km{in_style("Up", "2")}"
    heading = "<text:h>The  {gas} sink</text:h>"
    twice = "Each {area} of peat holds more {gas} than a forest does."
    old_draft = heading
      + p("One {area} takes up {comment("Ann", "Placed", "5 t of {gas}")} a year per {area}.")
      + p(comment("Ann", "Gone", "Ash hid {gas} plumes over every {area} nearby."))
      + p(comment("Ann", "Tied", twice))
    current = heading
      + p("One {area} takes up 7 t of {gas} a year per {area}.")
      + [ice, twice, fire, twice, rain].map(it => p(it)).join("")

    (_, responses) = collated([file_of(current, styles), file_of(old_draft, styles)])
    expect responses.comments() == ["Placed", "Tied", "Gone"]
    expect responses.locations()[0] == "The CO_2 sink, paragraph 1"
    expect responses.passages()[0].ends_with("\nNow reads: 7 t of CO_2")
    expect responses.locations()[1].count("Each km^2 of peat holds more CO_2 than") >= 2
    shown = responses.rows.flat_map(row => row).join("\n")
    expect shown.count("CO") == shown.count("CO_2") and shown.count("km") == shown.count("km^2")
  })
}
