// What a row quotes, and when it shows the present wording.
import server/scenarios
import ../main { with_program }
import ../prose { causes, century, expansion, floods, heatwaves, ice }
import ../samples { comment, file_of, p }
import ./drafts { chapter_with, undated }
import ./runs { collated, new_wordings }

with scenarios

// What the authors made of a passage. Without a date, a comment is only known by its place.
table Revision | text: Str                                     | is_dated: Bool {
  untouched    | expansion                                     | true
  reworded     | "Thermal expansion explained 38% of the rise" | true
  undated      | "Thermal expansion explained 38% of the rise" | false
  rewritten    | "Warmer water accounts for 38% of it"         | true
}

test "a passage that changed at its start shows its new wording, and part of a word doesn't" {
  with_program(() => {
    current = p("In the last decade the survey found a rise of 15 mm along the northern coast.")
      + p(
        "The models agree that it is unlikely that the ice sheet will recover within this century."
      )
      + p("Over the same years the deep water changed by −0.5 °C in the western basin.")
      + p(heatwaves)
    reviewed = current
      .replace("15 mm", comment("Ann", "Give a range.", "5 mm"))
      .replace("unlikely that the ice", comment("Ann", "Too strong.", "likely that the ice"))
      .replace("−0.5 °C", comment("Ann", "Check the sign.", "0.5 °C"))
      .replace("heat", comment("Ann", "Define this.", "heat"))

    (draft, responses) = collated([file_of(current), file_of(reviewed)])
    expect draft.margin.size == 4
    expect new_wordings(responses) == ["15 mm", "unlikely that the ice", "−0.5 °C", none]
  })
}

test "a passage isn't shown as changed because its reviewer struck out some of it" {
  with_program(() => {
    sentence = "It is very unlikely, we find, that the ice will recover."
    part = each("very", "un", "ly", ", we find,", "recover")
    marked = comment("Ann", "Cut this.", sentence.replace(part, samples.marker))
    (_, responses) =
      collated([file_of(p(ice) + p(sentence)), file_of(samples.deletion("Ann", part) + p(marked))])
    expect responses.passages() == [sentence]
  })
}

test "a row keeps its reviewer's quotation when the authors rewrote it in the annotated draft" {
  with_program(() => {
    rewriting = "Warmer water accounts for 38% of it"
    annotated = chapter_with([(expansion, comment("[#1] Ann", "Source?", rewriting))])
    ann = chapter_with([(expansion, comment("Ann", "Source?", expansion))])
    (draft, responses) = collated([annotated, ann], counts: "1 comment: 1 placed")
    expect draft.body.contains("[{rewriting},]")
    expect responses.passages()[0].contains(causes)
    expect new_wordings(responses) == ["{rewriting},"]
  })
}

test "a row gives each other quotation of its comment once, with a file's name" {
  with_program(() => {
    venice = "{comment("Ann", "Cite a source.", "Venice")} will be flooded every winter {century}."
    first = chapter_with([("0.20 m", comment("Ann", "Cite a source.", "0.20 m"))])
    second = chapter_with([(floods, "{venice} {floods}")])
    (_, responses) =
      collated([chapter_with([]), second, first, second, first], counts: "1 comment: 1 placed")
    lines = responses.passages()[0].lines()
    expect lines[0].contains("rose by 0.20 m between") and lines[1..] == ["In out1: Venice"]
  })
}

test "whatever the authors made of a passage, and in any order of files, its row has what was seen" {
  revision = each(Revision.all)
  order = each([0, 2, 3, 3], [1, 0, 2, 3], [1, 2, 3, 0], [0, 0, 3, 2])
  with_program(() => {
    earlier = expansion.replace("half", "most")
    files = [
      comment("[#1] Ann", "Source?", revision.text),
      copy revision.text,
      comment("Ann", "Source?", expansion),
      comment("Ann", "Source?", earlier),
    ].map(it => chapter_with([(expansion, if revision.is_dated { it } else { undated(it) })]))

    (_, responses) = collated(order.map(at => files[at]), counts: "1 comment: 1 placed")
    is_newer_first = order.first_where(at => at >= 2) == 2
    (quoted, other) = if is_newer_first {
      (expansion, earlier[..])
    } else {
      (earlier[..], expansion)
    }

    lines = responses.passages()[0].lines()
    now: List<Text> = if revision.text == quoted { [] } else { ["Now reads: {revision.text},"] }
    first_other = order.find(if is_newer_first { 3 } else { 2 }) else panic("it's given")
    expect lines[0].contains("{quoted}, and glaciers")
    expect lines[1..].map(line => copy line) == now + ["In out{first_other}: {other}"]
  })
}
