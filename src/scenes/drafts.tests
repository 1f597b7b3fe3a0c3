// Drafts and reviewers' copies that the scenes of several subjects use.
import server/scenarios { run_command, write_file }
import ../main { with_program }
import ../prose {
  carbon, causes, century, drought, fire, floods, heatwaves, ice, islands, rain, rate, rose, seas,
  soils, venice_floods,
}
import ../samples {
  automatic, comment, common, file_of, in_style, p, raised, struck_through, style,
}
import ../typist { Line, Typist }
import ./filled_tables { share }

const hot =
  "Heat waves have become more frequent since 1950 (high confidence) in most land regions."

pub const wet =
  "Heavy rain has become more frequent since 1950 (high confidence) in most land regions."

pub const pathways = "pathways that limit warming with no or limited overshoot"

pub fn h(content: Str) -> Text { "<text:h>{content}</text:h>" }

pub fn on(covered: Str) -> Text { comment("Ann", "?", covered) }

pub fn undated(markup: Str) -> Text { markup.replace("<dc:date>2026-11-02T09:30:00</dc:date>", "") }

// Returns a short chapter in which the first text of each pair is replaced by the second.
pub fn chapter_with(edits: [(Text, Text)]) -> Text {
  var body = h("Sea level")
    + p("{rose} {rate}")
    + p("{causes} {floods}")
    + h("Land")
    + p("{carbon} {heatwaves}")
    + p("{soils} {drought}")
  for (from, to) in edits { body = body.replace(from, to) }
  file_of(body)
}

pub fn copy_with_phrases() -> Text {
  chapter_with([
    (rate, "Coal use ends before 2050 in {comment("Ann", "Define these.", pathways)}. {rate}"),
    (floods, "Venice will be flooded every winter {comment("Ann", "Late.", century)}. {floods}"),
  ])
}

// Returns the chapter as Ann edited it with tracked changes.
pub fn copy_with_proposals() -> Text {
  typed = samples.marker + samples.inserted(comment("Ann", "Use this.", "0.25"))
  sentence = samples.inserted(comment("Ann", "Please add this.", islands) + " ", "ct3")
  word = samples.inserted(comment("Ann", "Stronger.", "much") + " ", "ct4")
  changes = samples.deletion("Ann", "0.20")
    + ["ct2", "ct3", "ct4"].map(id => samples.insertion("Ann", id)).join("")
  chapter_with([
    ("0.20", typed),
    ("Coastal", "{sentence}Coastal"),
    ("more", "{word}more"),
    (h("Sea level"), changes + h("Sea level")),
  ])
}

// `habit` chooses how the copy's styles give each character its look.
pub fn copy_saying(wordings: [List<Line>], habit: u8) -> Text {
  var ann = Typist { habit }, notes = ""
  for lines in wordings {
    notes.add("<office:annotation>{ann.paragraphs(lines)}</office:annotation>")
  }

  // The look of the words that a comment is on is no part of it.
  body = "<text:p text:style-name='Around'>{in_style("Around", "The seas{notes} rise.")}</text:p>"
  around = style("Around", raised) + style("Around", struck_through, family: "paragraph")
  file_of(body, common(ann.common) + automatic(ann.automatic + around))
}

// Returns a chapter that has the same paragraph under each heading, and a comment under those that
// are `marked`.
pub fn regions(headings: Str, marked: Str = "") -> Text {
  file_of(
    headings.words()
      .map(it => {
        h(it) + p("{ice} {if marked.contains(it) { on(rain) } else { rain }} {seas}")
      })
      .join("")
  )
}

// Returns a chapter with two like findings and a repeated paragraph. An anonymous reviewer has
// marked the first of each, or the second, or neither.
pub fn with_twins(marked: Int? = none, cites: Bool = true) -> Text {
  why = undated(comment("Author", "Why?", "high confidence"))
  cite = if cites { undated(comment("Author", "Cite.", floods)) } else { copy floods }
  paragraphs = [0, 1].map(at => p("{causes} {if marked == at { cite } else { floods }} {carbon}"))
  findings = [0, 1].map(at => {
    p([hot, wet][at].replace("high confidence", if marked == at { why } else { "high confidence" }))
  })

  file_of(
    h("Summary") + paragraphs[0] + h("Body") + findings.join("") + paragraphs[1] + p(heatwaves)
  )
}

// Returns a chapter that has each of these between just the same two sentences.
pub fn repeating(first: Str, second: Str) -> Text {
  undated(
    file_of(
      h("Summary")
        + p("{ice} {causes} {first} {carbon} {soils}")
        + h("Body")
        + p("{rain} {causes} {second} {carbon} {drought}")
    )
  )
}

pub fn with_review(scene: fn()) {
  old_draft = p(comment("Bo", "Source?", fire)) + p(comment("Bo", "Which years?", seas))
  with_program(() => {
    write_file("draft", file_of(p(ice) + p(seas) + p(rain) + p(seas)))
    write_file("ann", file_of(p(ice) + p(seas) + p(comment("Ann", "By how much?", rain)) + p(seas)))
    write_file("bo", file_of(old_draft))
    scene()
  })
}

// Runs the scene after a first round in "out", whose rows are Ann's. Bo's copy comes late.
pub fn with_first_round(scene: fn()) {
  with_program(() => {
    marked = "{comment("Ann", "Source?", causes)} {comment("Ann", "Too strong.", venice_floods)}"
    write_file("draft", chapter_with([]))
    write_file("ann", chapter_with([
      (causes, marked),
      ("methane", comment("Ann", "How much?", "methane")),
    ]))
    write_file("bo", chapter_with([("0.20 m", comment("Bo", "Range?", "0.20 m"))]))
    expect run_command("draft ann -o out").exit_code == 0
    write_file("sea", share("out", [1]))
    write_file("land", share("out", [2]))
    write_file("cities", share("out", [3]))
    scene()
  })
}
