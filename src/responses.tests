import ./document { Remark }
import ./formatted { Level, Look }
import ./samples { document_of, p }
import ./sightings { Sighting }

fn span(start: Size, end: Size) -> Span { Span { story: 1, start, end } }

fn entry(place: Place, quotation: Str, remark: Remark, files: [Size] = [1]) -> Entry {
  excerpt = samples.excerpt("Title\nThe ", quotation, " rise.")
  Entry { sighting: Sighting { remark, file: 1, excerpt, place }, files }
}

fn source_for(entries: [Entry]) -> Text {
  draft = Chapter(
    document_of("<text:h>Coasts</text:h>{p("The seas rise.")}{p("The seas rise.")}").stories
  )
  responses(entries, draft, ["draft", "a", "b", "c", "d"])
}

// Returns the document's paragraphs, with a bar between them.
fn text_for(entries: [Entry]) -> Text {
  found = document.read(flat_xml.parse(source_for(entries)))
  found.stories.filter(it => it.takes_comments)[0].text.plain.replace("\n", "|")
}

const header = "No.|Location|Passage as reviewed|Reviewer|Comment|Response|"
const ann = Remark { author: "Ann", date: "2026-11-02", wording: Formatted("Why?") }

test "each section has its rows, which are numbered straight through" {
  text = text_for([
    entry(:found(span(2, 3)), "seas", ann),
    entry(:tied([span(2, 3), span(5, 6)]), "seas", ann),
    entry(:gone, "lakes", Remark { wording: Formatted("No.") }),
  ])

  expect text
    == [
      "Responses to review comments|Comments on the current draft|{header}",
      "1|Coasts, paragraph 1|Title ¶ The seas rise.|Ann|2026-11-02|a|Why?||",
      "Comments for an editor to place|{header}2|One of these:|",
      "Coasts, paragraph 1|Coasts ¶ The seas rise. ¶ The seas rise.|",
      "Coasts, paragraph 2|Coasts ¶ The seas rise. ¶ The seas rise.|",
      "Title ¶ The seas rise.|Ann|2026-11-02|a|Why?||",
      "Comments on deleted or unrecognizable passages|{header}",
      "3|Not found|Title ¶ The lakes rise.|(no name)|a|No.||",
    ].join("")
}

test "an empty section says so" { expect text_for([]).count("|None.|") == 3 }

test "a row shows a passage's new wording, a comment's links and its first few files" {
  plain = entry(:found(span(2, 3)), "oceans", ann, [0, 1, 2, 3, 4])
  expect text_for([Entry { ..plain, links: ["https://example.org"] }]).contains(
    "oceans rise.|Now reads: seas|Ann|2026-11-02|draft|a|b|and 2 more|Why?|Link: https://example.org|"
  )
}

test "awkward wording is kept exactly" {
  wording = each("", " =A1 < 2 & \"so\"  \n\n\t]]> ")
  expect text_for([entry(:gone, "seas", Remark { ..ann, wording: Formatted(wording) })])
    .contains("|a|{wording.replace("\n", "|")}||")
}

test "the check refuses a missing row, a wrong number and changed wording" {
  entries = [entry(:gone, "seas", ann)]
  source = source_for(entries)
  expect reads_back(source, entries) and not reads_back(source, entries[..] + entries)
  expect not reads_back(source, [])
  expect not reads_back(source.replace(">1<", ">2<"), entries)
  expect not reads_back(source.replace("Why?", "why?"), entries)
}

test "the table has a style for every look, and the check refuses one that's changed" {
  look = Look { level: each(Level.all), is_struck: each(false, true) }
  entries = [entry(:gone, "seas", Remark { ..ann, wording: Formatted("3", look) })]
  source = source_for(entries)
  expect reads_back(source.replace("style:text-properties", "style:other"), entries)
    == (look == Look {})
}
