import ./document { Comment, Document, Remark, Story }
import ./formatted { Level, Look }
import ./samples { document_of, p }
import ./sightings { Sighting }

fn span(start: Size, end: Size) -> Span { Span { story: 1, start, end } }

fn entry(place: Place, quotation: Str, remark: Remark, files: [Size] = [1]) -> Entry {
  excerpt = samples.excerpt("Title\nThe ", quotation, " rise.")
  Entry { sighting: Sighting { remark, file: 1, excerpt, place }, files }
}

fn source_for(entries: [Entry]) -> Text {
  draft = Chapter(
    document_of("<text:h>Coasts</text:h>{p("The seas rise.")}{p("The seas rise.")}").stories
  )
  responses(entries, draft, ["draft", "a", "b", "c", "d"])
}

// Returns the document's paragraphs, with a bar between them.
fn text_for(entries: [Entry]) -> Text {
  found = document.read(flat_xml.parse(source_for(entries)))
  found.stories.filter(it => it.takes_comments)[0].text.plain.replace("\n", "|")
}

const header = "No.|Location|Passage as reviewed|Reviewer|Comment|Response|"
const ann = Remark { author: "Ann", date: "2026-11-02", wording: Formatted("Why?") }

test "each section has its rows, which are numbered straight through" {
  text = text_for([
    entry(:found(span(2, 3)), "seas", ann),
    entry(:tied([span(2, 3), span(5, 6)]), "seas", ann),
    entry(:gone, "lakes", Remark { wording: Formatted("No.") }),
  ])

  expect text
    == [
      "Responses to review comments|Comments on the current draft|{header}",
      "1|Coasts, paragraph 1|Title ¶ The seas rise.|Ann|2026-11-02|a|Why?||",
      "Comments for an editor to place|{header}2|One of these:|",
      "Coasts, paragraph 1|Coasts ¶ The seas rise. ¶ The seas rise.|",
      "Coasts, paragraph 2|Coasts ¶ The seas rise. ¶ The seas rise.|",
      "Title ¶ The seas rise.|Ann|2026-11-02|a|Why?||",
      "Comments on deleted or unrecognizable passages|{header}",
      "3|Not found|Title ¶ The lakes rise.|(no name)|a|No.||",
    ].join("")
}

test "an empty section says so" { expect text_for([]).count("|None.|") == 3 }

test "a row shows a passage's new wording, a comment's links and its first few files" {
  plain = entry(:found(span(2, 3)), "oceans", ann, [0, 1, 2, 3, 4])
  expect text_for([Entry { ..plain, links: ["https://example.org"] }]).contains(
    "oceans rise.|Now reads: seas|Ann|2026-11-02|draft|a|b|and 2 more|Why?|Link: https://example.org|"
  )
}

test "awkward wording is kept exactly" {
  wording = each("", " =A1 < 2 & \"so\"  \n\n\t]]> ")
  expect text_for([entry(:gone, "seas", Remark { ..ann, wording: Formatted(wording) })])
    .contains("|a|{wording.replace("\n", "|")}||")
}

test "the check refuses a missing row, a wrong number and changed wording" {
  entries = [entry(:gone, "seas", ann)]
  source = source_for(entries)
  expect reads_back(source, entries) and not reads_back(source, entries[..] + entries)
  expect not reads_back(source, [])
  expect not reads_back(source.replace(">1<", ">2<"), entries)
  expect not reads_back(source.replace("Why?", "why?"), entries)
}

test "the table has a style for every look, and the check refuses one that's changed" {
  look = Look { level: each(Level.all), is_struck: each(false, true) }
  entries = [entry(:gone, "seas", Remark { ..ann, wording: Formatted("3", look) })]
  source = source_for(entries)
  expect reads_back(source.replace("style:text-properties", "style:other"), entries)
    == (look == Look {})
}

// What the authors do to a word, which is where the * is. Some edits leave the word as it was.
table Edit    | becomes: Str | is_change: Bool {
  nothing     | "*"          | false
  comma       | "*,"         | false
  quoted      | "(“*”)"      | false
  cited       | "*[12]"      | false
  respaced    | "\u{a0}* "   | false
  negated     | "un*"        | true
  plural      | "*s"         | true
  larger      | "1*"         | true
  fraction    | ".*"         | true
  decimals    | "*.5"        | true
  thousands   | "*,000"      | true
  minus       | "−*"         | true
  hyphen      | "-*"         | true
  spaced_sign | "<\u{a0}*"   | true
  percent     | "*%"         | true
  spaced_unit | "* %"        | true
  replaced    | "77"         | true
  shortened   | "*"          | true
  raised      | "*"          | true
}

fn Edit.applied(self, word: Str) -> Formatted {
  if self is not :shortened | :raised { return Formatted(@becomes.replace("*", word)) }
  var text = Formatted(word[..word.size - 1])
  if self is :raised { text.add(word.last_bytes(1), Look { level: :raised }) }
  text
}

const numbers = ["101", "202", "303", "404", "505", "606", "707", "808"]

// Returns the new wording in a row, or "" if it has none. Returns none if the row isn't placed.
fn now_reads(reviewed: Str, start: Size, end: Size, current: Formatted) -> Text? {
  draft = Chapter([Story { text: current, takes_comments: true }])
  sighting = sightings.in_file(
    1,
    Document {
      stories: [Story { text: Formatted(reviewed), takes_comments: true }],
      comments: [Comment { remark: ann, story: 0, start, end }],
    },
    draft,
  )[0]

  if sighting.place is not :found(_) { return none }
  nodes = new_wording(sighting.place, sighting.excerpt, draft)
  nodes
    .map(node => match node {
      :text(text) => copy text
      :open(opened) => if opened.name == "text:s" { " " } else { "" }
      else => ""
    })
    .join("")
}

test "a row shows the new wording just if its passage changed, wherever in it that was" {
  change = each(Edit.all)
  (before, after) = each(("", ""), ("The survey found these depths: ", " in all of the basins."))

  // The reviewer may have marked only a part of the first word and the last.
  unmarked = each(0, 1)
  reviewed = before + numbers.join(" ") + after
  var placed = 0
  for (first, last) in [(0, 7), (0, 3), (4, 7), (1, 6), (3, 4), (3, 3)] {
    for edited in 0..numbers.size {
      words = List.filled_by(numbers.size, at => {
        if at == edited { change.applied(numbers[at]) } else { Formatted(numbers[at]) }
      })

      current = formatted.join([Formatted(before), formatted.join(words, " "), Formatted(after)])
      start = before.size + 4 * first + unmarked
      end = before.size + 4 * last + 3 - unmarked
      shown = now_reads(reviewed, start, end, current) else continue
      placed += 1

      // Punctuation that's added between the passage's words is a change to the passage.
      passage = formatted.join(words[first..last + 1], " ").plain
      is_inside = first <= edited <= last
      is_punctuated = match change {
        :comma | :cited => edited < last
        :quoted => first < last
        else => false
      }

      expect shown
        == if is_inside and (change.is_change or is_punctuated) {
          "Now reads: {passage}"
        } else {
          ""
        }
    }
  }

  expect placed >= 40
}
