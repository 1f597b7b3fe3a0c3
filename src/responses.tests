import ./document { Comment, Document, Remark, Story }
import ./formatted { Level, Look }
import ./samples { chapter_in, p }
import ./viewer

fn span(start: Size, end: Size) -> Span { Span { story: 1, start, end } }

fn entry(place: Place, quotation: Str, remark: Remark, files: [Size] = [1]) -> Entry {
  excerpt = samples.excerpt("Title\nThe ", quotation, " rise.")
  Entry { sighting: Sighting { remark, file: 1, excerpt, place }, files }
}

fn coasts() -> Chapter {
  chapter_in("<text:h>Coasts</text:h>{p("The seas rise.")}{p("The seas rise.")}")
}

fn source_for(entries: [Entry]) -> Text {
  responses(rounds.first(entries), coasts(), ["draft", "a", "b", "c", "d"])
}

fn passes(source: Str, entries: [Entry]) -> Bool {
  reads_back(source, rounds.first(entries), coasts())
}

// Returns the document's paragraphs, with a bar between them.
fn text_for(entries: [Entry]) -> Text {
  found = document.read(flat_xml.parse(source_for(entries)))
  found.stories.filter(it => it.takes_comments)[0].text.plain.replace("\n", "|")
}

const header = "No.|Location|Passage as reviewed|Reviewer|Comment|Response|"
const ann = Remark { author: "Ann", date: "2026-11-02", wording: Formatted("Why?") }

test "each section has its rows, which are numbered straight through" {
  text = text_for([
    entry(:found(span(2, 3)), "seas", ann),
    entry(:tied([span(2, 3), span(5, 6)]), "seas", ann),
    entry(:gone, "lakes", Remark { wording: Formatted("No.") }),
  ])

  expect text
    == [
      "Responses to review comments|Comments on the current draft|{header}",
      "1|Coasts, paragraph 1|Title ¶ The seas rise.|Ann|2026-11-02|a|Why?||",
      "Comments for an editor to place|{header}2|One of these:|",
      "Coasts, paragraph 1|Coasts ¶ The seas rise. ¶ The seas rise.|",
      "Coasts, paragraph 2|Coasts ¶ The seas rise. ¶ The seas rise.|",
      "Title ¶ The seas rise.|Ann|2026-11-02|a|Why?||",
      "Comments on deleted or unrecognizable passages|{header}",
      "3|Not found|Title ¶ The lakes rise.|(no name)|a|No.||",
    ].join("")
}

test "an empty section says so" { expect text_for([]).count("|None.|") == 3 }

test "a row shows a passage's new wording, a comment's links and its first few files" {
  plain = entry(:found(span(2, 3)), "oceans", ann, [0, 1, 2, 3, 4])
  expect text_for([Entry { ..plain, links: ["https://example.org"] }]).contains(
    "oceans rise.|Now reads: seas|Ann|2026-11-02|draft|a|b|and 2 more|Why?|Link: https://example.org|"
  )
}

test "another quotation is given if more than its spacing or Unicode form differs" {
  raised = formatted.join([Formatted("café 10"), Formatted("3", Look { level: :raised })])
  texts = ["café 103", " cafe\u{301}\n103", "", "Café 103"].map(it => Formatted(it))
  quotations = (texts[..] + [raised, raised]).map(text => collation.Quotation { file: 2, text })
  expect text_for([Entry { ..entry(:gone, "café 103", ann), quotations }])
    .contains("rise.|In b: Café 103|In b: café 103|Ann|")
}

test "a comment that its reviewer left on no words shows those that another file placed it on" {
  expect text_for([entry(:found(span(2, 3)), "", ann)]).contains("|Now reads: seas|")
}

test "awkward wording is kept exactly" {
  wording = each("", " =A1 < 2 & \"so\"  \n\n\t]]> ")
  expect text_for([entry(:gone, "seas", Remark { ..ann, wording: Formatted(wording) })])
    .contains("|a|{wording.replace("\n", "|")}||")
}

test "the check refuses a missing row, a wrong number and changed wording" {
  entries = [entry(:gone, "seas", ann)]
  source = source_for(entries)
  expect passes(source, entries) and not passes(source, entries[..] + entries)
  expect not passes(source, [])
  expect not passes(source.replace(">1<", ">2<"), entries)
  expect not passes(source.replace("Why?", "why?"), entries)
}

test "the check refuses a wrong quotation, reviewer, date, section or choice of places" {
  var raised = entry(:gone, "lakes", ann)
  raised.sighting.excerpt.quotation.add("2", Look { level: :raised })
  entries = [entry(:tied([span(3, 4), span(5, 6)]), "oceans", Remark {}), raised]
  source = source_for(entries)
  expect passes(source, entries)
  (from, to) = each(
    ("lakes", "seas"),
    ("super 58%", "0%"),
    (`"Quotation">oceans`, `"Plain">oceans`),
    ("Ann", "Bo"),
    ("(no name)", "Ann"),
    ("2026-11-02", "2026-11-03"),
    (Section.tied.title, Section.placed.title),
    (`"Quotation">rise.`, `"Plain">rise.`),
    (`"Plain"></text:p>`, `"Plain">Agreed.</text:p>`),
  )

  expect not passes(source.replace(from, to), entries)
}

test "no table is made if its rows would be numbered out of order" {
  expect source_for([
    entry(:gone, "lakes", ann),
    entry(:found(span(2, 3)), "seas", ann),
  ]) fails WouldAlterComments {}
}

// Ann's comment was row 7, and row 3 is no comment's now. Both have a response with a link.
fn second_round() -> Round {
  response = p("See <text:a xlink:href='https://example.org/?a&amp;b'>the atlas</text:a>.") + p("")
  passage = p("The {samples.in_style("Quotation", "lakes")} rise.")
  markup = ["7", "3"].map(number => {
    samples.row_of([
      p(number),
      p("Not found"),
      copy passage,
      p("Bo"),
      p("How?"),
      p("Yes {number}") + response,
    ])
  })

  rows = earlier.read(flat_xml.parse(samples.file_of(samples.table_of(markup.join("")))))
  Round {
    listings: [Listing { number: 7, entry: entry(:gone, "seas", ann), row: rows[7] }],
    unmatched: rows.filter((number, _) => number == 3),
  }
}

test "a row keeps its number and response, and an unmatched one is kept whole at the end" {
  source = responses(second_round(), coasts(), ["draft", "a"])
  expect viewer.view(source).rows.map(it => it.join("|")) == [
    "7|Not found|Title ¶ The seas rise.|Ann\n2026-11-02\na|Why?|Yes 7\nSee the atlas.\n",
    "3|Not found|The lakes rise.|Bo|How?|Yes 3\nSee the atlas.\n",
  ]

  expect source.count(`xlink:href="https://example.org/?a&amp;b">the atlas<`) == 2
}

test "the check refuses a changed response, link or unmatched row" {
  round = second_round()
  (from, to) = each(
    ("Yes 7", "Yes 3"),
    ("Yes 3", ""),
    ("example.org", "example.com"),
    ("lakes", "seas"),
    (">3<", ">4<"),
    (unmatched_title, Section.gone.title),
  )

  expect not reads_back(
    responses(round, coasts(), ["draft", "a"]).replace(from, to),
    round,
    coasts(),
  )
}

table Scrap | text: Str {
  word      | "é<&"
  space     | " "
  tab       | "\t"
  line_end  | "\n"
}

type Scraps = List<(Scrap, Level)> where it.size <= 6

fn text_from(scraps: Scraps) -> Formatted {
  formatted.join(scraps.map(((scrap, level)) => Formatted(scrap.text, Look { level })))
}

// Parsing a file starts a process, so this leaves that out.
test "any quotation is read back as it was" (before: Scraps, marked: Scraps, after: Scraps) {
  quotation = text_from(marked)
  excerpt = Excerpt { before: text_from(before), quotation, after: text_from(after) }
  contents = element("table:table", [], row(_ => quoted("Plain", excerpt)))
  (_, added) = palette.for_file(element("office:document", [], []), [quotation])
  nodes = splice.splice(element("office:document", [], element("office:text", [], contents)), added)
  expect table_reader.read(nodes)[0].rows[0][0].quotations()
    == [quotation].filter(it => not it.plain.is_empty())
}

test "the table has a style for every look, and the check refuses one that's changed" {
  look = Look { level: each(Level.all), is_struck: each(false, true) }
  entries = [entry(:gone, "seas", Remark { ..ann, wording: Formatted("3", look) })]
  source = source_for(entries)
  expect passes(source.replace("style:text-properties", "style:other"), entries)
    == (look == Look {})
}

// What the authors do to a word, which is where the * is. Some edits leave the word as it was.
table Edit    | becomes: Str | is_change: Bool {
  nothing     | "*"          | false
  comma       | "*,"         | false
  quoted      | "(“*”)"      | false
  cited       | "*[12]"      | false
  respaced    | "\u{a0}* "   | false
  negated     | "un*"        | true
  plural      | "*s"         | true
  larger      | "1*"         | true
  fraction    | ".*"         | true
  decimals    | "*.5"        | true
  thousands   | "*,000"      | true
  minus       | "−*"         | true
  hyphen      | "-*"         | true
  spaced_sign | "<\u{a0}*"   | true
  percent     | "*%"         | true
  spaced_unit | "* %"        | true
  replaced    | "77"         | true
  shortened   | "*"          | true
  raised      | "*"          | true
}

fn Edit.applied(self, word: Str) -> Formatted {
  if self is not :shortened | :raised { return Formatted(@becomes.replace("*", word)) }
  var text = Formatted(word[..word.size - 1])
  if self is :raised { text.add(word.last_bytes(1), Look { level: :raised }) }
  text
}

const numbers = ["101", "202", "303", "404", "505", "606", "707", "808"]

// Returns the new wording in a row, or "" if it has none. Returns none if the row isn't placed.
fn now_reads(reviewed: Str, start: Size, end: Size, current: Formatted) -> Text? {
  draft = Chapter([Story { text: current, takes_comments: true }])
  sighting = sightings.in_file(
    1,
    [
      Document {
        stories: [Story { text: Formatted(reviewed), takes_comments: true }],
        comments: [Comment { remark: ann, story: 0, start, end }],
      },
    ],
    draft,
  )[0]

  if sighting.place is not :found(_) { return none }
  nodes = new_wording(sighting.place, sighting.excerpt, draft)
  nodes
    .map(node => match node {
      :text(text) => copy text
      :open(opened) => if opened.name == "text:s" { " " } else { "" }
      else => ""
    })
    .join("")
}

test "a row shows the new wording just if its passage changed, wherever in it that was" {
  change = each(Edit.all)
  (before, after) = each(("", ""), ("The survey found these depths: ", " in all of the basins."))

  // The reviewer may have marked only a part of the first word and the last.
  unmarked = each(0, 1)
  reviewed = before + numbers.join(" ") + after
  var placed = 0
  for (first, last) in [(0, 7), (0, 3), (4, 7), (1, 6), (3, 4), (3, 3)] {
    for edited in 0..numbers.size {
      words = List.filled_by(numbers.size, at => {
        if at == edited { change.applied(numbers[at]) } else { Formatted(numbers[at]) }
      })

      current = formatted.join([Formatted(before), formatted.join(words, " "), Formatted(after)])
      start = before.size + 4 * first + unmarked
      end = before.size + 4 * last + 3 - unmarked
      shown = now_reads(reviewed, start, end, current) else continue
      placed += 1

      // Punctuation that's added between the passage's words is a change to the passage.
      passage = formatted.join(words[first..last + 1], " ").plain
      is_inside = first <= edited <= last
      is_punctuated = match change {
        :comma | :cited => edited < last
        :quoted => first < last
        else => false
      }

      expect shown
        == if is_inside and (change.is_change or is_punctuated) {
          "Now reads: {passage}"
        } else {
          ""
        }
    }
  }

  expect placed >= 40
}
