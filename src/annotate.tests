import ./formatted { Look }
import ./samples {
  Step, automatic, chapter_in, comment, file_of, footnote, in_style, p, raised, style,
}
import ./sightings { Sighting }

fn entry(span: Span, wording: Str = "Why?") -> Entry {
  excerpt = samples.excerpt("", "", "")
  sighting = Sighting {
    remark: Remark { author: "Ann", wording: Formatted(wording) },
    file: 1,
    excerpt,
    place: :found(span),
  }

  Entry { sighting, files: [1] }
}

fn span(start: Size, end: Size) -> Span { Span { story: 1, start, end } }

fn annotated(body: Str, entries: [Entry]) -> Text {
  annotate(flat_xml.parse(file_of(body)), chapter_in(body), rounds.first(entries).listings)
}

fn first_additions(entries: [Entry], nodes: [Node]) -> List<Addition> {
  additions_for(rounds.first(entries).listings, nodes)
}

const opening = `<office:annotation office:name="collated-1"><dc:creator>[#1] Ann</dc:creator><text:p>Why?</text:p></office:annotation>`
const ending = `<office:annotation-end office:name="collated-1"></office:annotation-end>`

test "a comment goes around its words, with its number beside the author" {
  expect annotated(p("The  \n seas <text:span>rise fast</text:span>"), [entry(span(1, 3))])
    .contains(p("The  \n {opening}seas <text:span>rise{ending} fast</text:span>"))
}

test "a comment goes around a field, and never into it" {
  field = "<text:bibliography-mark>(Smith et al., 2020)</text:bibliography-mark>"
  expect annotated(p("See {field} here"), [entry(span(2, 3))])
    .contains(p("See {opening}{field}{ending} here"))
}

test "the draft's own comments and those with no place aren't added" {
  body = p("The {comment("Bo", "Mine", "seas")} rise")
  own = Entry { ..entry(span(1, 2)), files: [draft_file, 1] }
  unplaced = Entry {
    sighting: Sighting { ..own.sighting, place: each(:gone, :tied([span(0, 1)])) },
    files: [1],
  }

  expect annotated(body, [own, unplaced]) == flat_xml.write(flat_xml.parse(file_of(body)))
}

test "a name that the draft uses isn't used again" {
  body = p("The {comment("collated-1", "Mine", "seas")} rise")
  expect annotated(body, [entry(span(0, 3))]).contains(`office:name="collated-1x"`)
}

test "the check refuses changed text, a changed comment and a misplaced one" {
  body = p("The seas rise")
  nodes = flat_xml.parse(file_of(body))
  additions = first_additions([entry(span(1, 2))], nodes)
  source = annotated(body, [entry(span(1, 2))])
  expect reads_back(source, nodes, additions)
  (from, to) =
    each(("rise", "fall"), ("Why?", "Who?"), ("seas{ending}", "{ending}seas"), (opening, ""))
  expect not reads_back(source.replace(from, to), nodes, additions)
}

test "the check refuses a comment or a chapter whose look has changed" {
  nodes =
    flat_xml.parse(file_of(p("10{in_style("T1", "4")} tonnes"), automatic(style("T1", raised))))
  draft = Chapter(document.read(nodes).stories)
  var lowered = entry(span(0, 1))
  lowered.sighting.remark.wording.add("2", Look { level: :lowered })
  source = annotate(nodes, draft, rounds.first([lowered]).listings)
  altered = source.replace(each("super 58%", "sub 58%"), "0%")
  expect not reads_back(altered, nodes, first_additions([lowered], nodes))
}

test "the check refuses a change to markup that the program doesn't read" {
  body = p("The <text:a xlink:href='a'>seas</text:a> rise")
  nodes = flat_xml.parse(file_of(body))
  source = annotated(body, [entry(span(1, 2))]).replace(`href="a"`, `href="b"`)
  expect not reads_back(source, nodes, first_additions([entry(span(1, 2))], nodes))
}

test "the check refuses a comment that covers more than its words, or is in another story" {
  body = p("The seas rise{footnote("The seas rise")} <text:date> in May </text:date> too")
  nodes = flat_xml.parse(file_of(body))
  (wanted, given) = each(
    (span(1, 2), span(0, 2)),
    (span(1, 2), span(1, 3)),
    (span(1, 2), Span { ..span(1, 2), story: 3 }),
    (span(3, 5), span(2, 5)),
    (span(3, 5), span(3, 6)),
  )

  additions = first_additions([entry(wanted)], nodes)
  expect reads_back(annotated(body, [entry(wanted)]), nodes, additions)
  expect not reads_back(annotated(body, [entry(given)]), nodes, additions)
}

test "the check refuses even a space more" {
  body = p("The seas rise")
  nodes = flat_xml.parse(file_of(body))
  (from, to) = each((" {opening}", "{opening} "), ("{ending} ", " {ending}"))
  source = annotated(body, [entry(span(1, 2))]).replace(from, to)
  expect not reads_back(source, nodes, first_additions([entry(span(1, 2))], nodes))
}

type Part = word | accent | spaces | hard_space | line_break | styled | field | note | paragraph

fn nodes_of(part: Part) -> List<Node> {
  match part {
    :word => [:text("sea")]
    :accent => [:text("é—")]
    :spaces => [:text(" \n ")]
    :hard_space => element("text:s", [], [])
    :line_break => element("text:line-break", [], [])
    :styled => element("text:span", [], [:text(" a b")])
    :field => element("text:sequence", [], [:text(" 1 2 ")])
    :note => element(
      "text:note",
      [],
      element("text:note-body", [], Palette {}.paragraphs(Formatted("n m"))),
    )
    :paragraph => [:close, :open(flat_xml.Element { name: "text:p" })]
  }
}

test "comments can be added anywhere" (parts: List<Part>, picks: List<(u8, u8, u8)>) {
  body = element("text:p", [], parts.flat_map(part => nodes_of(part)))
  nodes = element("office:document", [], element("office:text", [], body))
  draft = Chapter(document.read(nodes).stories)
  var entries = List<Entry>()
  for (story_pick, start_pick, size_pick) in picks {
    story = story_pick % draft.stories.size
    size = draft.words[story].size
    if size == 0 { continue }
    start = start_pick % size
    entries.push(
      entry(Span { story, start, end: start + 1 + size_pick % (size - start) }, " a  b\n\tc")
    )
  }

  additions = first_additions(entries, nodes)
  after = with_additions(nodes, draft, additions)
  expect additions.size == entries.size
  expect only_adds(document.read(nodes), document.read(after), additions)
  expect markup.only_adds(nodes, after, additions.map(it => it.name))
}

test "an added comment is the same comment when it's read again, wherever it is" (
  parts: List<Part>,
  pick: u8,
) {
  body = element("text:p", [], [:text("The ")] + parts.flat_map(part => nodes_of(part)))
  nodes = element("office:document", [], element("office:text", [], body))
  stories = document.read(nodes).stories
  draft = Chapter(stories)
  word = draft.words[1][pick % draft.words[1].size]
  note = document.Comment { remark: Remark {}, story: 1, start: word.start, end: word.end }
  first = sightings.in_file(1, [Document { stories, comments: [note] }], draft)

  additions = first_additions(collation.collate(first, draft), nodes)
  again = sightings.in_file(2, [document.read(with_additions(nodes, draft, additions))], draft)
  expect collation.collate(first + again, draft).map(it => it.files) == [[1, 2]]
}

test "however odd a draft is, a comment on any of its words passes the checks" (steps: List<Step>) {
  nodes = samples.tangled(steps)
  before = document.read(nodes)
  draft = Chapter(before.stories)
  var entries = List<Entry>()
  for story, its_words in draft.words {
    if not draft.stories[story].takes_comments { continue }
    for start in 0..its_words.size {
      entries.push(entry(draft.with_whole_fields(Span { story, start, end: start + 1 })))
    }
  }

  additions = first_additions(entries, nodes)
  after = with_additions(nodes, draft, additions)
  expect only_adds(before, document.read(after), additions)
  expect markup.only_adds(nodes, after, additions.map(it => it.name))
}
