import ./samples {
  automatic, comment, document_of, file_of, footnote, in_style, lowered, p, pin, raised, style,
}

fn chapter(body: Str) -> List<Text> {
  document_of(body).stories.filter(story => story.takes_comments).map(story => story.text.plain)
}

fn covered(body: Str) -> List<Text> {
  found = document_of(body)
  found.comments.map(it => copy found.stories[it.story].text.plain[it.start..it.end])
}

test "whitespace is read as OpenDocument shows it" {
  expect chapter(p("\n  Seas  <text:span> rise</text:span>\n\tfast.")) == ["Seas rise fast.\n"]
  expect chapter(p("<text:s text:c='2'/> a<text:tab/>b<text:line-break/>c<text:s/>"))
    == ["   a\tb\nc \n"]
  expect chapter("<text:h>Seas</text:h>\n  {p("")}{p(" Ice")}") == ["Seas\n\nIce\n"]
}

test "a footnote and a text box are stories of their own" {
  box = "<draw:frame> <draw:text-box>{p("Box")}</draw:text-box> </draw:frame>"
  expect chapter(p("Seas{footnote("Note")} ri{box}se.")) == ["Seas rise.\n", "Note\n", "Box\n"]
}

test "pictures, charts, deleted text and comments aren't the chapter's text" {
  picture = "<draw:image><office:binary-data>AAAA</office:binary-data></draw:image>"
  chart = "<draw:object><draw:text-box>{p("Axis")}</draw:text-box></draw:object>"
  deleted = "<text:deletion>{p("Gone")}</text:deletion>"
  expect chapter(deleted + p("a{picture}{chart}{pin("Ann", "Why?")}b")) == ["ab\n"]
}

test "a comment has its author, date, wording and links" {
  link = "<text:a xlink:href='https://example.org/a'>this</text:a>"
  list = "<text:list><text:list-item>{p("One &amp; <text:s/>two")}</text:list-item></text:list>"
  found = document_of(p(pin("Ann", "See {link}:</text:p>{list}<text:p>")))
  expect found.comments.map(it => it.remark) == [
    Remark {
      author: "Ann",
      date: "2026-11-02T09:30:00",
      wording: Formatted("See this:\nOne &  two\n"),
    },
  ]
  expect found.comments[0].links == ["https://example.org/a"]
}

test "a comment covers its range, which may overlap another or cross paragraphs" {
  inner = comment("Bo", "?", "rise{footnote(comment("Cy", "?", "Note"))}")
  expect covered(p("The {comment("Ann", "?", "seas {inner}.</text:p><text:p>Ice")} melts."))
    == ["seas rise.\nIce", "rise", "Note"]
}

test "a comment with no end in its story is on a point" {
  stray_end = footnote("Note<office:annotation-end office:name='Bo'/>")
  expect covered(p("a{pin("Ann", "?")}b{pin("Bo", "?")}c{stray_end}")) == ["", ""]
}

test "a comment is found wherever it is" {
  nested = pin("Ann", "outer{pin("Bo", "inner")}")
  found = document_of("<text:deletion>{p(nested)}</text:deletion>{p("<office:annotation/>")}")
  expect found.comments.map(it => "{it.remark.author}:{it.remark.wording.plain}")
    == ["Ann:outer", "Bo:inner", ":"]
}

test "a footnote doesn't take its anchor's look, and an embedded document has its own styles" {
  embedded = file_of(p(pin("Ann", in_style("T1", "2"))), automatic(style("T1", lowered)))
  body = p(in_style("T1", "a{footnote("Note")}b")) + "<draw:object>{embedded}</draw:object>"
  found = read(flat_xml.parse(file_of(body, automatic(style("T1", raised)))))
  expect found.stories.filter(it => it.takes_comments).map(it => it.text)
    == [Formatted("ab\n", Look { level: :raised }), Formatted("Note\n")]
  expect found.comments[0].remark.wording == Formatted("2", Look { level: :lowered })
}

test "other XML is refused" {
  expect read(flat_xml.parse("<html/>")) fails NotTextDocument {}
  expect document_of(
    p("<text:s text:c='{each("-1", "x", "9999999999")}'/>")
  ) fails NotTextDocument {}
}
