import ./samples { automatic, comment, common, file_of, in_style, italic, p, raised, style }

const field = "<text:bibliography-mark text:identifier='smith'>(Smith)</text:bibliography-mark>"

fn draft(styles: Str) -> Text {
  body = p("The seas {in_style("Missing", "rise")} {field}<!--Check.--> <text:bookmark/>fast.")
  file_of(body + p("<text:span text:class-names='One Two'>Ice</text:span>"), styles)
}

fn passes(before: Str, after: Str) -> Bool {
  only_adds(flat_xml.parse(before), flat_xml.parse(after), ["Ann"])
}

fn commented(source: Str) -> Text { source.replace("seas", comment("Ann", "Why?", "seas")) }

test "comments and new styles may be added, and a list for the styles" {
  own = style("My style", italic)
  (before, after) = each(
    ("", ""),
    ("", automatic(style("New", raised))),
    (automatic(""), automatic(style("New", raised))),
    (automatic(own), automatic(own + style("New", raised).trim())),
  )

  expect passes(draft(before), commented(draft(after)))
}

test "only comments and styles may be added, and nothing may be removed or changed" {
  before = draft(common(style("Emphasis", italic)))
  (from, to) = each(
    ("italic", "normal"),
    ("smith", "jones"),
    ("Missing", "Emphasis"),
    ("<text:bookmark/>", ""),
    ("<text:bookmark/>", "<text:bookmark/><text:bookmark/>"),
    ("<!--Check.-->", ""),
    ("fast", " fast"),
    ("</office:styles>", "{style("New", raised)}</office:styles>"),
    ("fast", comment("Bo", "Why?", "fast")),
  )

  expect passes(before, commented(before))
  expect not passes(before, commented(before).replace(from, to))
}

test "a new style can't have a name that the draft defines or mentions" {
  own = common(style("Emphasis", italic))
  added = automatic(style(each("Emphasis", "Missing", "Two"), raised))
  expect not passes(draft(own), commented(draft(own + added)))
}

test "a comment has one start and one end, and neither is in a field" {
  ending = "<office:annotation-end office:name=\"Ann\"/>"
  before = draft("")
  expect not passes(
    before,
    each(
      before,
      commented(before).replace(ending, ""),
      commented(before).replace(ending, ending + ending),
      before.replace("Smith)", comment("Ann", "Why?", "Smith)")),
    ),
  )
}
