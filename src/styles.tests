import ./samples { automatic, common, file_of, italic, lowered, raised, struck_through, style }

const up = Look { level: :raised }
const down = Look { level: :lowered }

// Returns the look of a span whose style is named A, in a file that has these styles.
fn look_of(styles: Str, outer: Look = Look {}, body: Str = "") -> Look {
  span = Element { name: "text:span", attributes: [("text:style-name", "A")] }
  read(flat_xml.parse(file_of(body, styles))).look_in(span, outer)
}

test "a position is a word or a percentage, and one that's neither says nothing" {
  (position, level) = each(
    ("super", Level.raised),
    (" 33% 58%", Level.raised),
    ("sub 58%", Level.lowered),
    ("-0.5% 100%", Level.lowered),
    ("0% 58%", Level.baseline),
  )

  expect look_of(common(style("A", "style:text-position='{position}'")), up).level == level
  expect look_of(common(style("A", "style:text-position='{each("", "high")}'")), up) == up
}

test "either attribute strikes text through, and either can undo that" {
  double = "style:text-line-through-type='double'"
  expect look_of(common(style("A", each(struck_through, double)))).is_struck
  undone = each("style:text-line-through-style='none'", "style:text-line-through-type='none'")
  expect not look_of(common(style("A", undone)), Look { is_struck: true }).is_struck
}

test "a style inherits what it doesn't set, wherever its parent is listed" {
  child = style("A", lowered, "B")
  parents = style("B", raised, "C") + style("C", struck_through)
  styles = each(
    common(parents) + automatic(child),
    automatic(child) + common(parents),
    automatic(child + parents),
  )

  expect look_of(styles) == Look { level: :lowered, is_struck: true }
}

test "a name may be missing, be used twice, or lead in a circle" {
  expect look_of(each("", common(style("A", italic, "Missing"))), down) == down
  expect look_of(common(style("A", raised, family: "paragraph"))) == Look {}
  expect look_of(common(style("A", raised)) + automatic(style("A", lowered))) == down
  expect look_of(common(style("A", raised)) + automatic(style("A", italic, "A"))) == up
  expect look_of(common(style("A", italic, "B") + style("B", raised, "A"))) == up
}

test "an embedded chart's styles aren't the file's" {
  chart = "<draw:object>{file_of("", automatic(style("A", raised)))}</draw:object>"
  expect look_of(automatic(style("A", lowered)), body: chart) == down
}

test "the default style, a list of classes and a comment's own style count too" {
  default = "<style:default-style style:family='paragraph'><style:text-properties {lowered}/>"
    + "</style:default-style>"
  named = style("A", raised, family: "paragraph")
  styles = read(flat_xml.parse(file_of("", common(default + named))))
  element = each(
    Element { name: "text:p", attributes: [("text:class-names", "B A")] },
    Element { name: "office:annotation", attributes: [("draw:text-style-name", "A")] },
  )

  expect styles.base == down and styles.look_in(element, styles.base) == up
}
