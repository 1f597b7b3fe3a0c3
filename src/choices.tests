import ./samples { chapter_in, excerpt, footnote, p }

// Returns each place that the line gives or offers, as its first word's position and its text.
fn chosen(line: Str, seen: Excerpt = excerpt("", "lakes", "")) -> List<Text>? {
  cited = "<text:bibliography-mark>(Smith et al., 2020)</text:bibliography-mark>"
  body = p("The seas rise{footnote("By gauge.")} fast {cited}.")
    + p("Ice melts, and the seas{samples.pin("Bo", "Reword.")} rise.")
  draft = chapter_in(body)
  place = try place_of(line, seen, draft)
  expect (place is :found(_)) == (place.spans().size == 1)
  place.spans().map(span => "{span.start} {draft.quote(span).plain}")
}

test "words that the draft has once are compared as always, and cover whole fields" {
  expect chosen(each("Place: ice MELTS", " place\u{a0}:“Ice melts”")) == ["8 Ice melts,"]
  expect chosen("Place: gauge") == ["1 gauge."]
  expect chosen("Place: Smith") == ["4 (Smith et al., 2020)."]
  expect chosen(each("Place: 2020 Ice", "Place: 2020). ¶ Ice")) == ["4 (Smith et al., 2020).\nIce"]
}

test "words that it has twice are offered, and those that it lacks give no place" {
  expect chosen("Place: seas rise") == ["1 seas rise", "12 seas rise."]
  expect chosen(each("Place: lakes", "Place: sea", "Place: Reword.", "Place:")) is none
}

test "the comment covers just its reviewer's passage, if the words include that once" {
  seen = each(excerpt("Warm ", "seas", " rise"), excerpt("Warm s", "ea", "s rise"))
  expect chosen("Place: and the seas rise", seen) == ["12 seas"]
  expect chosen("Place: seas rise fast Smith et al 2020 ice melts and the seas", seen)
    == ["1 seas rise fast (Smith et al., 2020).\nIce melts, and the seas"]
}
