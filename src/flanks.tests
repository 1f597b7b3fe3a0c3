import ./samples { chapter_in, excerpt, p }

fn flanks_of(before: Str, after: Str) -> Flanks {
  Flanks { before: keys(before), after: keys(after) }
}

fn keys(text: Str) -> List<u64> { words.split(text).map(it => it.key) }

test "a text's flanks are its own words, and an excerpt's skip punctuation and may begin mid-word" {
  text = chapter_in(p("So far – marine heatwaves have doubled in number."))
  expect in_text(text, Span { story: 1, start: 4, end: 5 })
    == flanks_of("far – marine", "have doubled in")
  expect in_excerpt(excerpt("So far – marine ", "heat", "waves have doubled in number."))
    == flanks_of("So far marine", "waves have doubled")
}
