import ./samples { automatic, chapter_in, in_style, p, raised, style }

fn whole_text(source: Chapter) -> List<Sought> {
  passage = Span { story: 1, start: 0, end: source.words[1].size }
  of_passage(source, passage) else panic("a whole text is whole sentences")
}

fn first_words(content: Str) -> Text {
  whole_text(chapter_in(p(content), automatic(style("Up", raised))))
    .map(sentence => sentence.first_word)
    .join("|")
}

test first_words {
  "Seas rose 0.20 m (or so) by 2018. Ice melts"      => "Seas|Ice"
  "“Seas rise.” Ice melts.[3] Why? (Box 2) It warms" => "“Seas|Ice|Why?|(Box|It"
  "Seas rose in 2018.{in_style("Up", "4,a")} Ice"    => "Seas|Ice"
  "Seas <text:line-break/>rise"                      => "Seas|rise"
  "海面上昇。氷"                                     => "海|氷"
}

test "a passage that begins or ends within a sentence has none" {
  (start, end) = each((1, 4), (0, 3))
  expect of_passage(chapter_in(p("Seas rise. Ice melts.")), Span { story: 1, start, end }) is none
}

fn found_in(content: Str) -> List<Text> {
  draft = chapter_in(p(content))
  sought = whole_text(chapter_in(p("Seas rise. Ice melts.")))
  places(sought, draft).map(span => draft.quote(span).plain)
}

test found_in {
  "So. Seas rise. No. Ice melts. So."           => ["Seas rise. No. Ice melts."]
  "Seas rise. Also: Ice melts."                 => ["Seas rise. Also: Ice melts."]
  "Seas rise. Seas rise. Ice melts. Ice melts." => ["Seas rise. Ice melts."]
  "Seas rise. Ice melts. SEAS RISE! Ice melts." => ["Seas rise. Ice melts.", "SEAS RISE! Ice melts."]
  "Ice melts. Seas rise."                       => []
  "Seas rise.</text:p><text:p>Ice melts."       => []
  "Seas rise slowly. Ice melts."                => []
  "Seas rise. No ice melts."                    => []
}
