import ./formatted { Formatted }
import ./samples { chapter_in, chapter_of, footnote, p }

fn span(start: Size, end: Size) -> Span { Span { story: 0, start, end } }

fn perfect_matches(draft: Chapter, pattern: Pattern) -> List<Span> {
  draft.search(pattern).filter(it => it.score == pattern.perfect_score()).map(it => it.span)
}

test "a search finds every place where the words are, once each" {
  pattern = chapter_of("the seas rise fast").pattern(span(1, 3))
  draft = chapter_of(
    "The seas rise fast. The seas rise fast. {"Other words. ".repeat(50)} The seas rise fast."
  )
  expect perfect_matches(draft, pattern) == [span(1, 3), span(5, 7), span(109, 111)]
  expect draft.quote(span(5, 8)).plain == "seas rise fast."
}

test "a story that takes no comments isn't searched, but can be scored" {
  draft = Chapter([Story { text: Formatted("The seas rise fast.") }])
  pattern = draft.pattern(span(1, 3))
  expect draft.search(pattern).is_empty()
  expect draft.score_at(pattern, span(1, 3)) == pattern.perfect_score()
}

test "a span's sentences are found, and a heading isn't one" {
  draft = chapter_of("Sea level\nSeas rise fast. Ice melts. Coasts flood.\n")
  expect draft.rough_sentence_keys(span(3, 4)) == draft.pattern(span(2, 5)).passage
  expect draft.rough_sentence_keys(span(4, 7)) == draft.pattern(span(2, 7)).passage
  expect draft.rough_sentence_keys(span(0, 2)) is none
}

test "a place is described by its heading and paragraph" {
  body =
    "{p("One")}<text:h>3.1<text:tab/>Seas</text:h>{p("Two")}{p("")}{p("Three{footnote("Four")}")}"
  draft = chapter_in(body)
  spans =
    [(1, 0), (1, 2), (1, 3), (3, 0)].map(((story, start)) => Span { story, start, end: start + 1 })
  expect draft.describe(spans[0]).plain == "Paragraph 1"
  expect draft.describe(spans[1]).plain == "3.1 Seas, heading"
  expect draft.describe(spans[2]).plain == "3.1 Seas, paragraph 1"
  expect draft.describe(spans[3]).plain == "3.1 Seas, paragraph 2"
}
