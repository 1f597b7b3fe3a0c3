// A short part of a sentence, such as "by the end of the 21st century", turns up in sentences on
// any subject. Only what's around it can say whether it's the one that was reviewed.
import ./align { Clue, Pattern, word_score }
import ./boundaries
import ./chapter { Chapter, Span }
import ./words

const max_words = 12

// These stand beside a phrase in sentences on any subject too.
const stock_words = Set.of(
  words.split(
    "a an and are as at be by for from in is it of on or that the this to was were will with "
      + "very likely high medium low confidence"
  ).map(word => word.key)
)

pub fn is_phrase(source: Chapter, passage: Span) -> Bool {
  passage.size() <= max_words
    and not (boundaries.is_likely(source, passage.story, passage.start)
      and boundaries.is_likely(source, passage.story, passage.end))
}

// What's left, at a place in the draft, of what was around a passage.
pub data Surroundings { has_sentence: Bool, has_previous: Bool, has_next: Bool }

pub fn Surroundings.are_gone(self) -> Bool { not (@has_sentence or @has_previous or @has_next) }

pub fn surroundings(source: Chapter, passage: Span, draft: Chapter, span: Span) -> Surroundings {
  was = source.rough_sentences(passage)
  now = draft.rough_sentences(span)
  rest = Pattern {
    before: clues(source.keys(Span { ..was, end: passage.start })),
    passage: [],
    after: clues(source.keys(Span { ..was, start: passage.end })),
  }

  Surroundings {
    has_sentence: source.keys(was) == draft.keys(now) or draft.score_around(rest, span) > 0,
    has_previous: are_alike(
      sentence_at(source, was.story, was.start - 1),
      sentence_at(draft, now.story, now.start - 1),
    ),
    has_next: are_alike(
      sentence_at(source, was.story, was.end),
      sentence_at(draft, now.story, now.end),
    ),
  }
}

fn clues(keys: [u64]) -> List<Clue> {
  keys.map(key => Clue { key, score: if stock_words.has(key) { 0 } else { word_score } })
}

// Returns the keys of the sentence that this word is in. There are none past an end of the story.
fn sentence_at(chapter: Chapter, story: Size, at: Int) -> List<u64> {
  if not (0 <= at < chapter.words[story].size) { return [] }
  chapter.keys(chapter.rough_sentences(Span { story, start: at, end: at + 1 }))
}

fn are_alike(was: [u64], now: [u64]) -> Bool {
  2 * was.count(key => now.has(key)) > max(was.size, now.size)
}
