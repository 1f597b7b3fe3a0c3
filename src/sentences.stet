// Splits a passage into whole sentences, and finds the places that have them all, whatever has been
// added between them. boundaries.stet says where a sentence may end.
import ./boundaries
import ./chapter { Chapter, Span }

// A sentence to look for. `first_word` is as it was spelled.
pub data Sought { keys: List<u64>, first_word: Text }

// Returns the passage's sentences, or none if it begins or ends in the middle of one.
pub fn of_passage(source: Chapter, passage: Span) -> List<Sought>? {
  story = passage.story
  if not boundaries.is_possible(source, story, passage.start)
      or not boundaries.is_possible(source, story, passage.end) {
    return none
  }

  var sentences = List<Sought>(), start = passage.start
  for end in passage.start + 1..=passage.end {
    if not boundaries.is_possible(source, story, end) { continue }
    keys = source.keys(Span { story, start, end })
    sentences.push(Sought { keys, first_word: source.spelling(story, start) })
    start = end
  }

  sentences
}

// Returns each stretch of a paragraph that has the sentences in order, from the first one's first
// word to the last one's last. A stretch that has a shorter one within it is left out.
pub fn places(sentences: [Sought], chapter: Chapter) -> List<Span> {
  var found = List<Span>()
  for paragraph in chapter.paragraphs_for(sentences.map(sentence => sentence.keys)) {
    var rest = copy paragraph
    while first_place(sentences, chapter, rest) is some(span) {
      found.push(span)
      rest.start = span.start + 1
    }
  }

  found
}

// Goes forward to the earliest end, and then back from there to the latest start.
fn first_place(sentences: [Sought], chapter: Chapter, within: Span) -> Span? {
  var end = within.start
  for sentence in sentences {
    loop {
      if end + sentence.keys.size > within.end { return none }
      if sentence.is_at(chapter, within.story, end) { break }
      end += 1
    }

    end += sentence.keys.size
  }

  var start = end
  for _, sentence in reverse sentences {
    start -= sentence.keys.size
    while not sentence.is_at(chapter, within.story, start) { start -= 1 }
  }

  Span { story: within.story, start, end }
}

// What was added before a sentence needn't end in a full stop, if the sentence begins as it did.
fn Sought.is_at(self, chapter: Chapter, story: Size, start: Size) -> Bool {
  for at, key in @keys {
    if chapter.words[story][start + at].key != key { return false }
  }

  boundaries.is_possible(chapter, story, start + @keys.size)
    and (chapter.spelling(story, start) == @first_word
      or boundaries.is_possible(chapter, story, start))
}
