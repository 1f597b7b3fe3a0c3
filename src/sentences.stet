// Finds the places that have all of a passage's sentences, whatever has been added between them.
import unicode
import ./chapter { Chapter, Span }
import ./words

pub data Sentence { keys: List<u64>, first_word: Text }

// Returns the passage's sentences, or none if it begins or ends in the middle of one.
pub fn of_passage(source: Chapter, passage: Span) -> List<Sentence>? {
  story = passage.story
  if not is_boundary(source, story, passage.start) or not is_boundary(source, story, passage.end) {
    return none
  }

  var sentences = List<Sentence>(), start = passage.start
  for end in passage.start + 1..=passage.end {
    if not is_boundary(source, story, end) { continue }
    keys = source.keys(Span { story, start, end })
    sentences.push(Sentence { keys, first_word: source.spelling(story, start) })
    start = end
  }

  sentences
}

const abbreviations =
  Set.of(words.split("al approx ca cf eg eq fig figs ie sect vs").map(word => word.key))

// Divides a story into its sentences and lines. Unlike a passage's, these run on past "et al." and
// past brackets, since the words that tell two sentences apart may be on either side of those.
pub fn spans(chapter: Chapter, story: Size) -> List<Span> {
  all = chapter.words[story]
  var found = List<Span>(), start = 0
  for end in 1..=all.size {
    if not is_boundary(chapter, story, end) { continue }
    is_reference = words.is_bracket_or_quote(first_char(chapter, story, start))
    runs_on = end < all.size
      and not ends_line(chapter, story, end)
      and (is_abbreviation(chapter, story, end - 1)
        or not (is_reference or ending_of(chapter, story, end - 1).has_stop))
    if runs_on { continue }
    found.push(Span { story, start, end })
    start = end
  }

  found
}

// Any short word may be one, if the next is in lower case.
fn is_abbreviation(chapter: Chapter, story: Size, at: Size) -> Bool {
  abbreviations.has(chapter.words[story][at].key)
    or (chapter.spelling(story, at).size <= "incl.".size
      and unicode.is_lower(first_char(chapter, story, at + 1)))
}

fn first_char(chapter: Chapter, story: Size, at: Size) -> Char {
  chapter.spelling(story, at).char_list()[0]
}

fn ends_line(chapter: Chapter, story: Size, at: Size) -> Bool {
  all = chapter.words[story]
  chapter.stories[story].text.plain[all[at - 1].end..all[at].start].has('\n')
}

// Returns true if a sentence or a line ends just before this word. It errs toward yes, since a
// sentence that's taken for two is still found. A reference in brackets may stand between two.
fn is_boundary(chapter: Chapter, story: Size, at: Size) -> Bool {
  all = chapter.words[story]
  if at == 0 or at == all.size { return true }
  if ends_line(chapter, story, at) { return true }
  if chapter.spelling(story, at - 1).bytes.all(it => it.is_letter() or it.is_digit()) {
    return false
  }

  Ending { has_stop, last } = ending_of(chapter, story, at - 1)
  has_stop
    or (words.is_bracket_or_quote(last) and not unicode.is_lower(first_char(chapter, story, at)))
}

data Ending { has_stop: Bool, last: Char }

// A full stop may be followed by quotes, brackets or a raised citation.
fn ending_of(chapter: Chapter, story: Size, at: Size) -> Ending {
  text = chapter.stories[story].text
  var has_stop = false, last = ' '
  for (offset, char) in unicode.char_indices(chapter.spelling(story, at)) {
    if text.look_at(chapter.words[story][at].start + offset).level is :raised { continue }
    if unicode.is_letter(char) or (last == '.' and char.is_digit()) { has_stop = false }
    if char is '.' | '?' | '!' | '…' | '。' | '？' | '！' { has_stop = true }
    last = char
  }

  Ending { has_stop, last }
}

// Returns each stretch of a paragraph that has the sentences in order, from the first one's first
// word to the last one's last. A stretch that has a shorter one within it is left out.
pub fn places(sentences: [Sentence], chapter: Chapter) -> List<Span> {
  var found = List<Span>()
  for paragraph in chapter.paragraphs_for(sentences.map(sentence => sentence.keys)) {
    var rest = copy paragraph
    while first_place(sentences, chapter, rest) is some(span) {
      found.push(span)
      rest.start = span.start + 1
    }
  }

  found
}

// Goes forward to the earliest end, and then back from there to the latest start.
fn first_place(sentences: [Sentence], chapter: Chapter, within: Span) -> Span? {
  var end = within.start
  for sentence in sentences {
    loop {
      if end + sentence.keys.size > within.end { return none }
      if sentence.is_at(chapter, within.story, end) { break }
      end += 1
    }

    end += sentence.keys.size
  }

  var start = end
  for _, sentence in reverse sentences {
    start -= sentence.keys.size
    while not sentence.is_at(chapter, within.story, start) { start -= 1 }
  }

  Span { story: within.story, start, end }
}

// What was added before a sentence needn't end in a full stop, if the sentence begins as it did.
fn Sentence.is_at(self, chapter: Chapter, story: Size, start: Size) -> Bool {
  for at, key in @keys {
    if chapter.words[story][start + at].key != key { return false }
  }

  is_boundary(chapter, story, start + @keys.size)
    and (chapter.spelling(story, start) == @first_word or is_boundary(chapter, story, start))
}
