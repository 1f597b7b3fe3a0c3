// Decides where sentences end. No rule for that is always right, so each job has one whose mistakes
// cost it little. boundaries.tests shows where they differ.
// - To weigh what's around a passage, use `rough_sentences`. It's quick, and it has a limit.
// - To look for a passage's whole sentences, use `is_possible`. It errs toward more boundaries,
//   since a sentence that's taken for two is still found.
// - To tell a whole sentence from a phrase, use `is_likely`. It's a little stricter, since what
//   follows "e.g." mustn't be placed on its own words as a sentence may be.
// - To tell like sentences apart, use `full_sentences`, which the census keeps. It errs toward
//   fewer boundaries, since the words that differ may be on either side of "et al." or a bracket.
import unicode
import ./chapter { Chapter, Span }
import ./words { Word }

// A rough sentence reaches no further than this from the span.
pub const max_rough_words = 40

// Widens the span to the nearest words that end in a stop or end their lines. `story` has its
// words.
pub fn rough_sentences(story: [Word], span: Span) -> Span {
  var start = span.start, end = span.end
  while start > max(span.start - max_rough_words, 0) and not story[start - 1].is_last() {
    start -= 1
  }

  while end < min(span.end + max_rough_words, story.size) and not story[end - 1].is_last() {
    end += 1
  }

  Span { ..span, start, end }
}

// Returns true if a sentence or a line may end just before this word. A reference in brackets may
// stand between two.
pub fn is_possible(chapter: Chapter, story: Size, at: Size) -> Bool {
  all = chapter.words[story]
  if at == 0 or at == all.size { return true }
  if ends_line(chapter, story, at) { return true }
  if chapter.spelling(story, at - 1).bytes.all(it => it.is_letter() or it.is_digit()) {
    return false
  }

  Ending { has_stop, last } = ending_of(chapter, story, at - 1)
  has_stop
    or (words.is_bracket_or_quote(last) and not unicode.is_lower(first_char(chapter, story, at)))
}

// Returns true if a boundary is possible before this word, unless that's in lower case and in the
// middle of a line.
pub fn is_likely(chapter: Chapter, story: Size, at: Size) -> Bool {
  all = chapter.words[story]
  runs_on = 0 < at < all.size
    and not all[at - 1].ends_line
    and unicode.is_lower(first_char(chapter, story, at))
  not runs_on and is_possible(chapter, story, at)
}

// Divides a story into its sentences and lines, which run on past abbreviations and brackets.
pub fn full_sentences(chapter: Chapter, story: Size) -> List<Span> {
  all = chapter.words[story]
  var found = List<Span>(), start = 0
  for end in 1..=all.size {
    if not is_possible(chapter, story, end) { continue }
    is_reference = words.is_bracket_or_quote(first_char(chapter, story, start))
    runs_on = end < all.size
      and not ends_line(chapter, story, end)
      and (is_abbreviation(chapter, story, end - 1)
        or not (is_reference or ending_of(chapter, story, end - 1).has_stop))
    if runs_on { continue }
    found.push(Span { story, start, end })
    start = end
  }

  found
}

const abbreviations =
  Set.of(words.split("al approx ca cf eg eq fig figs ie sect vs").map(word => word.key))

// Any short word may be one, if the next is in lower case.
fn is_abbreviation(chapter: Chapter, story: Size, at: Size) -> Bool {
  abbreviations.has(chapter.words[story][at].key)
    or (chapter.spelling(story, at).size <= "incl.".size
      and unicode.is_lower(first_char(chapter, story, at + 1)))
}

fn first_char(chapter: Chapter, story: Size, at: Size) -> Char {
  chapter.spelling(story, at).char_list()[0]
}

fn ends_line(chapter: Chapter, story: Size, at: Size) -> Bool {
  all = chapter.words[story]
  chapter.stories[story].text.plain[all[at - 1].end..all[at].start].has('\n')
}

data Ending { has_stop: Bool, last: Char }

// A full stop may be followed by quotes, brackets or a raised citation.
fn ending_of(chapter: Chapter, story: Size, at: Size) -> Ending {
  text = chapter.stories[story].text
  var has_stop = false, last = ' '
  for (offset, char) in unicode.char_indices(chapter.spelling(story, at)) {
    if text.look_at(chapter.words[story][at].start + offset).level is :raised { continue }
    if unicode.is_letter(char) or (last == '.' and char.is_digit()) { has_stop = false }
    if char is '.' | '?' | '!' | '…' | '。' | '？' | '！' { has_stop = true }
    last = char
  }

  Ending { has_stop, last }
}
