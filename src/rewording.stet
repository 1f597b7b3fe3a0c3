// Decides whether a placed passage still reads as its reviewer saw it.
import unicode
import ./chapter { Chapter, Span }
import ./formatted { Formatted, Level }
import ./sightings { Excerpt }
import ./words

// Returns the passage's present wording, or none if that's what the reviewer saw.
pub fn new_wording(seen: Excerpt, placed: Span, draft: Chapter) -> Formatted? {
  if not seen.has_words() { return draft.quote(placed) }
  var span = with_replaced_ends(seen, placed, draft)
  was = Line(seen)
  now = Line(sightings.excerpt_at(draft, span))
  if now.has_passage_of(was) { return none }

  // A sign that has a space between it and its number is a word of its own.
  (start, end) = now.widened(now.start, now.end)
  if start < now.start { span.start -= 1 }
  if end > now.end { span.end += 1 }
  draft.quote(span)
}

// A passage may be placed without the words at its ends that were replaced. This takes in as many
// as it lost, but stops at the end of the sentence, or at the word that was beside it all along.
fn with_replaced_ends(seen: Excerpt, placed: Span, draft: Chapter) -> Span {
  text = seen.before.plain + seen.quotation.plain + seen.after.plain
  was = words.split(text)
  (first, after) = words.covered(
    text,
    was,
    seen.before.plain.size,
    text.size - seen.after.plain.size,
  ) else panic("the quotation has words")

  now = draft.words[placed.story]
  passage = was[first..after]
  lost_before = passage.find_where(word => word.key == now[placed.start].key) else 0
  lost_after = passage.reversed().find_where(word => word.key == now[placed.end - 1].key) else 0

  var start = placed.start, end = placed.end
  while start > max(placed.start - lost_before, 0)
      and not now[start - 1].is_last()
      and now[start - 1].key != was.get(first - 1)?.key {
    start -= 1
  }

  while end < min(placed.end + lost_after, now.size)
      and not now[end - 1].is_last()
      and now[end].key != was.get(after)?.key {
    end += 1
  }

  Span { ..placed, start, end }
}

pub data Glyph { char: Char, level: Level }

// Two quotations are worded alike if they have the same key.
pub fn key(quotation: Formatted) -> List<Glyph> {
  line = Line(Excerpt { before: Formatted(), quotation, after: Formatted() })
  line.glyphs[line.start..line.end]
}

// An excerpt without what makes no difference to a reader: its Unicode form, and the kind and
// amount of its whitespace. Its passage is the glyphs from `start` to `end`.
data Line { glyphs: List<Glyph> = [], start: Size = 0, end: Size = 0 }

fn Line.new(excerpt: Excerpt) -> Line {
  var line = Line {}
  line.add(excerpt.before.lines().last() else panic("any text has a line"))
  line.start = line.glyphs.size
  line.add(excerpt.quotation)
  line.end = line.glyphs.size
  line.add(excerpt.after.lines()[0])
  if line.start < line.end and line.glyphs[line.start].char == ' ' { line.start += 1 }
  if line.start < line.end and line.glyphs[line.end - 1].char == ' ' { line.end -= 1 }
  line
}

fn Line.add(edit self, text: Formatted) {
  for stretch in text.stretches() {
    for char in unicode.nfd(text.plain[stretch.start..stretch.end]).chars {
      if not char.is_space() {
        @glyphs.push(Glyph { char, level: stretch.look.level })
      } else if @glyphs.last()?.char != ' ' {
        @glyphs.push(Glyph { char: ' ', level: :baseline })
      }
    }
  }
}

// Returns true if the other's passage is within this one's, and is part of the same words.
fn Line.has_passage_of(self, other: Line) -> Bool {
  marked = other.glyphs[other.start..other.end]
  whole = other.whole_words(other.start, other.end)
  for at in @start..@end - marked.size + 1 {
    end = at + marked.size
    if @glyphs[at..end] == marked and @whole_words(at, end) == whole { return true }
  }

  false
}

fn Line.whole_words(self, from: Size, to: Size) -> [Glyph] {
  (start, end) = @widened(from, to)
  @glyphs[start..end]
}

// Widens a range to the whole of the words and numbers at its ends, with their signs.
fn Line.widened(self, from: Size, to: Size) -> (Size, Size) {
  var start = from, end = to
  while @is_in_word(start - 1) and @is_in_word(start) { start -= 1 }
  while @is_in_word(end - 1) and @is_in_word(end) { end += 1 }
  (start, end)
}

fn Line.is_in_word(self, at: Int) -> Bool {
  glyph = @glyphs.get(at) else return false

  // A raised number after a sentence's punctuation is a citation, and not its decimals.
  before = @char_at(at - 1)
  after = if @glyphs.get(at + 1)?.level == glyph.level { @char_at(at + 1) } else { ' ' }
  match glyph.char {
    ' ' => (is_sign(before) and after.is_digit()) or (before.is_digit() and after is '%' | '‰')
    '.' => after.is_digit()
    ',' | ':' => before.is_digit() and after.is_digit()
    '\'' | '’' => unicode.is_letter(before) and unicode.is_letter(after)
    ';' | '!' | '?' | '…' => false
    else => not words.stands_alone(glyph.char) and not words.is_bracket_or_quote(glyph.char)
  }
}

fn Line.char_at(self, at: Int) -> Char { @glyphs.get(at)?.char else ' ' }

fn is_sign(char: Char) -> Bool { unicode.category(char) is :math_symbol }
