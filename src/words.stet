// Splits text into the words that drafts are compared by.
import fnv
import unicode

// `key` is the same for words that differ only in case, punctuation or Unicode form. `start` and
// `end` are places in the text, and take in the punctuation that touches the word.
pub data Word { key: u64, start: Size, end: Size, ends_sentence: Bool, ends_line: Bool }

pub fn Word.is_last(self) -> Bool { @ends_sentence or @ends_line }

pub fn split(text: Str) -> List<Word> {
  var words = List<Word>(), start = 0
  for (at, char) in unicode.char_indices(text) {
    after = at + char.utf8_size()
    if char.is_space() or stands_alone(char) {
      if start < at { words.push(word_at(text, start, at)) }
      if not char.is_space() { words.push(word_at(text, at, after)) }
      start = after
    }
  }

  if start < text.size { words.push(word_at(text, start, text.size)) }
  words
}

// Em dashes, and Chinese and Japanese writing, have no spaces to show where words end.
pub fn stands_alone(char: Char) -> Bool {
  char is '—' | '\u{3001}'..='\u{30ff}' | '\u{3400}'..='\u{9fff}'
}

pub fn is_bracket_or_quote(char: Char) -> Bool {
  char is '"' | '\''
    or unicode.category(char) is :open_punctuation | :close_punctuation | :initial_punctuation
      | :final_punctuation
}

fn word_at(text: Str, start: Size, end: Size) -> Word {
  spelling = text[start..end]
  ends_sentence = spelling.last_bytes(1) is "." | "?" | "!" or spelling == "。"
  ends_line = end == text.size or text[end] == '\n'
  Word { key: key_of(spelling), start, end, ends_sentence, ends_line }
}

fn key_of(spelling: Str) -> u64 {
  if spelling.bytes.all(byte => byte is 'a'..='z') { return fnv.hash_64(spelling) }

  // A decimal point is kept, so that 1.5 isn't 15.
  chars = unicode.fold_full(unicode.nfkc(spelling)).char_list()
  var kept = ""
  for at, char in chars {
    is_decimal_point = char == '.' and chars.get(at + 1) is some(next) and next.is_digit()
    is_ignored = unicode.is_punctuation_or_symbol(char) or unicode.is_default_ignorable(char)
    if is_decimal_point or not is_ignored { kept.push_char(char) }
  }

  fnv.hash_64(if kept.is_empty() { spelling } else { kept })
}

// Returns the first word that the bytes from `start` to `end` touch, and the word after the last.
// A place that covers no word stands for the word before it in its line, or else the one after.
pub fn covered(text: Str, words: [Word], start: Size, end: Size) -> (Size, Size)? {
  first = words.partition_point(word => word.end <= start)
  after = words.partition_point(word => word.start < end)
  if first < after { return (first, after) }

  starts_word = words.get(first)?.start == start
  if not starts_word and first > 0 and not text[words[first - 1].end..start].has('\n') {
    return (first - 1, first)
  }

  next = try words.get(first)
  if text[start..next.start].has('\n') { none } else { (first, first + 1) }
}
