// Each letter stands for a word.
fn keys(letters: Str) -> List<u64> { letters.bytes.map(letter => u64(letter)) }

fn clues(words: [u64]) -> List<Clue> { words.map(key => Clue { key, score: 2 }) }

fn pattern(before: Str, passage: Str, after: Str) -> Pattern {
  Pattern { before: clues(keys(before)), passage: keys(passage), after: clues(keys(after)) }
}

fn best(wanted: Pattern, letters: Str) -> List<(Text, Int)> {
  all = alignments(wanted, keys(letters))
  top = all.map(it => it.score).max()
  all.filter(it => it.score == top).map(it => (copy letters[it.start..it.end], it.score))
}

expect best(pattern("ab", "cde", "fg"), "xabcdefgx") == [("cde", 14)]
expect best(pattern("ab", "cde", "fg"), "abcXefg") == [("cXe", 11)]
expect best(pattern("ab", "cde", "fg"), "abcdXefg") == [("cdXe", 13)]
expect best(pattern("ab", "cde", "fg"), "abfg") == [("", 5)]
expect best(pattern("ab", "cde", "fg"), "xxcdexx") == [("cde", 6)]

test "a passage that's repeated on the spot scores the same both times" {
  all = alignments(pattern("abc", "de", "fgh"), keys("abcdedefgh"))
  expect all[5] == Alignment { start: 3, end: 5, score: 14, kept: 2 }
  expect all[7] == Alignment { start: 5, end: 7, score: 14, kept: 2 }
}

// Tries every way to pair the two lists' words.
fn slow_score(wanted: [Clue], found: [u64]) -> Int {
  if wanted.is_empty() or found.is_empty() { return -(wanted.size + found.size) }
  paired = slow_score(wanted[1..], found[1..])
    + if wanted[0].key == found[0] { wanted[0].score } else { -1 }
  max(paired, max(slow_score(wanted[1..], found), slow_score(wanted, found[1..])) - 1)
}

// Tries every part of the two lists that begins next to the passage.
fn slow_context_score(wanted: [Clue], found: [u64]) -> Int {
  var top = 0
  for i in 0..=wanted.size {
    for j in 0..=found.size { top = max(top, slow_score(wanted[..i], found[..j])) }
  }

  top
}

type Key = u64 where it < 3
type Few = List<Key> where it.size <= 3
type Several = List<Key> where it.size <= 7

test "scores agree with a slow model" (before: Few, passage: Few, after: Few, several: Several) {
  found = several.map(key => u64(key))
  wanted = Pattern {
    before: before.map(key => Clue { key, score: 1 + Int(key % 2) }),
    passage: passage.map(key => u64(key)),
    after: after.map(key => Clue { key, score: 2 - Int(key % 2) }),
  }

  for end, alignment in alignments(wanted, found) {
    scores = List.filled_by(end + 1, start => {
      slow_context_score(wanted.before.reversed(), found[..start].reversed())
        + slow_score(clues(wanted.passage), found[start..end])
        + slow_context_score(wanted.after, found[end..])
    })

    expect alignment.end == end and alignment.score == scores.max()
    expect scores[alignment.start] == alignment.score
  }
}
