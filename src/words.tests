fn spellings(text: Str) -> List<Text> { split(text).map(word => copy text[word.start..word.end]) }
fn keys(text: Str) -> List<u64> { split(text).map(word => word.key) }

expect spellings(" Seas (1.5°C)\u{a0}rise—fast.\n") == ["Seas", "(1.5°C)", "rise", "—", "fast."]
expect spellings("海面上昇。") == ["海", "面", "上", "昇", "。"]
expect split("Seas rise. Ice\nmelts").map(word => word.ends_sentence) == [false, true, false, false]
expect split("Seas rise. Ice\nmelts").map(word => word.ends_line) == [false, false, true, true]

test "copy-editing doesn't change a word's key" {
  expect keys("“Earth’s” 1850–1900, CO₂ cafe\u{301} sea\u{ad}level")
    == keys("earth's 1850-1900 CO2 Café sea-level.")
}

test "different numbers and signs have different keys" {
  expect Set.of(keys("1.5 15 1.6 < >")).size == 5
}

// The range is between the brackets.
fn covered_in(marked: Str) -> Text? {
  start = try marked.find('[')
  end = (try marked.find(']')) - 1
  text = marked.replace("[", "").replace("]", "")
  words = split(text)
  (first, after) = try covered(text, words, start, end)
  copy text[words[first].start..words[after - 1].end]
}

expect covered_in("The s[eas ri]se.") == "seas rise."
expect covered_in("The[ seas ]rise.") == "seas"
expect covered_in("The se[]as rise.") == "seas"
expect covered_in("The seas[] rise.") == "seas"
expect covered_in("The seas[ ]rise.") == "seas"
expect covered_in("The []seas rise.") == "seas"
expect covered_in("Seas rise. []\nIce") == "rise."
expect covered_in("Seas\n[] Ice") == "Ice"
expect covered_in("Seas\n[]\nIce") is none
expect covered_in("[]") is none

test "words are in order, and leave out only whitespace" (text: Text) {
  var at = 0
  for word in split(text) {
    expect at <= word.start < word.end and unicode.trim(text[at..word.start]) == ""
    at = word.end
  }

  expect unicode.trim(text[at..]) == ""
}
