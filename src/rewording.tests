import ./samples

// Brackets are around what the reviewer marked, and around the words that it was placed on.
fn shown(reviewed: Str, current: Str) -> Text? {
  [before, quotation, after] = reviewed.split_in(brackets) else panic("it's marked")
  [earlier, placed, later] = current.split_in(brackets) else panic("it's marked")
  draft = samples.chapter_of("{earlier}{placed}{later}")
  start = words.split(earlier).size
  span = Span { story: 0, start, end: start + words.split(placed).size }
  new_wording(samples.excerpt(before, quotation, after), span, draft).map(now => now.plain)
}

const brackets = ascii_set("[]")

test shown {
  "Marine [heat]waves grew.", "Marine [heatwaves] grew."     => none
  "Marine [heat]waves grew.", "Marine [heatstroke] grew."    => "heatstroke"
  "It [isn]’t so.", "It [isn’t] so."                         => none
  "We [can] say.", "We [can’t] say."                         => "can’t"
  "Seas[ rise ]fast.", "Seas [rise] fast."                   => none
  "Seas [rise] fast.", "Seas [rise.]"                        => none
  "Seas [rise.] Ice", "Seas [rise?] Ice"                     => "rise?"
  "[Seas rise. Ice] melts.", "[Seas\u{a0}rise.\nIce] melts." => none
  "A [café] shut.", "A [cafe\u{301}] shut."                  => none
  "By − [0.5] K.", "By [0.5] K."                             => "0.5"
  "By − [0.5] K.", "By − [0.5] K."                           => none
  "+\n[0.5] K", "−\n[0.5] K"                                 => none
  "Seas [rise]—fast.", "Seas [rise]—slowly."                 => none
  "海[面上]昇。", "水[面上]昇。"                             => none
}

test "a replaced end is shown, but not a neighbor in the place of one that was cut" {
  expect shown("[Seas rose by 5 mm.]", "[Seas rose by 5] cm. Ice") == "Seas rose by 5 cm."
  expect shown("It is [very likely so].", "It is [likely so.]") == "likely so."
  expect shown("[Now seas rise.]", "Ice melts. [Seas rise.]") == "Seas rise."
}
