table Fragment | text: Str {
  nothing      | ""
  letter       | "a"
  two_lines    | "b\nc"
  line_end     | "\n"
}

type Typed = List<(Fragment, Look)>

fn built(typed: [(Fragment, Look)]) -> Formatted {
  var text = Formatted()
  for (fragment, look) in typed { text.add(fragment.text, look) }
  text
}

// The model is a plain list of the characters, each with its look.
fn model(typed: [(Fragment, Look)]) -> List<(Char, Look)> {
  typed.flat_map(((fragment, look)) => {
    fragment.text.char_list().map(char => (char, if char == '\n' { Look {} } else { look }))
  })
}

fn one_by_one(chars: [(Char, Look)]) -> Formatted {
  join(chars.map(((char, look)) => Formatted("{char}", look)))
}

test "each character keeps its look" (typed: Typed) {
  text = built(typed)
  chars = text.plain.char_list()
  expect List.filled_by(chars.size, at => (chars[at], text.look_at(at))) == model(typed)
}

test "texts are equal just if their characters and looks are" (typed: Typed, other: Typed) {
  expect built(typed) == one_by_one(model(typed))
  expect (built(typed) == built(other)) == (model(typed) == model(other))
}

test "a slice has its characters' looks, and so has each line" (typed: Typed, picks: (u8, u8)) {
  text = built(typed)
  end = picks.0 % (text.plain.size + 1)
  start = picks.1 % (end + 1)
  expect text.slice(start, end) == one_by_one(model(typed)[start..end])
  expect join(text.lines(), "\n") == text
}
