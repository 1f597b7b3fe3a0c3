// Text with the formatting that changes what it says: superscript, subscript and strike-through.
import unicode

pub type Level = baseline | raised | lowered
pub data Look { level: Level = :baseline, is_struck: Bool = false }

// The text has this look from the byte `at` up to the next change.
data Change { at: Size, look: Look }

// The bytes from `start` to `end`, which all have one look.
pub data Stretch { start: Size, end: Size, look: Look }

// Two of these are equal if their characters and looks are, however each was put together.
pub type Formatted { pub readonly plain: Text = "", changes: List<Change> = [] }

pub fn Formatted.new(text: Str = "", look: Look = Look {}) -> Formatted {
  var result = Formatted {}
  result.add(text, look)
  result
}

// A line feed gets no look, since it may be written as the end of a paragraph, which has none.
pub fn Formatted.add(edit self, text: Str, look: Look = Look {}) {
  var start = 0
  while look != Look {} and text[start..].find('\n') is some(size) {
    @add_stretch(text[start..start + size], look)
    @add_stretch("\n", Look {})
    start += size + 1
  }

  @add_stretch(text[start..], look)
}

fn Formatted.add_stretch(edit self, text: Str, look: Look) {
  if text.is_empty() { return }
  if look != (@changes.last()?.look else Look {}) {
    @changes.push(Change { at: @plain.size, look })
  }

  @plain.add(text)
}

pub fn Formatted.append(edit self, other: Formatted) {
  for it in other.stretches() { @add_stretch(other.plain[it.start..it.end], it.look) }
}

pub fn Formatted.look_at(self, at: Size) -> Look {
  @changes[..@changes.partition_point(change => change.at <= at)].last()?.look else Look {}
}

pub fn Formatted.stretches(self) -> List<Stretch> { @stretches_between(0, @plain.size) }

fn Formatted.stretches_between(self, start: Size, end: Size) -> List<Stretch> {
  var found = List<Stretch>(), last = Stretch { start, end, look: @look_at(start) }
  for change in @changes[@changes.partition_point(it => it.at <= start)..] {
    if change.at >= end { break }
    found.push(Stretch { ..last, end: change.at })
    last = Stretch { start: change.at, end, look: change.look }
  }

  if start < end { found.push(last) }
  found
}

pub fn Formatted.slice(self, start: Size, end: Size) -> Formatted {
  var result = Formatted {}
  for it in @stretches_between(start, end) { result.add_stretch(@plain[it.start..it.end], it.look) }
  result
}

pub fn Formatted.lines(self) -> List<Formatted> { @split("\n") }

pub fn Formatted.split(self, separator: Str) -> List<Formatted> {
  var parts = List<Formatted>(), start = 0
  for part in @plain.split_text(separator) {
    parts.push(@slice(start, start + part.size))
    start += part.size + separator.size
  }

  parts
}

pub fn Formatted.unstruck(self) -> Formatted {
  var result = Formatted {}
  for it in @stretches() {
    result.add_stretch(@plain[it.start..it.end], Look { ..it.look, is_struck: false })
  }

  result
}

pub fn Formatted.trimmed(self) -> Formatted {
  kept = unicode.trim(@plain)
  start = @plain.find_bytes(kept) else panic("it's a part of the text")
  @slice(start, start + kept.size)
}

// Returns the words with one space between each two.
pub fn Formatted.on_one_line(self) -> Formatted {
  var words = List<Formatted>(), start = @plain.skip(0, whitespace)
  while start < @plain.size {
    end = start + (@plain[start..].find_in(whitespace) else @plain.size - start)
    words.push(@slice(start, end))
    start = @plain.skip(end, whitespace)
  }

  join(words, " ")
}

pub const whitespace = ascii_set(" \t\r\n")

pub fn join(parts: [Formatted], separator: Str = "") -> Formatted {
  var result = Formatted {}
  for at, part in parts {
    if at > 0 { result.add(separator) }
    result.append(part)
  }

  result
}
