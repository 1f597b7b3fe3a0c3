import ./samples { comment, deletion, file_of, inserted, insertion, marker, p }

// Returns the body's words, and each comment's wording with the words that it covers.
fn read_body(body: Str) -> (Text, List<Text>) {
  versions = read_copy(flat_xml.parse(file_of(body)))
  comments = versions.flat_map(
    found => found.comments.map(
      it => "{it.remark.wording.plain} {found.stories[it.story].text.plain[it.start..it.end].trim()}"
    )
  )
  (versions[0].stories[1].text.plain.words().list().join(" "), comments)
}

test "a comment around struck text, or inside it, covers that text" {
  body = each(
    deletion("Ann", "very") + p("It is {comment("Ann", "Cut:", marker)} likely."),
    deletion("Ann", comment("Ann", "Cut:", "very")) + p("It is {marker} likely."),
  )

  expect read_body(body) == ("It is very likely.", ["Cut: very"])
}

test "what an author struck stays out" {
  body = deletion("Bo", "very") + p("It is {marker} {comment("Ann", "Why?", "likely")}.")
  expect read_body(body) == ("It is likely.", ["Why? likely"])
}

test "a comment in struck text is kept once, whatever became of the marker" {
  struck = deletion("Ann", comment("Ann", "Cut:", "very") + each("", marker))
  expect read_body(struck + p(marker.repeat(each(0, 1, 2)))).1 == ["Cut: very"]
  expect read_body(struck + struck + p(marker)).1.size == 2
}

test "whichever part of the text was struck, the copy reads as it did before" {
  text = "It is unlikely, we find.\nIce melts."
  start = each(0, 2, 3, 6, 8, 14, 24, 25)
  end = start + each(1, 2, 7)
  markup = [text[..start], text[start..end], text[end..]].map(
    part => part.replace(" ", "<text:s/>").replace("\n", "</text:p>\n <text:p>")
  )
  body = deletion("Ann", markup[1]) + p("{comment("Ann", "?", markup[0])}{marker}{markup[2]}")
  expect read_copy(flat_xml.parse(file_of(body)))[0].stories[1].text.plain == "{text}\n"
}

test "text that was struck between paragraphs is one of its own" {
  body = deletion("Ann", "Seas rise.") + p(comment("Ann", "?", "Ice")) + marker + p("melts.")
  expect read_copy(flat_xml.parse(file_of(body)))[0].stories[1].text.plain
    == "Ice\nSeas rise.\nmelts.\n"
}

// A word processor may save struck text inside the list or the section that it came from.
fn deletion_from(containers: [Str], content: Str) -> Text {
  starts = containers.map(name => "<{name}>").join("")
  ends = containers.reversed().map(name => "</{name}>").join("")
  deletion("Ann", content).replace(p(content), starts + p(content) + ends)
}

test "whichever part was typed over, the copy reads as it did, and a comment is on that part" {
  text = "It is unlikely, we find."
  (start, end) = each((0, 2), (6, 8), (8, 14), (3, 24))
  [before, old_part, after] = [text[..start], text[start..end], text[end..]]
  new_part = each("x", "<text:s/>quite <text:span>so</text:span>{samples.footnote("Sure.")}")
  edit_made = each(
    comment("Ann", "?", marker + inserted(new_part)),
    comment("Ann", "?", inserted(new_part) + marker),
    "<text:span>{marker}</text:span>" + comment("Ann", "?", inserted(new_part)),
    marker + inserted("a {comment("Ann", "?", new_part)} b"),
  )

  containers: List<Str> = each([], ["text:list", "text:list-item"], ["text:section"])
  changes = deletion_from(containers, old_part) + insertion("Ann")
  found = read_copy(flat_xml.parse(file_of(changes + p(before + edit_made + after))))[0]
  expect found.stories[1].text.plain == "{text}\n"
  expect found.comments.map(it => (it.story, it.start, it.end)) == [(1, start, end)]
}

test "an insertion that replaces nothing counts as accepted" {
  changes = deletion("Ann", "very ") + insertion("Ann")
  body = p("It is {marker}likely{comment("Ann", "Add:", inserted(" now"))}.")
  expect read_body(changes + body) == ("It is very likely now.", ["Add: now"])
}

test "text that was only restyled beside a deletion doesn't replace it" {
  changes = deletion("Ann", "very ") + insertion("Ann").replace(":insertion", ":format-change")
  restyled = inserted(comment("Ann", "Why?", "likely"))
  expect read_body(changes + p("It is {marker}{restyled}."))
    == ("It is very likely.", ["Why? likely"])
}

test "two deletions side by side keep their own comments" {
  second = deletion("Ann", "seas").replace("ct1", "ct3")
  body = comment("Ann", "One:", marker) + comment("Ann", "Two:", marker.replace("ct1", "ct3"))
  expect read_body(deletion("Ann", "High ") + second + p("{body} rise."))
    == ("High seas rise.", ["One: High", "Two: seas"])
}

// Ann's comment is dated between these two.
table Timing | date: Str {
  earlier    | "2026-10-01T12:00:00"
  later      | "2026-12-01T12:00:00"
}

// Ann's comment covers some of four words, and Bo struck some. An end of her comment that's at an
// edge of his deletion is either just inside it or just outside.
test "a comment keeps its words that were there when it was made, whoever struck some of them" {
  (start, end) = each((0, 1), (0, 2), (1, 2), (1, 3), (0, 4), (2, 4))
  (from, to) = each((0, 1), (1, 3))
  (timing, is_reviewer) =
    each((Timing.earlier, false), (Timing.earlier, true), (Timing.later, true))
  is_edge_inside = each(false, true)

  (opening, closing) = comment("Ann", "Ann:", "|").cut('|')
  var before = "", struck = "", after = ""
  for at in 0..=4 {
    is_struck = from < at < to or (is_edge_inside and from <= at <= to)
    edit part = if is_struck { struck } else if at <= from { before } else { after }
    if at == end { part.add(closing else "") }
    if at == start { part.add(opening) }
    edit words = if at < from { before } else if at < to { struck } else { after }
    words.add("w{at}<text:s/>")
  }

  dated = deletion("Bo", struck)
    .replace("Bo</dc:creator>", "Bo</dc:creator><dc:date>{timing.date}</dc:date>")
  own = if is_reviewer { comment("Bo", "Bo:", "End") } else { "" }
  covered = read_body(dated + p(before + marker + after) + p(own)).1

  all = List.filled_by(end - start, at => start + at)
  left = all.filter(at => not (from <= at < to))
  has_end_inside = [start, end].any(at => from < at < to or (is_edge_inside and from <= at <= to))
  seen = if timing is :later or has_end_inside or left.is_empty() { all } else { left }
  expect covered.filter(it => it.starts_with("Ann:"))
    == ["Ann: {seen.map(at => "w{at}").join(" ")}"]
}
