import ./document { Comment, Document }
import ./formatted { Formatted, Look }
import ./placement { Place }
import ./samples { chapter_in, footnote, p, story_of }

const timed = "2026-11-02T09:30:00"

fn at(start: Size, end: Size) -> Place { :found(Span { story: 1, start, end }) }

fn seen(file: Size, place: Place, quotation: Str = "seas", date: Str = timed) -> Sighting {
  remark = Remark { author: "Ann", date, wording: Formatted("Cite this.") }
  Sighting { remark, file, excerpt: samples.excerpt("", quotation, ""), place }
}

fn collated(all: [Sighting]) -> List<(Place, List<Size>)> {
  draft = chapter_in(p("The seas{footnote("By gauge.")} rise ever faster."))
  collate(all, draft).map(entry => (entry.sighting.place, entry.files))
}

test "a comment in several copies has one entry" {
  date = each(timed, "")
  expect collated([seen(1, at(1, 2), date: date), seen(2, at(1, 2), date: date)])
    == [(at(1, 2), [1, 2])]
  expect collated([seen(1, :gone, date: date), seen(2, :gone, date: date)])
    == [(Place.gone, [1, 2])]
}

test "a comment that was carried to a draft in which its passage changed has one entry" {
  expect collated([seen(1, :gone, "oceans"), seen(2, at(1, 2)), seen(3, at(1, 3))])
    == [(at(1, 2), [1, 2, 3])]
}

test "an entry quotes a file where it has no number, and among those one that placed it" {
  numbered = Sighting { ..seen(1, at(1, 2), "rewritten"), is_numbered: true }
  all = [numbered, seen(2, :gone, "oceans"), seen(3, at(1, 2))]
  (count, quotation) = each((1, "rewritten"), (2, "oceans"), (3, "seas"))
  entries = collate(all[..count], chapter_in(p("The seas rise.")))
  expect entries.map(it => (it.sighting.place, it.sighting.excerpt.quotation.plain))
    == [(at(1, 2), quotation)]
}

test "the same words on different passages are different comments" {
  expect collated([seen(1, at(1, 2)), seen(each(1, 2), at(3, 4))]).size == 2
  expect collated([seen(1, at(1, 2)), seen(1, at(1, 3))]).size == 2
  expect collated([seen(1, :gone), seen(1, :gone, "ice"), seen(2, :gone)]).size == 2
}

// The bytes from `start` to `end` of the first or the second of two footnotes that read the same.
data Selection { is_in_first: Bool, start: Offset, end: Offset }
type Offset = Int where 0 <= it <= 13
type Selections = List<Selection> where it.size <= 6

test "a file's remark has an entry for each thing that it's on, whatever became of them" (
  selections: Selections,
  is_timed: Bool,
  is_current: Bool,
) {
  stories = [story_of("By 1.5-4.5 m."), story_of("By 1.5-4.5 m.")]
  comments = selections.map(it => Comment {
    remark: seen(1, :gone, date: if is_timed { timed } else { "" }).remark,
    story: if it.is_in_first { 0 } else { 1 },
    start: min(it.start, it.end),
    end: max(it.start, it.end),
  })

  draft = Chapter(if is_current { stories } else { [story_of("Seas rise.")] })
  all = [1, 2].flat_map(file => sightings.in_file(file, [Document { stories, comments }], draft))
  expect collate(all, draft).size == Set.of(comments.map(it => (it.story, it.start, it.end))).size
}

test "a comment on a whole sentence doesn't join two on separate words of it" {
  all = [seen(1, at(0, 5)), seen(2, at(0, 1)), seen(3, at(3, 4))]
  first = each(0..3)
  expect collated(all[first..] + all[..first]).size == 3
}

test "a comment that's tied in one copy goes to the editor, whichever copy comes first" {
  tie = Place.tied([Span { story: 1, start: 0, end: 1 }, Span { story: 1, start: 2, end: 3 }])
  (quotation, date) = each(("oceans", timed), ("seas", ""))
  all = [seen(1, :gone, quotation, date), seen(2, tie, date: date)]
  first = each(0..2)
  expect collated(all[first..] + all[..first]).map(it => it.0) == [tie]
}

test "a comment in an emptied paragraph goes to the editor, with the words that it was on" {
  all = [seen(1, :outside, ""), seen(2, :gone)]
  first = each(0..2)
  entries = collate(all[first..] + all[..first], Chapter([]))
  expect entries.map(it => (it.sighting.place, it.sighting.excerpt.quotation.plain))
    == [(Place.outside, "seas")]
}

test "anonymous comments aren't taken for one just because they read the same" {
  date = each("", "2026-11-02", "1970-01-01T00:00:00")
  expect collated([seen(1, at(1, 2), date: date), seen(2, :gone, "ice", date)]).size == 2
}

test "another author, date or wording makes another comment" {
  first = seen(1, at(1, 2))
  remark = each(
    Remark { ..first.remark, author: "Bo" },
    Remark { ..first.remark, date: "" },
    Remark { ..first.remark, wording: Formatted("Cite this. ") },
    Remark { ..first.remark, wording: Formatted("Cite this.", Look { is_struck: true }) },
  )

  expect collated([first, Sighting { ..first, remark }]).size == 2
}

test "an unplaced comment is the same one however the words that it quotes are formatted" {
  first = seen(1, :gone, "103", "")
  var second = seen(2, :gone, "10", "")
  second.excerpt.quotation.add("3", Look { level: :raised })
  expect collated([first, second]) == [(Place.gone, [1, 2])]
}

test "an entry has the links of all its sightings" {
  all = [seen(1, :gone), Sighting { ..seen(2, :gone), links: ["https://example.org"] }]
  expect collate(all, Chapter([])).map(entry => entry.links) == [["https://example.org"]]
}

test "entries are in reading order, then the ties, those outside the text and those that are gone" {
  in_footnote = Place.found(Span { story: 3, start: 0, end: 1 })
  tie = Place.tied([Span { story: 1, start: 0, end: 1 }, Span { story: 1, start: 2, end: 3 }])
  places = [at(0, 1), in_footnote, at(2, 3), tie, :outside, :gone]
  all = places.reversed().map(place => seen(1, place, match place {
    :gone => "a"
    :outside => "b"
    else => "c"
  }))

  expect collated(all).map(it => it.0) == places
}
