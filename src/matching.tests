import ./cells { Cell, Mark, Paragraph }
import ./document { Comment, Document, Remark }
import ./formatted { Formatted }
import ./locations { Location }
import ./prose { shading }
import ./samples { story_of }
import ./sightings

const why = Remark { author: "Ann", wording: Formatted("Why?") }

// Returns a draft in which Ann has one remark on each of these paragraphs, which read alike. The
// comments are in reading order.
fn reviewed(numbers: [Int], size: Int) -> (List<Entry>, Chapter) {
  lines =
    List.filled_by(size, at => if numbers.has(at + 1) { copy shading } else { "Finding {at + 1}." })
  story = story_of(lines.join("\n"))
  offset = shading.find_bytes("models") else panic("it's there")
  comments = numbers.map(number => {
    start = story.paragraphs[number - 1].start + offset
    Comment { remark: why, story: 0, start, end: start + "models".size }
  })

  draft = Chapter([story])
  sighted = sightings.in_file(1, [Document { stories: [story], comments }], draft)
  (collation.collate(sighted, draft), draft)
}

fn row_of(entry: Entry, draft: Chapter, was_matched: Bool) -> Row {
  Excerpt { before, quotation, after } = entry.sighting.excerpt
  var passage = Paragraph { style: "Plain" }, reviewer = Paragraph { style: "Plain" }
  passage.add(before, Mark {})
  passage.add(quotation, Mark { is_quoted: true })
  passage.add(after, Mark {})
  reviewer.add(Formatted("Ann\nann"), Mark {})
  var location = Paragraph { style: "Plain" }
  location.add(draft.describe(entry.sighting.place.spans()[0]), Mark {})
  Row {
    remark: why,
    was_matched,
    location: Location(Cell { paragraphs: [location] }),
    passage: Cell { paragraphs: [passage] },
    reviewer: Cell { paragraphs: [reviewer] },
    comment: Cell {},
    response: Cell {},
  }
}

// How many other paragraphs came before a comment's, and how many do now.
data Step { was: Gap, now: Gap, was_matched: Bool }
type Gap = Int where 0 <= it <= 3
type Steps = List<Step> where 1 <= it.size <= 5

fn paragraph_numbers(gaps: [Int]) -> List<Int> {
  List.filled_by(gaps.size, at => at + 1 + gaps[..=at].sum())
}

test "however like paragraphs are shifted, no row passes to another's comment" (steps: Steps) {
  (was, now) =
    (paragraph_numbers(steps.map(it => it.was)), paragraph_numbers(steps.map(it => it.now)))
  (first, first_draft) = reviewed(was, 20)
  (second, draft) = reviewed(now, 20)
  var rows: Rows = Map()
  for at, entry in first {
    rows[at + 1] = row_of(entry, first_draft, steps[at].was_matched)
  }

  numbers = row_numbers(second, rows, draft, ["draft", "ann"])
  for id, number in numbers { expect number == id.comment + 1 }
  if was == now or steps.size == 1 { expect numbers.size == steps.size }
}
