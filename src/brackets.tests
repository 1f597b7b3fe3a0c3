// Tests of where a comment goes write a text twice, as it was and as it is, with brackets around
// the passage. None in the draft means that it's gone, and several mean that an editor is offered
// them.
import ./chapter { Chapter }
import ./placement { Place }

pub fn unmarked(text: Str) -> Text { text.replace("[", "").replace("]", "") }

// Expects the place to be just what's in brackets in `marked`, which is the text of this story.
pub fn expect_place(place: Place, draft: Chapter, story: Size, marked: Str) {
  var shown = copy draft.stories[story].text.plain
  for _, span in reverse place.spans().sorted_by(it => it.start) {
    shown.insert(draft.words[story][span.end - 1].end, "]")
    shown.insert(draft.words[story][span.start].start, "[")
  }

  expect shown == marked
}

// What the authors did with one of several like things, such as findings or a table's rows.
pub data Fate { rank: u8, is_deleted: Bool }

// Returns the positions of those that are left, in the order of their ranks.
pub fn survivors(fates: [Fate]) -> List<Int> {
  List
    .filled_by(fates.size, at => at)
    .filter(at => not fates[at].is_deleted)
    .sorted_by(at => fates[at].rank)
}
