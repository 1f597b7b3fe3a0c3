// Finds the comments of a reviewer who also proposed text, with tracked changes. The draft may have
// adopted any of that, so a comment may have to be looked for both with and without it.
//
// The file has been read with its additions, and with the old words in place of those that were
// typed over them. Each comment is one of three kinds:
// - It's only on added text. Then it has no old words, so replacements don't concern it.
// - It's on added text and other words. It's looked for with the additions and without, and either
//   way it follows any replacement that the draft has adopted.
// - It's on no added text, and only has to follow such replacements.
part of sightings

// Returns a finding for each comment whose reviewer has edits. `source` has the comments' text.
fn with_edits(
  comments: [Comment],
  source: Source,
  edits: Map<Text, Edits>,
  draft: Chapter,
) -> Map<Comment, Finding> {
  var findings = Map<Comment, Finding>()
  for author, own in edits {
    var marked = EditedSource { source, edits: own }, on_added = List<(Comment, Overlap)>()
    for comment in comments.filter(it => it.remark.author == author) {
      if overlap_of(comment, own, source) is some(overlap) {
        on_added.push((comment, overlap))
      } else {
        findings[comment] = marked.find(comment, draft)
      }
    }

    // Making a source indexes the whole chapter again.
    if on_added.is_empty() { continue }
    original = Source(own.without_additions(copy source.chapter.stories), draft)
    replacements = own.only_replacements()
    var bare = EditedSource { source: original, edits: replacements }
    for (comment, overlap) in on_added {
      findings[comment] = match overlap {
        :only(addition) => on_addition(comment, addition, marked, original, draft)
        :among(mixed) => among_additions(comment, mixed, edit marked, edit bare, draft)
      }
    }
  }

  findings
}

// How a comment lies on text that its own reviewer added.
type Overlap = only(Addition) | among(Mixed)

fn overlap_of(comment: Comment, own: Edits, source: Source) -> Overlap? {
  if own.addition_under(comment, source.chapter) is some(addition) { return :only(addition) }
  passage = try source.passage_of(comment)
  added = own.added_words(passage, source.chapter)
  if added.is_empty() { return none }
  start = own.shifted(comment.story, comment.start)
  end = own.shifted(comment.story, comment.end)
  :among(Mixed { passage, added, bare: Comment { ..comment, start, end } })
}
