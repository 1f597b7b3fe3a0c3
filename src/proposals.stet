// What a reviewer typed with tracked changes, and which of their comments are on it.
import unicode
import ./chapter { Chapter, Span }
import ./document { Comment, Insertion, Paragraph, Story }
import ./formatted { Formatted }

// One reviewer's insertions. `additions` replace nothing, and `runs` has the same text with those
// that touch joined, since a word processor begins a new one every minute.
pub type Edits { additions: List<Insertion>, runs: List<Insertion>, replacements: List<Insertion> }

pub fn by_author(insertions: [Insertion]) -> Map<Text, Edits> {
  var edits = Map<Text, Edits>()
  for author, own in insertions.group_by(it => it.author) {
    name = author else continue
    additions = own.filter(it => it.typed is none)
    edits[name] = Edits {
      additions,
      runs: joined(additions),
      replacements: joined(own.filter(it => it.typed is not none)),
    }
  }

  edits
}

// Replacements are only joined if they're of some of the same text.
fn joined(insertions: [Insertion]) -> List<Insertion> {
  var runs = List<Insertion>()
  for next in insertions.sorted_by(it => (it.story, it.start)) {
    if edit runs.last() is some(last)
        and last.story == next.story
        and next.start
          <= (if next.typed is none { last.end } else { max(last.start, last.end - 1) }) {
      last.end = max(last.end, next.end)
      if edit last.typed is some(typed) and next.typed is some(more) { typed.append(more) }
    } else {
      runs.push(next)
    }
  }

  runs
}

// Returns the added text that the comment is only on, or else each text that was added among its
// words or typed over them.
pub fn Edits.proposed(self, comment: Comment, source: Chapter) -> List<Formatted> {
  texts: List<Formatted> = if @addition_under(comment, source) is some(addition) {
    [addition.text]
  } else {
    added =
      @runs.filter(it => it.story == comment.story and overlaps(it, comment.start, comment.end))
    (added + @replacements_under(comment, source))
      .sorted_by(it => it.start)
      .map(it => it.typed else source.stories[it.story].quote(it.start, it.end))
  }

  texts.map(text => text.trimmed()).filter(text => not text.plain.is_empty())
}

pub fn Edits.replacements_under(self, comment: Comment, source: Chapter) -> List<Insertion> {
  @replacements.filter(it => touches(comment, it, source))
}

// Returns the words of each addition that are in this passage, or have some of its letters.
pub fn Edits.added_words(self, passage: Span, source: Chapter) -> List<Span> {
  all = source.words[passage.story]
  (start, end) = (all[passage.start].start, all[passage.end - 1].end)
  @runs
    .filter(it => it.story == passage.story and overlaps(it, start, end))
    .filter_map(it => source.covered(it.story, max(it.start, start), min(it.end, end)))
}

fn overlaps(insertion: Insertion, start: Size, end: Size) -> Bool {
  max(insertion.start, start) < min(insertion.end, end)
}

// Added text, which begins at or hangs from this byte of a story.
pub data Addition { text: Formatted, story: Size, at: Size }

// Returns none unless the comment is only on added text.
pub fn Edits.addition_under(self, comment: Comment, source: Chapter) -> Addition? {
  story = source.stories[comment.story]
  if story.takes_comments
      and story.inserted_by is some(id)
      and @additions.first_where(it => it.id == id) is some(outer) {
    text = story.quote(0, story.text.plain.size)
    return Addition { text, story: outer.story, at: outer.start }
  }

  runs = @runs.filter(it => touches(comment, it, source))
  (first, last) = (try runs.first(), try runs.last())
  is_only_on_them = if is_blank(story.text.plain[comment.start..comment.end]) {
    beside = try source.covered(comment.story, comment.start, comment.end)
    word = source.words[comment.story][beside.start]
    first.start < word.end and word.start < last.end
  } else {
    gaps(comment.start, comment.end, runs).all(((from, to)) => is_blank(story.text.plain[from..to]))
  }

  if not is_only_on_them { return none }
  Addition { text: story.quote(first.start, last.end), story: comment.story, at: first.start }
}

// Returns the stories as they were before the additions.
pub fn Edits.without_additions(self, take stories: List<Story>) -> List<Story> {
  ids = Set.of(@additions.map(it => it.id))
  for edit story in stories {
    if story.inserted_by is some(id) and ids.has(id) { story.takes_comments = false }
  }

  rewritten(stories, @runs)
}

// Returns where this byte of a story is without the additions.
pub fn Edits.shifted(self, story: Size, at: Size) -> Size { moved(story, at, @runs) }

// Returns the replacements alone, where they are without the additions.
pub fn Edits.only_replacements(self) -> Edits {
  replacements = @replacements.map(it => Insertion {
    ..it,
    start: @shifted(it.story, it.start),
    end: @shifted(it.story, it.end),
  })

  Edits { additions: [], runs: [], replacements }
}

// Returns the stories with what was typed in place of what it replaced.
pub fn Edits.with_replacements(self, take stories: List<Story>) -> List<Story> {
  rewritten(stories, @replacements)
}

// Returns where this byte of a story is with the replacements.
pub fn Edits.retyped(self, story: Size, at: Size) -> Size { moved(story, at, @replacements) }

// Replaces each change's bytes by what was typed, if anything. The stories can then be searched for
// and quoted, but they no longer say where their text is in the file.
fn rewritten(take stories: List<Story>, changes: [Insertion]) -> List<Story> {
  for number in 0..stories.size {
    edit story = stories[number]
    var text = Formatted(), from = 0
    for change in changes {
      if change.story != number { continue }
      text.append(story.text.slice(from, change.start))
      if change.typed is some(typed) { text.append(typed) }
      from = change.end
    }

    text.append(story.text.slice(from, story.text.plain.size))
    story.text = text
    story.runs = []
    story.paragraphs = story.paragraphs
      .map(it => Paragraph {
        ..it,
        start: moved(number, it.start, changes),
        end: moved(number, it.end, changes),
      })
      .filter(it => it.start < it.end)

    if edit story.anchor is some(anchor) { anchor.at = moved(anchor.story, anchor.at, changes) }
  }

  stories
}

// A byte that's inside a change moves to the end of it.
fn moved(story: Size, at: Size, changes: [Insertion]) -> Size {
  at + changes.sum(it => if it.story == story and it.start < at {
    (it.typed?.plain.size else 0) - (min(it.end, at) - it.start)
  } else {
    0
  })
}

// A comment that covers no words touches what it's beside too.
fn touches(comment: Comment, insertion: Insertion, source: Chapter) -> Bool {
  if comment.story != insertion.story { return false }
  shared_bytes = min(comment.end, insertion.end) - max(comment.start, insertion.start)
  text = source.stories[comment.story].text.plain[comment.start..comment.end]
  shared_bytes > 0 or (shared_bytes == 0 and is_blank(text))
}

// Returns the ranges from `start` to `end` that aren't in these runs, each of which touches that.
fn gaps(start: Size, end: Size, runs: [Insertion]) -> List<(Size, Size)> {
  var ranges = List<(Size, Size)>(), from = start
  for run in runs {
    if from < run.start { ranges.push((from, run.start)) }
    from = run.end
  }

  if from < end { ranges.push((from, end)) }
  ranges
}

fn is_blank(text: Str) -> Bool { unicode.trim(text).is_empty() }
