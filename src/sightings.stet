// Finds each comment of one file in the current draft.
part additions, bearings, gaps, replacements, tracked

import unicode
import ./chapter { Chapter, Span }
import ./document { Comment, Document, Remark, Story }
import ./flanks { Flanks }
import ./formatted { Formatted }
import ./grids { Pairing }
import ./labels
import ./lineage { Lineage }
import ./locate
import ./namesakes
import ./placement { Place }
import ./proposals { Addition, Edits }
import ./words

// How many words are shown on each side of a quotation.
const shown_words = 8

// A passage as its reviewer saw it. `quotation` is empty if the comment covers no words.
pub data Excerpt { before: Formatted, quotation: Formatted, after: Formatted }

pub fn Excerpt.has_words(self) -> Bool { not unicode.trim(@quotation.plain).is_empty() }

// Returns the keys of the whole words that any of the quotation is in.
pub fn Excerpt.keys(self) -> List<u64> {
  start = @before.plain.size
  end = start + @quotation.plain.size
  words.split(@before.plain + @quotation.plain + @after.plain)
    .filter(it => max(it.start, start) < min(it.end, end))
    .map(it => it.key)
}

// One comment in one file. The same comment may be sighted in other files too. A file may have one
// remark more than once on the same subject, such as on two parts of a word, and `repeat` numbers
// those from 0. `is_numbered` says that an earlier run put the comment there. If the comment is
// on a proposal that the draft has adopted, `vicinity` has that text and the words beside it.
pub data Sighting {
  remark: Remark,
  file: Size,
  excerpt: Excerpt,
  place: Place,
  links: List<Text> = [],
  proposals: List<Formatted> = [],
  repeat: Size = 0,
  is_numbered: Bool = false,
  number: Int? = none,  // The one that it was given then.
  vicinity: List<Span> = [],
  bearings: Bearings = Bearings {},
}

// What a comment is about: its place in the current draft, or failing that, the words that its
// reviewer saw.
pub type Subject = placed(Span) | unplaced(before: Text, quotation: Text, after: Text)

// Two sightings are the same comment if they agree on this.
pub data Identity { remark: Remark, subject: Subject, repeat: Size }

pub fn Sighting.identity(self) -> Identity {
  Identity {
    remark: @remark,
    subject: if @place is :found(span) {
      :placed(span)
    } else {
      :unplaced(@excerpt.before.plain, @excerpt.quotation.plain, @excerpt.after.plain)
    },
    repeat: @repeat,
  }
}

// `versions` has the file's comments, each with the text that it was made on.
pub fn in_file(file: Size, versions: [Document], draft: Chapter) -> List<Sighting> {
  spec all = versions.flat_map(version => version.comments)

  // No comment is dropped, reworded or put down to somebody else, wherever its passage went.
  claim are_sighted(result, all, file)

  // Two comments of one file are only taken for one if they're exact duplicates.
  claim are_told_apart(result, all)

  // A needless number would keep a comment from being recognized in another file.
  claim has_each_first(result)

  var sighted = List<Sighting>(), comments = List<Comment>()
  for at, version in versions {
    invariant comments == versions[..at].flat_map(it => it.comments)
    invariant are_sighted(sighted, comments, file)

    sighted.append(in_version(file, version, draft))
    comments.extend(version.comments)
  }

  with_repeats(sighted, comments)
}

fn in_version(file: Size, version: Document, draft: Chapter) -> List<Sighting> {
  claim are_sighted(result, version.comments, file)

  if version.comments.is_empty() { return [] }
  source = Source(version.stories, draft)
  edits = proposals.by_author(version.insertions)
  edited = with_edits(version.comments, source, edits, draft)
  version.comments.map(comment => {
    finding = edited.get(comment) else source.find(comment, draft)
    own = edits.get(comment.remark.author)
    Sighting {
      remark: Remark { ..comment.remark, author: labels.unlabeled(comment.remark.author) },
      links: comment.links,
      proposals: own.map(it => it.proposed(comment, source.chapter)) else [],
      file,
      is_numbered: labels.is_labeled(comment.remark.author),
      number: labels.number_of(comment.remark.author),
      excerpt: finding.excerpt,
      place: finding.place,
      vicinity: finding.vicinity,
      bearings: finding.bearings,
    }
  })
}

spec fn are_sighted(sighted: [Sighting], comments: [Comment], file: Size) -> Bool {
  sighted.size == comments.size and every at, comment in comments {
    sighted[at].remark.wording == comment.remark.wording
      and sighted[at].remark.author == labels.unlabeled(comment.remark.author)
      and sighted[at].remark.date == comment.remark.date
      and sighted[at].file == file
      and sighted[at].is_numbered == (sighted[at].remark.author != comment.remark.author)
  }
}

spec fn are_told_apart(sighted: [Sighting], comments: [Comment]) -> Bool {
  every i, one in sighted {
    every j, other in sighted {
      if one.identity() == other.identity() { comments[i] == comments[j] }
    }
  }
}

// Every repeat follows a sighting of the same remark on the same subject.
spec fn has_each_first(sighted: [Sighting]) -> Bool {
  every it in sighted {
    any first in sighted { first.identity() == Identity { ..it.identity(), repeat: 0 } }
  }
}

// `sighted` has a sighting for each comment.
fn with_repeats(sighted: [Sighting], comments: [Comment]) -> List<Sighting> {
  claim result.size == sighted.size and are_told_apart(result, comments) and has_each_first(result)
  claim every at, it in result { it == Sighting { ..sighted[at], repeat: it.repeat } }

  var alike = Map<Identity, List<Comment>>(), numbered = List<Sighting>()
  for at, sighting in sighted {
    invariant numbered.size == at
    invariant every key, _ in alike {
      any first in numbered { first.identity() == key }
    }

    invariant every done, it in numbered {
      it == Sighting { ..sighted[done], repeat: it.repeat }
        and alike.get(Identity { ..it.identity(), repeat: 0 })?.get(it.repeat) == comments[done]
    }

    edit others = alike.get_or_insert(Identity { ..sighting.identity(), repeat: 0 }, [])
    _ = others.push_unique(comments[at])
    repeat = others.find(comments[at]) else panic("it was just added")
    numbered.push(Sighting { ..sighting, repeat })
  }

  numbered
}

// A numbered comment was put on whole words. If it has none left, somebody deleted them.
fn has_lost_its_words(source: Chapter, comment: Comment) -> Bool {
  Comment { remark, story, start, end, .. } = comment
  if not labels.is_labeled(remark.author) { return false }
  all = source.words[story]
  next = all.get(all.partition_point(word => word.start < start))
  if next is some(word) and word.end <= end { return false }
  source.stories[story].text.plain[start..end].char_list()
    .all(char => char.is_space() or unicode.is_punctuation_or_symbol(char))
}

// The text that some comments were made on. If it's the current draft's, `twins` has the draft's
// number for each of its stories.
data Source { chapter: Chapter, twins: Map<Size, Size>, tables: Pairing }

fn Source.new(take stories: List<Story>, draft: Chapter) -> Source {
  text = Chapter(stories)
  twins = text.twin_stories(draft)
  tables = if twins.is_empty() { grids.paired(text.grids, draft.grids) } else { Pairing {} }
  Source { chapter: text, twins, tables }
}

data Finding {
  excerpt: Excerpt,
  place: Place,
  vicinity: List<Span> = [],
  bearings: Bearings = Bearings {},
}

fn Source.find(self, comment: Comment, draft: Chapter) -> Finding {
  Comment { story, start, end, .. } = comment
  marked = excerpt_between(@chapter, story, start, end)
  if has_lost_its_words(@chapter, comment) {
    bearings = Bearings { gap: @gap_at(comment, 0, draft).inner_words() }
    return Finding { excerpt: marked, place: :gone, bearings }
  }

  passage = @passage_of(comment) else return Finding { excerpt: marked, place: :outside }
  place = @place_of(passage, draft)
  Finding {
    excerpt: if marked.has_words() { marked } else { excerpt_at(@chapter, passage) },
    place,
    bearings: @bearings(passage, place, labels.is_labeled(comment.remark.author), draft),
  }
}

fn Source.passage_of(self, comment: Comment) -> Span? {
  @chapter.covered(comment.story, comment.start, comment.end)
}

fn Source.place_of(self, passage: Span, draft: Chapter) -> Place {
  if @chapter.stories[passage.story].is_outside { return :outside }

  // In a copy of the current draft, even a passage that's repeated has only one possible place.
  place = if @twins.get(passage.story) is some(story) {
    Place.found(Span { ..passage, story })
  } else {
    lineage = Lineage { source: @chapter, draft, tables: @tables }
    lineage.place_of(passage, () => locate.locate(lineage, passage))
  }

  match place {
    :found(span) => :found(draft.with_whole_fields(span))
    :gone => namesakes.place_of(@chapter, passage, draft)
    else => place
  }
}

pub fn excerpt_at(source: Chapter, span: Span) -> Excerpt {
  story = source.words[span.story]
  excerpt_between(source, span.story, story[span.start].start, story[span.end - 1].end)
}

fn excerpt_between(source: Chapter, story: Size, start: Size, end: Size) -> Excerpt {
  quoted = source.stories[story]
  all = source.words[story]
  before = all[..all.partition_point(word => word.start < start)].last_items(shown_words)
  after = all[all.partition_point(word => word.end <= end)..].first_items(shown_words)
  Excerpt {
    before: quoted.quote(before.first()?.start else start, start),
    quotation: quoted.quote(start, end),
    after: quoted.quote(end, after.last()?.end else end),
  }
}
