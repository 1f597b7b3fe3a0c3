// One draft's words, indexed so that a passage can be looked for without reading them all.
import ./align { Clue, Pattern, word_score }
import ./boundaries
import ./census { Census }
import ./document { Paragraph, Position, Story }
import ./formatted { Formatted }
import ./grids { Grids }
import ./words { Word }

// A passage's surroundings are the rest of its sentence, up to a limit, and some words beyond that.
// Those tell a finding from its repetition in the summary, however long the sentence is.
const context_words = 12

// A triple that's this many times as common as the pattern's rarest is a stock phrase.
const stock_ratio = 20

// The words from `start` to `end` of a story.
pub data Span { story: Size, start: Size, end: Size }

pub fn Span.size(self) -> Int { @end - @start }

pub fn Span.overlaps(self, other: Span) -> Bool {
  @story == other.story and @start < other.end and other.start < @end
}

pub fn Span.covers(self, other: Span) -> Bool {
  @story == other.story and @start <= other.start and other.end <= @end
}

pub fn Span.first_word(self) -> Span { Span { ..self, end: @start + 1 } }
pub fn Span.last_word(self) -> Span { Span { ..self, start: @end - 1 } }

// The result may reach past the end of its story.
pub fn Span.widened(self, count: Size) -> Span {
  Span { ..self, start: max(@start - count, 0), end: @end + count }
}

pub fn Span.overlaps_any(self, others: [Span]) -> Bool { others.any(other => @overlaps(other)) }

// A place that a passage may have gone to. `kept` counts the passage's own words that are there.
pub data Match { span: Span, score: Int, kept: Size }

// Three words in a row. A passage is only looked for where it shares a triple with the text.
data Triple { hash: Int, story: Size, at: Size }

pub type Chapter {
  pub readonly stories: List<Story>,
  pub readonly words: List<List<Word>>,  // Each story's words.
  triples: List<Triple>,                 // Those of the stories that take comments, by hash.
  pub readonly census: Census = Census {},
  pub readonly grids: Grids = Grids {},
}

pub fn Chapter.new(take stories: List<Story>) -> Chapter {
  all_words = stories.map(story => words.split(story.text.plain))
  var triples = List<Triple>()
  for story, its_words in all_words {
    if not stories[story].takes_comments { continue }
    for at, hash in triple_hashes(keys_of(its_words)) { triples.push(Triple { hash, story, at }) }
  }

  triples.sort_by_int(triple => triple.hash)
  var text = Chapter { stories, words: all_words, triples }
  text.census = Census(text)
  text.grids = Grids(text)
  text
}

fn keys_of(run: [Word]) -> List<u64> { run.map(word => word.key) }

fn triple_hashes(keys: [u64]) -> List<Int> {
  var hashes = List<Int>()
  for at in 2..keys.size {
    hashes.push(Int(((keys[at - 2] *% 31 +% keys[at - 1]) *% 31 +% keys[at]) >> 32))
  }

  hashes
}

pub fn Chapter.pattern(self, span: Span) -> Pattern {
  story = @words[span.story]
  before = story[..span.start].last_items(boundaries.max_rough_words + context_words).reversed()
  after = story[span.end..]
  Span { start, end, .. } = @rough_sentences(span)
  Pattern {
    before: clues(before, span.start - start).reversed(),
    passage: keys_of(story[span.start..span.end]),
    after: clues(after, end - span.end),
  }
}

// `nearby` leads away from the passage. Words in other sentences count for half, since sentences
// are added, cut and moved whole.
fn clues(nearby: [Word], in_sentence: Int) -> List<Clue> {
  List.filled_by(min(in_sentence + context_words, nearby.size), at => Clue {
    key: nearby[at].key,
    score: if at < in_sentence { word_score } else { word_score / 2 },
  })
}

// Returns the places that resemble the pattern. Many of them overlap. Places that share only stock
// phrases with it are left out, or nearly the whole chapter would have to be aligned.
pub fn Chapter.search(self, pattern: Pattern) -> List<Match> {
  hits = @hits(pattern.keys())
  rarest = hits.map(((from, to)) => to - from).filter(count => count > 0).min() else return []
  var areas = List<Span>()
  for offset, (from, to) in hits {
    if to - from > stock_ratio * rarest { continue }
    for triple in @triples[from..to] {
      add_area(edit areas, @area(pattern, triple.story, triple.at - offset))
    }
  }

  merged(areas).flat_map(area => @matches_in(area, pattern))
}

// Returns the range of `triples` that each three of these words in a row may be at.
fn Chapter.hits(self, keys: [u64]) -> List<(Size, Size)> {
  triple_hashes(keys).map(hash => {
    (
      @triples.partition_point(it => it.hash < hash),
      @triples.partition_point(it => it.hash <= hash),
    )
  })
}

// Returns the words of each paragraph that takes comments and might have all these runs of words.
pub fn Chapter.paragraphs_for(self, runs: [List<u64>]) -> List<Span> {
  hits = runs.flat_map(run => @hits(run))
  (from, to) = hits.min_by(hit => hit.1 - hit.0) else return @chapter_stories().flat_map(story => {
    @stories[story].paragraphs.map(paragraph => @words_of(story, paragraph))
  })

  var spans = @triples[from..to].filter_map(triple => {
    all = @stories[triple.story].paragraphs
    byte = @words[triple.story][triple.at].start
    @words_of(triple.story, try all.get(all.partition_point(paragraph => paragraph.end <= byte)))
  })

  spans.dedup()
  spans
}

pub fn Chapter.headings(self) -> List<Span> {
  @chapter_stories().flat_map(story => {
    @stories[story].paragraphs.filter(it => it.is_heading).map(it => @words_of(story, it))
  })
}

// Returns all the words of each story that takes comments.
pub fn Chapter.running_text(self) -> List<Span> {
  @chapter_stories().map(story => Span { story, start: 0, end: @words[story].size })
}

pub fn Chapter.footnotes(self) -> List<Span> {
  @running_text().filter(span => @stories[span.story].anchor is not none)
}

// Returns the words that these bytes touch, or else the one beside them in their line.
pub fn Chapter.covered(self, story: Size, start: Size, end: Size) -> Span? {
  (first, after) = try words.covered(@stories[story].text.plain, @words[story], start, end)
  Span { story, start: first, end: after }
}

// Returns the word that this story hangs from, if it's a footnote.
pub fn Chapter.hung_from(self, story: Size) -> Span? {
  anchor = try @stories[story].anchor
  @covered(anchor.story, anchor.at, anchor.at)
}

pub fn Chapter.words_of(self, story: Size, paragraph: Paragraph) -> Span {
  Span {
    story,
    start: @words[story].partition_point(word => word.start < paragraph.start),
    end: @words[story].partition_point(word => word.start < paragraph.end),
  }
}

// Counts the words of a passage that are within its own length of these spans, three or more in a
// row.
pub fn Chapter.count_left(self, passage: [u64], spans: [Span]) -> Size {
  areas = spans.map(span => Span {
    story: span.story,
    start: max(span.start - passage.size, 0),
    end: min(span.end + passage.size, @words[span.story].size),
  })

  nearby = Set.of(merged(areas).flat_map(area => triple_hashes(@keys(area))))
  var is_left = List.filled(passage.size, false)
  for first, hash in triple_hashes(passage) {
    if not nearby.has(hash) { continue }
    for at in first..first + 3 { is_left[at] = true }
  }

  is_left.count(it => it)
}

// Returns the pattern's best match at the span, even in a story that `search` leaves out.
pub fn Chapter.match_at(self, pattern: Pattern, span: Span) -> Match? {
  nearby = @matches_in(@area(pattern, span.story, span.start - pattern.before.size), pattern)
  nearby.filter(found => found.span.overlaps(span)).max_by(found => found.score)
}

// Returns the places that resemble the pattern, as if the story began at this word.
pub fn Chapter.matches_from(self, word: Span, pattern: Pattern) -> List<Match> {
  @matches_in(Span { ..@area(pattern, word.story, word.start), start: word.start }, pattern)
}

pub fn Chapter.score_at(self, pattern: Pattern, span: Span) -> Int {
  @match_at(pattern, span)?.score else 0
}

// Returns the pattern's score at a span that has its whole passage, whatever else is in it.
pub fn Chapter.score_around(self, pattern: Pattern, span: Span) -> Int {
  story = @words[span.story]

  // Reaching any further would cost more than the surroundings can earn.
  reach = max(pattern.before.size, pattern.after.size) + pattern.context_score()
  before = story[..span.start].last_items(reach)
  align.score_between(pattern, keys_of(before), keys_of(story[span.end..].first_items(reach)))
}

// Returns the words that the pattern would cover if it began at `start`, with room for edits.
fn Chapter.area(self, pattern: Pattern, story: Size, start: Int) -> Span {
  room = context_words + pattern.passage.size
  Span {
    story,
    start: max(start - room, 0),
    end: min(start + pattern.size() + room, @words[story].size),
  }
}

fn merged(take areas: List<Span>) -> List<Span> {
  areas.sort_by(area => (area.story, area.start))
  var joined = List<Span>()
  for area in areas { add_area(edit joined, area) }
  joined
}

// Joining neighbors as they come keeps the list short when the text is very repetitive.
fn add_area(edit areas: List<Span>, area: Span) {
  if edit areas.last() is some(last) and last.overlaps(area) {
    last = Span { ..area, start: min(last.start, area.start), end: max(last.end, area.end) }
  } else {
    areas.push(area)
  }
}

fn Chapter.matches_in(self, area: Span, pattern: Pattern) -> List<Match> {
  align.alignments(pattern, @keys(area)).filter(it => it.score > 0).map(it => Match {
    span: Span { story: area.story, start: area.start + it.start, end: area.start + it.end },
    score: it.score,
    kept: it.kept,
  })
}

pub fn Chapter.rough_sentences(self, span: Span) -> Span {
  boundaries.rough_sentences(@words[span.story], span)
}

// Returns the keys of the rough sentences that the span is in, or none if they don't end in a stop,
// as a heading or a table's cell doesn't.
pub fn Chapter.rough_sentence_keys(self, span: Span) -> List<u64>? {
  whole = @rough_sentences(span)
  if @words[span.story][whole.end - 1].ends_sentence { @keys(whole) } else { none }
}

pub fn Chapter.keys(self, span: Span) -> List<u64> {
  keys_of(@words[span.story][span.start..span.end])
}

// Returns the span with up to `count` words on each side of it.
pub fn Chapter.around(self, span: Span, count: Size) -> Span {
  Span { ..span.widened(count), end: min(span.end + count, @words[span.story].size) }
}

pub fn Chapter.keys_around(self, span: Span, count: Size) -> List<u64> {
  @keys(@around(span, count))
}

// Returns true if the running text has the span's words somewhere else too. Fewer than three can't
// be looked up, so then that's asked of their sentences.
pub fn Chapter.is_repeated(self, span: Span) -> Bool {
  keys = @keys(span)
  hits = @hits(keys)
  offset = hits.find_min_by(hit => hit.1 - hit.0)
    else return @census.under(span).all(it => @census.count(it.key) > 1)
  @triples[hits[offset].0..hits[offset].1].any(it => {
    start = it.at - offset
    (it.story, start) != (span.story, span.start)
      and every at, key in keys { @words[it.story].get(start + at)?.key == key }
  })
}

// Returns each place within the span that has just these words. They may overlap.
pub fn Chapter.occurrences(self, keys: [u64], within: Span) -> List<Span> {
  claim every span in result {
    within.covers(span) and span.size() == keys.size and @has_at(keys, span.story, span.start)
  }

  claim every start in within.start..within.end - keys.size + 1 {
    if keys.size > 0 and @has_at(keys, within.story, start) {
      any span in result { span.start == start }
    }
  }

  story = @words[within.story]
  var spans = List<Span>()
  if keys.is_empty() { return spans }
  for start in within.start..within.end - keys.size + 1 {
    if every at, key in keys { story[start + at].key == key } {
      spans.push(Span { ..within, start, end: start + keys.size })
    }
  }

  spans
}

spec fn Chapter.has_at(self, keys: [u64], story: Int, start: Int) -> Bool {
  every at, key in keys { @words[story].get(start + at)?.key == key }
}

pub fn Chapter.spelling(self, story: Size, at: Size) -> Str {
  @stories[story].text.plain[@words[story][at].start..@words[story][at].end]
}

// Returns the span's text.
pub fn Chapter.quote(self, span: Span) -> Formatted {
  story = @words[span.story]
  @stories[span.story].quote(story[span.start].start, story[span.end - 1].end)
}

// If the two drafts have the same text, returns the other's number for each story of this one.
pub fn Chapter.twin_stories(self, other: Chapter) -> Map<Size, Size> {
  own = @chapter_stories()
  theirs = other.chapter_stories()
  var twins = Map<Size, Size>()
  if own.size != theirs.size { return twins }
  for at, story in own {
    if @stories[story].text.plain != other.stories[theirs[at]].text.plain { return Map() }
    twins[story] = theirs[at]
  }

  twins
}

fn Chapter.chapter_stories(self) -> List<Size> {
  var numbers = List<Size>()
  for number, story in @stories {
    if story.takes_comments { numbers.push(number) }
  }

  numbers
}

// A comment can't begin or end inside a field, such as a citation, so it's on all the field's
// words.
pub fn Chapter.with_whole_fields(self, take span: Span) -> Span {
  while @is_inside_field(span.story, span.start) { span.start -= 1 }
  while @is_inside_field(span.story, span.end) { span.end += 1 }
  span
}

// Returns true if one field runs from the word before this one into it.
fn Chapter.is_inside_field(self, story: Size, at: Size) -> Bool {
  all = @words[story]
  0 < at < all.size
    and @stories[story].field_at(all[at].start) is some(field)
    and @stories[story].field_at(all[at - 1].end - 1) == field
}

pub fn Chapter.start_of(self, span: Span) -> Position {
  @stories[span.story].position_before(@words[span.story][span.start].start)
}

// Says where the span is, as in "Sea level, paragraph 3". A footnote or a text box counts as part
// of the body's paragraph that it hangs from.
pub fn Chapter.describe(self, span: Span) -> Formatted {
  body = @stories.first_where(story => story.takes_comments) else panic("the span is in one")
  node = @start_of(span).node
  earlier = body.paragraphs[..body.paragraphs.partition_point(it => it.node <= node)]
  at = earlier.find_last_where(it => it.is_heading)
    else return Formatted("Paragraph {max(earlier.size, 1)}")
  var description = body.quote(earlier[at].start, earlier[at].end).on_one_line()
  number = earlier.size - 1 - at
  description.add(if number == 0 { ", heading" } else { ", paragraph {number}" })
  description
}
