// Counts a draft's sentences by their words. Comparing two drafts' counts shows which sentences
// have at most moved.
import ./boundaries
import ./chapter { Chapter, Span }
import ./document { Paragraph }

// `key` stands for a sentence's words. Each of its homes stands for those words in one setting:
// within just the same paragraph, within just the same section, or under the same heading.
pub data Sentence { span: Span, key: u64, paragraph: u64 = 0, section: u64 = 0, heading: u64 = 0 }

// All the keys are counted in one map, so each kind of home has a tag in its keys. Without that, a
// section of one paragraph would have that paragraph's keys, and they'd be counted twice.
table Home  | tag: u64 {
  paragraph | 1
  section   | 2
  heading   | 3
}

// `setting` stands for the words of the paragraph, the section or the heading.
fn Home.key(self, sentence: Sentence, setting: u64) -> u64 { key_of([@tag, sentence.key, setting]) }

// `counts` says how often the running text has each key and each home.
pub data Census { by_story: List<List<Sentence>> = [], counts: Map<u64, Int> = Map() }

pub fn Census.new(text: Chapter) -> Census {
  var census = Census {}
  for number, story in text.stories {
    all = sentences_in(text, number)
    for it in if story.takes_comments { all[..] } else { [] } {
      for key in [it.key, it.paragraph, it.section, it.heading] { census.counts.increment(key) }
    }

    census.by_story.push(all)
  }

  census
}

fn sentences_in(text: Chapter, story: Size) -> List<Sentence> {
  var all = boundaries.full_sentences(text, story)
    .map(span => Sentence { span, key: key_of(text.keys(span)) })
  paragraphs = text.stories[story].paragraphs
  for _, members in grouped(all, paragraphs, text) {
    whole = key_of(members.map(at => all[at].key))
    for at in members { all[at].paragraph = Home.paragraph.key(all[at], whole) }
  }

  headings = paragraphs.filter(it => it.is_heading)
  for count, members in grouped(all, headings, text) {
    whole = key_of(members.map(at => all[at].key))
    title = key_of(headings.get(count - 1).map(it => text.keys(text.words_of(story, it))) else [])
    for at in members {
      all[at].section = Home.section.key(all[at], whole)
      all[at].heading = Home.heading.key(all[at], title)
    }
  }

  all
}

// Groups the sentences' positions by how many of these paragraphs have begun.
fn grouped(all: [Sentence], openings: [Paragraph], text: Chapter) -> Map<Int, List<Int>> {
  List.filled_by(all.size, at => at).group_by(at => {
    span = all[at].span
    Int(openings.partition_point(it => it.start <= text.words[span.story][span.start].start))
  })
}

// Returns one key for a run of them.
pub fn key_of(keys: [u64]) -> u64 {
  var mixed: u64 = 1
  for key in keys {
    mixed = (mixed ^ key) *% 0x9e37_79b9_7f4a_7c15
    mixed ^= mixed >> 32
  }

  mixed
}

pub fn Census.count(self, key: u64) -> Int { @counts.get(key) else 0 }

// Returns the sentences that the span has any of.
pub fn Census.under(self, span: Span) -> [Sentence] {
  all = @by_story[span.story]
  first = all.partition_point(it => it.span.end <= span.start)
  all[first..all.partition_point(it => it.span.start < span.end)]
}
