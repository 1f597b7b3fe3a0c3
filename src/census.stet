// Counts a draft's sentences by their words. Comparing two drafts' counts shows which sentences
// have at most moved.
import ./chapter { Chapter, Span }
import ./sentences

// `key` stands for a sentence's words. `homes` stand for those words within just the same
// paragraph, and within just the same section.
pub data Sentence { span: Span, key: u64, homes: [u64; 2] }

// `counts` says how often the running text has each key and each home.
pub data Census { by_story: List<List<Sentence>> = [], counts: Map<u64, Int> = Map() }

pub fn Census.new(text: Chapter) -> Census {
  var census = Census {}
  for number, story in text.stories {
    all = sentences_in(text, number)
    for it in if story.takes_comments { all[..] } else { [] } {
      for key in [it.key, it.homes[0], it.homes[1]] { census.counts.increment(key) }
    }

    census.by_story.push(all)
  }

  census
}

fn sentences_in(text: Chapter, story: Size) -> List<Sentence> {
  var all = sentences.spans(text, story)
    .map(span => Sentence { span, key: key_of(text.keys(span)), homes: [0, 0] })

  paragraphs = text.stories[story].paragraphs
  for level, openings in [copy paragraphs, paragraphs.filter(it => it.is_heading)] {
    groups = List.filled_by(all.size, at => at).group_by(at => {
      openings.partition_point(it => it.start <= text.words[story][all[at].span.start].start)
    })

    for _, members in groups {
      whole = key_of(members.map(at => all[at].key))
      for at in members {
        all[at].homes[level] = key_of([all[at].key, whole, u64(level)])
      }
    }
  }

  all
}

// Returns one key for a run of them.
pub fn key_of(keys: [u64]) -> u64 {
  var mixed: u64 = 1
  for key in keys {
    mixed = (mixed ^ key) *% 0x9e37_79b9_7f4a_7c15
    mixed ^= mixed >> 32
  }

  mixed
}

pub fn Census.count(self, key: u64) -> Int { @counts.get(key) else 0 }

// Returns the sentences that the span has any of.
pub fn Census.under(self, span: Span) -> [Sentence] {
  all = @by_story[span.story]
  first = all.partition_point(it => it.span.end <= span.start)
  all[first..all.partition_point(it => it.span.start < span.end)]
}
