// The few words on each side of a passage, which show whether two passages stand on the same spot.
// There are two ways to read them, and flanks are only comparable if they were read the same way.
import unicode
import ./chapter { Chapter, Span }
import ./sightings { Excerpt }
import ./words

const flank_words = 3

// The keys of the words before a passage, and of those after it.
pub data Flanks { before: List<u64>, after: List<u64> }

pub fn Flanks.share_a_side(self, other: Flanks) -> Bool {
  @before == other.before or @after == other.after
}

// Returns false if the passage has too little around it to be known by that.
pub fn Flanks.are_enough(self) -> Bool { @before.size + @after.size >= flank_words }

// Returns the words just as the text has them, so that they can be searched for. A dash or a sign
// that stands alone is one of them.
pub fn in_text(text: Chapter, passage: Span) -> Flanks {
  whole = text.around(passage, flank_words)
  Flanks {
    before: text.keys(Span { ..whole, end: passage.start }),
    after: text.keys(Span { ..whole, start: passage.end }),
  }
}

// Returns the words beside the characters that were marked, which may include the rest of a word.
// Punctuation that's left alone is skipped, since a numbered comment covers its words' punctuation,
// and its original may not.
pub fn in_excerpt(excerpt: Excerpt) -> Flanks {
  Flanks {
    before: keys_in(excerpt.before.plain).last_items(flank_words),
    after: keys_in(excerpt.after.plain).first_items(flank_words),
  }
}

fn keys_in(text: Str) -> List<u64> {
  words.split(text)
    .filter(
      it => not text[it.start..it.end].char_list()
        .all(char => unicode.is_punctuation_or_symbol(char))
    )
    .map(it => it.key)
}
