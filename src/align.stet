// Scores how well a passage and its surroundings line up with each place in a run of words.

// The keys of a passage's words, and the words on each side of it.
pub data Pattern { before: List<Clue>, passage: List<u64>, after: List<Clue> }

// A word near the passage, and what it earns if it's still there.
pub data Clue { key: u64, score: Int }

// The passage became the words from `start` to `end`, and `kept` of its own are still among them.
pub data Alignment { start: Size, end: Size, score: Int, kept: Size }

// A word of the passage that agrees earns this. Any word that's added, removed or replaced costs 1.
pub const word_score = 2

pub fn Pattern.size(self) -> Int { @before.size + @passage.size + @after.size }
pub fn Pattern.context_score(self) -> Int { (@before + @after).sum(clue => clue.score) }
pub fn Pattern.perfect_score(self) -> Int { word_score * @passage.size + @context_score() }

pub fn Pattern.keys(self) -> List<u64> {
  @before.map(clue => clue.key) + @passage + @after.map(clue => clue.key)
}

// Returns the best alignment that ends at each place in `keys`. The two sides are scored apart from
// the passage, so that one good place can't hide an equally good one right beside it.
pub fn alignments(pattern: Pattern, keys: [u64]) -> List<Alignment> {
  lead_in = context_scores(pattern.before, keys)
  lead_out = context_scores(pattern.after.reversed(), keys.reversed())
  var row = List.filled_by(keys.size + 1, at => Alignment {
    start: at,
    end: at,
    score: lead_in[at],
    kept: 0,
  })

  for wanted in pattern.passage {
    var diagonal = row[0]
    row[0].score -= 1
    for at, key in keys {
      above = row[at + 1]
      var best = copy diagonal
      if key == wanted {
        best.score += word_score
        best.kept += 1
      } else {
        best.score -= 1
      }

      best = better(best, Alignment { ..above, score: above.score - 1 })
      best = better(best, Alignment { ..row[at], score: row[at].score - 1 })
      row[at + 1] = Alignment { ..best, end: at + 1 }
      diagonal = above
    }
  }

  for edit alignment in row { alignment.score += lead_out[keys.size - alignment.end] }
  row
}

// Returns the pattern's score if its passage is taken to be all there, between these two runs.
pub fn score_between(pattern: Pattern, before: [u64], after: [u64]) -> Int {
  lead_in = context_scores(pattern.before, before)
  lead_out = context_scores(pattern.after.reversed(), after.reversed())
  lead_in[before.size] + word_score * pattern.passage.size + lead_out[after.size]
}

// On a tie the shorter one wins, so that a passage doesn't take in its neighbors for nothing.
fn better(first: Alignment, second: Alignment) -> Alignment {
  if (second.score, second.start) > (first.score, first.start) { second } else { first }
}

// Returns, for each place in `keys`, how well the words before it agree with the end of `context`.
// Context that has changed is worth nothing, and never less.
fn context_scores(context: [Clue], keys: [u64]) -> List<Int> {
  var row = List.filled(keys.size + 1, 0)
  for clue in context {
    var diagonal = 0
    for at, key in keys {
      above = row[at + 1]
      paired = diagonal + if key == clue.key { clue.score } else { -1 }
      row[at + 1] = max(max(paired, 0), max(above, row[at]) - 1)
      diagonal = above
    }
  }

  row
}
