import ./samples { chapter_in, p }

type Rule = rough | possible | likely | full

// Returns the rules that end a sentence at the bar.
fn rules_at_bar(marked: Str) -> List<Rule> {
  text = chapter_in(p(marked.replace("| ", "")))
  at = words.split(marked.cut('|').0).size
  Rule.all.filter(rule => match rule {
    :rough => text.rough_sentences(Span { story: 1, start: at, end: at + 1 }).start == at
    :possible => is_possible(text, 1, at)
    :likely => is_likely(text, 1, at)
    :full => full_sentences(text, 1).any(it => it.start == at)
  })
}

test rules_at_bar {
  "Seas rise. | Ice melts."               => [:rough, :possible, :likely, :full]
  "Seas | rise."                          => []
  "Seas rise, e.g. | in deltas."          => [:rough, :possible]
  "Oceans warmed. | pH fell."             => [:rough, :possible, :full]
  "See Li et al. | 2021 for more."        => [:rough, :possible, :likely]
  "“Seas rise.” | Ice melts."             => [:possible, :likely, :full]
  "In Asia (high confidence) | CO2 rose." => [:possible, :likely]
}
