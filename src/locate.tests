import ./document { Paragraph, Story }
import ./formatted { Formatted }
import ./grids { Pairing }
import ./words

// A line feed ends a paragraph, and ↵ stands for a line break within one.
fn story_of(text: Str) -> Story {
  var paragraphs = List<Paragraph>(), start = 0
  for line in text.split('\n') {
    paragraphs.push(Paragraph { node: 0, start, end: start + line.size, is_heading: false })
    start += line.size + 1
  }

  Story { text: Formatted(text.replace("↵", "\n  ")), takes_comments: true, paragraphs }
}

fn chapter_of(text: Str) -> Chapter { Chapter([story_of(text)]) }

fn located(source: Chapter, passage: Span, draft: Chapter) -> Place {
  tables = Pairing {}
  locate(Lineage { source, draft, tables }, passage)
}

fn unmarked(text: Str) -> Text { text.replace("[", "").replace("]", "") }

// Looks for the words that are in brackets in `source`.
fn place_in(source: Str, draft: Str) -> Place {
  before = chapter_of(unmarked(source))
  open = source.find('[') else panic("it's marked")
  close = source.find(']') else panic("it's marked")
  (start, end) =
    words.covered(unmarked(source), before.words[0], open, close - 1) else panic("it has words")

  located(before, Span { story: 0, start, end }, chapter_of(draft))
}

// Puts brackets at each place that it finds.
fn moved(source: Str, draft: Str) -> Text {
  after = chapter_of(draft)
  spans = match place_in(source, draft) {
    :found(span) => [span].map(it => it)
    :tied(spans) => spans.sorted_by(span => span.start)
    :outside | :gone => List<Span>()
  }

  var marked = copy draft
  for _, span in reverse spans {
    marked.insert(after.words[0][span.end - 1].end, "]")
    marked.insert(after.words[0][span.start].start, "[")
  }

  marked
}

// The brackets in `draft` are the expected places: none if it's gone, and several for a tie.
fn check(source: Str, draft: Str) { expect moved(source, unmarked(draft)) == draft }

const ice = "Arctic summer ice has thinned in every decade since satellites began to measure it."

const rain =
  "Monsoon rainfall is projected to increase over South Asia, with heavier daily extremes."

const crops =
  "Maize yields fall sharply when daytime temperatures stay above thirty degrees for long."

const fire = "Fire weather now starts earlier across southern Europe and lasts well into autumn."
const seas = "Global mean sea level rose faster after 1900 than in any earlier century."

test "a passage is found after text is added before it" {
  check("{ice} [{seas}] {rain}", "{fire} {crops}\n{ice} [{seas}] {rain}")
}

test "a sentence is followed when it moves, however little of it was marked" {
  check("{ice} [{seas}] {rain} {fire}", "{ice} {rain} {fire} [{seas}] {crops}")
  check(
    "{ice} Coral reefs [bleach] often. {rain} {fire}",
    "{ice} {rain} {fire} Coral reefs [bleach] often.",
  )
}

test "a common word is told from its twins by its surroundings" {
  text = "Drought is likely in the south. Flooding is [likely] in the north. Hail is likely too."
  check(text, "{ice} {text}")
}

test "a reworded passage is found" {
  check(
    "{ice} [{seas}] {rain}",
    "{ice} [Global average sea level has risen faster after 1900 than in any previous century.] {rain}",
  )

  check(
    "{ice} We have [medium confidence] in this. {rain}",
    "{ice} We have [high confidence] in this. {rain}",
  )
}

test "a passage is found when its paragraph is split or joined" {
  check("{ice} [{seas} {fire}]\n{rain}", "{ice}\n[{seas}\n{fire}] {rain}")
}

test "a passage that's deleted or rewritten is gone" {
  check("{ice} [{seas}] {rain}", "{ice} {rain}")
  check("{ice} [{seas}] {rain}", "{ice} {crops} {rain}")
  check("{ice} [{seas}] {rain}", "")
  check("{ice} It warms [the ocean] and the land. {rain}", "{ice} It warms the land. {rain}")
}

test "a deleted sentence isn't mistaken for its repetition in the summary" {
  check("{fire} {seas} {crops}\n{ice} [{seas}] {rain}", "{fire} {seas} {crops}\n{ice} {rain}")
  check("Summary\n{seas}\nFindings\n[{seas}]", "Summary\n{seas}\n{fire}")
}

test "nor is a word in the middle of a long one" {
  long = "{ice} {fire} {seas} {crops} {rain}".replace(".", ",") + " and so on."
  marked = long.replace("sea level", "[sea] level")
  summary = "In summary, these are the key findings. {long} The chapter has more about each.\n"
  check(
    "{summary}Our own analysis shows this. {marked}",
    summary + "Our own analysis shows nothing.",
  )
  check(
    "{summary}Our own analysis shows this. {marked}",
    "News. {summary}Our own analysis shows this. {marked}",
  )
}

test "a sentence's last word stays with it when the next sentence moves" {
  check(
    "{ice} Glaciers shrank in all regions [overall.] {rain} {fire} Snow fell overall. {crops}",
    "{ice} Glaciers shrank in all regions [overall.] {fire} Snow fell overall. {rain} {crops}",
  )
}

test "a replaced word isn't mistaken for the same word in new text" {
  check(
    "{ice} It is [very] likely that the rate will double. {rain}",
    "{ice} It is likely that the rate will double. {rain} {fire} It is very likely that the rate fell.",
  )
}

test "a table's changed cell isn't mistaken for another row's" {
  check(
    "{ice}\nAfrica\n[Very high confidence]\n{rain}\nAsia\nLow\n{fire}",
    "{ice}\nAfrica\nLow\n{rain}\nAsia\nVery high confidence\n{fire}",
  )
}

test "a passage that stays where it was isn't tied with a new repetition" {
  check("{ice} [{seas}] {rain}", "{fire} {seas} {crops} {ice} [{seas}] {rain}")
}

test "two equally good locations are a tie" {
  paragraph = "{ice} [{seas}] {rain}\n"
  check(paragraph, paragraph + paragraph)
  check(paragraph, "{fire} [{seas}] {crops} [{seas}]")
  check(paragraph, "{ice} [{seas}] [{seas}] {rain}")
}

test "so are two that each kept one side of the surroundings" {
  check("{ice} [{seas}] {rain}", "{ice} [{seas}] {fire} {crops} [{seas}] {rain}")
}

test "if one of two repetitions survives, and nothing says which, an editor is asked" {
  source = chapter_of("{seas} {ice} {seas} {rain}")
  expect located(source, Span { story: 0, start: 0, end: 13 }, chapter_of("{fire} {seas} {crops}"))
    == :tied([Span { story: 0, start: 13, end: 26 }])
}

test "so is one if even their surroundings were the same, as two footnotes' may be" {
  note = story_of(seas)
  whole = Span { story: 0, start: 0, end: 13 }
  passage = each(whole, Span { ..whole, start: 2, end: 4 })
  expect located(Chapter([note, note]), passage, Chapter([note])) == :tied([passage])
}

test "nor does one of two like notes take the comment of the other, which was reworded" {
  note = story_of(seas)
  draft = Chapter([story_of(seas.replace("faster after 1900", "more since 1970")), note])
  expect located(Chapter([note, note]), Span { story: 0, start: 0, end: 13 }, draft) is :tied(_)
}

table Sentence | text: Str {
  on_ice       | ice
  on_rain      | rain
  on_crops     | crops
  on_fire      | fire
  short        | "It is very likely."
  on_seas      | seas
}

fn prose(sentences: [Sentence]) -> Text { sentences.map(it => "{it.text} ").join("") }

test "in a draft that has everything twice, nothing is placed" (
  before: List<Sentence>,
  after: List<Sentence>,
  edited: List<Sentence>,
) {
  source = chapter_of("{prose(before)} {seas} {prose(after)}")
  start = words.split(prose(before)).size
  half = story_of(prose(edited))
  expect located(source, Span { story: 0, start, end: start + 13 }, Chapter([half, half]))
    is not :found(_)
}

// Returns sentences of five words each, which are all different.
fn section(from: Int, to: Int) -> Text {
  List.filled_by(to - from, at => "Site {from + at} warmed by {from + at}.1.").join(" ")
}

test "a comment on a whole section is found, though parts were cut or added" {
  check(
    "{ice} [{section(0, 200)}] {rain}",
    "{ice} [{section(0, 60)} {fire} {section(100, 200)}] {rain}",
  )
  check("{ice} [{section(0, 200)}] {rain}", "{ice} [{section(40, 200)}] {rain}")
}

test "a section that's mostly gone isn't found, and one that's repeated is a tie" {
  source = "{ice} [{section(0, 200)}] {rain}"
  check(source, "{ice} {section(0, 60)} {rain}")
  twice = "[{section(0, 20)}] {section(20, 200)}\n".repeat(2)
  check(source, twice)
}

test "a long passage that's repeated on the spot isn't stretched over both" {
  check(
    "{ice} [{section(0, 40)}] {rain}",
    "{ice} [{section(0, 20)}] {section(20, 40)} {section(0, 20)} [{section(20, 40)}] {rain}",
  )
}

fn place_of_section(sentences: Int, draft: Str) -> Place {
  start = words.split(ice).size
  passage = Span { story: 0, start, end: start + 5 * sentences }
  located(chapter_of("{ice} {section(0, sentences)} {rain}"), passage, chapter_of(draft))
}

// Replaces the middle word of each of these sentences.
fn edited(text: Str, sentences: [Int]) -> Text {
  var result = copy text
  for number in sentences {
    result = result.replace(" {number} warmed", " {number} cooled")
  }

  result
}

test "a long passage is a tie between two places that each changed two of its words" {
  one = edited(section(0, 60), [10, 30])
  other = edited(section(0, 60), [45, 55])
  expect place_of_section(60, "{crops}\n{one}\n{fire}\n{other}\n{crops}") is :tied(_)
}

type Sentences = Int where 21 <= it <= 100
type Edits = List<(u8, u8)> where 1 <= it.size <= 6

test "however long a passage is, and wherever the edits fall, two places with as many are a tie" (
  size: Sentences,
  edits: Edits,
  are_neighbors: Bool,
) {
  one = Set.of(edits.map(edit_at => Int(edit_at.0) % size)).keys()
  other = Set.of(edits.map(edit_at => Int(edit_at.1) % size)).keys()
  count = min(one.size, other.size)
  places = [one, other].map(sentences => edited(section(0, size), sentences[..count]))
  expect place_of_section(size, places.join(if are_neighbors { "\n" } else { "\n{fire}\n" }))
    is :tied(_)
}

test "a long passage is still placed if one piece is repeated, or all prefer one place" {
  source = "{ice} [{section(0, 60)}] {rain}"
  check(source, "{section(20, 40)}\n{fire}\n{ice} [{edited(section(0, 60), [5])}] {rain}")
  worse = edited(section(0, 60), [1, 10, 11, 12, 30, 31, 32, 50, 51, 52])
  check(source, "{worse}\n{fire}\n{ice} [{edited(section(0, 60), [5])}] {rain}")
}

test "a long passage takes in all its pieces, even if one was found within another" {
  pieces = [(0, 120), (40, 60), (900, 1000)].map(((start, end)) => {
    Place.found(Span { story: 0, start, end })
  })

  expect joined(pieces, 300) == pieces[0]
}

table Ending | text: Str {
  period     | "."
  question   | "?"
  quoted     | ".”"
  bracketed  | ".)"
  cited      | ".¹²"
  sourced    | ". \{2.3}"
  line_break | ":↵"
}

table Length | words: Int {
  one        | 1
  two        | 2
  few        | 7
  many       | 30
  very_many  | 120
}

// A sentence of the passage, and the sentences that are added after it unless it's the last.
data Growth { length: Length, ending: Ending, added: Additions }
type Additions = List<(Length, Ending)> where it.size <= 3
type Growths = List<Growth> where 2 <= it.size <= 4

// Sentences that have different names have no word in common.
fn sentence_named(name: Str, length: Length, ending: Ending) -> Text {
  List.filled_by(length.words, at => "{name}w{at}").join(" ") + ending.text
}

// Looks for a paragraph whose sentences have these lengths, after those that aren't kept were cut.
fn place_after_cuts(sentences: [(Length, Bool)]) -> Place {
  var was = "", now = ""
  for at, (length, is_kept) in sentences {
    sentence = sentence_named("S{at}", length, :period) + " "
    was.add(sentence)
    if is_kept { now.add(sentence) }
  }

  start = words.split(ice).size
  passage = Span { story: 0, start, end: start + words.split(was).size }
  located(chapter_of("{ice}\n{was}\n{rain}"), passage, chapter_of("{ice}\n{now}\n{rain}"))
}

test "a paragraph of 127 words isn't given up on because 37 of them were cut" {
  kept = (Length.many, true)
  expect place_after_cuts([kept, (Length.many, false), (Length.few, false), kept, kept])
    is not :gone
}

type Halves = List<Bool> where 4 <= it.size <= 40

test "a long passage that has most of its words is never given up on, whichever were cut" (
  halves: Halves,
  are_short: Bool,
) {
  larger_half = 2 * halves.count(it => it) > halves.size
  length = if are_short and halves.size >= 15 { Length.few } else { Length.many }
  sentences = halves.map(it => (length, it == larger_half)) + [(length, true)]
  expect place_after_cuts(sentences) is not :gone
}

// Returns the passage as it was reviewed, and as it is now.
fn before_and_after(growths: [Growth]) -> (Text, Text) {
  var was = List<Text>(), now = List<Text>()
  for at, growth in growths {
    is_last = at == growths.size - 1
    ending = if is_last and growth.ending is :line_break { Ending.period } else { growth.ending }
    was.push(sentence_named("S{at}", growth.length, ending))
    now.push(was[at])
    if is_last { break }
    for number, (length, its_ending) in growth.added {
      now.push(sentence_named("A{at}n{number}", length, its_ending))
    }
  }

  (was.join(" "), now.join(" "))
}

type Setting = alone | in_its_paragraph | among_paragraphs | moved

fn Setting.around(self, passage: Str, is_current: Bool) -> Text {
  match self {
    :alone => passage
    :in_its_paragraph => "{ice} {passage} {rain}"
    :among_paragraphs => "{ice}\n{passage}\n{rain}"
    :moved => if is_current { "{ice} {rain}\n{fire} {passage}" } else { "{ice} {passage} {rain}" }
  }
}

test "whole sentences are found, from first to last, whatever was added between them" (
  growths: Growths,
  setting: Setting,
) {
  (was, now) = before_and_after(growths)
  check(setting.around("[{was}]", false), setting.around("[{now}]", true))
}

test "if they're in two such places, neither is chosen" (growths: Growths, setting: Setting) {
  (was, now) = before_and_after(growths)
  half = story_of(setting.around(now, true))
  source = chapter_of(setting.around(was, false))
  start = if setting is :alone { 0 } else { words.split(ice).size }
  passage = Span { story: 0, start, end: start + words.split(was).size }
  expect located(source, passage, Chapter([half, half])) is :tied(spans)
    and spans.any(span => span.story == 0)
    and spans.any(span => span.story == 1)
}

test "a repetition that the copy had doesn't compete, or take a deleted passage's comment" (
  growths: Growths,
  summary_had_grown: Bool,
) {
  (was, now) = before_and_after(growths)
  source = "{fire}\n{if summary_had_grown { now } else { was }}\n{crops}\n{ice}\n[{was}]\n{rain}"
  summary = "{fire}\n{now}\n{crops}\n"
  check(source, "{summary}{ice}\n[{now}]\n{rain}")
  check(source, "{summary}{ice}\n{rain}")
}

test "a passage that grew is covered whole, even if its old neighbor moved into it" {
  check("{ice} [{seas} It is so.] {rain}", "{ice} [{seas} {rain} It is so.]")
}

test "how much was added doesn't decide between two places, and their surroundings do" {
  source = "{ice} [{seas} {fire}] {rain}"
  check(source, "[{seas} Yes. {fire}]\n[{seas} {crops} {fire}]")
  check(source, "{ice} [{seas} Yes. {fire}] [{seas} {crops} {fire}] {rain}")
  check(source, "{seas} {fire}\n{crops}\n{ice} [{seas} {section(0, 50)} {fire}] {rain}")
  check(source, "{source}\n{ice} {seas} {crops} {fire} {rain}")
}

test "a passage that was reworded in its place isn't taken by a new repetition that grew" {
  passage = each("{seas} {fire}", "{seas} {section(0, 30)} {fire}")
  reworded = passage.replace("faster", "more")
  grown = passage.replace(seas, "{seas} {crops}")
  check("{ice} [{passage}] {rain}", "{grown}\n{ice} [{reworded}] {rain}")
}

test "a deleted passage isn't mistaken for a summary that was brought into line with it" {
  check(
    "{crops} {seas.replace("faster", "more")} {fire} {rain}\n{ice}\n[{seas} {fire}]",
    "{crops} {seas} Yes. {fire} {rain}\n{ice}",
  )
}

test "a repetition of one sentence is no rival to a passage that moved and grew" {
  check(
    "{ice} [{seas} It is so.] {rain}",
    "{ice} {rain}\n{fire} {seas} {fire}\n[{seas} {crops} It is so.]",
  )
}

test "whole sentences that gained nothing are found too, however short or long they are" {
  check("[Yes. No.]", "[Yes. No.]")
  long = section(0, 80)
  summary = "{fire}\n{long}\n{crops}\n"
  source = "{summary}{ice}\n[{long}]\n{rain}"
  check(source, "News.\n{source}")
  check(source, "{summary}{ice}\n{rain}")
}

type PhraseWords = Int where 1 <= it <= 12
type OtherWords = Int where 0 <= it <= 30

// How many words a sentence has before its phrase, and after it.
data Frame { lead: OtherWords, trail: OtherWords } where lead + trail >= 2

// Sentences that have different names share only the phrase, and any stock words beside it.
fn Frame.around(self, name: Str, size: PhraseWords, is_stock: Bool) -> Text {
  phrase = List.filled_by(size, at => "Phrase{at}").join(" ")
  lead = List.filled_by(@lead, at => "{name}{at} ").join("")
  trail = List.filled_by(@trail, at => " {name}{@lead + at}").join("")
  if is_stock { return "{lead}in [{phrase}]{trail} (high confidence)." }
  "{lead}[{phrase}]{trail}.".replace("].", ".]")
}

test "a phrase of a deleted sentence is never placed in a new one elsewhere" (
  size: PhraseWords,
  was: Frame,
  now: Frame,
  is_stock: Bool,
) {
  source = "{ice} {was.around("Venice", size, is_stock)} The {rain}\n{fire} The {crops}"
  draft = "{ice} The {rain}\n{fire} {now.around("Wheat", size, is_stock)} The {crops}"
  place = place_in(source, unmarked(draft))
  expect place is not :found(_)
  if size >= 6 { check(source, draft) }
}

test "a phrase is placed if its sentence moved, or was rewritten between the same neighbors" (
  size: PhraseWords,
  was: Frame,
  now: Frame,
  is_stock: Bool,
) {
  sentence = was.around("Venice", size, is_stock)
  source = "{ice} {sentence} {rain}\n{fire} {crops}"
  moved_on = "{ice} {rain}\n{fire} {sentence} {crops}"
  check(source, moved_on)

  // A shorter sentence that has lost both its neighbors is only offered to the editor.
  if words.split(sentence).size >= 5 { expect place_in(source, unmarked(moved_on)) is :found(_) }
  if size >= 6 {
    rewritten = source.replace(sentence, now.around("Lagoon", size, is_stock))
    check(source, rewritten)
    expect place_in(source, unmarked(rewritten)) is :found(_)
  }
}

test "a whole sentence or heading, or thirteen words, can be placed on its own words" {
  (was, now) = each(
    ("[Seas will go on rising for many more centuries.]", "Seas will go on rising for centuries."),
    ("\n[Changes in the level of the sea]\n", "\nChanges in the level of the sea\n"),
    ("So [{seas}]", "Thus {seas}"),
  )

  expect place_in("{ice} {was} {rain}", "{fire} {now} {crops}") is :found(_)
}

test "what follows an abbreviation isn't a whole sentence" {
  phrase = "by the end of the 21st century."
  expect place_in("{ice} Venice floods, e.g. [{phrase}]", "{fire} Wheat fails {phrase}")
    is :tied([_])
}

// What the authors did with one of several like findings. They're put in the order of their ranks.
data Fate { rank: u8, is_deleted: Bool }
type Fates = List<Fate> where 2 <= it.size <= 5
type Layout = paragraphs | one_paragraph | list | far_apart

// `word` is the same in every finding until it's reworded.
fn finding(number: Int, word: Str = "mean") -> Text {
  "Under SSP{number} (Li et al. 2021), {word} sea level is likely to rise by 0.{number}4 m by 2100."
}

fn Layout.of(self, findings: [Text]) -> Text {
  var body = ""
  for at, it in findings {
    body.add(match self {
      :paragraphs => "{it}\n"
      :one_paragraph => "{it} "
      :list => it.replace("2100.", "2100") + "\n"
      :far_apart => "{it} {sentence_named("S{at}", :many, :period)}\n"
    })
  }

  "{ice}\n{body}\n{rain}"
}

// Puts brackets around up to `size` words, from `start` on.
fn with_brackets(text: Str, start: Size, size: Size) -> Text {
  all = text.words().list()
  end = min(start + size, all.size)
  marked = "[{all[start..end].join(" ")}]"
  "{all[..start].join(" ")} {marked} {all[end..].join(" ")}".trim()
}

type FindingWord = Int where 0 <= it <= 17
type FindingWords = Int where 1 <= it <= 18

test "however like findings are reordered or deleted, a comment is on its own or on none" (
  fates: Fates,
  layout: Layout,
  own: u8,
  start: FindingWord,
  size: FindingWords,
) {
  numbers = List.filled_by(fates.size, at => at)
  findings = numbers.map(at => {
    if at == Int(own) % fates.size { with_brackets(finding(at), start, size) } else { finding(at) }
  })

  kept = numbers.filter(at => not fates[at].is_deleted).sorted_by(at => fates[at].rank)
  check(layout.of(findings), layout.of(kept.map(at => findings[at])))
}

test "a comment stays on its finding if one of the two was reworded as they changed places" {
  layout = each(Layout.all)
  (start, size) = each((0, 18), (10, 1), (14, 2))
  (own, other) = each(("global", "mean"), ("mean", "global"))
  check(
    layout.of([with_brackets(finding(1), start, size), finding(5)]),
    layout.of([finding(5, other), with_brackets(finding(1, own), start, size)]),
  )
}

test "a sentence that two like paragraphs share goes with its own, and so do several sentences" {
  (own, other) = each(
    ("{finding(1)} [{seas}]", "{finding(5)} {seas}"),
    ("[{finding(1)} {seas}]", "{finding(5)} {seas}"),
    ("[{finding(1)} {finding(2)}]", "{finding(5)} {finding(6)}"),
  )

  check("{ice}\n{own}\n{other}\n{rain}", "{ice}\n{other}\n{own}\n{rain}")
}

test "a passage that grew as it changed places with its like is found" {
  other = "{finding(5)} {finding(6)}"
  check(
    "{ice}\n[{finding(1)} {finding(2)}]\n{other}\n{rain}",
    "{ice}\n{other}\n[{finding(1)} {crops} {finding(2)}]\n{rain}",
  )
}

test "a passage doesn't take in the like of a sentence that it lost" {
  check(
    "{ice} [{seas} {fire} {finding(1)}] {finding(5)} {rain}",
    "{ice} [{seas} {fire}] {finding(5)} {rain}",
  )

  check(
    "{ice} {finding(5)} [{finding(1)} {seas} {fire}] {rain}",
    "{ice} {finding(5)} [{seas} {fire}] {rain}",
  )
}

test "a finding that's brought into line with another one keeps its comment" {
  check(
    "{ice} [{finding(1)}] {rain}\n{fire} {finding(1, "global")} {crops}",
    "{ice} [{finding(1, "global")}] {rain}\n{fire} {finding(1, "global")} {crops}",
  )
}

test "like findings are told apart by words before a bracket, and not by a reference after them" {
  [asia, africa] = [
    "Asia (high confidence) CO2 is [likely]",
    "Africa (high confidence) CO2 is likely",
  ].map(it => "In {it} to rise by 2100. \{2.3}") else panic("there are two")
  check("{ice} {asia} {africa} {rain}", "{ice} {africa} {asia} {rain}")
}

test "a deleted sentence's repetition is known though the next sentence begins in lower case" {
  check(
    "{fire} {seas} pH fell too. {crops}\n{ice} [{seas}] {rain}",
    "{fire} {seas} {crops}\n{ice} {rain}",
  )
}
