import ./brackets { Fate, unmarked }
import ./grids { Pairing }
import ./prose { arctic, maize, monsoon, sea_rise, wildfire }
import ./samples { chapter_of, story_of }
import ./words

fn located(source: Chapter, passage: Span, draft: Chapter) -> Place {
  tables = Pairing {}
  locate(Lineage { source, draft, tables }, passage)
}

// Looks for the words that are in brackets in `source`.
fn place_in(source: Str, draft: Str) -> Place {
  before = chapter_of(unmarked(source))
  open = source.find('[') else panic("it's marked")
  close = source.find(']') else panic("it's marked")
  (start, end) =
    words.covered(unmarked(source), before.words[0], open, close - 1) else panic("it has words")

  located(before, Span { story: 0, start, end }, chapter_of(draft))
}

// Searches for the passage in plain text.
fn check(source: Str, draft: Str) {
  now = unmarked(draft)
  brackets.expect_place(place_in(source, now), chapter_of(now), 0, story_of(draft).text.plain)
}

test "a passage is found after text is added before it" {
  check("{arctic} [{sea_rise}] {monsoon}", "{wildfire} {maize}\n{arctic} [{sea_rise}] {monsoon}")
}

test "a sentence is followed when it moves, however little of it was marked" {
  check(
    "{arctic} [{sea_rise}] {monsoon} {wildfire}",
    "{arctic} {monsoon} {wildfire} [{sea_rise}] {maize}",
  )
  check(
    "{arctic} Coral reefs [bleach] often. {monsoon} {wildfire}",
    "{arctic} {monsoon} {wildfire} Coral reefs [bleach] often.",
  )
}

test "a common word is told from its twins by its surroundings" {
  text = "Drought is likely in the south. Flooding is [likely] in the north. Hail is likely too."
  check(text, "{arctic} {text}")
}

test "a reworded passage is found" {
  check(
    "{arctic} [{sea_rise}] {monsoon}",
    "{arctic} [Global average sea level has risen faster after 1900 than in any previous century.] {monsoon}",
  )

  check(
    "{arctic} We have [medium confidence] in this. {monsoon}",
    "{arctic} We have [high confidence] in this. {monsoon}",
  )
}

test "a passage is found when its paragraph is split or joined" {
  check(
    "{arctic} [{sea_rise} {wildfire}]\n{monsoon}",
    "{arctic}\n[{sea_rise}\n{wildfire}] {monsoon}",
  )
}

test "a passage that's deleted or rewritten is gone" {
  check("{arctic} [{sea_rise}] {monsoon}", "{arctic} {monsoon}")
  check("{arctic} [{sea_rise}] {monsoon}", "{arctic} {maize} {monsoon}")
  check("{arctic} [{sea_rise}] {monsoon}", "")
  check(
    "{arctic} It warms [the ocean] and the land. {monsoon}",
    "{arctic} It warms the land. {monsoon}",
  )
}

test "a deleted sentence isn't mistaken for its repetition in the summary" {
  check(
    "{wildfire} {sea_rise} {maize}\n{arctic} [{sea_rise}] {monsoon}",
    "{wildfire} {sea_rise} {maize}\n{arctic} {monsoon}",
  )
  check("Summary\n{sea_rise}\nFindings\n[{sea_rise}]", "Summary\n{sea_rise}\n{wildfire}")
}

test "a word in the middle of a long deleted sentence isn't mistaken for its repetition" {
  long = "{arctic} {wildfire} {sea_rise} {maize} {monsoon}".replace(".", ",") + " and so on."
  marked = long.replace("sea level", "[sea] level")
  summary = "In summary, these are the key findings. {long} The chapter has more about each.\n"
  check(
    "{summary}Our own analysis shows this. {marked}",
    summary + "Our own analysis shows nothing.",
  )
  check(
    "{summary}Our own analysis shows this. {marked}",
    "News. {summary}Our own analysis shows this. {marked}",
  )
}

test "a sentence's last word stays with it when the next sentence moves" {
  check(
    "{arctic} Glaciers shrank in all regions [overall.] {monsoon} {wildfire} Snow fell overall. {maize}",
    "{arctic} Glaciers shrank in all regions [overall.] {wildfire} Snow fell overall. {monsoon} {maize}",
  )
}

test "a replaced word isn't mistaken for the same word in new text" {
  check(
    "{arctic} It is [very] likely that the rate will double. {monsoon}",
    "{arctic} It is likely that the rate will double. {monsoon} {wildfire} It is very likely that the rate fell.",
  )
}

test "a table's changed cell isn't mistaken for another row's" {
  check(
    "{arctic}\nAfrica\n[Very high confidence]\n{monsoon}\nAsia\nLow\n{wildfire}",
    "{arctic}\nAfrica\nLow\n{monsoon}\nAsia\nVery high confidence\n{wildfire}",
  )
}

test "a passage that stays where it was isn't tied with a new repetition" {
  check(
    "{arctic} [{sea_rise}] {monsoon}",
    "{wildfire} {sea_rise} {maize} {arctic} [{sea_rise}] {monsoon}",
  )
}

test "two equally good locations are a tie" {
  paragraph = "{arctic} [{sea_rise}] {monsoon}\n"
  check(paragraph, paragraph + paragraph)
  check(paragraph, "{wildfire} [{sea_rise}] {maize} [{sea_rise}]")
  check(paragraph, "{arctic} [{sea_rise}] [{sea_rise}] {monsoon}")
}

test "two locations that each kept one side of the surroundings are a tie" {
  check(
    "{arctic} [{sea_rise}] {monsoon}",
    "{arctic} [{sea_rise}] {wildfire} {maize} [{sea_rise}] {monsoon}",
  )
}

test "if one of two repetitions survives, and nothing says which, an editor is asked" {
  source = chapter_of("{sea_rise} {arctic} {sea_rise} {monsoon}")
  expect located(
    source,
    Span { story: 0, start: 0, end: 13 },
    chapter_of("{wildfire} {sea_rise} {maize}"),
  ) == :tied([Span { story: 0, start: 13, end: 26 }])
}

test "an editor is asked if one of two repetitions is left, and their surroundings were the same" {
  note = story_of(sea_rise)
  whole = Span { story: 0, start: 0, end: 13 }
  passage = each(whole, Span { ..whole, start: 2, end: 4 })
  expect located(Chapter([note, note]), passage, Chapter([note])) == :tied([passage])
}

test "one of two like notes doesn't take the comment of the other, which was reworded" {
  note = story_of(sea_rise)
  draft = Chapter([story_of(sea_rise.replace("faster after 1900", "more since 1970")), note])
  expect located(Chapter([note, note]), Span { story: 0, start: 0, end: 13 }, draft) is :tied(_)
}

table Sample | text: Str {
  on_ice     | arctic
  on_rain    | monsoon
  on_crops   | maize
  on_fire    | wildfire
  short      | "It is very likely."
  on_seas    | sea_rise
}

fn text_of(sentences: [Sample]) -> Text { sentences.map(it => "{it.text} ").join("") }

test "in a draft that has everything twice, nothing is placed" (
  before: List<Sample>,
  after: List<Sample>,
  edited: List<Sample>,
) {
  source = chapter_of("{text_of(before)} {sea_rise} {text_of(after)}")
  start = words.split(text_of(before)).size
  half = story_of(text_of(edited))
  expect located(source, Span { story: 0, start, end: start + 13 }, Chapter([half, half]))
    is not :found(_)
}

// Returns sentences of five words each, which are all different.
fn section(from: Int, to: Int) -> Text {
  List.filled_by(to - from, at => "Site {from + at} warmed by {from + at}.1.").join(" ")
}

test "a comment on a whole section is found, though parts were cut or added" {
  check(
    "{arctic} [{section(0, 200)}] {monsoon}",
    "{arctic} [{section(0, 60)} {wildfire} {section(100, 200)}] {monsoon}",
  )
  check("{arctic} [{section(0, 200)}] {monsoon}", "{arctic} [{section(40, 200)}] {monsoon}")
}

test "a section that's mostly gone isn't found, and one that's repeated is a tie" {
  source = "{arctic} [{section(0, 200)}] {monsoon}"
  check(source, "{arctic} {section(0, 60)} {monsoon}")
  twice = "[{section(0, 20)}] {section(20, 200)}\n".repeat(2)
  check(source, twice)
}

test "a long passage that's repeated on the spot isn't stretched over both" {
  check(
    "{arctic} [{section(0, 40)}] {monsoon}",
    "{arctic} [{section(0, 20)}] {section(20, 40)} {section(0, 20)} [{section(20, 40)}] {monsoon}",
  )
}

fn place_of_section(sentences: Int, draft: Str) -> Place {
  start = words.split(arctic).size
  passage = Span { story: 0, start, end: start + 5 * sentences }
  located(chapter_of("{arctic} {section(0, sentences)} {monsoon}"), passage, chapter_of(draft))
}

// Replaces the middle word of each of these sentences.
fn edited(text: Str, sentences: [Int]) -> Text {
  var result = copy text
  for number in sentences {
    result = result.replace(" {number} warmed", " {number} cooled")
  }

  result
}

test "a long passage is a tie between two places that each changed two of its words" {
  one = edited(section(0, 60), [10, 30])
  other = edited(section(0, 60), [45, 55])
  expect place_of_section(60, "{maize}\n{one}\n{wildfire}\n{other}\n{maize}") is :tied(_)
}

type Sentences = Int where 21 <= it <= 100
type Edits = List<(u8, u8)> where 1 <= it.size <= 6

test "however long a passage is, and wherever the edits fall, two places with as many are a tie" (
  size: Sentences,
  edits: Edits,
  are_neighbors: Bool,
) {
  one = Set.of(edits.map(edit_at => Int(edit_at.0) % size)).keys()
  other = Set.of(edits.map(edit_at => Int(edit_at.1) % size)).keys()
  count = min(one.size, other.size)
  places = [one, other].map(sentences => edited(section(0, size), sentences[..count]))
  expect place_of_section(size, places.join(if are_neighbors { "\n" } else { "\n{wildfire}\n" }))
    is :tied(_)
}

test "a long passage is still placed if one piece is repeated, or all prefer one place" {
  source = "{arctic} [{section(0, 60)}] {monsoon}"
  check(source, "{section(20, 40)}\n{wildfire}\n{arctic} [{edited(section(0, 60), [5])}] {monsoon}")
  worse = edited(section(0, 60), [1, 10, 11, 12, 30, 31, 32, 50, 51, 52])
  check(source, "{worse}\n{wildfire}\n{arctic} [{edited(section(0, 60), [5])}] {monsoon}")
}

test "a long passage takes in all its pieces, even if one was found within another" {
  pieces = [(0, 120), (40, 60), (900, 1000)].map(((start, end)) => {
    Place.found(Span { story: 0, start, end })
  })

  expect joined(pieces, 300) == pieces[0]
}

table Ending | text: Str {
  period     | "."
  question   | "?"
  quoted     | ".”"
  bracketed  | ".)"
  cited      | ".¹²"
  sourced    | ". \{2.3}"
  line_break | ":↵"
}

table Length | words: Int {
  one        | 1
  two        | 2
  few        | 7
  many       | 30
  very_many  | 120
}

// A sentence of the passage, and the sentences that are added after it unless it's the last.
data Growth { length: Length, ending: Ending, added: Additions }
type Additions = List<(Length, Ending)> where it.size <= 3
type Growths = List<Growth> where 2 <= it.size <= 4

// Sentences that have different names have no word in common.
fn sentence_named(name: Str, length: Length, ending: Ending) -> Text {
  List.filled_by(length.words, at => "{name}w{at}").join(" ") + ending.text
}

// Looks for a paragraph whose sentences have these lengths, after those that aren't kept were cut.
fn place_after_cuts(sentences: [(Length, Bool)]) -> Place {
  var was = "", now = ""
  for at, (length, is_kept) in sentences {
    sentence = sentence_named("S{at}", length, :period) + " "
    was.add(sentence)
    if is_kept { now.add(sentence) }
  }

  start = words.split(arctic).size
  passage = Span { story: 0, start, end: start + words.split(was).size }
  located(
    chapter_of("{arctic}\n{was}\n{monsoon}"),
    passage,
    chapter_of("{arctic}\n{now}\n{monsoon}"),
  )
}

test "a paragraph of 127 words isn't given up on because 37 of them were cut" {
  kept = (Length.many, true)
  expect place_after_cuts([kept, (Length.many, false), (Length.few, false), kept, kept])
    is not :gone
}

type Halves = List<Bool> where 4 <= it.size <= 40

test "a long passage that has most of its words is never given up on, whichever were cut" (
  halves: Halves,
  are_short: Bool,
) {
  larger_half = 2 * halves.count(it => it) > halves.size
  length = if are_short and halves.size >= 15 { Length.few } else { Length.many }
  sentences = halves.map(it => (length, it == larger_half)) + [(length, true)]
  expect place_after_cuts(sentences) is not :gone
}

// Returns the passage as it was reviewed, and as it is now.
fn before_and_after(growths: [Growth]) -> (Text, Text) {
  var was = List<Text>(), now = List<Text>()
  for at, growth in growths {
    is_last = at == growths.size - 1
    ending = if is_last and growth.ending is :line_break { Ending.period } else { growth.ending }
    was.push(sentence_named("S{at}", growth.length, ending))
    now.push(was[at])
    if is_last { break }
    for number, (length, its_ending) in growth.added {
      now.push(sentence_named("A{at}n{number}", length, its_ending))
    }
  }

  (was.join(" "), now.join(" "))
}

type Setting = alone | in_its_paragraph | among_paragraphs | moved

fn Setting.around(self, passage: Str, is_current: Bool) -> Text {
  match self {
    :alone => passage
    :in_its_paragraph => "{arctic} {passage} {monsoon}"
    :among_paragraphs => "{arctic}\n{passage}\n{monsoon}"
    :moved => if is_current {
      "{arctic} {monsoon}\n{wildfire} {passage}"
    } else {
      "{arctic} {passage} {monsoon}"
    }
  }
}

test "whole sentences are found, from first to last, whatever was added between them" (
  growths: Growths,
  setting: Setting,
) {
  (was, now) = before_and_after(growths)
  check(setting.around("[{was}]", false), setting.around("[{now}]", true))
}

test "if whole sentences are in two places that grew alike, neither is chosen" (
  growths: Growths,
  setting: Setting,
) {
  (was, now) = before_and_after(growths)
  half = story_of(setting.around(now, true))
  source = chapter_of(setting.around(was, false))
  start = if setting is :alone { 0 } else { words.split(arctic).size }
  passage = Span { story: 0, start, end: start + words.split(was).size }
  expect located(source, passage, Chapter([half, half])) is :tied(spans)
    and spans.any(span => span.story == 0)
    and spans.any(span => span.story == 1)
}

test "a repetition that the copy had doesn't compete, or take a deleted passage's comment" (
  growths: Growths,
  summary_had_grown: Bool,
) {
  (was, now) = before_and_after(growths)
  source =
    "{wildfire}\n{if summary_had_grown { now } else { was }}\n{maize}\n{arctic}\n[{was}]\n{monsoon}"
  summary = "{wildfire}\n{now}\n{maize}\n"
  check(source, "{summary}{arctic}\n[{now}]\n{monsoon}")
  check(source, "{summary}{arctic}\n{monsoon}")
}

test "a passage that grew is covered whole, even if its old neighbor moved into it" {
  check("{arctic} [{sea_rise} It is so.] {monsoon}", "{arctic} [{sea_rise} {monsoon} It is so.]")
}

test "how much was added doesn't decide between two places, and their surroundings do" {
  source = "{arctic} [{sea_rise} {wildfire}] {monsoon}"
  check(source, "[{sea_rise} Yes. {wildfire}]\n[{sea_rise} {maize} {wildfire}]")
  check(source, "{arctic} [{sea_rise} Yes. {wildfire}] [{sea_rise} {maize} {wildfire}] {monsoon}")
  check(
    source,
    "{sea_rise} {wildfire}\n{maize}\n{arctic} [{sea_rise} {section(0, 50)} {wildfire}] {monsoon}",
  )
  check(source, "{source}\n{arctic} {sea_rise} {maize} {wildfire} {monsoon}")
}

test "a passage that was reworded in its place isn't taken by a new repetition that grew" {
  passage = each("{sea_rise} {wildfire}", "{sea_rise} {section(0, 30)} {wildfire}")
  reworded = passage.replace("faster", "more")
  grown = passage.replace(sea_rise, "{sea_rise} {maize}")
  check("{arctic} [{passage}] {monsoon}", "{grown}\n{arctic} [{reworded}] {monsoon}")
}

test "a deleted passage isn't mistaken for a summary that was brought into line with it" {
  check(
    "{maize} {sea_rise.replace("faster", "more")} {wildfire} {monsoon}\n{arctic}\n[{sea_rise} {wildfire}]",
    "{maize} {sea_rise} Yes. {wildfire} {monsoon}\n{arctic}",
  )
}

test "a repetition of one sentence is no rival to a passage that moved and grew" {
  check(
    "{arctic} [{sea_rise} It is so.] {monsoon}",
    "{arctic} {monsoon}\n{wildfire} {sea_rise} {wildfire}\n[{sea_rise} {maize} It is so.]",
  )
}

test "whole sentences that gained nothing are found too, however short or long they are" {
  check("[Yes. No.]", "[Yes. No.]")
  long = section(0, 80)
  summary = "{wildfire}\n{long}\n{maize}\n"
  source = "{summary}{arctic}\n[{long}]\n{monsoon}"
  check(source, "News.\n{source}")
  check(source, "{summary}{arctic}\n{monsoon}")
}

type PhraseWords = Int where 1 <= it <= 12
type OtherWords = Int where 0 <= it <= 30

// How many words a sentence has before its phrase, and after it.
data Frame { lead: OtherWords, trail: OtherWords } where lead + trail >= 2

// Sentences that have different names share only the phrase, and any stock words beside it.
fn Frame.around(self, name: Str, size: PhraseWords, is_stock: Bool) -> Text {
  phrase = List.filled_by(size, at => "Phrase{at}").join(" ")
  lead = List.filled_by(@lead, at => "{name}{at} ").join("")
  trail = List.filled_by(@trail, at => " {name}{@lead + at}").join("")
  if is_stock { return "{lead}in [{phrase}]{trail} (high confidence)." }
  "{lead}[{phrase}]{trail}.".replace("].", ".]")
}

test "a phrase of a deleted sentence is never placed in a new one elsewhere" (
  size: PhraseWords,
  was: Frame,
  now: Frame,
  is_stock: Bool,
) {
  source = "{arctic} {was.around("Venice", size, is_stock)} The {monsoon}\n{wildfire} The {maize}"
  draft = "{arctic} The {monsoon}\n{wildfire} {now.around("Wheat", size, is_stock)} The {maize}"
  place = place_in(source, unmarked(draft))
  expect place is not :found(_)
  if size >= 6 { check(source, draft) }
}

test "a phrase is placed if its sentence moved, or was rewritten between the same neighbors" (
  size: PhraseWords,
  was: Frame,
  now: Frame,
  is_stock: Bool,
) {
  sentence = was.around("Venice", size, is_stock)
  source = "{arctic} {sentence} {monsoon}\n{wildfire} {maize}"
  moved_on = "{arctic} {monsoon}\n{wildfire} {sentence} {maize}"
  check(source, moved_on)

  // A shorter sentence that has lost both its neighbors is only offered to the editor.
  if words.split(sentence).size >= 5 { expect place_in(source, unmarked(moved_on)) is :found(_) }
  if size >= 6 {
    rewritten = source.replace(sentence, now.around("Lagoon", size, is_stock))
    check(source, rewritten)
    expect place_in(source, unmarked(rewritten)) is :found(_)
  }
}

test "a whole sentence or heading, or thirteen words, can be placed on its own words" {
  (was, now) = each(
    ("[Seas will go on rising for many more centuries.]", "Seas will go on rising for centuries."),
    ("\n[Changes in the level of the sea]\n", "\nChanges in the level of the sea\n"),
    ("So [{sea_rise}]", "Thus {sea_rise}"),
  )

  expect place_in("{arctic} {was} {monsoon}", "{wildfire} {now} {maize}") is :found(_)
}

test "what follows an abbreviation isn't a whole sentence" {
  phrase = "by the end of the 21st century."
  expect place_in("{arctic} Venice floods, e.g. [{phrase}]", "{wildfire} Wheat fails {phrase}")
    is :tied([_])
}

type FindingFates = List<Fate> where 2 <= it.size <= 5
type Layout = paragraphs | one_paragraph | list | far_apart

// `word` is the same in every finding until it's reworded.
fn finding(number: Int, word: Str = "mean") -> Text {
  "Under SSP{number} (Li et al. 2021), {word} sea level is likely to rise by 0.{number}4 m by 2100."
}

fn Layout.of(self, findings: [Text]) -> Text {
  var body = ""
  for at, it in findings {
    body.add(match self {
      :paragraphs => "{it}\n"
      :one_paragraph => "{it} "
      :list => it.replace("2100.", "2100") + "\n"
      :far_apart => "{it} {sentence_named("S{at}", :many, :period)}\n"
    })
  }

  "{arctic}\n{body}\n{monsoon}"
}

// Puts brackets around up to `size` words, from `start` on.
fn with_brackets(text: Str, start: Size, size: Size) -> Text {
  all = text.words().list()
  end = min(start + size, all.size)
  marked = "[{all[start..end].join(" ")}]"
  "{all[..start].join(" ")} {marked} {all[end..].join(" ")}".trim()
}

type FindingWord = Int where 0 <= it <= 17
type FindingWords = Int where 1 <= it <= 18

test "however like findings are reordered or deleted, a comment is on its own or on none" (
  fates: FindingFates,
  layout: Layout,
  own: u8,
  start: FindingWord,
  size: FindingWords,
) {
  findings = List.filled_by(fates.size, at => {
    if at == Int(own) % fates.size { with_brackets(finding(at), start, size) } else { finding(at) }
  })

  check(layout.of(findings), layout.of(brackets.survivors(fates).map(at => findings[at])))
}

test "a comment stays on its finding if one of the two was reworded as they changed places" {
  layout = each(Layout.all)
  (start, size) = each((0, 18), (10, 1), (14, 2))
  (own, other) = each(("global", "mean"), ("mean", "global"))
  check(
    layout.of([with_brackets(finding(1), start, size), finding(5)]),
    layout.of([finding(5, other), with_brackets(finding(1, own), start, size)]),
  )
}

test "a sentence that two like paragraphs share goes with its own, and so do several sentences" {
  (own, other) = each(
    ("{finding(1)} [{sea_rise}]", "{finding(5)} {sea_rise}"),
    ("[{finding(1)} {sea_rise}]", "{finding(5)} {sea_rise}"),
    ("[{finding(1)} {finding(2)}]", "{finding(5)} {finding(6)}"),
  )

  check("{arctic}\n{own}\n{other}\n{monsoon}", "{arctic}\n{other}\n{own}\n{monsoon}")
}

test "a passage that grew as it changed places with its like is found" {
  other = "{finding(5)} {finding(6)}"
  check(
    "{arctic}\n[{finding(1)} {finding(2)}]\n{other}\n{monsoon}",
    "{arctic}\n{other}\n[{finding(1)} {maize} {finding(2)}]\n{monsoon}",
  )
}

test "a passage doesn't take in the like of a sentence that it lost" {
  check(
    "{arctic} [{sea_rise} {wildfire} {finding(1)}] {finding(5)} {monsoon}",
    "{arctic} [{sea_rise} {wildfire}] {finding(5)} {monsoon}",
  )

  check(
    "{arctic} {finding(5)} [{finding(1)} {sea_rise} {wildfire}] {monsoon}",
    "{arctic} {finding(5)} [{sea_rise} {wildfire}] {monsoon}",
  )
}

test "a finding that's brought into line with another one keeps its comment" {
  check(
    "{arctic} [{finding(1)}] {monsoon}\n{wildfire} {finding(1, "global")} {maize}",
    "{arctic} [{finding(1, "global")}] {monsoon}\n{wildfire} {finding(1, "global")} {maize}",
  )
}

test "like findings are told apart by words before a bracket, and not by a reference after them" {
  [asia, africa] = [
    "Asia (high confidence) CO2 is [likely]",
    "Africa (high confidence) CO2 is likely",
  ].map(it => "In {it} to rise by 2100. \{2.3}") else panic("there are two")
  check("{arctic} {asia} {africa} {monsoon}", "{arctic} {africa} {asia} {monsoon}")
}

test "a deleted sentence's repetition is known though the next sentence begins in lower case" {
  check(
    "{wildfire} {sea_rise} pH fell too. {maize}\n{arctic} [{sea_rise}] {monsoon}",
    "{wildfire} {sea_rise} {maize}\n{arctic} {monsoon}",
  )
}
