import ./brackets { unmarked }
import ./flat_xml
import ./prose { deltas, fire, ice, islands, rain }
import ./samples { Step, chapter_in, comment, document_of, footnote, p, pin, tangled }
import ./struck

fn sight(copy_body: Str, draft_body: Str) -> (Excerpt, Text?) {
  draft = chapter_in(draft_body)
  sighting = in_file(1, [document_of(copy_body)], draft)[0]
  (sighting.excerpt, if sighting.place is :found(span) { draft.quote(span).plain } else { none })
}

test "the quotation is exactly what the reviewer marked" {
  marked = p("The s{comment("Ann", "?", "eas  ri")}se ever faster.")
  expect sight(marked, p("News. The seas rise ever faster."))
    == (samples.excerpt("The s", "eas ri", "se ever faster."), "seas rise")
}

test "a comment on a point goes with the word beside it" {
  expect sight(p("The seas{pin("Ann", "?")} rise."), p("News. The seas rise."))
    == (samples.excerpt("The ", "seas", " rise."), "seas")
}

test "a comment on a space of any kind goes with the word beside it" {
  expect sight(
    p("The seas{comment("Ann", "?", each(" ", "\u{a0}"))}rise."),
    p("The seas rise."),
  ).0.quotation.plain == "seas"
}

test "a comment in a paragraph with no words keeps only its surroundings" {
  expect sight(p("Seas rise.") + p(pin("Ann", "?")) + p("Ice melts."), p("Seas rise."))
    == (samples.excerpt("Seas rise.\n", "", "\nIce melts."), none)
}

test "a comment in a footnote is found in the footnote" {
  note = "Measured by {comment("Ann", "?", "tide gauges")} since 1880."
  draft =
    p("Ice{footnote("New.")} melts. Seas{footnote("Measured by tide gauges since 1880.")} rise.")
  expect sight(p("Seas{footnote(note)} rise."), draft).1 == "tide gauges"
}

test "a comment in a field is on all its words, even if it holds a paragraph" {
  draft = p("See <text:unknown>the {p("seas")} rise</text:unknown> here.")
  expect sight(draft.replace("the", comment("Ann", "?", "the")), draft).1 == "the seas\nrise"
}

test "in a copy of the current draft, a repeated passage keeps its place" {
  line = p("The seas rise.")
  draft = chapter_in(line.repeat(40))
  marked = line.repeat(20) + p("The {comment("Ann", "?", "seas")} rise.") + line.repeat(19)
  expect in_file(1, [document_of(marked)], draft)[0].place
    == :found(Span { story: 1, start: 61, end: 62 })
}

test "however odd a copy is, each of its comments is sighted" (
  steps: List<Step>,
  draft_steps: List<Step>,
) {
  draft = Chapter(document.read(tangled(draft_steps)).stories)
  found = in_file(1, struck.read_copy(tangled(steps)), draft)
  expect found.size == steps.count(step => step == :open(:remark))
}

test "a numbered comment that covers no word is gone, wherever it is and whatever it has left" {
  (before, after) = each(
    ("Seas rise", " fast."),
    ("Seas ri", "se fast."),
    ("", " Seas rise."),
    ("Seas rise.</text:p><text:p>", ""),
  )

  left = each("", " ", "\u{a0}", "</text:p><text:p>", ",")
  if left == "," and not before.ends_with("rise") { return }
  body = p(before + comment("[#1] Ann", "?", left.replace(" ", "<text:s/>")) + after)
  draft = chapter_in(each(copy body, p("News.") + body))
  sighting = in_file(1, [document_of(body)], draft)[0]
  expect sighting.place is :gone
  expect sighting.excerpt.quotation.plain == left.replace("</text:p><text:p>", "\n")
}

test "a numbered comment that still has some of a word, or a whole sign, is placed" {
  (marked, word) = each(("se", "rise"), ("2", "2"), ("×", "×"))
  body = p("They rise 2 × faster.".replace(marked, comment("[#1] Ann", "?", marked)))
  expect sight(body, body).1 == word
}

type Holder = heading | footnote

// Returns a heading or a footnote that says `title`, amid sentences that no other name shares.
fn Holder.amid(self, name: Str, title: Str) -> Text {
  before = numbered_words("{name}a", 14) + "."
  after = numbered_words("{name}b", 14) + "."
  match self {
    :heading => p(before) + "<text:h>{title}</text:h>" + p(after)
    :footnote => p(before + footnote(title)) + p(after)
  }
}

fn numbered_words(stem: Str, count: Int) -> Text {
  List.filled_by(count, at => "{stem}{at}").join(" ")
}

// Returns the first word after each location that the comment is given or offered.
fn offered(copy_body: Str, draft_body: Str) -> List<Text> {
  draft = chapter_in(draft_body)
  spans: List<Span> = match in_file(1, [document_of(copy_body)], draft)[0].place {
    :found(span) => [span]
    :tied(all) => all
    :outside | :gone => []
  }

  spans.map(span => {
    node = draft.start_of(span).node
    next = draft.stories[1].paragraphs.first_where(it => it.node > node) else panic("there's one")
    copy draft.stories[1].text.plain[next.start..].cut(' ').0
  })
}

test "a whole heading or footnote isn't given up on while the draft has one of the same words" {
  holder = each(Holder.all)
  title = numbered_words("Title", each(1, 2, 3, 5))
  marked = holder.amid("Old", comment("Ann", "?", title))
  expect offered(marked, holder.amid("New", title.lower_ascii())) == ["Newb0"]
  expect offered(marked, holder.amid("One", title) + holder.amid("Two", title))
    == ["Oneb0", "Twob0"]
  expect offered(marked, holder.amid("New", title).repeat(7)).size == placement.max_contenders
}

test "a heading or footnote is only offered if it was marked whole, and has a namesake of its kind" {
  (holder, other) = each((Holder.heading, Holder.footnote), (Holder.footnote, Holder.heading))
  whole = holder.amid("Old", comment("Ann", "?", "Own data"))
  expect offered(whole, other.amid("New", "Own data") + p("Own data")).is_empty()
  expect offered(whole, holder.amid("New", "Our own data")).is_empty()
  part = holder.amid("Old", "Our {comment("Ann", "?", "data")}")
  expect offered(part, holder.amid("New", "Data") + holder.amid("Too", "Our data")).is_empty()
}

test "a namesake that the copy had elsewhere doesn't count, unless it's unclear which is left" {
  holder = each(Holder.all)
  title = numbered_words("Title", each(1, 2))
  (own, other) = (holder.amid("Own", comment("Ann", "?", title)), holder.amid("Other", title))
  both = each(own + other, other + own)
  expect offered(both, other).is_empty()
  expect offered(both, p("News.") + holder.amid("Own", title) + other) == ["Ownb0"]
  expect offered(both, other + holder.amid("New", title)) == ["Newb0"]
  expect offered(both, holder.amid("New", title)) == ["Newb0"]
}

test "among hundreds of like footnotes, only the one that hangs from the same text is offered" {
  draft = List.filled_by(400, at => Holder.footnote.amid("N{at}", "Ibid."))
  var marked = copy draft
  marked[300] = Holder.footnote.amid("N300", comment("Ann", "?", "Ibid."))
  expect offered(marked.join(""), p("News.") + draft.join("")) == ["N300b0"]
}

// Ann adds text at the * of `site`, and comments on what's in brackets. `beside` is the word that
// her comment goes with, and `adopted` is what it covers if the draft has the text.
data Added { site: Text, text: Text, beside: Text = "", adopted: Text = "" }

fn ways_to_add() -> List<Added> {
  enter = "</text:p><text:p>"
  ways: List<(Text, Text, Text, Text)> = [
    ("{ice} *{rain} {fire}", "[{islands}] ", "Monsoon", islands),
    ("{ice}* {rain} {fire}", " [{islands}]", "1979.", islands),
    (
      "{ice} *{rain} {fire}",
      "Small islands [face the greatest] risk. ",
      "Monsoon",
      "face the greatest",
    ),
    ("{ice} *{rain} {fire}", "Small islands[] face the greatest risk. ", "Monsoon", "islands"),
    ("*{rain} {fire}", "[{islands}]{enter}", "Monsoon", islands),
    ("{ice} {rain}*", "{enter}[{islands}]", "Asia.", islands),
    ("{ice} {rain.replace("likely", "*likely")}", "[very] ", "likely", "very"),
    ("{ice} {rain.replace("likely", "*likely")}", "[un]", "likely", "unlikely"),
    ("{ice} {rain.replace(".", "*.")} {fire}", "[ and East Africa]", "Asia.", "and East Africa."),
    ("{ice} {rain.replace("to", "*to")}", "[to vary and ]", "to", "to vary and"),
    ("{ice}* {rain}", footnote("[{islands}]"), "1979.", islands),
  ]

  ways.map(((site, text, beside, adopted)) => Added { site, text, beside, adopted })
}

// Returns what Ann's comment is placed on in the draft.
fn Added.placed_in(self, draft_body: Str) -> Text? {
  (opening, closing) = comment("Ann", "?", "|").cut('|')
  edited = @site.replace("*", samples.inserted(@text))
  marked = edited.replace("[", opening).replace("]", closing else "")
  file = samples.file_of(samples.insertion("Ann") + p(marked))
  draft = chapter_in(draft_body)
  sighting = in_file(1, struck.read_copy(flat_xml.parse(file)), draft)[0]
  if sighting.place is :found(span) { draft.quote(span).plain } else { none }
}

test "a comment on added text goes with the word beside its point, until the draft has it there" {
  added = each(ways_to_add())
  news = each("", p("Several findings of this chapter have been revised."))
  without = news + p(added.site.replace("*", ""))
  expect added.placed_in(without) == added.beside
  elsewhere = p("Other findings have a section of their own, at the end. {unmarked(added.text)}")
  expect added.placed_in(without + elsewhere) == added.beside
  expect added.placed_in(news + p(added.site.replace("*", unmarked(added.text)))) == added.adopted
  expect added.placed_in(news + p("Nothing of it is left.")) is none
}

test "a comment is on its adopted text even if that was reworded, or the next sentence moved or went" {
  added = ways_to_add()[0]
  adopted = added.adopted.replace("greatest", each("greatest", "highest"))
  expect added.placed_in(p("{ice} {adopted} {each(copy rain, copy fire, "{fire} {rain}")}"))
    == adopted
}

// Ann types over `struck_text` at the * of `site`, and comments on what's in brackets. Returns what
// that's placed on in the draft.
fn typed_over(site: Str, struck_text: Str, typed: Str, draft_body: Str) -> Text? {
  (opening, closing) = comment("Ann", "?", "|").cut('|')
  body = site
    .replace("[", opening)
    .replace("]", closing else "")
    .replace("*", samples.marker + samples.inserted(typed))
  file = samples.file_of(samples.deletion("Ann", struck_text) + samples.insertion("Ann") + p(body))
  draft = chapter_in(draft_body)
  sighting = in_file(1, struck.read_copy(flat_xml.parse(file)), draft)[0]
  if sighting.place is :found(span) { draft.quote(span).plain } else { none }
}

test "a comment on typed-over words is on the old ones, until the draft has the new ones there" {
  ways: List<(Text, Text, Text, Text, Text)> = [
    ("{ice} {rain.replace("likely", "[*]")}", "likely", "sure", "likely", "sure"),
    ("{ice} {rain.replace("likely", "*[]")}", "likely", "sure", "likely", "sure"),
    ("{ice} {rain.replace("likely", "[*]")}", "likely", "very likely", "likely", "very likely"),
    ("{ice} {rain.replace("likely", "[*]")}", "very likely", "likely", "very likely", "likely"),
    ("{ice} {rain.replace("likely to", "[* to]")}", "likely", "sure", "likely to", "sure to"),
    ("{ice.replace("79", "[*]")} {rain}", "79", "80", "1979.", "1980."),
    ("{ice} [*] {fire}", rain, deltas, rain, deltas),
    ("[*] {fire}", rain, deltas, rain, deltas),
    ("{ice}{footnote("About [*] m.")} {fire}", "0.20", "0.25", "0.20", "0.25"),
  ]

  (site, was, typed, on_old, on_new) = each(ways)
  news = each("", p("Several findings of this chapter have been revised."))
  current = news + p(unmarked(site))
  expect typed_over(site, was, typed, current.replace("*", was)) == on_old
  expect typed_over(site, was, typed, current.replace("*", typed)) == on_new
}

test "a comment on typed-over words isn't on others in that spot, or on the new ones in another" {
  site = "{ice.replace("1979", "[*]")} {rain}"
  current = p("{ice.replace("1979", "1985")} {rain} Snow has thinned since 1980.")
  expect typed_over(site, "1979", "1980", current) is none

  later = p("Other findings have a section of their own. {deltas}")
  expect typed_over("{ice} [*] {fire}", rain, deltas, p("{ice} {fire}") + later) is none
  for kept in [p("{ice} {rain} {fire}") + later, p("{ice} {rain} {deltas} {fire}")] {
    expect typed_over("{ice} [*] {fire}", rain, deltas, kept) == rain
  }
}

// Ann adds this many words before a word of her passage, or after its last. With none, she adds a
// letter to the word before.
data Extra { at: u8, size: ExtraWords }
type ExtraWords = Int where 0 <= it <= 30
type Extras = List<Extra> where 1 <= it.size <= 3
type WordOfRain = Int where 0 <= it <= 8

// Returns a file of one paragraph, with a comment on these bytes and with Ann's insertions.
fn edited_by_ann(text: Str, marked: (Size, Size), added: [(Size, Size)]) -> Document {
  Document {
    stories: [samples.story_of(text)],
    comments: [
      Comment { remark: Remark { author: "Ann" }, story: 0, start: marked.0, end: marked.1 },
    ],
    insertions: added.map(((start, end)) => document.Insertion {
      id: "ct{start}",
      story: 0,
      start,
      end,
      author: "Ann",
    }),
  }
}

test "whatever a reviewer adds within their passage, it's on the draft's words and proposes the rest" (
  first: WordOfRain,
  last: WordOfRain,
  extras: Extras,
  has_news: Bool,
) {
  all = rain.words().list()
  (from, to) = (min(first, last), max(first, last) + 1)
  sizes = Map.of(extras, it => (from + Int(it.at) % (to - from + 1), it.size))
  var text = "{ice} {all[..from].join(" ")}".trim() + " ", added = List<(Size, Size)>()
  start = text.size
  for at in from..=to {
    if sizes.get(at) is some(size) {
      more = numbered_words("new{at}w", size)
      typed = if at == from { "{more}x " } else if size == 0 { "s" } else { " {more}" }
      added.push((text.size, text.size + typed.size))
      text.add(typed)
    }

    if at < to {
      text.add(if at == from { all[at] } else { " {all[at]}" })
    }
  }

  end = text.size
  text.add(" {all[to..].join(" ")} {fire}")
  ann = edited_by_ann(text, (start, end), added)
  news = if has_news { "Several findings have been revised. " } else { "" }
  for (current, covered) in [
    ("{ice} {rain} {fire}", all[from..to].join(" ")),
    (text, text[start..end]),
  ] {
    draft = samples.chapter_of(news + current)
    sighting = in_file(1, [ann], draft)[0]
    expect sighting.place is :found(span) and draft.quote(span).plain == covered
    expect sighting.excerpt.quotation.plain == text[start..end]
    expect sighting.proposals.map(it => it.plain) == added.map(it => copy text[it.0..it.1].trim())
  }
}

test "a comment on old and added words is on no others, and on the addition only at its point" {
  proposal =
    "Small islands face the greatest risk from storms and floods by the end of the century."
  added = Added { site: "{ice} [{rain}*] {fire}", text: " {proposal}" }
  expect added.placed_in(p("{ice} {rain} {fire}") + p("{deltas} {proposal}")) == rain
  expect added.placed_in(p("{ice} {rain} {deltas} {fire}")) == rain
  expect added.placed_in(p("{ice} {fire}")) is none
  reworded = "{rain} {proposal.replace("greatest", "highest")}"
  expect added.placed_in(p("{ice} {reworded} {fire}")) == reworded

  hedged = Added { ..added, site: "{ice} {rain.replace("likely", "[*likely]")}", text: "very " }
  expect hedged.placed_in(p("{ice} {rain.replace("likely", "now likely")}")) == "likely"
}

test "a comment on a word is on it, though its reviewer added letters just outside the mark" {
  added = Added { site: "{ice} {rain.replace("rainfall", "[rainfall]*")}", text: "s" }
  expect added.placed_in(p("{ice} {rain}")) == "rainfall"
  expect added.placed_in(p("{ice} {rain.replace("rainfall", "rainfalls")}")) == "rainfalls"
}

test "a comment on an addition and on typed-over words is on whichever of those the draft has" {
  (word, hedge) = (each("likely", "sure"), each("", "very much "))
  marked = samples.inserted("very much ", "ct3") + "is " + samples.marker + samples.inserted("sure")
  changes =
    samples.deletion("Ann", "likely") + samples.insertion("Ann") + samples.insertion("Ann", "ct3")
  body = p("{ice} {rain.replace("is likely", comment("Ann", "?", marked))}")
  draft = chapter_in(p("News. {ice} {rain.replace("is likely", "{hedge}is {word}")}"))
  sighting = in_file(1, struck.read_copy(flat_xml.parse(samples.file_of(changes + body))), draft)[0]
  expect sighting.place is :found(span) and draft.quote(span).plain == "{hedge}is {word}"
  expect sighting.proposals.map(it => it.plain) == ["very much", "sure"]
}
