// Makes the annotated draft.
import unicode
import ./chapter { Chapter, Span }
import ./collation { Entry }
import ./document { Comment, Document, Remark }
import ./flat_xml { Node, element }
import ./formatted { Formatted }
import ./labels
import ./markup
import ./palette { Palette }
import ./rounds { Listing }
import ./splice { Insertion }

// The current draft's number among the files.
pub const draft_file = 0

// A comment to add to the draft.
data Addition { name: Text, remark: Remark, span: Span }

pub data WouldAlterDraft {}

// Returns the draft's source with the placed comments added. `draft` has to be read from `nodes`.
pub fn annotate(nodes: [Node], draft: Chapter, listings: [Listing]) -> Text {
  claim if succeeds {
    reads_back(result, nodes, additions_for(listings, nodes)) returned true
  }

  additions = additions_for(listings, nodes)
  source = flat_xml.write(with_additions(nodes, draft, additions))
  if not reads_back(source, nodes, additions) { fail WouldAlterDraft {} }
  source
}

fn additions_for(listings: [Listing], nodes: [Node]) -> List<Addition> {
  // The margin gets each placed comment that the draft doesn't have, with its row's number, and no
  // other.
  claim every it in listings {
    if it.entry.sighting.place is :found(_) and not it.entry.files.has(draft_file) {
      any addition in result {
        is_addition_of(addition, it.entry)
          and addition.remark.author == labels.labeled(it.entry.sighting.remark.author, it.number)
      }
    }
  }

  claim every addition in result {
    any it in listings { is_addition_of(addition, it.entry) }
  }

  claim result.size == listings.count(
    it => it.entry.sighting.place is :found(_) and not it.entry.files.has(draft_file)
  )

  // A reply names its parent, and mustn't get a new one if that has been removed.
  var used_names = Set<Text>()
  for node in nodes {
    :open(opened) = node else continue
    for (attribute, value) in opened.attributes {
      if attribute is "office:name" | "loext:parent-name" { _ = used_names.add(value) }
    }
  }

  var additions = List<Addition>()
  for listing in listings {
    Listing { number, entry, .. } = listing
    :found(span) = entry.sighting.place else continue
    if entry.files.has(draft_file) { continue }
    var name = "collated-{number}"
    while used_names.has(name) { name.add("x") }

    remark = entry.sighting.remark
    author = labels.labeled(remark.author, number)
    additions.push(Addition { name, remark: Remark { ..remark, author }, span })
  }

  additions
}

spec fn is_addition_of(addition: Addition, entry: Entry) -> Bool {
  entry.sighting.place == :found(addition.span)
    and not entry.files.has(draft_file)
    and addition.remark.wording == entry.sighting.remark.wording
    and addition.remark.date == entry.sighting.remark.date
}

fn with_additions(nodes: [Node], draft: Chapter, additions: [Addition]) -> List<Node> {
  (writer, new_styles) = palette.for_file(nodes, additions.map(it => it.remark.wording))
  splice.splice(nodes, new_styles + additions.flat_map(it => it.insertions(nodes, draft, writer)))
}

// Returns the bytes of its story that the comment covers.
fn Addition.range(self, draft: Chapter) -> (Size, Size) {
  words = draft.words[@span.story]
  (words[@span.start].start, words[@span.end - 1].end)
}

fn Addition.insertions(self, nodes: [Node], draft: Chapter, writer: Palette) -> List<Insertion> {
  var contents = element("dc:creator", [], [:text(@remark.author)])
  if not @remark.date.is_empty() {
    contents.append(element("dc:date", [], [:text(@remark.date)]))
  }

  contents.append(writer.paragraphs(@remark.wording))

  story = draft.stories[@span.story]
  (start, end) = @range(draft)
  named: List<(Text, Text)> = [("office:name", @name)]
  [
    Insertion {
      position: story.position_before(start),
      nodes: element("office:annotation", named, contents),
    },
    Insertion {
      position: story.position_after(end, nodes),
      nodes: element("office:annotation-end", named, []),
    },
  ]
}

// Parses the finished file again, so that the check also covers how it was written.
fn reads_back(source: Str, nodes: [Node], additions: [Addition]) -> Bool {
  written = flat_xml.parse(source)
  markup.only_adds(nodes, written, additions.map(it => it.name))
    and only_adds(document.read(nodes), document.read(written), additions)
}

// Returns true if the chapter's text and its looks are the same, and the comments are just the
// draft's own and the additions, each on its words and no others.
fn only_adds(before: Document, after: Document, additions: [Addition]) -> Bool {
  draft = Chapter(before.stories)
  by_remark = Map.of(after.comments, comment => (comment.remark, comment))

  // Each comment's wording is a story too, so the stories after it have new numbers.
  twins = Chapter(after.stories).twin_stories(draft)
  chapter_text(after) == chapter_text(before)
    and after.comments.size == before.comments.size + additions.size
    and before.comments.all(comment => by_remark.has(comment.remark))
    and additions.all(addition => {
      by_remark.get(addition.remark) is some(comment)
        and twins.get(comment.story) == addition.span.story
        and covers_just(comment, draft.with_whole_fields(addition.span), draft)
    })
}

// A field is covered whole, with any spaces at its ends.
fn covers_just(comment: Comment, span: Span, draft: Chapter) -> Bool {
  story = draft.stories[span.story]
  start = draft.words[span.story][span.start].start
  end = draft.words[span.story][span.end - 1].end
  if comment.start > start or comment.end < end { return false }
  (comment.start == start or story.field_at(start) is not none)
    and (comment.end == end or story.field_at(end - 1) is not none)
    and unicode.trim(story.text.plain[comment.start..comment.end]).size == end - start
}

fn chapter_text(of: Document) -> List<Formatted> {
  of.stories.filter(story => story.takes_comments).map(story => story.text)
}
