// Builds small flat OpenDocument files for the tests.
import ./chapter { Chapter }
import ./document { Document, Paragraph, Position, Run, Story }
import ./flat_xml { Element, Node }
import ./formatted { Formatted }
import ./sightings { Excerpt }

const oasis = "urn:oasis:names:tc:opendocument:xmlns"

// Returns a file whose body is this markup. `styles` goes before the body.
pub fn file_of(body: Str, styles: Str = "") -> Text {
  """
    <office:document xmlns:office="{oasis}:office:1.0" xmlns:text="{oasis}:text:1.0"
      xmlns:draw="{oasis}:drawing:1.0" xmlns:table="{oasis}:table:1.0"
      xmlns:style="{oasis}:style:1.0" xmlns:fo="{oasis}:xsl-fo-compatible:1.0"
      xmlns:dc="http://purl.org/dc/elements/1.1/" xmlns:xlink="http://www.w3.org/1999/xlink">
     {styles}<office:body><office:text>{body}</office:text></office:body>
    </office:document>
    """
}

pub fn document_of(body: Str, styles: Str = "") -> Document {
  document.read(flat_xml.parse(file_of(body, styles)))
}

// Gives the same without starting Python, which a test of many drawn files can't wait for. A tag
// may have only one attribute, in single quotes.
pub fn quick_document_of(body: Str) -> Document {
  var nodes = List<Node>()
  source = "<office:document><office:text>{body}</office:text></office:document>"
  for piece in source.split('<').list()[1..] {
    (tag, some(text)) = piece.cut('>') else panic("every tag ends")
    (name, attribute) = tag.trim_suffix("/").cut(' ')
    var element = Element { name }
    if attribute?.cut('=') is some((key, some(value))) {
      element.attributes.push((key, value.trim_chars("'")))
    }

    if not tag.starts_with("/") { nodes.push(:open(element)) }
    if tag.starts_with("/") or tag.ends_with("/") { nodes.push(:close) }
    nodes.push(:text(text))
  }

  document.read(nodes)
}

test "the quick reader finds the text, cells and comments that the real one does" {
  marked = "<office:annotation office:name='a'/>High<office:annotation-end office:name='a'/>"
  body = p("In 2050:") + grid("Region | Risk; Asia | {marked}")
  (quick, real) = (quick_document_of(body), document_of(body))
  expect quick.stories[1].text == real.stories[1].text and quick.comments == real.comments
  expect quick.stories[1].paragraphs.map(it => it.slot?.at)
    == real.stories[1].paragraphs.map(it => it.slot?.at)
}

// Returns the chapter in a file whose body is this markup.
pub fn chapter_in(body: Str, styles: Str = "") -> Chapter {
  Chapter(document_of(body, styles).stories)
}

// Returns a chapter whose only story is this plain text.
pub fn chapter_of(text: Str) -> Chapter { Chapter([story_of(text)]) }

// A line feed ends a paragraph, and ↵ stands for a line break within one.
pub fn story_of(text: Str) -> Story {
  var story = Story { text: Formatted(text.replace("↵", "\n  ")), takes_comments: true }, start = 0
  for node, line in text.split('\n').list() {
    story.paragraphs.push(Paragraph { node, start, end: start + line.size, is_heading: false })
    story.runs.push(Run { start, source: Position { node }, field: none })
    start += line.size + 1
  }

  story
}

pub fn excerpt(before: Str, quotation: Str, after: Str) -> Excerpt {
  Excerpt { before: Formatted(before), quotation: Formatted(quotation), after: Formatted(after) }
}

pub fn p(content: Str) -> Text { "<text:p>{content}</text:p>" }

pub const raised = "style:text-position='super 58%'"
pub const lowered = "style:text-position='sub 58%'"
pub const struck_through = "style:text-line-through-style='solid'"
pub const italic = "fo:font-style='italic'"

pub fn style(name: Str, properties: Str, parent: Str = "", family: Str = "text") -> Text {
  inheritance = if parent.is_empty() { "" } else { "style:parent-style-name='{parent}'" }
  """
    <style:style style:name="{name}" style:family="{family}" {inheritance}>
      <style:text-properties {properties}/>
    </style:style>
    """
}

pub fn common(styles: Str) -> Text { "<office:styles>{styles}</office:styles>" }

pub fn automatic(styles: Str) -> Text {
  "<office:automatic-styles>{styles}</office:automatic-styles>"
}

pub fn in_style(name: Str, content: Str) -> Text {
  "<text:span text:style-name='{name}'>{content}</text:span>"
}

pub fn footnote(content: Str) -> Text {
  """
    <text:note>
      <text:note-citation>1</text:note-citation><text:note-body>{p(content)}</text:note-body>
    </text:note>
    """
}

// Returns a comment on a point.
pub fn pin(author: Str, wording: Str) -> Text {
  """
    <office:annotation office:name="{author}">
      <dc:creator>{author}</dc:creator><dc:date>2026-11-02T09:30:00</dc:date>{p(wording)}
    </office:annotation>
    """
}

// Returns `covered` with a comment on it.
pub fn comment(author: Str, wording: Str, covered: Str) -> Text {
  "{pin(author, wording)}{covered}<office:annotation-end office:name=\"{author}\"/>"
}

// Returns a table's row, whose cells have this markup.
pub fn row_of(cells: [Text]) -> Text {
  markup = cells.map(it => "<table:table-cell>{it}</table:table-cell>")
  "<table:table-row>{markup.join("")}</table:table-row>"
}

// Returns a table whose rows are parted by semicolons, and its cells by bars.
pub fn grid(cells: Str) -> Text {
  rows = cells.split(';').map(row => row_of(row.split('|').map(it => p(it.trim()))))
  "<table:table>{rows.join("")}</table:table>"
}

// Returns a table that has a response table's header, and then these rows.
pub fn table_of(rows: Str) -> Text {
  titles = ["No.", "Location", "Passage as reviewed", "Reviewer", "Comment", "Response"]
  "<table:table>{row_of(titles.map(it => p(it)))}{rows}</table:table>"
}

pub fn styled(name: Str, content: Str) -> Text {
  "<text:p text:style-name='{name}'>{content}</text:p>"
}

// Stands where the text of a tracked deletion was.
pub const marker = "<text:change text:change-id='ct1'/>"

pub fn deletion(author: Str, content: Str) -> Text {
  """
    <text:tracked-changes><text:changed-region xml:id="ct1" text:id="ct1">
      <text:deletion>
        <office:change-info><dc:creator>{author}</dc:creator></office:change-info>
        {p(content)}
      </text:deletion>
    </text:changed-region></text:tracked-changes>
    """
}

// Declares the tracked insertion that `inserted` marks.
pub fn insertion(author: Str, id: Str = "ct2") -> Text {
  """
    <text:tracked-changes><text:changed-region xml:id="{id}" text:id="{id}">
      <text:insertion>
        <office:change-info><dc:creator>{author}</dc:creator></office:change-info>
      </text:insertion>
    </text:changed-region></text:tracked-changes>
    """
}

pub fn inserted(content: Str, id: Str = "ct2") -> Text {
  "<text:change-start text:change-id='{id}'/>{content}<text:change-end text:change-id='{id}'/>"
}

pub table Tag | element: Str {
  paragraph   | "text:p"
  remark      | "office:annotation"
  range_end   | "office:annotation-end"
  creator     | "dc:creator"
  field       | "text:sequence"
  note        | "text:note-body"
  frame       | "draw:frame"
  region      | "text:changed-region"
  deletion    | "text:deletion"
  marker      | "text:change"
  whole_table | "table:table"
  row         | "table:table-row"
  cell        | "table:table-cell"
}

pub type Step = open(Tag) | close | write

// Elements are nested in any way at all, and share one name and id.
pub fn tangled(steps: [Step]) -> List<Node> {
  var nodes = List<Node>(), depth = 0
  for name in ["office:document", "office:text", "text:p"] { nodes.push(:open(Element { name })) }
  for step in steps {
    match step {
      :open(tag) => {
        nodes.push(:open(Element {
          name: tag.element,
          attributes: [("office:name", "a"), ("text:id", "a")],
        }))

        depth += 1
      }
      :close => if depth > 0 {
        nodes.push(:close)
        depth -= 1
      }
      :write => nodes.push(:text(" The  seas rise. É"))
    }
  }

  nodes + List.filled(depth + 3, Node.close)
}
