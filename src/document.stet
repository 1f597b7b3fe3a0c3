// Reads the text and the comments of a flat OpenDocument file.
import ./axes { PerAxis }
import ./flat_xml { Element, Node }
import ./formatted { Formatted, Look, whitespace }
import ./styles { Styles }

// What a reviewer wrote. The wording has a line feed between its paragraphs.
pub data Remark { author: Text = "", date: Text = "", wording: Formatted = Formatted() }

// A remark on the bytes from `start` to `end` of a story's text. `links` has the addresses behind
// any of the remark's words.
pub data Comment { remark: Remark, story: Size, start: Size, end: Size, links: List<Text> = [] }

// Text that reads on by itself: the body, a footnote or a text box. Keeping these apart stops a
// footnote from interrupting its sentence.
pub data Story {
  text: Formatted = Formatted(),  // Each paragraph ends in a line feed.
  takes_comments: Bool = false,   // This is false for deleted text, page headers and drawings.
  is_outside: Bool = false,       // It's shown, but isn't running text, as a page header isn't.
  anchor: Anchor? = none,         // Only a footnote has one.
  inserted_by: Text? = none,      // The id of the tracked insertion that all of it is within.
  runs: List<Run> = [],
  paragraphs: List<Paragraph> = [],  // Those that have any text.
}

// The byte of another story that a footnote hangs from.
pub data Anchor { story: Size, at: Size }

// The bytes from `start` to `end` of a story, which came from the element at `node`.
pub data Paragraph { node: Size, start: Size, end: Size, is_heading: Bool, slot: Slot? = none }

// Where a cell is in the table at `table_node`. `at` has its row and its column, and `spans` has
// how many of each it takes up.
pub data Slot { table_node: Size, at: PerAxis<Size>, spans: PerAxis<Size> }

// The place just before a node, or that many bytes into it if it's text.
pub data Position { node: Size, offset: Size = 0 }

// A story's text from `start` on is copied from `source`. `field` is the element around it, if
// that's one that can only hold plain text, as a cross-reference or a citation is.
pub data Run { start: Size, source: Position, field: Size? }

// Returns these bytes as the table quotes them, with their superscripts and subscripts.
pub fn Story.quote(self, start: Size, end: Size) -> Formatted { @text.slice(start, end).unstruck() }

// Returns where a comment has to start, to cover the word that starts at this byte.
pub fn Story.position_before(self, at: Size) -> Position {
  run = @run_at(at)
  if run.field is some(node) { Position { node } } else { run.position(at) }
}

// Returns where a comment has to end, to cover the word that ends at this byte.
pub fn Story.position_after(self, at: Size, nodes: [Node]) -> Position {
  run = @run_at(at - 1)
  field = run.field else return run.position(at)
  Position { node: flat_xml.closing(nodes, field) + 1 }
}

// Returns the field that this byte is in, if any.
pub fn Story.field_at(self, at: Size) -> Size? {
  @runs[..@runs.partition_point(run => run.start <= at)].last()?.field
}

fn Story.run_at(self, at: Size) -> Run { @runs[@runs.partition_point(run => run.start <= at) - 1] }

fn Run.position(self, at: Size) -> Position {
  Position { node: @source.node, offset: @source.offset + at - @start }
}

// The bytes from `start` to `end` of a story, which a tracked change inserted. `author` is only
// given for a reviewer. If what they replaced has been put back, the bytes are that, and `typed` is
// the text that was inserted.
pub data Insertion {
  id: Text,
  story: Size,
  start: Size,
  end: Size,
  author: Text? = none,
  typed: Formatted? = none,
}

pub data Document {
  stories: List<Story>,
  comments: List<Comment>,
  insertions: List<Insertion> = [],
}

pub data NotTextDocument {}

type Role =
  | paragraph
  | chapter_text  // It starts a story that can take comments.
  | aside         // It interrupts a paragraph, and may hold chapter text.
  | hidden        // Nothing inside it is chapter text.
  | other

fn role_of(name: Str) -> Role {
  match name {
    "text:p" | "text:h" => :paragraph
    "office:text" | "text:note-body" | "draw:text-box" => :chapter_text
    "office:annotation" | "text:deletion" | "office:change-info" => :hidden
    "office:master-styles" | "draw:object" => :hidden
    "text:note" | "text:number" | "text:ruby-text" | "text:script" => :aside
    else => if is_drawing(name) { :aside } else { :other }
  }
}

pub fn is_drawing(name: Str) -> Bool { name.starts_with("draw:") or name.starts_with("dr3d:") }

fn can_hold_comments(name: Str) -> Bool {
  name is "text:span" | "text:a" | "text:meta" | "text:meta-field" | "loext:content-control"
}

// Returns true for a paragraph, and for what its text may be in, such as a span.
pub fn holds_text(name: Str) -> Bool { role_of(name) is :paragraph or can_hold_comments(name) }

// What holds inside an element that's still open.
data Scope {
  story: Size = 0,
  paragraph: Paragraph? = none,  // The paragraph that this element is, as far as it's known.
  is_in_paragraph: Bool = false,
  is_hidden: Bool = false,
  is_deleted: Bool = false,
  is_in_layout: Bool = false,  // It's in a drawing, or in a page's header or footer.
  anchor: Anchor? = none,      // Where the footnote that this is in hangs from.
  look: Look,
  stylesheet: Size = 0,
  comment: Size? = none,  // The comment whose wording this is.
  field: Size? = none,    // The outermost element in this paragraph that can't hold a comment.
  table_node: Size? = none,
  slot: Slot? = none,  // The innermost cell that this is in, within its story.
}

type Reader {
  stories: List<Story> = [Story {}],
  comments: List<Comment> = [],
  insertions: List<Insertion> = [],
  open_insertions: List<Insertion> = [],
  scopes: List<Scope>,
  stylesheets: List<Styles>,  // The file's, and then those of the documents that it embeds.
  unended: Map<Text, Size> = Map(),  // The comments whose range may still end, by their names.
  keeps_space: List<Bool> = [false],  // For each story, whether whitespace would now be shown.
  filled: Map<Size, List<Size>> = Map(),  // For each table, how many cells each row has so far.
}

pub fn read(nodes: [Node]) -> Document {
  if not is_text_document(nodes) { fail NotTextDocument {} }
  var reader = Reader(styles.read(nodes))
  for at in 0..nodes.size { reader.read_node(nodes, at) }
  Document { stories: reader.stories, comments: reader.comments, insertions: reader.insertions }
}

pub fn is_text_document(nodes: [Node]) -> Bool {
  nodes.first() is some(:open(root))
    and root.name == "office:document"
    and flat_xml.find(nodes, "office:text") is not none
}

// Returns the running text of these nodes, which are from a file that has these styles. A node's
// own part of it is from its offset to the next.
pub fn text_of(nodes: [Node], stylesheet: Styles) -> (Formatted, List<Size>) {
  var reader = Reader(stylesheet), offsets: List<Size> = [0]
  for at in 0..nodes.size {
    reader.read_node(nodes, at)
    offsets.push(reader.stories[0].text.plain.size)
  }

  (reader.stories[0].text, offsets)
}

fn Story.without_last_line_feed(self) -> Formatted {
  @text.slice(0, @text.plain.trim_suffix("\n").size)
}

fn Reader.new(take stylesheet: Styles) -> Reader {
  Reader { scopes: [Scope { look: stylesheet.base }], stylesheets: [stylesheet] }
}

fn Reader.read_node(edit self, nodes: [Node], at: Size) {
  match nodes[at] {
    :open(element) => @open(element, nodes, at)
    :close => @close()
    :text(text) => @add_text(text, at)
    :verbatim(_) => {}
  }
}

fn Reader.scope(self) -> Scope { @scopes[@scopes.size - 1] }

fn Reader.open(edit self, element: Element, nodes: [Node], at: Size) {
  outer = @scope()
  role = role_of(element.name)
  var scope = Scope { ..outer, paragraph: none }
  if element.name == "office:document" and at > 0 {
    scope.stylesheet = @stylesheets.size
    @stylesheets.push(styles.read(nodes[at..]))
    scope.look = @stylesheets[scope.stylesheet].base
  }

  if role is :paragraph {
    scope.is_in_paragraph = true

    // A paragraph that's within another one's field is part of that field.
    if not outer.is_in_paragraph { scope.field = none }
    start = @stories[scope.story].text.plain.size
    scope.paragraph = Paragraph {
      node: at,
      start,
      end: start,
      is_heading: element.name == "text:h",
      slot: scope.slot,
    }
  } else if role is :other {
    if scope.field is none and not can_hold_comments(element.name) { scope.field = at }
  } else {
    scope.is_in_paragraph = false
    scope.is_hidden = outer.is_hidden or role is :hidden
    if element.name == "text:deletion" { scope.is_deleted = true }
    if is_drawing(element.name) or element.name == "office:master-styles" {
      scope.is_in_layout = true
    }

    if element.name == "text:note" {
      scope.anchor = Anchor { story: outer.story, at: @stories[outer.story].text.plain.size }
    }

    // All the text in a comment is part of its wording.
    if outer.comment is none or element.name == "office:annotation" {
      scope.story = @stories.size
      scope.slot = none
      scope.look = @stylesheets[scope.stylesheet].base
      takes_comments = role is :chapter_text and not scope.is_hidden
      is_outside = scope.is_in_layout and not takes_comments and not scope.is_deleted
      anchor = if element.name == "text:note-body" { scope.anchor } else { none }
      inserted_by = @open_insertions.first().map(it => copy it.id)
      @stories.push(Story { takes_comments, is_outside, anchor, inserted_by })
      @keeps_space.push(false)
    }
  }

  scope.look = @stylesheets[scope.stylesheet].look_in(element, scope.look)
  match element.name {
    "office:annotation" => scope.comment = @start_comment(element)
    "office:annotation-end" => @end_comment(element)
    "text:change-start" => @start_insertion(element)
    "text:change-end" => @end_insertion(element)
    "table:table" => scope.table_node = at
    "table:table-row" => if scope.table_node is some(node) {
      @filled.get_or_insert(node, []).push(0)
    }
    "table:table-cell" | "table:covered-table-cell" => scope.slot = @next_slot(scope, element)
    "text:s" => @add_whitespace(" ".repeat(space_count(element)))
    "text:tab" => @add_whitespace("\t")
    "text:line-break" => @add_whitespace("\n")
    else => if outer.comment is some(index) { @comments[index].read_detail(element, nodes, at) }
  }

  @scopes.push(scope)
}

fn Reader.close(edit self) {
  scope = @scopes.pop() else panic("only an open element is closed")
  if scope.paragraph is some(paragraph) {
    edit story = @stories[scope.story]
    end = story.text.plain.size
    if end > paragraph.start { story.paragraphs.push(Paragraph { ..paragraph, end }) }
    story.text.add("\n")
    @keeps_space[scope.story] = false
  }

  if scope.comment is some(index) and @scope().comment != index {
    @comments[index].remark.wording = @stories[scope.story].without_last_line_feed()
  }
}

fn Reader.next_slot(edit self, scope: Scope, cell: Element) -> Slot? {
  table_node = try scope.table_node
  edit rows = @filled.get(table_node) else return none
  row = rows.size - 1
  column = rows[row]
  rows[row] += cell_count(cell, "table:number-columns-repeated")
  Slot {
    table_node,
    at: PerAxis { row, column },
    spans: PerAxis {
      row: cell_count(cell, "table:number-rows-spanned"),
      column: cell_count(cell, "table:number-columns-spanned"),
    },
  }
}

// A count that makes no sense is taken for a missing one, since the cell's text can still be read.
fn cell_count(cell: Element, name: Str) -> Size {
  if cell.get(name)?.trim().to_int() is some(count) and 1 <= count <= u16.max_value() {
    count
  } else {
    1
  }
}

// A few bytes of XML can ask for any number of spaces, and LibreOffice can't hold more than this.
const max_spaces = 65_535

fn space_count(element: Element) -> Size {
  count = (element.get("text:c") else "1").trim().to_int() else fail NotTextDocument {}
  if not (0 <= count <= max_spaces) { fail NotTextDocument {} }
  count
}

// OpenDocument shows a run of whitespace as one space, and none at the start of a paragraph.
fn Reader.add_text(edit self, text: Str, node: Size) {
  scope = @scope()
  if not scope.is_in_paragraph { return }
  edit story = @stories[scope.story]
  edit keeps_space = @keeps_space[scope.story]
  var at = 0
  while at < text.size {
    end = at + (text[at..].find_in(whitespace) else text.size - at)
    source = Position { node, offset: at }
    if story.runs.last()?.position(story.text.plain.size) != source {
      story.runs.push(Run { start: story.text.plain.size, source, field: scope.field })
    }

    story.text.add(text[at..end], scope.look)
    keeps_space = keeps_space or end > at
    if end < text.size and keeps_space {
      story.text.add(" ", scope.look)
      keeps_space = false
    }

    at = text.skip(end, whitespace)
  }
}

fn Reader.add_whitespace(edit self, text: Str) {
  scope = @scope()
  if not scope.is_in_paragraph { return }
  @stories[scope.story].text.add(text, scope.look)
  @keeps_space[scope.story] = true
}

// A comment is on a point until the end of its range is found.
fn Reader.start_comment(edit self, element: Element) -> Size {
  story = @scope().story
  here = @stories[story].text.plain.size
  index = @comments.size
  @comments.push(Comment { remark: Remark {}, story, start: here, end: here })
  if element.get("office:name") is some(name) { @unended[name] = index }
  index
}

fn Reader.end_comment(edit self, element: Element) {
  name = element.get("office:name") else return
  index = @unended.swap_remove(name) else return
  story = @scope().story
  if @comments[index].story == story { @comments[index].end = @stories[story].text.plain.size }
}

fn Reader.start_insertion(edit self, element: Element) {
  id = element.get("text:change-id") else return
  story = @scope().story
  here = @stories[story].text.plain.size
  @open_insertions.push(Insertion { id, story, start: here, end: here })
}

fn Reader.end_insertion(edit self, element: Element) {
  at = @open_insertions.find_last_where(it => it.id == element.get("text:change-id")) else return
  started = @open_insertions.remove(at)
  if started.story == @scope().story {
    @insertions.push(Insertion { ..started, end: @stories[started.story].text.plain.size })
  }
}

fn Comment.read_detail(edit self, element: Element, nodes: [Node], at: Size) {
  match element.name {
    "dc:creator" => @remark.author = value_at(nodes, at)
    "dc:date" => @remark.date = value_at(nodes, at)
    "text:a" => if element.get("xlink:href") is some(address) { _ = @links.push_unique(address) }
    else => {}
  }
}

// Returns the text in the element at `opened`, on one line.
pub fn value_at(nodes: [Node], opened: Size) -> Text {
  var value = ""
  for node in nodes[opened..flat_xml.closing(nodes, opened)] {
    if node is :text(text) { value.add(text) }
  }

  value.words().list().join(" ")
}
