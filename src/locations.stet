// The Location of an earlier table's row. It has the lines that a run wrote, and any "Place:" lines
// that an editor typed.
import unicode
import ./cells { Cell, Paragraph, Piece }
import ./choices
import ./formatted { Formatted }

pub type Location {
  // What the row is matched by, as `responses.location_lines` gives it. This is never written back.
  pub lines: List<Text> = [],
  as_read: Cell = Cell {},
  typed: List<Formatted> = [],  // The editor's lines in that cell.
  added: List<Formatted> = [],  // Those from other tables.
}

// Returns the editors' lines, of which the last counts.
pub fn Location.choices(self) -> List<Formatted> { @typed + @added }

pub fn Location.add_choices(edit self, lines: [Formatted]) { @added.extend(lines) }

// Returns what an unmatched row shows.
pub fn Location.cell(self) -> Cell {
  added = @added.map(text => Paragraph { style: "Plain", pieces: [Piece { text }] })
  Cell { paragraphs: @as_read.paragraphs + added }
}

// The draft may have a heading or a passage that begins with "Place: " too.
pub fn Location.new(cell: Cell) -> Location {
  all = cell.paragraphs
  var location = Location { as_read: cell }
  for at, paragraph in all {
    lines = if offered_in(all, at) is some(quoted) {
      copy cells.text_of(paragraph.pieces[quoted + 1..]).lines()[1..]
    } else {
      paragraph.text().lines()
    }

    may_describe = at == 0 or offered_in(all, at + 1) is not none
    for position, line in lines {
      text = unicode.trim(line.plain)
      is_ours = may_describe and position == 0 and is_description(text)
      if choices.words_in(text) is not none and not is_ours {
        location.typed.push(line)
      } else if not text.is_empty() {
        location.lines.push(text)
      }
    }
  }

  location
}

// If this paragraph is a passage that the editor was offered, returns its highlighted piece.
fn offered_in(all: [Paragraph], at: Size) -> Size? {
  if all.get(at - 1)?.style != "Label" or all.get(at)?.style != "Detail" { return none }
  all[at].pieces.find_where(it => it.mark.is_quoted)
}

fn is_description(line: Str) -> Bool {
  line.ends_with(", heading") or line.cut_last(' ').0.ends_with(", paragraph")
}
