// What a cell of a response table holds, as far as it's carried from one table to the next.
import unicode
import ./formatted { Formatted }

pub data Cell { paragraphs: List<Paragraph> = [] }
pub data Paragraph { style: Text, pieces: List<Piece> = [] }
pub data Piece { text: Formatted, mark: Mark = Mark {} }

// `is_quoted` says that the text is highlighted as a quotation.
pub data Mark { is_quoted: Bool = false, link: Text? = none }

// No piece is empty or has the mark of the one before, so paragraphs that read alike are equal.
pub fn Paragraph.add(edit self, take text: Formatted, mark: Mark) {
  if text.plain.is_empty() { return }
  if edit @pieces.last() is some(last) and last.mark == mark {
    last.text.append(text)
  } else {
    @pieces.push(Piece { text, mark })
  }
}

pub fn Paragraph.text(self) -> Formatted { text_of(@pieces) }

pub fn Paragraph.has_quotation(self) -> Bool { @pieces.any(it => it.mark.is_quoted) }

pub fn text_of(pieces: [Piece]) -> Formatted { formatted.join(pieces.map(it => it.text)) }

pub fn Cell.lines(self) -> List<Text> { @paragraphs.map(it => it.text().plain) }

// Returns the lines that aren't blank, without the spaces at their ends.
pub fn Cell.filled_lines(self) -> List<Text> {
  @lines().join("\n").lines().map(it => copy unicode.trim(it)).filter(it => not it.is_empty())
}

pub fn Cell.quotations(self) -> List<Formatted> {
  @paragraphs.flat_map(it => it.pieces).filter(it => it.mark.is_quoted).map(it => it.text)
}
