// Builds small flat OpenDocument files for the tests.
import ./document { Document }
import ./flat_xml

const oasis = "urn:oasis:names:tc:opendocument:xmlns"

// Returns a file whose body is this markup.
pub fn file_of(body: Str) -> Text {
  """
    <office:document xmlns:office="{oasis}:office:1.0" xmlns:text="{oasis}:text:1.0"
      xmlns:draw="{oasis}:drawing:1.0" xmlns:table="{oasis}:table:1.0"
      xmlns:dc="http://purl.org/dc/elements/1.1/" xmlns:xlink="http://www.w3.org/1999/xlink">
     <office:body><office:text>{body}</office:text></office:body>
    </office:document>
    """
}

pub fn document_of(body: Str) -> Document { document.read(flat_xml.parse(file_of(body))) }

pub fn p(content: Str) -> Text { "<text:p>{content}</text:p>" }

pub fn footnote(content: Str) -> Text {
  """
    <text:note>
      <text:note-citation>1</text:note-citation><text:note-body>{p(content)}</text:note-body>
    </text:note>
    """
}

// Returns a comment on a point.
pub fn pin(author: Str, wording: Str) -> Text {
  """
    <office:annotation office:name="{author}">
      <dc:creator>{author}</dc:creator><dc:date>2026-11-02T09:30:00</dc:date>{p(wording)}
    </office:annotation>
    """
}

// Returns `covered` with a comment on it.
pub fn comment(author: Str, wording: Str, covered: Str) -> Text {
  "{pin(author, wording)}{covered}<office:annotation-end office:name=\"{author}\"/>"
}
