// Types a comment's wording for the tests, in each of the ways that styles can give it its look.
import random
import ./samples { in_style, italic, style }

pub table Height | mark: Str | position: Str | as_percent: Str {
  level          | ""        | "0% 100%"     | "0%"
  up             | "^"       | "super 58%"   | "33% 58%"
  down           | "_"       | "sub"         | "-7.5% 58%"
}

pub table Key | markup: Str          | shown: Str {
  digit       | "3"                  | "3"
  accent      | "é"                  | "é"
  space       | "<text:s/>"          | " "
  tab         | "<text:tab/>"        | "\t"
  line_break  | "<text:line-break/>" | "\n"
}

pub data Stroke { key: Key, height: Height, is_struck: Bool }
pub type Line = List<Stroke>

// Some of these are so short that they differ only in their looks.
pub fn any_wording(edit rng: random.Rng) -> List<Line> {
  List.filled_by(1 + rng.below(3), _ => List.filled_by(rng.below(6), _ => Stroke {
    key: Key.all[rng.below(Key.all.size)],
    height: Height.all[rng.below(Height.all.size)],
    is_struck: rng.below(2) == 0,
  }))
}

// Returns the wording as viewer.tests should show it.
pub fn as_viewed(lines: [Line]) -> Text {
  lines.map(line => line.map(stroke => stroke.as_viewed()).join("")).join("\n")
}

fn Stroke.as_viewed(self) -> Text {
  if @key is :line_break { return "\n" }
  "{@height.mark}{if @is_struck { "~" } else { "" }}{@key.shown}"
}

// `habit` seeds its choices, and the other fields gather the styles that it has made.
pub data Typist { habit: u8, common: Text = "", automatic: Text = "", styles_made: Int = 0 }

fn Typist.choose(edit self, count: u8) -> u8 {
  @habit = @habit *% 77 +% 41
  @habit / 8 % count
}

// A paragraph's style gives the look of its first character, and spans make up the difference.
pub fn Typist.paragraphs(edit self, lines: [Line]) -> Text {
  var markup = ""
  for line in lines {
    whole = line.first() else Stroke { key: :digit, height: :up, is_struck: true }
    name = @new_style("paragraph", @position(whole), @strike(whole))
    markup.add("<text:p text:style-name='{name}'>")
    for stroke in line {
      position = if stroke.height == whole.height { "" } else { @position(stroke) }
      strike = if stroke.is_struck == whole.is_struck { "" } else { @strike(stroke) }
      markup.add(@spans(stroke.key.markup, position, strike))
    }

    markup.add("</text:p>")
  }

  markup
}

fn Typist.spans(edit self, content: Str, position: Str, strike: Str) -> Text {
  match @choose(3) {
    0 => in_style(@new_style("text", position, strike), content)
    1 => {
      inner = in_style(@new_style("text", position, italic), content)
      in_style(@new_style("text", strike, ""), inner)
    }
    else => "<text:a text:style-name='{@new_style("text", position, strike)}'>{content}</text:a>"
  }
}

fn Typist.position(edit self, stroke: Stroke) -> Text {
  value = if @choose(2) == 0 { stroke.height.position } else { stroke.height.as_percent }
  "style:text-position='{value}'"
}

fn Typist.strike(edit self, stroke: Stroke) -> Text {
  line = if not stroke.is_struck { "none" } else if @choose(2) == 0 { "solid" } else { "wave" }
  "style:text-line-through-style='{line}'"
}

// Returns the name of a new style that has both properties, as its own or by inheritance.
fn Typist.new_style(edit self, family: Str, first: Str, second: Str) -> Text {
  @styles_made += 1
  name = "T{@styles_made}"
  match @choose(4) {
    0 => @automatic.add(style(name, "{first} {second}", family: family))
    1 => @common.add(style(name, "{first} {second}", family: family))
    2 => {
      @automatic.add(style(name, "", "{name}a", family))
      @common.add(style("{name}a", first, "{name}b", family) + style("{name}b", second, "", family))
    }
    else => {
      overridden = if first.contains("position") { "style:text-position='super'" } else { "" }
      @automatic.add(style(name, first, "{name}a", family))
      @common.add(style("{name}a", "{overridden} {second}", family: family))
    }
  }

  name
}
