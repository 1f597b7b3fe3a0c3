// Works out the look that a file's styles give to its text. A style's name means nothing outside
// its own file.
import ./flat_xml { Element, Node }
import ./formatted { Level, Look }

// What a style says. The rest is left as it is in the text around it.
data Setting { level: Level? = none, is_struck: Bool? = none }

fn Setting.over(self, parent: Setting) -> Setting {
  Setting { level: @level else parent.level, is_struck: @is_struck else parent.is_struck }
}

fn Setting.applied(self, outer: Look) -> Look {
  Look { level: @level else outer.level, is_struck: @is_struck else outer.is_struck }
}

// An automatic style may have a common one's name, and even inherit from it.
data Key { family: Text, name: Text, is_automatic: Bool }
data Style { own: Setting, parent: Text? }

pub type Styles {
  pub readonly base: Look = Look {},    // The look of text that has no style.
  settings: Map<Key, Setting> = Map(),  // Each has what it inherits too.
  parents: Map<Key, Text> = Map(),
}

// Reads the styles of the document that `nodes` begins with, and not of any that it embeds.
pub fn read(nodes: [Node]) -> Styles {
  var base = Look {}, defined = Map<Key, Style>(), parents = Map<Key, Text>()
  for (list_at, list) in flat_xml.children(nodes, 0) {
    if list.name is not "office:styles" | "office:automatic-styles" { continue }
    for (at, style) in flat_xml.children(nodes, list_at) {
      family = style.get("style:family") else ""
      if family is not "text" | "paragraph" { continue }
      own = setting_of(nodes, at)
      if style.name == "style:default-style" { base = own.applied(base) }
      name = style.get("style:name") else continue
      key = Key { family, name, is_automatic: list.name == "office:automatic-styles" }
      defined[key] = Style { own, parent: style.get("style:parent-style-name") }
      if defined[key].parent is some(parent) { parents[key] = parent }
    }
  }

  Styles { base, settings: with_inheritance(defined), parents }
}

fn with_inheritance(defined: Map<Key, Style>) -> Map<Key, Setting> {
  var settings = Map<Key, Setting>()
  for first, _ in defined {
    // Each style is entered as it's reached, so the climb ends even if the parents form a circle.
    var chain = List<Key>(), next: Key? = first
    while next is some(key) and not settings.has(key) {
      settings[key] = defined[key].own
      chain.push(key)
      next = parent_of(key, defined)
    }

    var inherited = if next is some(key) { settings[key] } else { Setting {} }
    for _, key in reverse chain {
      inherited = settings[key].over(inherited)
      settings[key] = inherited
    }
  }

  settings
}

// A parent should be a common style, but an automatic one will do if there's no other.
fn parent_of(child: Key, defined: Map<Key, Style>) -> Key? {
  name = try defined[child].parent
  keys = [false, true].map(is_automatic => Key { family: child.family, name, is_automatic })
  keys.first_where(key => defined.has(key))
}

fn setting_of(nodes: [Node], style: Size) -> Setting {
  for (_, properties) in flat_xml.children(nodes, style) {
    if properties.name != "style:text-properties" { continue }
    return Setting { level: level_of(properties), is_struck: is_struck(properties) }
  }

  Setting {}
}

// A position is "super", "sub" or a percentage, and may be followed by the characters' size.
fn level_of(properties: Element) -> Level? {
  position = try (try properties.get("style:text-position")).words().first()
  if position == "super" { return :raised }
  if position == "sub" { return :lowered }
  height = try position.trim_suffix("%").to_float()
  if height > 0.0 { :raised } else if height < 0.0 { :lowered } else { :baseline }
}

// Either attribute asks for a line, unless one of them is "none".
fn is_struck(properties: Element) -> Bool? {
  line = properties.get("style:text-line-through-style")
  count = properties.get("style:text-line-through-type")
  if line is none and count is none { none } else { line != "none" and count != "none" }
}

// Returns the look of the text in an element, where the text around it has the look `outer`.
pub fn Styles.look_in(self, element: Element, outer: Look) -> Look {
  family = match element.name {
    "text:p" | "text:h" => "paragraph"
    "text:span" | "text:a" => "text"
    "office:annotation" =>
      return @applied("paragraph", element.get("draw:text-style-name") else "", outer)
    else => return outer
  }

  var look = @applied(family, element.get("text:style-name") else "", outer)
  for name in (element.get("text:class-names") else "").words() {
    look = @applied(family, name, look)
  }

  look
}

fn Styles.applied(self, family: Str, name: Str, outer: Look) -> Look {
  key = Key { family, name, is_automatic: true }
  setting = @settings.get(key) else @settings.get(Key { ..key, is_automatic: false })
  if setting is some(found) { found.applied(outer) } else { outer }
}

// Returns the name of the style that a user sees. A word processor hides it behind an automatic one
// wherever the text was edited.
pub fn Styles.common_name(self, family: Str, name: Str) -> Text {
  copy (@parents.get(Key { family, name, is_automatic: true }) else name)
}
