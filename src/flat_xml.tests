// These tests call the real Python code, in its sandbox.

fn names(source: Str) -> List<Text> {
  parse(source).filter_map(node => if node is :open(opened) { opened.name } else { none })
}

test "text, entities and CDATA arrive as one node" {
  expect parse("<a>x &amp; <![CDATA[<y>]]><!--z--></a>")[1..]
    == [Node.text("x & <y>"), :verbatim("<!--z-->"), :close]
}

test "names get their usual prefixes" {
  uri = "urn:oasis:names:tc:opendocument:xmlns:text:1.0"
  expect names("<t:p xmlns:t='{uri}'><span xmlns='{uri}'/></t:p>") == ["text:p", "text:span"]
  expect names("<text:p xmlns:text='urn:other'/>") != ["text:p"]
}

test "a prefix that only a formula uses is kept" {
  expect write(parse("<a><b xmlns:of='urn:of' f='of:=1'/></a>")).contains(`xmlns:of="urn:of"`)
}

test "a file's own encoding is honored" {
  source = concat(["<?xml version='1.0' encoding='ISO-8859-1'?><a>2", [0xb0], "C</a>"])
  expect parse(source)[1] == :text("2°C")
}

test "what isn't plain XML is refused" {
  source = each(
    "",
    "PK\x03\x04",
    "<a><b></a>",
    "<x:a/>",
    "<?xml version='1.0' encoding='runes'?><a/>",
    "<?xml version='1.0' encoding='shift_jis'?><a/>",
    "<!DOCTYPE a [<!ENTITY e 'x'>]><a>&e;</a>",
  )

  expect parse(source) fails Malformed { .. }
}

test "deep nesting is read and written" {
  nodes = parse("<a>".repeat(50_000) + "</a>".repeat(50_000))
  expect closing(nodes, 1) == 99_998 and write(nodes).ends_with("</a></a>\n")
}

test "what's written reads back the same" {
  nodes = parse("""
    <a xmlns="urn:a" xmlns:b="urn:b" b:c="&quot;&lt;&amp;&#9;&#10;&#13;'" xml:id="é">
      &lt;&amp;]]&gt;&#13;<b:d xmlns:b="urn:c" xmlns=""><e/></b:d><?keep this?>
    </a>
    """)

  expect parse(write(nodes)) == nodes
}
