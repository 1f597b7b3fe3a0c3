"""Parses XML with ElementTree, into the flat list of nodes that flat_xml.stet describes."""
from xml.etree import ElementTree

from stet import Element, Malformed, Node

OASIS = "urn:oasis:names:tc:opendocument:xmlns:"
USUAL_PREFIXES = {
    "office": OASIS + "office:1.0",
    "text": OASIS + "text:1.0",
    "table": OASIS + "table:1.0",
    "style": OASIS + "style:1.0",
    "draw": OASIS + "drawing:1.0",
    "dr3d": OASIS + "dr3d:1.0",
    "fo": OASIS + "xsl-fo-compatible:1.0",
    "dc": "http://purl.org/dc/elements/1.1/",
    "xlink": "http://www.w3.org/1999/xlink",
    "loext": "urn:org:documentfoundation:names:experimental:office:xmlns:loext:1.0",
    "xml": "http://www.w3.org/XML/1998/namespace",
}


class Flattener:
    """A target for ElementTree's parser, which lists the nodes in place of building a tree."""

    def __init__(self):
        self.nodes = []
        self.pending_text = []
        self.depth = 0
        self.namespaces = dict(USUAL_PREFIXES)
        self.prefixes = {uri: prefix for prefix, uri in USUAL_PREFIXES.items()}

    def doctype(self, *_):
        # OpenDocument has no use for one, and its entities could expand to any size.
        raise Malformed("it has a DOCTYPE")

    def start_ns(self, prefix, uri):
        # A prefix that no name uses is kept too, since a formula in an attribute may need it.
        is_free = prefix and prefix not in self.namespaces
        if not uri or (uri in self.prefixes and not is_free):
            return
        number = len(self.namespaces)
        while not prefix or prefix in self.namespaces:
            prefix, number = f"ns{number}", number + 1
        self.namespaces[prefix] = uri
        self.prefixes.setdefault(uri, prefix)

    def prefixed(self, name):
        if not name.startswith("{"):
            return name
        uri, _, local = name[1:].rpartition("}")
        return f"{self.prefixes[uri]}:{local}"

    def add(self, node):
        if self.pending_text:
            self.nodes.append(Node.text("".join(self.pending_text)))
            self.pending_text.clear()
        self.nodes.append(node)

    def start(self, tag, attributes):
        pairs = [(self.prefixed(name), value) for name, value in attributes.items()]
        self.add(Node.open(Element(self.prefixed(tag), pairs)))
        self.depth += 1

    def end(self, _tag):
        self.add(Node.close)
        self.depth -= 1

    def data(self, text):
        self.pending_text.append(text)

    def comment(self, text):
        if self.depth > 0:
            self.add(Node.verbatim(f"<!--{text}-->"))

    def pi(self, target, text):
        if self.depth > 0:
            self.add(Node.verbatim(f"<?{target} {text}?>"))

    def close(self):
        match self.nodes[0]:
            case Node.open(root):
                root.attributes[:0] = [
                    (f"xmlns:{prefix}", uri) for prefix, uri in self.namespaces.items() if prefix != "xml"
                ]
        return self.nodes


def parse(source):
    parser = ElementTree.XMLParser(target=Flattener())
    try:
        parser.feed(source)
        return parser.close()
    except (ElementTree.ParseError, LookupError, ValueError) as error:
        # The last two are how the parser refuses an encoding.
        raise Malformed(str(error)) from None
