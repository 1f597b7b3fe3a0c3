// Adds markup to a document, and leaves all that was there as it was.
import ./document { Position }
import ./flat_xml { Node }

pub data Insertion { position: Position, nodes: List<Node> }

type Piece = kept(Node) | added(List<Node>)

// A document is compared a byte of text at a time, since an insertion may cut a text node in two.
spec type Atom = byte(u8) | markup(Node)

spec fn atoms(node: Node) -> [Atom] {
  if node is :text(text) { text.bytes.map(byte => Atom.byte(byte)) } else { [Atom.markup(node)] }
}

spec fn kept_atoms(pieces: [Piece]) -> [Atom] {
  pieces.flat_map(piece => if piece is :kept(node) { atoms(node) } else { [] })
}

// Insertions at one position stay in their order.
pub fn splice(nodes: [Node], insertions: [Insertion]) -> List<Node> {
  in_order = insertions.sorted_by(it => (it.position.node, it.position.offset))
  var spliced = List<Node>()
  for piece in take interleave(nodes, in_order) {
    match take piece {
      :kept(node) => spliced.push(node)
      :added(more) => spliced.append(more)
    }
  }

  spliced
}

fn interleave(nodes: [Node], insertions: [Insertion]) -> List<Piece> {
  // Without what's added, the result has just the same text and markup, in the same order.
  claim kept_atoms(result) == nodes.flat_map(node => atoms(node))

  var pieces = List<Piece>(), next = 0
  for at, node in nodes {
    first = next
    while next < insertions.size and insertions[next].position.node == at { next += 1 }
    pieces.append(cut(node, insertions[first..next]))
  }

  pieces
}

fn cut(node: Node, insertions: [Insertion]) -> List<Piece> {
  claim kept_atoms(result) == atoms(node)

  :text(text) = node else return insertions.map(it => Piece.added(it.nodes)) + [Piece.kept(node)]
  var pieces = List<Piece>(), start = 0
  for insertion in insertions {
    invariant kept_atoms(pieces) == text.bytes[..start].map(byte => Atom.byte(byte))

    end = insertion.position.offset
    pieces.push(:kept(:text(text[start..end])))
    pieces.push(:added(insertion.nodes))
    start = end
  }

  pieces.push(:kept(:text(text[start..])))
  pieces
}
