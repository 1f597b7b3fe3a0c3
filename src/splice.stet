// Adds markup to a document, and leaves all that was there as it was.
import ./document { Position }
import ./flat_xml { Node }

pub data Insertion { position: Position, nodes: List<Node> }

type Chunk = kept(Node) | added(List<Node>)

// A document is compared a byte of text at a time, since an insertion may cut a text node in two.
spec type Atom = byte(u8) | markup(Node)

spec fn atoms(node: Node) -> [Atom] {
  if node is :text(text) { text.bytes.map(byte => Atom.byte(byte)) } else { [Atom.markup(node)] }
}

spec fn kept_atoms(chunks: [Chunk]) -> [Atom] {
  chunks.flat_map(chunk => if chunk is :kept(node) { atoms(node) } else { [] })
}

// Insertions at one position stay in their order.
pub fn splice(nodes: [Node], insertions: [Insertion]) -> List<Node> {
  in_order = insertions.sorted_by(it => (it.position.node, it.position.offset))
  var spliced = List<Node>()
  for chunk in take interleave(nodes, in_order) {
    match take chunk {
      :kept(node) => spliced.push(node)
      :added(more) => spliced.append(more)
    }
  }

  spliced
}

fn interleave(nodes: [Node], insertions: [Insertion]) -> List<Chunk> {
  // Without what's added, the result has just the same text and markup, in the same order.
  claim kept_atoms(result) == nodes.flat_map(node => atoms(node))

  var chunks = List<Chunk>(), next = 0
  for at, node in nodes {
    first = next
    while next < insertions.size and insertions[next].position.node == at { next += 1 }
    chunks.append(cut(node, insertions[first..next]))
  }

  chunks
}

fn cut(node: Node, insertions: [Insertion]) -> List<Chunk> {
  claim kept_atoms(result) == atoms(node)

  :text(text) = node else return insertions.map(it => Chunk.added(it.nodes)) + [Chunk.kept(node)]
  var chunks = List<Chunk>(), start = 0
  for insertion in insertions {
    invariant kept_atoms(chunks) == text.bytes[..start].map(byte => Atom.byte(byte))

    end = insertion.position.offset
    chunks.push(:kept(:text(text[start..end])))
    chunks.push(:added(insertion.nodes))
    start = end
  }

  chunks.push(:kept(:text(text[start..])))
  chunks
}
