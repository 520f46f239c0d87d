// A similarity tree, by average linkage (UPGMA).
import ./columns
import ./similarity { Comparable, Similarity }

// A sequence, or two nodes that were joined. Its sequences are `size` neighbors in the tree's
// order.
pub data Node { children: (Int, Int)?, similarity: Similarity, size: Int, first: Int = 0 }

pub type Tree {
  // First a leaf for each sequence, then each join after its children, so the root is last.
  pub readonly nodes: List<Node>,
  pub readonly order: List<Int>,  // The sequences from top to bottom.
}
  claim every sequence in @order { 0 <= sequence < @order.size }

// Row a holds a's similarity with each of those before it.
pub type Table = List<List<Similarity>>

pub fn of_rows(rows: [List<u8>]) -> Tree {
  claim result.order.size == rows.size

  cluster(identities(rows))
}

fn identities(rows: [List<u8>]) -> Table {
  claim result.size == rows.size and every a, line in result {
    line.size == a and every b in 0..a { line[b] == similarity.of_pair(rows[a], rows[b]) }
  }

  comparable = rows.map(row => Comparable(row))
  List.filled_by(
    rows.size,
    a => List.filled_by(a, b => similarity.between(comparable[a], comparable[b])),
  )
}

// The tree depends on nothing but the pairs' identities, so gaps have no other way to shape it.
pub fn follows_identities(a: [List<u8>], b: [List<u8>]) -> Bool {
  proved require a.size == b.size and every i in 0..a.size {
    every j in 0..i {
      similarity.of_pair(a[i], a[j]) == similarity.of_pair(b[i], b[j])
    }
  }

  claim result

  of_rows(a) == of_rows(b)
}

// So a gap that every sequence shares doesn't change it at all.
pub fn ignores_empty_column(before: [List<u8>], after: [List<u8>], at: Int) -> Bool {
  proved require columns.gains_empty(before, after, at)
  proved require every row in before { row.size == before[0].size }
  claim result

  prove every i in 0..before.size {
    every j in 0..i {
      similarity.of_pair(before[i], before[j]) == similarity.of_pair(after[i], after[j])
    }
  } by {
    similarity.shared_gap_adds_nothing(before[i], before[j], at)
  }

  follows_identities(before, after)
}

// The clusters that haven't been joined yet. Each is known by its earliest sequence.
type Forest { nodes: List<Node>, roots: List<Int?>, similarities: Table }

fn Forest.between(self, a: Int, b: Int) -> Similarity { @similarities[max(a, b)][min(a, b)] }

fn Forest.root(self, a: Int) -> Int { @roots[a] else panic("that cluster was already joined") }

// In a tie, this returns `preferred`, or else the earliest.
fn Forest.nearest(self, a: Int, preferred: Int?) -> Int {
  var best = preferred
  for b, root in @roots {
    if b == a or root is none { continue }
    if best is some(known) and @between(a, b) <= @between(a, known) { continue }
    best = b
  }

  best else panic("there's another cluster")
}

fn Forest.join(edit self, a: Int, b: Int) {
  require a < b

  (size_a, size_b) = (@nodes[@root(a)].size, @nodes[@root(b)].size)
  size = size_a + size_b
  @nodes.push(Node { children: (@root(a), @root(b)), similarity: @between(a, b), size })
  @roots[a] = @nodes.size - 1
  @roots[b] = none
  for other in 0..@roots.size {
    if other == a or @roots[other] is none { continue }
    mean = (size_a * @between(a, other) + size_b * @between(b, other)) / size
    @similarities[max(a, other)][min(a, other)] = i32(mean)
  }
}

// Follows a chain of nearest neighbors until two are each other's, and joins those. That takes
// quadratic time, and gives the tree that always joining the most similar pair would.
pub fn cluster(take similarities: Table) -> Tree {
  require similarities.size > 0
  claim result.order.size == old similarities.size

  count = similarities.size
  var forest = Forest {
    nodes: List.filled(count, Node { children: none, similarity: similarity.whole, size: 1 }),
    roots: List.filled_by(count, a => some(a)),
    similarities,
  }

  var chain = List<Int>()
  while forest.nodes.size < 2 * count - 1 {
    invariant every id in count..forest.nodes.size { forest.nodes[id].children is not none }

    if chain.is_empty() { chain.push(0) }
    tip = chain[chain.size - 1]
    previous = chain.get(chain.size - 2).map(a => a)
    next = forest.nearest(tip, previous)
    if next == previous {
      forest.join(min(tip, next), max(tip, next))
      chain.truncate(chain.size - 2)
    } else {
      chain.push(next)
    }
  }

  laid_out(take forest.nodes, count)
}

// The branch with the earlier sequence goes on top, so rows move only when the branching changes.
fn laid_out(take nodes: List<Node>, count: Int) -> Tree {
  proved require count > 0 and every id in count..nodes.size { nodes[id].children is not none }
  claim result.order.size == count

  var order = List.filled(count, 0)
  for id in reverse 0..nodes.size {
    invariant every other in count..nodes.size { nodes[other].children is not none }
    invariant order.size == count and every sequence in order { 0 <= sequence < count }

    first = nodes[id].first
    if nodes[id].children is some((top, bottom)) {
      nodes[top].first = first
      nodes[bottom].first = first + nodes[top].size
    } else {
      order[first] = id
    }
  }

  Tree { nodes, order }
}

// Where a sequence comes in the order.
pub fn Tree.position(self, sequence: Int) -> Int { @nodes[sequence].first }

pub fn Tree.members(self, node: Node) -> [Int] { @order[node.first..node.first + node.size] }

pub fn Tree.root(self) -> Node { @nodes[@nodes.size - 1] }
