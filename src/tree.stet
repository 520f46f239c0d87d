// A similarity tree, by average linkage (UPGMA).
part linkage

import ./columns
import ./similarity { Comparable, Similarity }

// A sequence, or two nodes that were joined. Its sequences are `size` neighbors in the tree's
// order.
pub data Node { children: (Int, Int)?, similarity: Similarity, size: Int, first: Int = 0 }

pub type Tree {
  // First a leaf for each sequence, then each join after its children, so the root is last.
  pub readonly nodes: List<Node>,
  pub readonly order: List<Int>,  // The sequences from top to bottom.
}
  claim every sequence in @order { 0 <= sequence < @order.size }

// Row a holds a's similarity with each of those before it.
pub type Table = List<List<Similarity>>

pub fn of_rows(rows: [List<u8>]) -> Tree {
  claim result.order.size == rows.size

  // Two branches are never joined more closely than their sequences' identities warrant.
  claim joins_at_means(result.nodes, identities(rows))

  // Two branches that have nothing in common but gaps are joined at 0%.
  claim every id, node in result.nodes {
    if joins_strangers(result.nodes, rows, id) { node.similarity == 0 }
  }

  table = identities(rows)
  spec known = table
  tree = cluster(table)
  prove every id, node in tree.nodes {
    if joins_strangers(tree.nodes, rows, id) { node.similarity == 0 }
  } by {
    strangers_join_at_zero(tree.nodes, rows, known, id)
  }

  tree
}

spec fn has_identities(table: Table, rows: [List<u8>]) -> Bool {
  table.size == rows.size and every a, line in table {
    line.size == a and every b in 0..a { line[b] == similarity.of_pair(rows[a], rows[b]) }
  }
}

fn identities(rows: [List<u8>]) -> Table {
  claim has_identities(result, rows)

  comparable = rows.map(row => Comparable(row))
  List.filled_by(
    rows.size,
    a => List.filled_by(a, b => similarity.between(comparable[a], comparable[b])),
  )
}

// The tree depends on nothing but the pairs' identities, so gaps have no other way to shape it.
pub fn follows_identities(a: [List<u8>], b: [List<u8>]) -> Bool {
  proved require a.size == b.size and every i in 0..a.size {
    every j in 0..i {
      similarity.of_pair(a[i], a[j]) == similarity.of_pair(b[i], b[j])
    }
  }

  claim result

  of_rows(a) == of_rows(b)
}

// So a gap that every sequence shares doesn't change it at all.
pub fn ignores_empty_column(before: [List<u8>], after: [List<u8>], at: Int) -> Bool {
  proved require columns.gains_empty(before, after, at)
  proved require every row in before { row.size == before[0].size }
  claim result

  prove every i in 0..before.size {
    every j in 0..i {
      similarity.of_pair(before[i], before[j]) == similarity.of_pair(after[i], after[j])
    }
  } by {
    similarity.shared_gap_adds_nothing(before[i], before[j], at)
  }

  follows_identities(before, after)
}

// The sequences in a branch.
spec fn sequences_under(nodes: [Node], id: Int) -> [Int] {
  decreases id

  if not 0 <= id < nodes.size { return [] }
  (top, bottom) = nodes[id].children else return [id]
  if not (0 <= top < id and 0 <= bottom < id) { return [] }
  sequences_under(nodes, top) + sequences_under(nodes, bottom)
}

spec fn entry(table: Table, a: Int, b: Int) -> Int {
  (row, column) = (max(a, b), min(a, b))
  if 0 <= column and row < table.size and column < table[row].size { table[row][column] } else { 0 }
}

// The sum over every pair that has one sequence from each side.
spec fn sum_across(table: Table, one: [Int], other: [Int]) -> Int {
  one.sum(a => sum_with(table, a, other))
}

spec fn sum_with(table: Table, a: Int, other: [Int]) -> Int { other.sum(b => entry(table, a, b)) }

// The figure is never above the mean of those pairs. Each earlier join may have rounded it down by
// a millionth, so for two single sequences it's exact.
spec fn is_mean(figure: Int, table: Table, one: [Int], other: [Int]) -> Bool {
  pairs = one.size * other.size
  rounding = one.size + other.size - 2
  one.size > 0
    and other.size > 0
    and figure * pairs <= sum_across(table, one, other) <= (figure + rounding) * pairs
}

spec fn joins_at_mean(nodes: [Node], table: Table, id: Int) -> Bool {
  if nodes[id].children is some((top, bottom)) {
    0 <= top < id
      and 0 <= bottom < id
      and is_mean(
        nodes[id].similarity,
        table,
        sequences_under(nodes, top),
        sequences_under(nodes, bottom),
      )
  }
}

spec fn joins_at_means(nodes: [Node], table: Table) -> Bool {
  every id in 0..nodes.size { joins_at_mean(nodes, table, id) }
}

spec fn joins_strangers(nodes: [Node], rows: [List<u8>], id: Int) -> Bool {
  (top, bottom) = nodes[id].children else return false
  every a in sequences_under(nodes, top) {
    every b in sequences_under(nodes, bottom) {
      if 0 <= a < rows.size and 0 <= b < rows.size { similarity.share_only_gaps(rows[a], rows[b]) }
    }
  }
}

// The clusters that haven't been joined yet. Each is known by its earliest sequence.
type Forest { nodes: List<Node>, roots: List<Int?>, similarities: Table }

fn Forest.between(self, a: Int, b: Int) -> Similarity { @similarities[max(a, b)][min(a, b)] }

fn Forest.root(self, a: Int) -> Int { @roots[a] else panic("that cluster was already joined") }

// In a tie, this returns `preferred`, or else the earliest.
fn Forest.nearest(self, a: Int, preferred: Int?) -> Int {
  var best = preferred
  for b, root in @roots {
    if b == a or root is none { continue }
    if best is some(known) and @between(a, b) <= @between(a, known) { continue }
    best = b
  }

  best else panic("there's another cluster")
}

// `table` is the single sequences' similarities, which only the proof needs.
fn Forest.join(edit self, a: Int, b: Int, table: ProofOnly<Table>) {
  require a < b
  proved require @keeps_means(table)
  claim @keeps_means(table) by { join_keeps_means(old self, self, table, a, b) }
  claim is_join_of(old self, self, a, b)

  spec before = self
  (size_a, size_b) = (@nodes[@root(a)].size, @nodes[@root(b)].size)
  size = size_a + size_b
  @nodes.push(Node { children: (@root(a), @root(b)), similarity: @between(a, b), size })
  @roots[a] = @nodes.size - 1
  @roots[b] = none
  for other in 0..@roots.size {
    invariant every x in 0..@roots.size {
      every y in 0..@roots.size {
        if x != y and x != a and y != a {
          entry(@similarities, x, y) == entry(before.similarities, x, y)
        }
      }
    }

    invariant every x in 0..@roots.size {
      if x != a and @roots[x] is not none {
        entry(@similarities, a, x)
          == if x < other { merged(before, a, b, x) } else { entry(before.similarities, a, x) }
      }
    }

    if other == a or @roots[other] is none { continue }
    mean = (size_a * @between(a, other) + size_b * @between(b, other)) / size
    @similarities[max(a, other)][min(a, other)] = i32(mean)
  }
}

// Follows a chain of nearest neighbors until two are each other's, and joins those. That takes
// quadratic time, and gives the tree that always joining the most similar pair would.
pub fn cluster(take similarities: Table) -> Tree {
  require similarities.size > 0
  proved require every a, line in similarities { line.size == a }
  claim joins_at_means(result.nodes, old similarities)
  claim result.order.size == old similarities.size

  count = similarities.size
  table: ProofOnly<Table> = proof_only(similarities)
  var forest = Forest {
    nodes: List.filled(count, Node { children: none, similarity: similarity.whole, size: 1 }),
    roots: List.filled_by(count, a => some(a)),
    similarities,
  }

  var chain = List<Int>()
  while forest.nodes.size < 2 * count - 1 {
    // Each pair of branches is as alike as the mean of their sequences.
    invariant forest.keeps_means(table)

    if chain.is_empty() { chain.push(0) }
    tip = chain[chain.size - 1]
    previous = chain.get(chain.size - 2).map(a => a)
    next = forest.nearest(tip, previous)
    if next == previous {
      forest.join(min(tip, next), max(tip, next), table)
      chain.truncate(chain.size - 2)
    } else {
      chain.push(next)
    }
  }

  spec nodes = forest.nodes
  tree = laid_out(take forest.nodes, count)
  proof same_joins_same_means(nodes, tree.nodes, table)
  tree
}

// The branch with the earlier sequence goes on top, so rows move only when the branching changes.
fn laid_out(take nodes: List<Node>, count: Int) -> Tree {
  proved require count > 0 and every id in count..nodes.size { nodes[id].children is not none }
  claim result.order.size == count
  claim result.nodes.size == old nodes.size and starts_with_joins(result.nodes, old nodes)

  var order = List.filled(count, 0)
  for id in reverse 0..nodes.size {
    first = nodes[id].first
    if nodes[id].children is some((top, bottom)) {
      nodes[top].first = first
      nodes[bottom].first = first + nodes[top].size
    } else {
      order[first] = id
    }
  }

  Tree { nodes, order }
}

// Where a sequence comes in the order.
pub fn Tree.position(self, sequence: Int) -> Int { @nodes[sequence].first }

pub fn Tree.members(self, node: Node) -> [Int] { @order[node.first..node.first + node.size] }

pub fn Tree.root(self) -> Node { @nodes[@nodes.size - 1] }
