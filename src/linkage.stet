// The proof that clustering joins each two branches at the mean similarity of their sequences.
part of tree

// What holds between one join and the next.
spec fn Forest.keeps_means(self, table: Table) -> Bool {
  @is_triangle()
    and joins_at_means(@nodes, table)
    and (every a in 0..@roots.size {
      if @roots[a] is some(id) {
        0 <= id < @nodes.size and @nodes[id].size == sequences_under(@nodes, id).size
      }
    })
    and every a in 0..@roots.size {
      every b in 0..@roots.size { @has_mean(table, a, b) }
    }
}

spec fn Forest.is_triangle(self) -> Bool {
  @similarities.size == @roots.size and every a, line in @similarities { line.size == a }
}

spec fn Forest.has_mean(self, table: Table, a: Int, b: Int) -> Bool {
  if a != b and @is_open(a) and @is_open(b) {
    is_mean(entry(@similarities, a, b), table, @sequences(a), @sequences(b))
  }
}

spec fn Forest.is_open(self, a: Int) -> Bool { 0 <= a < @roots.size and @roots[a] is not none }

spec fn Forest.sequences(self, a: Int) -> [Int] {
  if 0 <= a < @roots.size and @roots[a] is some(id) { sequences_under(@nodes, id) } else { [] }
}

// The similarity that x will have with a and b, once those are joined.
spec fn merged(forest: Forest, a: Int, b: Int, x: Int) -> Int {
  (size_a, size_b) = (forest.sequences(a).size, forest.sequences(b).size)
  sum = size_a * entry(forest.similarities, a, x) + size_b * entry(forest.similarities, b, x)
  sum / max(size_a + size_b, 1)
}

spec fn is_join_of(before: Forest, after: Forest, a: Int, b: Int) -> Bool {
  (id, count) = (before.nodes.size, before.roots.size)
  a < b
    and before.is_open(a)
    and before.is_open(b)
    and after.nodes.size == id + 1
    and starts_with_joins(after.nodes, before.nodes)
    and after.nodes[id].children is some((top, bottom))
    and before.roots[a] == top
    and before.roots[b] == bottom
    and after.nodes[id].similarity == entry(before.similarities, a, b)
    and after.nodes[id].size == before.sequences(a).size + before.sequences(b).size
    and after.roots.size == count
    and after.roots[a] == id
    and after.roots[b] is none
    and (every x in 0..count { x == a or x == b or after.roots[x] == before.roots[x] })
    and after.is_triangle()
    and (every x in 0..count {
      if x != a and after.is_open(x) { entry(after.similarities, a, x) == merged(before, a, b, x) }
    })
    and every x in 0..count {
      every y in 0..count {
        if x != y and x != a and y != a {
          entry(after.similarities, x, y) == entry(before.similarities, x, y)
        }
      }
    }
}

// Only the nodes' places on the screen may differ.
spec fn starts_with_joins(nodes: [Node], earlier: [Node]) -> Bool {
  earlier.size <= nodes.size and every id in 0..earlier.size {
    nodes[id].children == earlier[id].children
      and nodes[id].similarity == earlier[id].similarity
      and nodes[id].size == earlier[id].size
  }
}

proof fn join_keeps_means(before: Forest, after: Forest, table: Table, a: Int, b: Int) {
  require before.keeps_means(table), is_join_of(before, after, a, b)
  claim after.keeps_means(table)

  same_joins_same_means(before.nodes, after.nodes, table)
  prove after.sequences(a) == before.sequences(a) + before.sequences(b)

  prove every x in 0..after.roots.size {
    if x != a and after.is_open(x) { after.has_mean(table, a, x) and after.has_mean(table, x, a) }
  } by {
    mean_of_means(
      table,
      before.sequences(a),
      before.sequences(b),
      before.sequences(x),
      entry(before.similarities, a, x),
      entry(before.similarities, b, x),
    )
    mean_is_symmetric(merged(before, a, b, x), table, after.sequences(a), after.sequences(x))
  }

  prove every x in 0..after.roots.size {
    every y in 0..after.roots.size { after.has_mean(table, x, y) }
  } by {
    prove before.has_mean(table, x, y)  // A pair that the join left alone keeps its mean.
  }
}

proof fn same_joins_same_means(earlier: [Node], nodes: [Node], table: Table) {
  require starts_with_joins(nodes, earlier), joins_at_means(earlier, table)
  claim every id in 0..earlier.size { sequences_under(nodes, id) == sequences_under(earlier, id) }
  claim every id in 0..earlier.size { joins_at_mean(nodes, table, id) }
}

proof fn mean_of_means(table: Table, a: [Int], b: [Int], other: [Int], with_a: Int, with_b: Int) {
  require is_mean(with_a, table, a, other),
    is_mean(with_b, table, b, other),
    with_a >= 0,
    with_b >= 0

  spec mean = (a.size * with_a + b.size * with_b) / (a.size + b.size)
  claim is_mean(mean, table, a + b, other)
}

proof fn mean_is_symmetric(figure: Int, table: Table, one: [Int], other: [Int]) {
  require is_mean(figure, table, one, other)
  claim is_mean(figure, table, other, one)

  sum_is_symmetric(table, one, other)
}

proof fn sum_is_symmetric(table: Table, one: [Int], other: [Int]) {
  claim sum_across(table, one, other) == sum_across(table, other, one)

  if one.last() is some(last) {
    sum_is_symmetric(table, one[..one.size - 1], other)
    sum_with_one_more(table, other, one[..one.size - 1], last)
  }
}

proof fn sum_with_one_more(table: Table, one: [Int], other: [Int], added: Int) {
  claim sum_across(table, one, other + [added])
    == sum_across(table, one, other) + sum_with(table, added, one)

  if one.size > 0 { sum_with_one_more(table, one[..one.size - 1], other, added) }
}

proof fn strangers_join_at_zero(nodes: [Node], rows: [List<u8>], table: Table, id: Int) {
  require has_identities(table, rows), 0 <= id < nodes.size
  require joins_at_mean(nodes, table, id), joins_strangers(nodes, rows, id)
  claim nodes[id].similarity == 0

  if nodes[id].children is some((top, bottom)) {
    spec (one, other) = (sequences_under(nodes, top), sequences_under(nodes, bottom))
    prove every a in one {
      every b in other { entry(table, a, b) == 0 }
    } by {
      if 0 <= a < rows.size and 0 <= b < rows.size {
        similarity.gaps_alone_give_nothing(rows[b], rows[a])
      }
    }

    prove sum_across(table, one, other) == 0
  }
}
