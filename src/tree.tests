import ./samples { Sample, aligned }

// The tree in Newick's notation, with the sequences named as `aligned` names them.
fn newick(tree: Tree, id: Int) -> Text {
  (top, bottom) = tree.nodes[id].children else return "{Char(u8('a' + id))}"
  "({newick(tree, top)},{newick(tree, bottom)})"
}

fn shape_of(rows: [Str]) -> Text {
  tree = of_rows(aligned(rows).rows)
  newick(tree, tree.nodes.size - 1)
}

test "the most alike are joined first, and become neighbors" {
  rows = ["MKVLA", "WDDEA", "MKVLG", "WDDCC"]
  expect shape_of(rows) == "((a,c),(b,d))"
  expect of_rows(aligned(rows).rows).order == [0, 2, 1, 3]
}

test "one sequence, and sequences that all tie, keep the file's order" {
  expect shape_of(["M"]) == "a"
  expect shape_of(["M", "M", "M"]) == "((a,b),c)"
}

test "two sequences that are mostly the same gaps aren't relatives" {
  rows = ["MKV---------", "WDE---------", "MKAGGGGGGGGG", "WDCPPPPPPPPP"]
  expect shape_of(rows) == "((a,c),(b,d))"
}

test "empty columns don't change the tree" (sample: Sample, place: u8) {
  var sheet = sample.alignment()
  before = of_rows(sheet.rows)
  for _ in 0..20 { sheet.insert_column(place % sheet.width()) }
  expect of_rows(sheet.rows) == before
}

test "each join is at the mean similarity of its sides, and no later than its parent" (
  sample: Sample,
) {
  rows = sample.alignment().rows
  tree = of_rows(rows)
  expect tree.order.sorted() == List.filled_by(rows.size, i => i)
  for node in tree.nodes {
    (top, bottom) = node.children else continue
    pairs = tree.members(tree.nodes[top]).flat_map(a => {
      tree.members(tree.nodes[bottom])
        .map(b => Int(similarity.between(Comparable(rows[a]), Comparable(rows[b]))))
    })

    // Each earlier join may have rounded down by one.
    expect 0 <= pairs.sum() / pairs.size - node.similarity < node.size
    expect node.similarity <= min(tree.nodes[top].similarity, tree.nodes[bottom].similarity)
  }
}

fn mean_identity(rows: [List<u8>], one: [Int], other: [Int]) -> Int {
  pairs = one.flat_map(
    a => other.map(b => Int(similarity.between(Comparable(rows[a]), Comparable(rows[b]))))
  )
  pairs.sum() / pairs.size
}

test "each join is of the two most alike branches that are left" (sample: Sample) {
  rows = sample.alignment().rows
  tree = of_rows(rows)
  var branches = List.filled_by(rows.size, i => List.filled(1, i))
  for join in tree.nodes[rows.size..].sorted_by(node => -node.similarity) {
    for i, one in branches {
      for other in branches[..i] {
        // Each earlier join may have rounded down by one.
        expect mean_identity(rows, one, other) - join.similarity < rows.size
      }
    }

    members = tree.members(join)
    count = branches.size
    branches.retain(branch => not members.has(branch[0]))
    branches.push(copy members)
    expect branches.size == count - 1
  }

  expect branches.size == 1
}
