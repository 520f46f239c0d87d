// Draws a tree with box characters, with a line for each sequence.
import ./similarity { Similarity }
import ./tree { Tree }

const up: u8 = 1
const down: u8 = 2
const left: u8 = 4
const right: u8 = 8

// Indexed by the directions in which lines leave a cell.
const glyphs: List<Char> = " ╵╷│╴┘┐┤─└┌├─┴┬┼".char_list()

// The similarities at the two ends of the scale, which are the root's and the closest pair's.
pub fn scale(tree: Tree) -> (Similarity, Similarity) {
  lowest = tree.root().similarity
  (lowest, tree.nodes[tree.order.size..].map(join => join.similarity).max() else lowest)
}

// The scale is linear, so joins that are very close together share a column.
pub fn lines(tree: Tree, width: Int) -> List<Text> {
  require width >= 2

  var grid = List.filled(tree.order.size, List.filled(width, u8(0))), points = List<(Int, Int)>()
  (lowest, highest) = scale(tree)
  for node in tree.nodes {
    (top, bottom) = node.children else {
      grid[node.first][width - 1] = right
      points.push((width - 1, node.first))
      continue
    }

    x = (width - 2) * (node.similarity - lowest) / max(highest - lowest, 1)
    for (child_x, y) in [points[top], points[bottom]] {
      for column in x..child_x {
        grid[y][column] |= right
        grid[y][column + 1] |= left
      }
    }

    for y in points[top].1..points[bottom].1 {
      grid[y][x] |= down
      grid[y + 1][x] |= up
    }

    points.push((x, (points[top].1 + points[bottom].1) / 2))
  }

  grid.map(line => line.map(cell => "{glyphs[cell]}").join(""))
}
