// All that the screen shows about an alignment besides its cells.
import ./conservation { Conservation }
import ./score
import ./tree { Tree }

pub data Analysis { score: Int, conservation: List<Conservation>, tree: Tree }

pub fn of_rows(rows: [List<u8>]) -> Analysis {
  claim result.score == score.total(rows)
  claim result.conservation == conservation.of_rows(rows)
  claim result.tree == tree.of_rows(rows) and result.tree.order.size == rows.size

  Analysis {
    score: score.total(rows),
    conservation: conservation.of_rows(rows),
    tree: tree.of_rows(rows),
  }
}
