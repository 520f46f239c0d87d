import ./columns
import ./samples { Cell, every_path }

fn merged(first: Str, second: Str, may_widen: Bool = true) -> List<Text> {
  (a, b) = (margins.add_blank([copy first.bytes]), margins.add_blank([copy second.bytes]))
  rows = merge(a, b, diagonal(first.size, second.size), may_widen)
  margins.remove(rows).map(row => row.utf8_lossy())
}

test "a deletion becomes one gap, and a fragment stays in one piece" {
  expect merged("MKWCHW", "MKWGGGCHW") == ["MKW---CHW", "MKWGGGCHW"]
  expect merged("WCHK", "MAAWCHAAAK") == ["---WCHK---", "MAAWCHAAAK"]
  expect merged("", "MK") == ["--", "MK"] and merged("MK", "") == ["MK", "--"]
}

test "the second group can be kept as it is" {
  expect merged("GWWW", "WWWAA") == ["GWWW--", "-WWWAA"]
  expect merged("GWWW", "WWWAA", may_widen: false) == ["GWWW-", "WWWAA"]
}

test "long rows are aligned within a corridor" {
  half = "MKWCHDEFLY".repeat(200)
  expect merged("{half}{half}", "{half}PPP{half}")[0] == "{half}---{half}"
}

// Two rows with margins, and with no empty column between those.
fn group_from(cells: [[Cell; 7]; 2]) -> Rows {
  rows = cells.map(row => row.map(cell => cell.letter))
  is_filled = columns.filled(rows)
  columns.keep(rows, List.filled_by(7, at => at < 2 or at >= 5 or is_filled[at]))
}

// `merge` does this too, but a slip there mustn't change the best score that's expected of it.
fn laid_out(group: Rows, is_own: [Bool]) -> Rows {
  group.map(row => {
    end = row.size - 2
    concat([row[..2], cells.spread(row[2..end], is_own, '-'), row[end..]])
  })
}

test "no other way to line up the two groups scores higher" (a: [[Cell; 7]; 2], b: [[Cell; 7]; 2]) {
  // An empty column beside the block would be skipped by the score, so one extra row fills both.
  first = group_from(a)
  var second = group_from(b)
  second.push(List.filled(second[0].size, 'W'))

  (n, m) = (inner_width(first), inner_width(second))
  best = every_path(n, m)
    .map(((left, right)) => score.total(laid_out(first, left) + laid_out(second, right)))
    .max()

  expect score.total(merge(first, second, diagonal(n, m), true)) == best
}
