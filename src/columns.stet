// Terms for claims about whole columns. A column is empty if it holds only gaps, and otherwise it's
// filled.
import ./amino { gap }

// `after` is `before` with an empty column added at this position.
pub spec fn gains_empty(before: [List<u8>], after: [List<u8>], at: Int) -> Bool {
  after.size == before.size and every i in 0..before.size {
    0 <= at <= before[i].size and after[i] == before[i][..at] + [gap] + before[i][at..]
  }
}

// The two differ only in their empty columns.
pub spec fn have_same_filled(a: [List<u8>], b: [List<u8>]) -> Bool {
  b.size == a.size and every i in 0..a.size { filled_cells(b, b[i]) == filled_cells(a, a[i]) }
}

spec fn is_filled(rows: [List<u8>], at: Int) -> Bool {
  any row in rows { 0 <= at < row.size and row[at] != gap }
}

// What's left of one of the rows when their empty columns are taken out.
spec fn filled_cells(rows: [List<u8>], row: [u8]) -> [u8] {
  last = row.last() else return []
  earlier = filled_cells(rows, row[..row.size - 1])
  if is_filled(rows, row.size - 1) { earlier + [last] } else { earlier }
}

pub proof fn empty_is_ignored(before: [List<u8>], after: [List<u8>], at: Int) {
  require gains_empty(before, after, at)
  claim have_same_filled(before, after)

  prove every i in 0..before.size {
    filled_cells(after, after[i]) == filled_cells(before, before[i])
  } by {
    row_ignores_empty(before, after, at, before[i])
  }
}

proof fn row_ignores_empty(before: [List<u8>], after: [List<u8>], at: Int, row: [u8]) {
  require gains_empty(before, after, at), 0 <= at <= row.size
  claim filled_cells(after, row[..at] + [gap] + row[at..]) == filled_cells(before, row)

  if at < row.size {
    row_ignores_empty(before, after, at, row[..row.size - 1])
    prove is_filled(after, row.size) == is_filled(before, row.size - 1)
  }
}
