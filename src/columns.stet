// The whole columns of some rows. A column is empty if it holds only gaps, and otherwise it's
// filled.
import ./amino { gap }
import ./cells { kept_of, slot_count }

// For each column, whether it's filled.
pub fn filled(rows: [List<u8>]) -> List<Bool> {
  var has_residue = List.filled(rows[0].size, false)
  for row in rows {
    for at, cell in row { has_residue[at] |= cell != gap }
  }

  has_residue
}

// The kept columns are listed first, so that a row's other cells are never visited.
pub fn keep<T: Copy + Equal + Plain>(rows: [List<T>], is_kept: [Bool]) -> List<List<T>> {
  require every i in 0..rows.size { rows[i].size == is_kept.size }
  claim result.size == rows.size
  claim every i in 0..rows.size { result[i] == kept_of(rows[i], is_kept) } by {
    picking_keeps(rows[i], is_kept)
  }

  var kept = List<Int>()
  for at, is_slot in is_kept {
    invariant kept == slot_positions(is_kept[..at])

    if is_slot { kept.push(at) }
  }

  rows.map(row => kept.map(at => row[at]))
}

spec fn slot_positions(slots: [Bool]) -> [Int] {
  claim every at in result { 0 <= at < slots.size }

  is_slot = slots.last() else return []
  earlier = slot_positions(slots[..slots.size - 1])
  if is_slot { earlier + [slots.size - 1] } else { earlier }
}

proof fn picking_keeps<T: Exact>(row: [T], slots: [Bool]) {
  require slots.size <= row.size
  claim slot_positions(slots).map(at => row[at]) == kept_of(row[..slots.size], slots)

  if slots.size > 0 { picking_keeps(row, slots[..slots.size - 1]) }
}

pub fn without_empty(rows: [List<u8>]) -> List<List<u8>> { keep(rows, filled(rows)) }

// `after` is `before` with an empty column added at this position.
pub spec fn gains_empty(before: [List<u8>], after: [List<u8>], at: Int) -> Bool {
  after.size == before.size and every i in 0..before.size {
    0 <= at <= before[i].size and after[i] == before[i][..at] + [gap] + before[i][at..]
  }
}

// The two differ only in their empty columns.
pub spec fn have_same_filled(a: [List<u8>], b: [List<u8>]) -> Bool {
  b.size == a.size and every i in 0..a.size { filled_cells(b, b[i]) == filled_cells(a, a[i]) }
}

spec fn is_filled(rows: [List<u8>], at: Int) -> Bool {
  any row in rows { 0 <= at < row.size and row[at] != gap }
}

// What's left of one of the rows when their empty columns are taken out.
spec fn filled_cells(rows: [List<u8>], row: [u8]) -> [u8] {
  last = row.last() else return []
  earlier = filled_cells(rows, row[..row.size - 1])
  if is_filled(rows, row.size - 1) { earlier + [last] } else { earlier }
}

pub proof fn empty_is_ignored(before: [List<u8>], after: [List<u8>], at: Int) {
  require gains_empty(before, after, at)
  claim have_same_filled(before, after)

  prove every i in 0..before.size {
    filled_cells(after, after[i]) == filled_cells(before, before[i])
  } by {
    row_ignores_empty(before, after, at, before[i])
  }
}

proof fn row_ignores_empty(before: [List<u8>], after: [List<u8>], at: Int, row: [u8]) {
  require gains_empty(before, after, at), 0 <= at <= row.size
  claim filled_cells(after, row[..at] + [gap] + row[at..]) == filled_cells(before, row)

  if at < row.size {
    row_ignores_empty(before, after, at, row[..row.size - 1])
    prove is_filled(after, row.size) == is_filled(before, row.size - 1)
  }
}

// `after` has the columns of `before` where `slots` is true, and the others were empty.
spec fn drops_empties(before: [List<u8>], after: [List<u8>], slots: [Bool]) -> Bool {
  after.size == before.size
    and (every i in 0..before.size {
      before[i].size == slots.size and after[i] == kept_of(before[i], slots)
    })
    and every at in 0..slots.size { slots[at] or not is_filled(before, at) }
}

pub proof fn dropped_empties_are_ignored(before: [List<u8>], after: [List<u8>], slots: [Bool]) {
  require drops_empties(before, after, slots)
  claim have_same_filled(before, after)

  prove every i in 0..before.size {
    filled_cells(after, after[i]) == filled_cells(before, before[i])
  } by {
    row_ignores_dropped(before, after, slots, before[i])
  }
}

proof fn row_ignores_dropped(before: [List<u8>], after: [List<u8>], slots: [Bool], row: [u8]) {
  require drops_empties(before, after, slots), row.size <= slots.size
  claim filled_cells(after, kept_of(row, slots[..row.size])) == filled_cells(before, row)

  if row.size > 0 {
    last = row.size - 1
    row_ignores_dropped(before, after, slots, row[..last])
    if slots[last] { kept_column_is_alike(before, after, slots, last) }
  }
}

proof fn kept_column_is_alike(before: [List<u8>], after: [List<u8>], slots: [Bool], at: Int) {
  require drops_empties(before, after, slots), 0 <= at < slots.size, slots[at]

  spec now = slot_count(slots[..at])
  claim is_filled(after, now) == is_filled(before, at)

  prove every i in 0..before.size { now < after[i].size and after[i][now] == before[i][at] } by {
    kept_cell_is_at(before[i], slots, at)
  }
}

proof fn kept_cell_is_at(row: [u8], slots: [Bool], at: Int) {
  require row.size == slots.size, 0 <= at < slots.size, slots[at]

  spec now = slot_count(slots[..at])
  claim now < kept_of(row, slots).size and kept_of(row, slots)[now] == row[at]

  last = slots.size - 1
  if at < last { kept_cell_is_at(row[..last], slots[..last], at) }
}
