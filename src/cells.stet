// One row of an alignment: a sequence's residues, with gaps among them.
import ./amino { gap }

pub spec fn residues_in(cells: [u8]) -> [u8] { cells.filter(cell => cell != gap) }

// What a row has in the locked columns, from left to right.
pub spec fn locked_in(cells: [u8], locks: [Bool]) -> [u8] {
  if cells.size == 0 or locks.size == 0 { return [] }
  earlier = locked_in(cells[..cells.size - 1], locks[..locks.size - 1])
  if locks[locks.size - 1] { earlier + [cells[cells.size - 1]] } else { earlier }
}

pub fn residues(cells: [u8]) -> List<u8> {
  claim result == residues_in(cells)

  cells.filter(cell => cell != gap)
}

pub fn residue_count(cells: [u8]) -> Int {
  claim result == residues_in(cells).size

  cells.count(cell => cell != gap)
}

pub fn locked_cells(cells: [u8], locks: [Bool]) -> List<u8> {
  require cells.size == locks.size
  claim result == locked_in(cells, locks)

  var found = List<u8>()
  for at, cell in cells {
    if locks[at] { found.push(cell) }
  }

  found
}

// Returns the row with the gap at `from` moved to `to`. The cells between them shift by one.
pub fn with_gap_moved(cells: [u8], from: Int, to: Int) -> List<u8> {
  require 0 <= from < cells.size, 0 <= to < cells.size, cells[from] == gap
  claim result.size == cells.size and residues_in(result) == residues_in(cells)
  claim every at in 0..cells.size {
    if at < min(from, to) or at > max(from, to) { result[at] == cells[at] }
  }

  with_gap(without_gap(cells, from), to)
}

pub fn with_gap(cells: [u8], at: Int) -> List<u8> {
  require 0 <= at <= cells.size
  claim result == cells[..at] + [gap] + cells[at..]
  claim residues_in(result) == residues_in(cells)

  var longer = copy cells
  longer.insert(at, gap)
  longer
}

pub fn without_gap(cells: [u8], at: Int) -> List<u8> {
  require 0 <= at < cells.size, cells[at] == gap
  claim result == cells[..at] + cells[at + 1..]
  claim residues_in(result) == residues_in(cells)

  var shorter = copy cells
  shorter.remove(at)
  shorter
}

// Two rows that differ only in unlocked columns have the same locked cells.
pub proof fn same_where_locked(a: [u8], b: [u8], locks: [Bool]) {
  require a.size == locks.size, b.size == locks.size
  require every at in 0..locks.size {
    if locks[at] { a[at] == b[at] }
  }

  claim locked_in(a, locks) == locked_in(b, locks)
}

// An unlocked column can come or go without changing the locked cells.
pub proof fn unlocked_is_ignored(cells: [u8], locks: [Bool], at: Int) {
  require cells.size == locks.size, 0 <= at < locks.size, not locks[at]
  claim locked_in(cells[..at] + cells[at + 1..], locks[..at] + locks[at + 1..])
    == locked_in(cells, locks)

  if at < locks.size - 1 {
    unlocked_is_ignored(cells[..cells.size - 1], locks[..locks.size - 1], at)
  }
}
