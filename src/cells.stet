// One row of an alignment: a sequence's residues, with gaps among them.
import ./amino { gap }

pub spec fn residues_in(cells: [u8]) -> [u8] { cells.filter(cell => cell != gap) }

// Every cell that isn't a gap is a residue's letter.
pub spec fn is_legible(cells: [u8]) -> Bool {
  every cell in residues_in(cells) { amino.is_residue(cell) }
}

// For each locked column from left to right, how many of the row's residues come before it, and the
// cell that's in it. The count tells one residue from another of the same letter, and changes if a
// residue crosses the column.
pub spec fn locked_in(cells: [u8], locks: [Bool]) -> [(Int, u8)] {
  if cells.size == 0 or locks.size == 0 { return [] }
  before = cells[..cells.size - 1]
  earlier = locked_in(before, locks[..locks.size - 1])
  if not locks[locks.size - 1] { return earlier }
  earlier + [(residues_in(before).size, cells[cells.size - 1])]
}

pub fn can_read(cells: [u8]) -> Bool {
  claim result == is_legible(cells)

  cells.all(cell => cell == gap or amino.is_residue(cell))
}

pub fn residues(cells: [u8]) -> List<u8> {
  claim result == residues_in(cells)

  cells.filter(cell => cell != gap)
}

pub fn residue_count(cells: [u8]) -> Int {
  claim result == residues_in(cells).size

  cells.count(cell => cell != gap)
}

// The column that each residue is in.
pub fn residue_columns(cells: [u8]) -> List<Int> {
  claim every at: Int {
    result.has(at) == (0 <= at < cells.size and cells[at] != gap)
  }

  claim every i in 1..result.size { result[i - 1] < result[i] }

  List.filled_by(cells.size, at => at).filter(at => cells[at] != gap)
}

// The row has a residue in the column, or on both sides of it.
pub spec fn reaches(cells: [u8], at: Int) -> Bool {
  (any i in 0..cells.size { i <= at and cells[i] != gap })
    and (any i in 0..cells.size { i >= at and cells[i] != gap })
}

// The columns of a row's first residue and its last.
pub data Reach { first: Int, last: Int }

pub fn Reach.has(self, column: Int) -> Bool { @first <= column <= @last }

// Returns none if the row has no residues.
pub fn reach_of(cells: [u8]) -> Reach? {
  claim every at in 0..cells.size {
    (result is some(reach) and reach.has(at)) == reaches(cells, at)
  }

  Reach {
    first: try cells.find_where(cell => cell != gap),
    last: try cells.find_last_where(cell => cell != gap),
  }
}

pub fn locked_cells(cells: [u8], locks: [Bool]) -> List<(Int, u8)> {
  require cells.size == locks.size
  claim result == locked_in(cells, locks)

  var found = List<(Int, u8)>(), passed = 0
  for at, cell in cells {
    invariant passed == residues_in(cells[..at]).size
    invariant found == locked_in(cells[..at], locks[..at])

    if locks[at] { found.push((passed, cell)) }
    passed += Int(cell != gap)
  }

  found
}

// Returns the row with the gap at `from` moved to `to`. The cells between them shift by one.
pub fn with_gap_moved(cells: [u8], from: Int, to: Int) -> List<u8> {
  require 0 <= from < cells.size, 0 <= to < cells.size, cells[from] == gap
  claim result.size == cells.size and residues_in(result) == residues_in(cells)
  claim every at in 0..cells.size {
    if at < min(from, to) or at > max(from, to) { result[at] == cells[at] }
  }

  claim result[to] == gap and result.without(to) == cells.without(from)

  with_gap(without_gap(cells, from), to)
}

pub fn with_gap(cells: [u8], at: Int) -> List<u8> {
  require 0 <= at <= cells.size
  claim result == cells[..at] + [gap] + cells[at..]
  claim residues_in(result) == residues_in(cells)

  var longer = copy cells
  longer.insert(at, gap)
  longer
}

pub fn without_gap(cells: [u8], at: Int) -> List<u8> {
  require 0 <= at < cells.size, cells[at] == gap
  claim result == cells[..at] + cells[at + 1..]
  claim residues_in(result) == residues_in(cells)

  var shorter = copy cells
  shorter.remove(at)
  shorter
}

pub spec fn slot_count(slots: [Bool]) -> Int { slots.count(is_slot => is_slot) }

// The items that are where `slots` is true.
pub spec fn kept_of<T: Exact>(items: [T], slots: [Bool]) -> [T] {
  claim if items.size == slots.size { result.size == slot_count(slots) }

  if items.size == 0 or slots.size == 0 { return [] }
  earlier = kept_of(items[..items.size - 1], slots[..slots.size - 1])
  if slots[slots.size - 1] { earlier + [items[items.size - 1]] } else { earlier }
}

// The items in order wherever `slots` is true, and the filler everywhere else.
pub spec fn spread_over<T: Exact>(items: [T], slots: [Bool], filler: T) -> [T] {
  claim result.size == slots.size

  is_slot = slots.last() else return []
  earlier = slots[..slots.size - 1]
  if not is_slot or items.size == 0 { return spread_over(items, earlier, filler) + [filler] }
  spread_over(items[..items.size - 1], earlier, filler) + [items[items.size - 1]]
}

pub fn spread<T: Copy + Equal + Plain>(items: [T], slots: [Bool], filler: T) -> List<T> {
  require slots.count(is_slot => is_slot) == items.size
  claim result == spread_over(items, slots, filler)

  var wider = List.filled(slots.size, filler), next = 0
  for at, is_slot in slots {
    invariant next == slot_count(slots[..at])
    invariant wider[..at] == spread_over(items[..next], slots[..at], filler)

    wider[at] = if is_slot { items[next] } else { filler }
    next += Int(is_slot)
  }

  wider
}

// Returns the row with a new gap wherever `slots` is false.
pub fn with_gaps(cells: [u8], slots: [Bool]) -> List<u8> {
  claim result == spread_over(cells, slots, gap)
  claim residues_in(result) == residues_in(cells) by { spreading_keeps_residues(cells, slots) }

  spread(cells, slots, gap)
}

proof fn spreading_keeps_residues(cells: [u8], slots: [Bool]) {
  require slot_count(slots) == cells.size
  claim residues_in(spread_over(cells, slots, gap)) == residues_in(cells)

  if slots.last() is some(is_slot) {
    spreading_keeps_residues(cells[..cells.size - Int(is_slot)], slots[..slots.size - 1])
  }
}

pub proof fn no_room_to_spread<T: Exact>(items: [T], slots: [Bool], filler: T) {
  require slot_count(slots) == items.size, slots.size == items.size
  claim spread_over(items, slots, filler) == items

  if slots.size > 0 {
    no_room_to_spread(items[..items.size - 1], slots[..slots.size - 1], filler)
  }
}

// Spreading twice comes to the same as spreading once.
pub proof fn spreads_combine<T: Exact>(items: [T], first: [Bool], second: [Bool], filler: T) {
  require slot_count(first) == items.size, slot_count(second) == first.size

  spec both = spread_over(first, second, false)
  claim slot_count(both) == items.size
  claim spread_over(spread_over(items, first, filler), second, filler)
    == spread_over(items, both, filler)

  if second.last() is some(is_slot) {
    earlier = second[..second.size - 1]
    if is_slot {
      last = first.size - 1
      spreads_combine(items[..items.size - Int(first[last])], first[..last], earlier, filler)
    } else {
      spreads_combine(items, first, earlier, filler)
    }
  }
}

// An unlocked gap can come or go without changing the locked cells.
pub proof fn unlocked_gap_is_ignored(cells: [u8], locks: [Bool], at: Int) {
  require cells.size == locks.size, 0 <= at < locks.size, not locks[at], cells[at] == gap
  claim locked_in(cells[..at] + cells[at + 1..], locks[..at] + locks[at + 1..])
    == locked_in(cells, locks)

  if at < locks.size - 1 {
    unlocked_gap_is_ignored(cells[..cells.size - 1], locks[..locks.size - 1], at)
  }
}

// So can any number of them go at once.
pub proof fn dropped_gaps_are_ignored(cells: [u8], locks: [Bool], slots: [Bool]) {
  require cells.size == slots.size, locks.size == slots.size
  require every at in 0..slots.size { slots[at] or (cells[at] == gap and not locks[at]) }
  claim residues_in(kept_of(cells, slots)) == residues_in(cells)
  claim locked_in(kept_of(cells, slots), kept_of(locks, slots)) == locked_in(cells, locks)

  if slots.size > 0 {
    last = slots.size - 1
    dropped_gaps_are_ignored(cells[..last], locks[..last], slots[..last])
  }
}

// And one can move, as long as it passes no lock.
pub proof fn moved_gap_is_ignored(before: [u8], after: [u8], locks: [Bool], from: Int, to: Int) {
  require before.size == locks.size, after.size == locks.size
  require 0 <= from < locks.size, 0 <= to < locks.size, before[from] == gap, after[to] == gap
  require after.without(to) == before.without(from)
  require every at in min(from, to)..max(from, to) + 1 { not locks[at] }
  claim locked_in(after, locks) == locked_in(before, locks)

  unlocked_gap_is_ignored(before, locks, from)
  unlocked_gap_is_ignored(after, locks, to)
}
