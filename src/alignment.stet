// The aligned sequences, and the edits that can be made to them. Only this module can change a row,
// and all that it ever moves is gaps.
import ./amino { gap }
import ./cells { locked_in, residues_in }

// Some of the sequences, by their positions in the file.
pub type Group = Set<Int>

// The columns from `start` up to, but not including, `end`.
pub data Span { start: Size, end: Size } where start < end

pub fn Span.has(self, column: Int) -> Bool { @start <= column < @end }

pub table Refusal | message: Str {
  locked          | "That would change a locked column."
  no_gap          | "There's a residue there, and only a gap can be closed."
}

pub type Alignment {
  pub readonly names: List<Text>,
  pub readonly rows: List<List<u8>>,
  pub readonly locks: List<Bool>,  // One for each column.
}
  claim @rows.size > 0 and @names.size == @rows.size and @locks.size > 0
  claim every row in @rows { row.size == @locks.size }

  // No edit adds, drops or reorders a sequence's residues.
  claim every method { has_same_sequences(old self, self) }

  // No edit changes what the locked columns hold.
  claim every method except [set_locks] { has_same_locked_cells(old self, self) }

pub spec fn has_same_sequences(a: Alignment, b: Alignment) -> Bool {
  b.names == a.names
    and b.rows.size == a.rows.size
    and every i in 0..a.rows.size { residues_in(b.rows[i]) == residues_in(a.rows[i]) }
}

pub spec fn has_same_locked_cells(a: Alignment, b: Alignment) -> Bool {
  b.rows.size == a.rows.size and every i in 0..a.rows.size {
    locked_in(b.rows[i], b.locks) == locked_in(a.rows[i], a.locks)
  }
}

// Returns none unless there's a name for each row and a lock for each column, and some of both.
pub fn Alignment.of(
  take names: List<Text>,
  take rows: List<List<u8>>,
  take locks: List<Bool>,
) -> Alignment? {
  if rows.is_empty() or names.size != rows.size or locks.is_empty() { return none }
  if not rows.all(row => row.size == locks.size) { return none }
  Alignment { names, rows, locks }
}

pub fn Alignment.width(self) -> Size { @locks.size }

pub fn Alignment.everyone(self) -> Group { Set.of(List.filled_by(@rows.size, i => i)) }

// Returns whether every sequence in the group has a gap in this column.
pub fn Alignment.is_gap(self, group: Group, column: Int) -> Bool {
  require 0 <= column < @locks.size

  every i in 0..@rows.size { not group.has(i) or @rows[i][column] == gap }
}

pub fn Alignment.is_empty_column(self, column: Int) -> Bool {
  require 0 <= column < @locks.size

  @rows.all(row => row[column] == gap)
}

// The run of unlocked columns that this one is in. Residues can't leave it.
fn Alignment.free_span(self, column: Int) -> Span {
  require 0 <= column < @locks.size
  claim if succeeds {
    result.start <= column < result.end <= @locks.size
      and every at in result.start..result.end { not @locks[at] }
  }

  if @locks[column] { fail Refusal.locked }
  var start = column, end = column + 1
  while start > 0 and not @locks[start - 1] { start -= 1 }
  while end < @locks.size and not @locks[end] { end += 1 }
  Span { start, end }
}

pub fn Alignment.set_locks(edit self, span: Span, is_locked: Bool) {
  require span.end <= @locks.size
  claim @rows == old @rows

  for column in span.start..span.end { @locks[column] = is_locked }
}

// Adds a column of gaps before the one at this position.
pub fn Alignment.insert_column(edit self, at: Int) {
  require 0 <= at <= @locks.size

  var locks = copy @locks
  locks.insert(at, false)
  rows = @rows.map(row => cells.with_gap(row, at))
  prove every i in 0..rows.size { locked_in(rows[i], locks) == locked_in(@rows[i], @locks) } by {
    cells.unlocked_is_ignored(rows[i], locks, at)
  }

  self = Alignment { names: @names, rows, locks }
}

fn Alignment.can_remove_column(self, at: Int) -> Bool {
  @locks.size > 1 and not @locks[at] and @is_empty_column(at)
}

fn Alignment.remove_column(edit self, at: Int) {
  require 0 <= at < @locks.size, @can_remove_column(at)

  var locks = copy @locks
  locks.remove(at)
  rows = @rows.map(row => cells.without_gap(row, at))
  prove every i in 0..rows.size { locked_in(rows[i], locks) == locked_in(@rows[i], @locks) } by {
    cells.unlocked_is_ignored(@rows[i], @locks, at)
  }

  self = Alignment { names: @names, rows, locks }
}

fn Alignment.move_gap(edit self, group: Group, from: Int, to: Int) {
  require 0 <= from < @locks.size, 0 <= to < @locks.size
  proved require every i in 0..@rows.size {
    if group.has(i) { @rows[i][from] == gap }
  }

  proved require every column in min(from, to)..=max(from, to) { not @locks[column] }

  @rows = List.filled_by(@rows.size, i => {
    if group.has(i) { cells.with_gap_moved(@rows[i], from, to) } else { copy @rows[i] }
  })
}

// Puts a gap in this column, and shifts the group's cells right, as far as the next lock. If that
// leaves no room, the alignment gets another column there.
pub fn Alignment.open_gap(edit self, group: Group, column: Int) {
  var last = @free_span(column).end - 1
  if last == column or not @is_gap(group, last) {
    last += 1
    @insert_column(last)
  }

  @move_gap(group, last, column)
}

// The reverse of `open_gap`.
pub fn Alignment.close_gap(edit self, group: Group, column: Int) {
  last = @free_span(column).end - 1
  if not @is_gap(group, column) { fail Refusal.no_gap }
  @move_gap(group, column, last)
  if @can_remove_column(last) { @remove_column(last) }
}
