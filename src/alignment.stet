// The aligned sequences, and the edits that can be made to them by hand, which only ever move gaps.
// Rows also change when roster.stet fits a sequence in, when patch.stet undoes or redoes a step,
// and when a realignment is accepted. Each of those has to keep the residues too.
import ./amino { gap }
import ./cells { locked_in, residues_in }
import ./columns

// Some of the sequences, by their positions in the alignment.
pub type Group = Set<Int>

// The columns from `start` up to, but not including, `end`.
pub data Span { start: Size, end: Size } where start < end

pub fn Span.has(self, column: Int) -> Bool { @start <= column < @end }

pub fn Span.moved(self, distance: Int) -> Span {
  Span { start: @start + distance, end: @end + distance }
}

pub table Direction | step: Int {
  left              | -1
  right             | 1
}

pub table Refusal | message: Str {
  locked          | "That would change a locked column."
  no_gap          | "There's no gap there to close, and residues can't be deleted."
  no_residue      | "There's no residue here to slide."
  no_room         | "There's no gap to slide into before the locked column."
  no_empty_column | "There's no empty column to remove."
  no_effect       | "That would move only gaps, so nothing has changed."
  nothing_left    | "No residue would remain, so nothing has been set aside."
}

pub type Alignment {
  pub readonly names: List<Text>,
  pub readonly rows: List<List<u8>>,
  pub readonly locks: List<Bool>,  // One for each column.
}
  claim @rows.size > 0 and @names.size == @rows.size and @locks.size > 0
  claim every row in @rows { row.size == @locks.size }

  // Saved work that held anything else wouldn't open.
  claim every row in @rows { cells.is_legible(row) }

  // No edit adds, drops or reorders a sequence's residues.
  claim every method { has_same_sequences(old self, self) }

  // Each locked column keeps the very residues that it had, and no other enters or crosses it.
  claim every method except [set_locks] { has_same_locked_cells(old self, self) }

pub spec fn has_same_sequences(a: Alignment, b: Alignment) -> Bool {
  b.names == a.names
    and b.rows.size == a.rows.size
    and every i in 0..a.rows.size { residues_in(b.rows[i]) == residues_in(a.rows[i]) }
}

pub spec fn has_same_locked_cells(a: Alignment, b: Alignment) -> Bool {
  b.rows.size == a.rows.size and every i in 0..a.rows.size {
    locked_in(b.rows[i], b.locks) == locked_in(a.rows[i], a.locks)
  }
}

// The sequences outside the group are as they were, except that they may all have gained a gap in
// one new column, or all have lost one with a column that went.
pub spec fn spares_others(group: Group, a: Alignment, b: Alignment) -> Bool {
  others_are_same(group, a, b)
    or (any at in 0..b.locks.size { others_gain_gap(group, a, b, at) })
    or (any at in 0..a.locks.size { others_gain_gap(group, b, a, at) })
}

spec fn others_are_same(group: Group, a: Alignment, b: Alignment) -> Bool {
  b.rows.size == a.rows.size
    and b.locks == a.locks
    and every i in 0..a.rows.size { group.has(i) or b.rows[i] == a.rows[i] }
}

spec fn others_gain_gap(group: Group, a: Alignment, b: Alignment, at: Int) -> Bool {
  b.rows.size == a.rows.size
    and 0 <= at <= a.locks.size
    and b.locks == a.locks[..at] + [false] + a.locks[at..]
    and every i in 0..a.rows.size {
      group.has(i) or b.rows[i] == a.rows[i][..at] + [gap] + a.rows[i][at..]
    }
}

// Returns none unless there's a name for each row and a lock for each column, and some of both, and
// every cell is a residue or a gap.
pub fn Alignment.of(
  take names: List<Text>,
  take rows: List<List<u8>>,
  take locks: List<Bool>,
) -> Alignment? {
  if rows.is_empty() or names.size != rows.size or locks.is_empty() { return none }
  if not rows.all(row => row.size == locks.size and cells.can_read(row)) { return none }
  Alignment { names, rows, locks }
}

// The same sequences with other gaps and locks. Returns none if the rows don't hold the same
// residues.
pub fn Alignment.rearranged(self, take rows: List<List<u8>>, take locks: List<Bool>) -> Alignment? {
  claim if result is some(other) {
    has_same_sequences(self, other) and other.rows == rows and other.locks == locks
  }

  claim (result is not none)
    == (rows.size == @rows.size and locks.size > 0 and every i in 0..rows.size {
      rows[i].size == locks.size and residues_in(rows[i]) == residues_in(@rows[i])
    })

  if rows.size != @rows.size or locks.is_empty() { return none }
  for i, row in rows {
    if row.size != locks.size { return none }
    if row != @rows[i] and cells.residues(row) != cells.residues(@rows[i]) { return none }
  }

  Alignment { names: copy @names, rows, locks }
}

pub fn Alignment.width(self) -> Size { @locks.size }

pub fn Alignment.all_columns(self) -> Span { Span { start: 0, end: @locks.size } }

pub fn Alignment.everyone(self) -> Group { Set.of(List.filled_by(@rows.size, i => i)) }

// Returns whether every sequence in the group has a gap in this column.
pub fn Alignment.is_gap(self, group: Group, column: Int) -> Bool {
  require 0 <= column < @locks.size

  every i in 0..@rows.size { not group.has(i) or @rows[i][column] == gap }
}

pub fn Alignment.is_empty_column(self, column: Int) -> Bool {
  require 0 <= column < @locks.size

  @rows.all(row => row[column] == gap)
}

// The run of unlocked columns that this one is in. Residues can't leave it.
fn Alignment.free_span(self, column: Int) -> Span {
  require 0 <= column < @locks.size
  claim if succeeds {
    result.start <= column < result.end <= @locks.size
      and every at in result.start..result.end { not @locks[at] }
  }

  if @locks[column] { fail Refusal.locked }
  var start = column, end = column + 1
  while start > 0 and not @locks[start - 1] { start -= 1 }
  while end < @locks.size and not @locks[end] { end += 1 }
  Span { start, end }
}

pub fn Alignment.set_locks(edit self, span: Span, is_locked: Bool) {
  require span.end <= @locks.size
  claim @rows == old @rows and @locks.size == old @locks.size
  claim every at in 0..@locks.size {
    @locks[at] == if span.has(at) { is_locked } else { (old @locks)[at] }
  }

  for column in span.start..span.end { @locks[column] = is_locked }
}

// Adds a column of gaps before the one at this position.
pub fn Alignment.insert_column(edit self, at: Int) {
  require 0 <= at <= @locks.size
  claim @locks == (old @locks)[..at] + [false] + (old @locks)[at..]
  claim columns.gains_empty(old @rows, @rows, at)
  claim columns.have_same_filled(old @rows, @rows) by {
    columns.empty_is_ignored(old @rows, @rows, at)
  }

  var locks = copy @locks
  locks.insert(at, false)
  rows = @rows.map(row => cells.with_gap(row, at))
  prove every i in 0..rows.size { locked_in(rows[i], locks) == locked_in(@rows[i], @locks) } by {
    cells.unlocked_gap_is_ignored(rows[i], locks, at)
  }

  self = Alignment { names: @names, rows, locks }
}

fn Alignment.can_remove_column(self, at: Int) -> Bool {
  @locks.size > 1 and not @locks[at] and @is_empty_column(at)
}

fn Alignment.remove_column(edit self, at: Int) {
  require 0 <= at < @locks.size, @can_remove_column(at)
  claim old @locks == @locks[..at] + [false] + @locks[at..]
  claim columns.gains_empty(@rows, old @rows, at)
  claim columns.have_same_filled(old @rows, @rows) by {
    columns.empty_is_ignored(@rows, old @rows, at)
  }

  var locks = copy @locks
  locks.remove(at)
  rows = @rows.map(row => cells.without_gap(row, at))
  prove every i in 0..rows.size { locked_in(rows[i], locks) == locked_in(@rows[i], @locks) } by {
    cells.unlocked_gap_is_ignored(@rows[i], @locks, at)
  }

  self = Alignment { names: @names, rows, locks }
}

// In each row that has a source, moves the gap that's there to this column.
fn Alignment.move_gaps(edit self, within: Span, sources: [Int?], to: Int) {
  proved require sources.size == @rows.size and within.start <= to < within.end <= @locks.size
  proved require every column in within.start..within.end { not @locks[column] }
  proved require every i in 0..@rows.size {
    if sources[i] is some(from) { within.start <= from < within.end and @rows[i][from] == gap }
  }

  claim @locks == old @locks and every i in 0..@rows.size {
    if sources[i] is none { @rows[i] == (old @rows)[i] } else { @rows[i][to] == gap }
  }

  rows = List.filled_by(@rows.size, i => {
    if sources[i] is some(from) { cells.with_gap_moved(@rows[i], from, to) } else { copy @rows[i] }
  })

  prove every i in 0..rows.size { locked_in(rows[i], @locks) == locked_in(@rows[i], @locks) } by {
    if sources[i] is some(from) {
      cells.moved_gap_is_ignored(@rows[i], rows[i], @locks, from, to)
    }
  }

  @rows = rows
}

fn Alignment.same_source(self, group: Group, column: Int) -> List<Int?> {
  List.filled_by(@rows.size, i => if group.has(i) { column } else { none })
}

// Puts a gap in this column, and shifts the group's cells right, as far as the next lock. If that
// leaves no room, the alignment gets another column there.
pub fn Alignment.open_gap(edit self, group: Group, column: Int) {
  claim fails == (old @locks)[column]
  claim if succeeds { @is_gap(group, column) } else { self == old self }
  claim spares_others(group, old self, self)

  var last = @free_span(column).end - 1
  if last == column or not @is_gap(group, last) {
    last += 1
    @insert_column(last)
  }

  @move_gaps(Span { start: column, end: last + 1 }, @same_source(group, last), column)
}

// The reverse of `open_gap`.
pub fn Alignment.close_gap(edit self, group: Group, column: Int) {
  claim fails == ((old @locks)[column] or not (old self).is_gap(group, column))
  claim if fails { self == old self }
  claim spares_others(group, old self, self)

  free = @free_span(column)
  if not @is_gap(group, column) { fail Refusal.no_gap }
  last = free.end - 1
  @move_gaps(free, @same_source(group, column), last)
  if @can_remove_column(last) { @remove_column(last) }
}

// Removes the span's unlocked columns that hold only gaps. There may be tens of thousands, so each
// row is copied just once.
pub fn Alignment.remove_empty_columns(edit self, span: Span) {
  require span.end <= @locks.size
  claim columns.have_same_filled(old @rows, @rows)

  var is_kept = List.filled_by(@locks.size, at => not (span.has(at) and @can_remove_column(at)))
  if not is_kept.has(true) { is_kept[0] = true }
  locks = columns.keep([@locks], is_kept)[0]
  rows = columns.keep(@rows, is_kept)
  prove every i in 0..rows.size {
    residues_in(rows[i]) == residues_in(@rows[i])
      and locked_in(rows[i], locks) == locked_in(@rows[i], @locks)
  } by {
    cells.dropped_gaps_are_ignored(@rows[i], @locks, is_kept)
  }

  proof columns.dropped_empties_are_ignored(@rows, rows, is_kept)
  self = Alignment { names: @names, rows, locks }
}

// The unlocked columns around this one in which some of the group have residues. For one sequence,
// that's the run of residues between two gaps.
pub fn Alignment.stretch_at(self, group: Group, column: Int) -> Span {
  free = @free_span(column)
  if @is_gap(group, column) { fail Refusal.no_residue }
  var start = column, end = column + 1
  while start > free.start and not @is_gap(group, start - 1) { start -= 1 }
  while end < free.end and not @is_gap(group, end) { end += 1 }
  Span { start, end }
}

// For each of the group, the first gap in this span when it's walked in this direction. Returns
// none if one of them has no gap there.
fn Alignment.nearest_gaps(
  self,
  group: Group,
  start: Int,
  end: Int,
  direction: Direction,
) -> List<Int?>? {
  require 0 <= start <= end <= @locks.size
  claim if result is some(found) {
    found.size == @rows.size and every i in 0..@rows.size {
      if found[i] is some(at) { group.has(i) and start <= at < end and @rows[i][at] == gap }
    }
  }

  var sources = List<Int?>()
  for i, row in @rows {
    if group.has(i) {
      ahead = row[start..end]
      offset = try if direction == :right { ahead.find(gap) } else { ahead.find_last(gap) }
      sources.push(start + offset)
    } else {
      sources.push(none)
    }
  }

  sources
}

// Moves the group's cells in the span by one column, and returns where they now are. They push any
// residues in their way into the nearest gap. At either end, the alignment grows to make room.
pub fn Alignment.slide(edit self, group: Group, span: Span, direction: Direction) -> Span {
  claim spares_others(group, old self, self)

  if @slide_into_gaps(group, span, direction) { return span.moved(direction.step) }

  free = @free_span(span.start)
  edge = if direction == :left { free.start } else { free.end }
  if 0 < edge < @locks.size { fail Refusal.no_room }
  @insert_column(edge)
  stretch = if direction == :left { span.moved(1) } else { span }
  if not @slide_into_gaps(group, stretch, direction) {
    panic("the new column is a gap in every row")
  }

  stretch.moved(direction.step)
}

// Returns false, and changes nothing, unless each of the group has a gap to slide into.
fn Alignment.slide_into_gaps(edit self, group: Group, span: Span, direction: Direction) -> Bool {
  claim if succeeds and result { others_are_same(group, old self, self) } else { self == old self }

  free = @free_span(span.start)
  if span.end > free.end { fail Refusal.locked }
  (start, end, vacated) = match direction {
    :left => (free.start, span.start, span.end - 1)
    :right => (span.end, free.end, span.start)
  }

  if start == end { return false }
  sources = @nearest_gaps(group, start, end, direction) else return false
  @move_gaps(free, sources, vacated)
  true
}
