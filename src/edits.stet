// The edits that a key can make, in terms of the cursor and the selection.
import ./alignment { Alignment, Direction, Group, Refusal, Span, has_same_sequences }
import ./columns
import ./focus { Focus }

pub table Edit         | title: Str {
  open_gap             | "opening a gap"
  close_gap            | "closing a gap"
  close_gap_before     | "closing a gap"
  slide_left           | "a slide"
  slide_right          | "a slide"
  insert_column        | "adding a column"
  remove_empty_columns | "removing empty columns"
  toggle_lock          | "a change of locks"
}

// An edit leaves the sequences that it wasn't aimed at as they were, apart from whole columns of
// gaps that come or go.
pub spec fn keeps_to_its_aim(
  kind: Edit,
  targets: Group,
  before: Alignment,
  after: Alignment,
) -> Bool {
  match kind {
    :open_gap | :close_gap | :close_gap_before | :slide_left | :slide_right =>
      alignment.spares_others(targets, before, after)
    :insert_column | :remove_empty_columns => columns.have_same_filled(before.rows, after.rows)
    :toggle_lock => after.rows == before.rows
  }
}

// Only the selected columns, or else the cursor's, have been locked or unlocked.
pub spec fn keeps_other_locks(at: Focus, before: Alignment, after: Alignment) -> Bool {
  after.locks.size == before.locks.size and every column in 0..before.locks.size {
    after.locks[column] == before.locks[column]
      or if at.span is some(span) { span.has(column) } else { column == at.column }
  }
}

// Returns the edited alignment, and where the cursor goes.
pub fn apply(kind: Edit, original: Alignment, take at: Focus) -> (Alignment, Focus) {
  claim if succeeds { has_same_sequences(original, result.0) }
  claim if succeeds and kind != :toggle_lock { alignment.has_same_locked_cells(original, result.0) }
  claim if succeeds and kind == :toggle_lock { keeps_other_locks(old at, original, result.0) }
  claim if succeeds {
    keeps_to_its_aim(kind, (old at).targets(original), original, result.0)
  }

  claim if succeeds and (old at).is_within(original.rows.size, original.locks.size) {
    result.1.is_within(result.0.rows.size, result.0.locks.size)
  }

  var sheet = copy original
  group = at.targets(sheet)
  match kind {
    :open_gap => {
      sheet.open_gap(group, at.column)
      at.column += 1
    }
    :close_gap => sheet.close_gap(group, at.column)
    :close_gap_before => {
      if at.column == 0 { fail Refusal.no_gap }
      at.column -= 1
      sheet.close_gap(group, at.column)
    }
    :slide_left => slide(edit sheet, edit at, group, :left)
    :slide_right => slide(edit sheet, edit at, group, :right)
    :insert_column => insert_column(edit sheet, edit at)
    :remove_empty_columns => remove_empty_columns(edit sheet, edit at)
    :toggle_lock => toggle_lock(edit sheet, edit at)
  }

  if sheet == original { fail Refusal.no_effect }
  at.finish_edit(sheet.width())
  (sheet, at)
}

// The cursor and the selection travel with the stretch.
fn slide(edit sheet: Alignment, edit at: Focus, group: Group, direction: Direction) {
  stretch = at.span else sheet.stretch_at(group, at.column)
  moved = sheet.slide(group, stretch, direction)
  if stretch.has(at.column) { at.column += moved.start - stretch.start }
  if at.span is not none { at.span = moved }
}

// A column that's added inside the selection makes that wider, which gives a realignment more room.
fn insert_column(edit sheet: Alignment, edit at: Focus) {
  sheet.insert_column(at.column)
  if at.span is some(span) and at.column < span.end {
    at.span = Span { start: span.start + Int(at.column < span.start), end: span.end + 1 }
  }
}

// The cursor stays on the residue that it was on.
fn remove_empty_columns(edit sheet: Alignment, edit at: Focus) {
  width = sheet.width()
  sheet.remove_empty_columns(Span { start: at.column, end: width })
  if at.column > 0 {
    before = sheet.width()
    sheet.remove_empty_columns(Span { start: 0, end: at.column })
    at.column -= before - sheet.width()
  }

  if sheet.width() == width { fail Refusal.no_empty_column }
  at.span = none
}

// Unlocks the columns if they're all locked, and otherwise locks them.
fn toggle_lock(edit sheet: Alignment, edit at: Focus) {
  span = at.span else Span { start: at.column, end: at.column + 1 }
  sheet.set_locks(span, sheet.locks[span.start..span.end].has(false))
  if at.span is not none { at.clear_selection() }
}
