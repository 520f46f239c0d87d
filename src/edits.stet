// The edits that a key can make, in terms of the cursor.
import ./alignment { Alignment, Direction, Refusal, Span, has_same_sequences }
import ./focus { Focus }

pub table Edit         | title: Str {
  open_gap             | "opening a gap"
  close_gap            | "closing a gap"
  close_gap_before     | "closing a gap"
  slide_left           | "a slide"
  slide_right          | "a slide"
  insert_column        | "adding a column"
  remove_empty_columns | "removing empty columns"
  toggle_lock          | "a change of locks"
}

// Returns the edited alignment, and where the cursor goes.
pub fn apply(kind: Edit, original: Alignment, take at: Focus) -> (Alignment, Focus) {
  claim if succeeds { has_same_sequences(original, result.0) }
  claim if succeeds and kind != :toggle_lock { alignment.has_same_locked_cells(original, result.0) }

  var sheet = copy original
  match kind {
    :open_gap => {
      sheet.open_gap(at.targets(), at.column)
      at.column += 1
    }
    :close_gap => sheet.close_gap(at.targets(), at.column)
    :close_gap_before => {
      if at.column == 0 { fail Refusal.no_gap }
      at.column -= 1
      sheet.close_gap(at.targets(), at.column)
    }
    :slide_left => slide(edit sheet, edit at, :left)
    :slide_right => slide(edit sheet, edit at, :right)
    :insert_column => sheet.insert_column(at.column)
    :remove_empty_columns => remove_empty_columns(edit sheet, edit at)
    :toggle_lock =>
      sheet.set_locks(Span { start: at.column, end: at.column + 1 }, not sheet.locks[at.column])
  }

  at.column = min(at.column, sheet.width() - 1)
  (sheet, at)
}

// The cursor travels with the stretch.
fn slide(edit sheet: Alignment, edit at: Focus, direction: Direction) {
  stretch = sheet.stretch_at(at.targets(), at.column)
  moved = sheet.slide(at.targets(), stretch, direction)
  at.column += moved.start - stretch.start
}

// The cursor stays on the residue that it was on.
fn remove_empty_columns(edit sheet: Alignment, edit at: Focus) {
  width = sheet.width()
  sheet.remove_empty_columns(Span { start: at.column, end: width })
  if at.column > 0 {
    before = sheet.width()
    sheet.remove_empty_columns(Span { start: 0, end: at.column })
    at.column -= before - sheet.width()
  }

  if sheet.width() == width { fail Refusal.no_empty_column }
}
