// An alignment and the history of its changes.
import ./alignment { Alignment, has_same_sequences }
import ./analysis { Analysis }
import ./conservation
import ./focus { Focus }
import ./patch { Arrangement, Patch, arrangement }
import ./score
import ./tree

// A change that can be undone or redone. `patch` leads to its other side, where the cursor was at
// `there`. On this side it was at `here`.
pub data Step { title: Text, patch: Patch, here: Focus, there: Focus }

pub type Document {
  pub readonly sheet: Alignment,
  pub readonly analysis: Analysis,
  pub readonly past: List<Frozen<Step>> = [],
  pub readonly future: List<Frozen<Step>> = [],
}
  // The score, the conservation bars and the tree are never out of date.
  claim @analysis.score == score.total(@sheet.rows)
  claim @analysis.conservation == conservation.of_rows(@sheet.rows)
  claim @analysis.tree == tree.of_rows(@sheet.rows)
    and @analysis.tree.order.size == @sheet.rows.size

  // Every step can be undone or redone.
  claim can_take_all(@past, arrangement(@sheet)) and can_take_all(@future, arrangement(@sheet))

  // Whatever is changed, undone or redone, each sequence keeps its residues, in order.
  claim every method { has_same_sequences((old self).sheet, @sheet) }

pub spec fn is_in(focus: Focus, sheet: Arrangement) -> Bool {
  focus.is_within(sheet.rows.size, sheet.locks.size)
}

// The steps can be taken from the last to the first, and the cursor fits on both sides of each.
pub spec fn can_take_all(steps: [Frozen<Step>], from: Arrangement) -> Bool {
  step = steps.last() else return true
  to = step.patch.outcome(from)
  step.patch.fits(from)
    and is_in(step.here, from)
    and is_in(step.there, to)
    and can_take_all(steps[..steps.size - 1], to)
}

pub fn Document.new(take sheet: Alignment) -> Document {
  Document { analysis: analysis.of_rows(sheet.rows), sheet }
}

// Returns none unless every step can be taken, so that a damaged history is found now and not at an
// undo.
pub fn Document.restored(
  take sheet: Alignment,
  take past: List<Frozen<Step>>,
  take future: List<Frozen<Step>>,
) -> Document? {
  claim (result is not none)
    == (can_take_all(past, arrangement(sheet)) and can_take_all(future, arrangement(sheet)))

  _ = try far_end(sheet, past)
  _ = try far_end(sheet, future)
  Document { ..Document(sheet), past, future }
}

// The alignment as it was before any change.
pub fn Document.origin(self) -> Alignment {
  far_end(@sheet, @past) else panic("the history doesn't fit its alignment")
}

fn far_end(take sheet: Alignment, steps: [Frozen<Step>]) -> Alignment? {
  claim (result is not none) == can_take_all(steps, arrangement(old sheet))

  for done, step in reverse steps {
    invariant can_take_all(steps[..done], arrangement(sheet))
      == can_take_all(steps, arrangement(old sheet))

    if not step.here.fits(sheet) { return none }
    sheet = step.patch.applied_to(sheet) catch _ { return none }
    if not step.there.fits(sheet) { return none }
  }

  sheet
}

pub fn Document.change(edit self, title: Str, take sheet: Alignment, before: Focus, after: Focus) {
  proved require has_same_sequences(@sheet, sheet)
  proved require is_in(before, arrangement(@sheet)) and is_in(after, arrangement(sheet))

  way_back = patch.between(sheet, @sheet)
  @past.push(Frozen.of(Step { title, patch: way_back, here: after, there: before }))
  @future.clear()
  @analysis = analysis.of_rows(sheet.rows)
  @sheet = sheet
}

// Returns the step that was undone, or none if there's nothing to undo.
pub fn Document.undo(edit self) -> Frozen<Step>? {
  claim if result is some(step) {
    is_in(step.there, arrangement(@sheet))
  } else {
    identical(self, old self)
  }

  step = try travel(edit @sheet, edit @past, edit @future)
  @analysis = analysis.of_rows(@sheet.rows)
  step
}

pub fn Document.redo(edit self) -> Frozen<Step>? {
  claim if result is some(step) {
    is_in(step.there, arrangement(@sheet))
  } else {
    identical(self, old self)
  }

  step = try travel(edit @sheet, edit @future, edit @past)
  @analysis = analysis.of_rows(@sheet.rows)
  step
}

// Takes the last step of `from`, and leaves the way back in `to`.
fn travel(
  edit sheet: Alignment,
  edit from: List<Frozen<Step>>,
  edit to: List<Frozen<Step>>,
) -> Frozen<Step>? {
  step = try from.pop()
  arrived = step.patch.applied_to(sheet) catch _ { panic("the history doesn't fit its alignment") }
  way_back = patch.between(arrived, sheet)
  to.push(Frozen.of(Step {
    title: step.title,
    patch: way_back,
    here: step.there,
    there: step.here,
  }))

  sheet = arrived
  step
}

// Undo restores the alignment and its locks exactly, and redo restores the change.
pub fn undo_is_exact(take document: Document, changed: Alignment) -> Bool {
  proved require has_same_sequences(document.sheet, changed)
  claim result

  original = copy document.sheet
  document.change("", changed, Focus {}, Focus {})
  if document.undo() is none or document.sheet != original { return false }
  document.redo() is not none and document.sheet == changed
}
