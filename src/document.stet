// The sequences, their alignment, and the history of their changes.
import ./alignment { Alignment }
import ./analysis { Analysis }
import ./conservation
import ./focus { Focus }
import ./patch { Patch }
import ./roster { Arrangement, Roster, agree, aligned_in, arrangement, shows }
import ./score
import ./tree

// A change that can be undone or redone. `patch` leads to its other side, where the cursor was at
// `there`. On this side it was at `here`.
pub data Step { title: Text, patch: Patch, here: Focus, there: Focus }

// The two ways through the history.
pub table Way | verb: Str | past_tense: Str {
  undo        | "undo"    | "Undid"
  redo        | "redo"    | "Redid"
}

pub type Document {
  pub readonly roster: Roster,
  pub readonly sheet: Alignment,
  pub readonly analysis: Analysis,
  pub readonly past: List<Frozen<Step>> = [],
  pub readonly future: List<Frozen<Step>> = [],
}
  // A sequence that's aside isn't in the alignment, and every other is.
  claim shows(arrangement(@roster), @sheet)

  // The score, the conservation bars and the tree are never out of date.
  claim @analysis.score == score.total(@sheet.rows)
  claim @analysis.conservation == conservation.of_rows(@sheet.rows)
  claim @analysis.tree == tree.of_rows(@sheet.rows)
    and @analysis.tree.order.size == @sheet.rows.size

  // A column that's mostly gaps never passes for well conserved.
  claim every at, measure in @analysis.conservation {
    if conservation.is_half_gaps(@sheet.rows, at) { measure.is_poor() }
  }

  // Every step can be undone or redone.
  claim can_take_all(@past, arrangement(@roster)) and can_take_all(@future, arrangement(@roster))

  // Saved work is matched to its sequence file by where it began, so that never changes.
  claim every method { @beginning() == (old self).beginning() }

  // Whatever is changed, undone or redone, each sequence keeps its heading and its residues.
  claim every method { agree(arrangement((old self).roster), arrangement(@roster)) }

pub spec fn is_in(focus: Focus, parts: Arrangement) -> Bool {
  focus.is_within(aligned_in(parts.asides).size, parts.locks.size)
}

// The steps can be taken from the last to the first, and the cursor fits on both sides of each.
pub spec fn can_take_all(steps: [Frozen<Step>], from: Arrangement) -> Bool {
  step = steps.last() else return true
  to = step.patch.outcome(from)
  step.patch.fits(from)
    and is_in(step.here, from)
    and is_in(step.there, to)
    and can_take_all(steps[..steps.size - 1], to)
}

spec fn after_all(steps: [Frozen<Step>], from: Arrangement) -> Arrangement {
  step = steps.last() else return from
  after_all(steps[..steps.size - 1], step.patch.outcome(from))
}

pub spec fn Document.beginning(self) -> Arrangement { after_all(@past, arrangement(@roster)) }

// A roster, with the cursor and the selection in its alignment.
pub spec data Snapshot { roster: Arrangement, focus: Focus }

// A step, with both of its sides written out in full.
pub spec data Leg { here: Snapshot, there: Snapshot }

pub spec fn Leg.reversed(self) -> Leg { Leg { here: @there, there: @here } }

spec fn legs(steps: [Frozen<Step>], from: Arrangement) -> [Leg] {
  claim result.size == steps.size

  step = steps.last() else return []
  to = step.patch.outcome(from)
  legs(steps[..steps.size - 1], to) + [
    Leg {
      here: Snapshot { roster: from, focus: step.here },
      there: Snapshot { roster: to, focus: step.there },
    },
  ]
}

// The history as two plain stacks, whose last legs are the next to be taken.
pub spec fn Document.undoable(self) -> [Leg] { legs(@past, arrangement(@roster)) }

pub spec fn Document.redoable(self) -> [Leg] { legs(@future, arrangement(@roster)) }

pub spec fn Document.ahead(self, way: Way) -> [Leg] {
  if way == :undo { @undoable() } else { @redoable() }
}

spec fn Document.behind(self, way: Way) -> [Leg] {
  if way == :undo { @redoable() } else { @undoable() }
}

// The next leg that way has been taken, to `arrived`, and turned round onto the other stack.
pub spec fn traveled(way: Way, was: Document, now: Document, arrived: Snapshot) -> Bool {
  legs_ahead = was.ahead(way)
  leg = legs_ahead.last() else return false
  identical(arrived, leg.there)
    and identical(now.ahead(way), legs_ahead[..legs_ahead.size - 1])
    and identical(now.behind(way), was.behind(way) + [leg.reversed()])
}

// The history has gained a way back from `after` to `before`, and has nothing to redo.
pub spec fn recorded(was: Document, now: Document, before: Focus, after: Focus) -> Bool {
  way_back = Leg {
    here: Snapshot { roster: arrangement(now.roster), focus: after },
    there: Snapshot { roster: arrangement(was.roster), focus: before },
  }

  identical(now.undoable(), was.undoable() + [way_back]) and now.future.is_empty()
}

pub fn Document.new(sheet: Alignment) -> Document {
  claim result.sheet == sheet
    and shows(result.beginning(), sheet)
    and result.beginning().rows == sheet.rows

  Document { roster: Roster(sheet), analysis: analysis.of_rows(sheet.rows), sheet }
}

// Returns none unless every step can be taken, so that a damaged history is found now and not at an
// undo.
pub fn Document.restored(
  take roster: Roster,
  take past: List<Frozen<Step>>,
  take future: List<Frozen<Step>>,
) -> Document? {
  claim (result is not none)
    == (can_take_all(past, arrangement(roster)) and can_take_all(future, arrangement(roster)))

  _ = try far_end(roster, past)
  _ = try far_end(roster, future)
  assembled(roster, past, future)
}

// The alignment and its analysis follow from the roster, so every change ends by coming here.
fn assembled(
  take roster: Roster,
  take past: List<Frozen<Step>>,
  take future: List<Frozen<Step>>,
) -> Document {
  proved require can_take_all(past, arrangement(roster))
  proved require can_take_all(future, arrangement(roster))

  sheet = roster.sheet()
  Document { roster, analysis: analysis.of_rows(sheet.rows), sheet, past, future }
}

// The roster as it was before any change.
pub fn Document.origin(self) -> Roster {
  claim arrangement(result) == @beginning()
  claim never panics

  far_end(@roster, @past) else panic("the history doesn't fit its alignment")
}

fn far_end(take roster: Roster, steps: [Frozen<Step>]) -> Roster? {
  claim (result is not none) == can_take_all(steps, arrangement(old roster))
  claim if result is some(end) {
    arrangement(end) == after_all(steps, arrangement(old roster))
  }

  for done, step in reverse steps {
    // The steps that are left lead to the same end.
    invariant after_all(steps[..done], arrangement(roster))
      == after_all(steps, arrangement(old roster))
    invariant can_take_all(steps[..done], arrangement(roster))
      == can_take_all(steps, arrangement(old roster))

    if not step.here.fits(roster) { return none }
    roster = step.patch.applied_to(roster) catch _ { return none }
    if not step.there.fits(roster) { return none }
  }

  roster
}

pub fn Document.change(edit self, title: Str, take roster: Roster, before: Focus, after: Focus) {
  proved require roster.rows.size >= @roster.rows.size
  proved require agree(arrangement(@roster), arrangement(roster))
  proved require is_in(before, arrangement(@roster)) and is_in(after, arrangement(roster))
  claim @roster == old roster and recorded(old self, self, before, after)

  way_back = patch.between(roster, @roster)
  @past.push(Frozen.of(Step { title, patch: way_back, here: after, there: before }))
  self = assembled(roster, @past, [])
}

// Returns the step that was undone or redone, or none if there's none that way.
pub fn Document.travel(edit self, way: Way) -> Frozen<Step>? {
  claim (result is none) == (old self).ahead(way).is_empty()
  claim if result is some(step) {
    is_in(step.there, arrangement(@roster)) and traveled(way, old self, self, Snapshot {
      roster: arrangement(@roster),
      focus: step.there,
    })
  } else {
    identical(self, old self)
  }

  step = try match way {
    :undo => take_last(edit @roster, edit @past, edit @future)
    :redo => take_last(edit @roster, edit @future, edit @past)
  }

  self = assembled(@roster, @past, @future)
  step
}

// Takes the last step of `from`, and leaves the way back in `to`.
fn take_last(
  edit roster: Roster,
  edit from: List<Frozen<Step>>,
  edit to: List<Frozen<Step>>,
) -> Frozen<Step>? {
  proved require can_take_all(from, arrangement(roster))
  claim never panics

  step = try from.pop()
  arrived = step.patch.applied_to(roster) catch _ { panic("the history doesn't fit its alignment") }
  way_back = patch.between(arrived, roster)
  to.push(Frozen.of(Step {
    title: step.title,
    patch: way_back,
    here: step.there,
    there: step.here,
  }))

  roster = arrived
  step
}

// Steps that were read back are equal to those that were saved, though their groups are other Sets.
pub proof fn equal_steps_fit_alike(a: [Frozen<Step>], b: [Frozen<Step>], from: Arrangement) {
  require a == b, can_take_all(a, from)
  claim can_take_all(b, from)

  if a.last() is some(step) {
    equal_steps_fit_alike(a[..a.size - 1], b[..b.size - 1], step.patch.outcome(from))
  }
}

// The alignment and its analysis aren't saved, since they follow from the roster.
pub proof fn roster_decides_the_rest(a: Document, b: Document) {
  require a.roster == b.roster, a.past == b.past, a.future == b.future
  claim a == b
}
