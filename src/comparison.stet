// A realignment that's waiting to be accepted or rejected.
import ./alignment { Alignment }
import ./amino { gap }
import ./document { recorded }
import ./proposal { Proposal }
import ./workspace { Workspace }

// For each row and column, whether the residue there is one that the realignment moves.
pub type Moved = List<List<Bool>>

pub data Comparison {
  after: Workspace,  // The work as it will be if this is accepted.
  moved_before: Frozen<Moved>,
  moved_after: Frozen<Moved>,
  shows_before: Bool = false,
}

pub fn Comparison.new(before: Workspace, offer: Proposal) -> Comparison {
  // What's shown as the result is the offer, and it's one step to undo.
  claim result.after.document.sheet.rows == offer.sheet.rows
    and result.after.document.sheet.locks == offer.sheet.locks
  claim recorded(
    before.document.value, result.after.document.value, before.focus, result.after.focus,
  )

  var after = copy before
  after.accept(offer)
  (moved_before, moved_after) = moved(before.sheet(), offer.sheet)
  Comparison { after, moved_before: Frozen.of(moved_before), moved_after: Frozen.of(moved_after) }
}

// Marks the same residues in both alignments. One has moved if it doesn't go where most of its
// column goes, so that a new column doesn't mark everything to its right.
fn moved(from: Alignment, to: Alignment) -> (Moved, Moved) {
  height = from.rows.size
  shifts = List.filled_by(height, i => shifts_between(from.rows[i], to.rows[i]))
  var departures = List.filled(height, List.filled(from.width(), false))
  var arrivals = List.filled(height, List.filled(to.width(), false))
  for column in 0..from.width() {
    var counts = Map<Int, Int>()
    for row in shifts {
      if row[column] is some(shift) { counts.increment(shift) }
    }

    usual = counts.keys().min_by(shift => (-counts[shift], shift.abs())) else continue
    for i, row in shifts {
      if row[column] is some(shift) and shift != usual {
        departures[i][column] = true
        arrivals[i][column + shift] = true
      }
    }
  }

  (departures, arrivals)
}

// How far each residue goes. A gap has none.
fn shifts_between(from: [u8], to: [u8]) -> List<Int?> {
  var shifts: List<Int?> = List.filled(from.size, none), next = 0
  for column, cell in from {
    if cell == gap { continue }
    while to[next] == gap { next += 1 }
    shifts[column] = next - column
    next += 1
  }

  shifts
}
