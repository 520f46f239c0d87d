// A realignment that's waiting to be accepted or rejected.
import ./alignment { Alignment }
import ./amino { gap }
import ./proposal { Proposal }
import ./workspace { Workspace }

// For each row and column, whether the residue there has other neighbors in the other alignment.
pub type Moved = List<List<Bool>>

pub data Comparison {
  after: Workspace,  // The work as it will be if this is accepted.
  moved_before: Frozen<Moved>,
  moved_after: Frozen<Moved>,
  shows_before: Bool = false,
}

pub fn Comparison.new(before: Workspace, offer: Proposal) -> Comparison {
  var after = copy before
  after.accept(offer)
  Comparison {
    moved_before: Frozen.of(moved(before.sheet(), offer.sheet)),
    moved_after: Frozen.of(moved(offer.sheet, before.sheet())),
    after,
  }
}

// A residue has moved if it doesn't go where most of its column goes. So one new column doesn't
// mark everything to its right.
fn moved(from: Alignment, to: Alignment) -> Moved {
  shifts = List.filled_by(from.rows.size, i => shifts_between(from.rows[i], to.rows[i]))
  usual = List.filled_by(from.width(), column => {
    var counts = Map<Int, Int>()
    for row in shifts {
      if row[column] is some(shift) { counts.increment(shift) }
    }

    counts.keys().min_by(shift => (-counts[shift], shift.abs())).map(shift => shift)
  })

  shifts.map(
    row => List.filled_by(
      row.size,
      column => row[column] is not none and row[column] != usual[column],
    )
  )
}

// How far each residue goes. A gap has none.
fn shifts_between(from: [u8], to: [u8]) -> List<Int?> {
  var shifts: List<Int?> = List.filled(from.size, none), next = 0
  for column, cell in from {
    if cell == gap { continue }
    while to[next] == gap { next += 1 }
    shifts[column] = next - column
    next += 1
  }

  shifts
}
