// The sum-of-pairs score that the screen shows, and that a realignment has to raise.
//
// Every pair of sequences is scored in every column that isn't empty. Two residues get their
// BLOSUM62 score, two gaps get nothing, and a residue that faces a gap costs `gap_cost`. It also
// costs `opening_cost` if the gap is inside its sequence, unless the pair had the same gap facing a
// residue in the column before. So a column's score follows from counts, without visiting each
// pair.
import ./amino { Code, gap, unknown }
import ./cells { Reach }
import ./columns

pub const gap_cost = 1
pub const opening_cost = 10

// How many of each residue a column has, by code.
pub type Counts = [Int; unknown + 1]

// How many of a column's cells are of each kind that decides where gaps open.
pub data Shape {
  residues: Int = 0,
  continued_residues: Int = 0,  // Those that follow another residue.
  inner_gaps: Int = 0,          // Gaps that have residues somewhere on both sides.
  continued_gaps: Int = 0,      // Inner gaps that follow another gap.
}

// The number of pairs in which a gap opens against a residue.
pub inline fn Shape.openings(self) -> Int {
  @inner_gaps * @residues - @continued_gaps * @continued_residues
}

pub inline fn Shape.plus(self, other: Shape) -> Shape {
  Shape {
    residues: @residues + other.residues,
    continued_residues: @continued_residues + other.continued_residues,
    inner_gaps: @inner_gaps + other.inner_gaps,
    continued_gaps: @continued_gaps + other.continued_gaps,
  }
}

pub data Column { counts: Counts = [0; unknown + 1], shape: Shape = Shape {} }

pub fn tally(rows: [List<u8>]) -> List<Column> {
  var tallies = List.filled(rows[0].size, Column {})
  for row in rows {
    Reach { first, last } = cells.reach_of(row) else continue
    for at in first..=last {
      edit column = tallies[at]
      follows_residue = at > first and row[at - 1] != gap
      if row[at] == gap {
        column.shape.inner_gaps += 1
        column.shape.continued_gaps += Int(not follows_residue)
      } else {
        column.counts[amino.code(row[at])] += 1
        column.shape.residues += 1
        column.shape.continued_residues += Int(follows_residue)
      }
    }
  }

  tallies
}

// Adds up `value` over every pair of the column's residues.
pub fn Column.sum_of_pairs(self, value: fn(Code, Code) -> Int) -> Int {
  var sum = 0
  for a in 0..=unknown {
    count = @counts[a]
    if count == 0 { continue }
    sum += count * (count - 1) / 2 * value(a, a)
    for b in 0..a { sum += count * @counts[b] * value(a, b) }
  }

  sum
}

fn Column.score(self, height: Int) -> Int {
  @sum_of_pairs((a, b) => amino.substitution(a, b))
    - gap_cost * @shape.residues * (height - @shape.residues)
    - opening_cost * @shape.openings()
}

pub fn total(rows: [List<u8>]) -> Int {
  tally(columns.without_empty(rows)).sum(column => column.score(rows.size))
}
