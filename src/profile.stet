// Aligns two groups of rows to each other, by dynamic programming over their columns. The path that
// it finds is the best by the very score that score.stet gives. All rows here have margins.
import ./amino { Code, unknown }
import ./cells
import ./margins { inner_width, margin }
import ./score { Counts, Shape }

pub type Rows = List<List<u8>>

// Where to look: the first group's column i is expected just after `guide[i]` of the second's, and
// paths that stray more than `radius` columns from that aren't tried. Neither counts the margins.
pub data Corridor { guide: List<Int>, radius: Int }

// Long rows get a narrower corridor, to keep the table to about this size.
const max_table_cells = 4_000_000

pub fn diagonal(first_width: Int, second_width: Int) -> Corridor {
  Corridor {
    guide: List.filled_by(first_width, i => i * second_width / first_width),
    radius: max(64, max_table_cells / (first_width + 1) / 2),
  }
}

// Which groups give a column of their own to a column of the result. The other gets gaps.
table Move    | first: Int | second: Int {
  both        | 1          | 1
  first_only  | 1          | 0
  second_only | 0          | 1
}

data Position {
  present: List<(Code, Int)>,  // The residues in the column, and how many of each.
  gains: Counts,               // What a residue of the other group earns by facing the column.
  // shapes[now][before] is what the group looks like, where 1 is its own column and 0 is new gaps.
  shapes: [[Shape; 2]; 2],
}

// The positions from the last of the left margin to the first of the right one.
fn positions(rows: Rows) -> List<Position> {
  columns = score.tally(rows)
  var endings = List.filled(columns.size, 0)
  for row in rows {
    if cells.reach_of(row) is some(reach) { endings[reach.last] += 1 }
  }

  List.filled_by(inner_width(rows) + 2, offset => {
    at = margin - 1 + offset
    position(columns[at], endings[at])
  })
}

// `endings` is how many rows have their last residue here, so that a gap after it isn't an inner
// one.
fn position(column: score.Column, endings: Int) -> Position {
  var present = List<(Code, Int)>(), gains: Counts = [0; unknown + 1]
  for code in 0..=unknown {
    count = column.counts[code]
    if count == 0 { continue }
    present.push((code, count))

    // Two residues that face each other are also each spared the cost of facing a gap.
    for other in 0..=unknown {
      gains[other] += count * (amino.substitution(code, other) + 2 * score.gap_cost)
    }
  }

  own = column.shape
  inner_gaps = own.inner_gaps + own.residues - endings
  after_gaps = Shape { ..own, continued_residues: 0, continued_gaps: own.inner_gaps }
  gaps_after_gaps = Shape { inner_gaps, continued_gaps: inner_gaps }
  gaps_after_own = Shape { inner_gaps, continued_gaps: own.inner_gaps }
  Position { present, gains, shapes: [[gaps_after_gaps, gaps_after_own], [after_gaps, own]] }
}

const unreachable = -(1 << 61)

// One line of the table: the best score for each move that could end a path at each of its cells.
data Line { start: Int, scores: List<[Int; 3]> }

inline fn Line.at(self, j: Int) -> [Int; 3] { @scores.get(j - @start) else [unreachable; 3] }

// Returns the best score for making this move next, and the move that it should follow.
inline fn extend(earlier: [Int; 3], move: Move, a: Position, b: Position) -> (Int, Move) {
  var best = (unreachable, Move.both)
  for before in Move.all {
    shape = a.shapes[move.first][before.first].plus(b.shapes[move.second][before.second])
    total = earlier[Int(before)] - score.opening_cost * shape.openings()
    if total > best.0 { best = (total, before) }
  }

  best
}

fn best_path(
  first: [Position],
  second: [Position],
  corridor: Corridor,
  may_widen: Bool,
) -> List<Move> {
  (last_i, last_j) = (first.size - 1, second.size - 1)
  stops = [0].list() + corridor.guide + [last_j - 1, last_j]
  var above = Line { start: 0, scores: [] }, trail = List<(Int, List<[Move; 3]>)>()
  for i, a in first {
    var line = Line { start: max(0, stops[i] - corridor.radius), scores: [] }
    var choices = List<[Move; 3]>()
    for j in line.start..min(last_j, stops[i + 1] + corridor.radius) + 1 {
      b = second[j]
      paired = extend(above.at(j - 1), :both, a, b)
      down = extend(if may_widen { above.at(j) } else { [unreachable; 3] }, :first_only, a, b)
      across = extend(line.at(j - 1), :second_only, a, b)
      var gain = 0
      for (code, count) in a.present { gain += count * b.gains[code] }
      line.scores.push([if i + j == 0 { 0 } else { paired.0 + gain }, down.0, across.0])
      choices.push([paired.1, down.1, across.1])
    }

    trail.push((line.start, choices))
    above = line
  }

  var path = List<Move>(), i = last_i, j = last_j, move = Move.both
  while i + j > 0 {
    path.push(move)
    before = trail[i].1[j - trail[i].0][Int(move)]
    (i, j, move) = (i - move.first, j - move.second, before)
  }

  path.reversed()
}

// For each group, which of the result's columns are its own. That leaves out the margins.
pub fn line_up(
  first: Rows,
  second: Rows,
  corridor: Corridor,
  may_widen: Bool = true,
) -> (List<Bool>, List<Bool>) {
  var path = best_path(positions(first), positions(second), corridor, may_widen)
  path.pop()  // The last move is into the right margin.
  (path.map(move => move.first == 1), path.map(move => move.second == 1))
}

// Returns the first group's rows and then the second's. Unless it may widen, the second group's
// rows come back unchanged, so the first mustn't be wider.
pub fn merge(first: Rows, second: Rows, corridor: Corridor, may_widen: Bool) -> Rows {
  require may_widen or first[0].size <= second[0].size

  (in_first, in_second) = line_up(first, second, corridor, may_widen)
  widened(first, in_first) + widened(second, in_second)
}

// The group's rows, with a gap in each of the result's inner columns that isn't its own.
fn widened(group: Rows, is_own: [Bool]) -> Rows {
  slots = margins.included_with(is_own)
  group.map(row => cells.with_gaps(row, slots))
}
