// How well each column is conserved.
import ./amino { Code, gap, unknown }
import ./cells { reaches }
import ./score

pub type Percent = Int where 0 <= it <= 100

pub const high_percent = 70
pub const moderate_percent = 40

pub table Grade | title: Str {
  mostly_gaps   | "mostly gaps"
  low           | "low"
  moderate      | "moderate"
  high          | "high"
}

// `consensus` is the column's commonest standard residue, if it has one.
pub data Conservation { percent: Percent, grade: Grade, consensus: Char? }

pub spec fn Conservation.is_poor(self) -> Bool { @percent < 25 and @grade is :mostly_gaps | :low }

// What the consensus line shows.
pub fn Conservation.symbol(self) -> Char {
  match (@grade, @consensus) {
    (:high, some(letter)) => letter
    (:moderate, some(letter)) => letter.lower_ascii()
    (:mostly_gaps, _) => '-'
    else => '·'
  }
}

// In halves: a whole point for identical residues, and half for ones that often replace each other.
fn agreement(a: Code, b: Code) -> Int {
  if a == unknown or b == unknown {
    0
  } else if a == b {
    2
  } else {
    Int(amino.substitution(a, b) > 0)
  }
}

// What percentage `halves` is of full agreement among `height` sequences, rounded down.
spec fn share(halves: Int, height: Int) -> Int {
  if height < 2 { 0 } else { 100 * halves / (height * (height - 1)) }
}

// The mean agreement over all pairs of `height` sequences. A pair with a gap counts as disagreeing.
fn percent_of(halves: Int, residues: Int, height: Int) -> Percent {
  require 0 <= residues <= height, 0 <= halves <= residues * (residues - 1)
  claim if 2 * residues <= height { result < 25 }
  claim if residues < height { result < 100 }
  claim result == share(halves, height)

  if height < 2 { return 0 }
  100 * halves / (height * (height - 1))
}

// Half or more of the column's cells are gaps, whether inside their sequences or not.
pub spec fn is_half_gaps(rows: [List<u8>], at: Int) -> Bool {
  2 * rows.count(row => row.get(at) == gap) >= rows.size
}

fn residues_at(rows: [List<u8>], at: Int) -> score.Column {
  var column = score.Column {}
  for row in rows {
    if row[at] != gap { column.counts[amino.code(row[at])] += 1 }
  }

  column
}

fn halves_in(column: score.Column) -> Int { column.sum_of_pairs((a, b) => agreement(a, b)) }

// `reaching` is how many of the rows reach the column.
fn of_column(rows: [List<u8>], at: Int, reaching: Int) -> Conservation {
  claim if is_half_gaps(rows, at) { result.is_poor() }

  column = residues_at(rows, at)
  residues = rows.size - rows.count(row => row[at] == gap)

  // Missing ends are left out, unless that would let a few residues speak for a column of gaps.
  compared = if 2 * residues <= rows.size { rows.size } else { reaching }
  percent = percent_of(halves_in(column), residues, compared)
  grade: Grade = match percent {
    _ if 2 * residues < rows.size => :mostly_gaps
    _ if percent >= high_percent => :high
    _ if percent >= moderate_percent => :moderate
    else => :low
  }

  Conservation { percent, grade, consensus: commonest(column.counts) }
}

fn commonest(counts: score.Counts) -> Char? {
  code = try counts[..unknown].find_max_by(count => count)
  if counts[code] > 0 { Char(amino.letters[code]) } else { none }
}

pub fn of_rows(rows: [List<u8>]) -> List<Conservation> {
  claim result.size == rows[0].size and every at in 0..result.size {
    result[at] == of_column(rows, at, rows.count(row => reaches(row, at)))
  }

  claim every at, measure in result {
    if is_half_gaps(rows, at) { measure.is_poor() }
  }

  // The residues' agreement is shared among just the sequences that reach the column, or among all
  // of them if it's half gaps.
  claim every at, measure in result {
    height = if is_half_gaps(rows, at) { rows.size } else { rows.count(row => reaches(row, at)) }
    measure.percent == share(halves_in(residues_at(rows, at)), height)
  }

  // Nobody is left out of a column that every sequence reaches.
  claim every at, measure in result {
    if rows.all(row => reaches(row, at)) { measure == of_column(rows, at, rows.size) }
  }

  // A deletion never goes unnoticed, however many sequences agree.
  claim every at, measure in result {
    if rows.any(row => row.get(at) == gap and reaches(row, at)) { measure.percent < 100 }
  }

  spans = rows.map(row => cells.reach_of(row))
  List.filled_by(rows[0].size, at => {
    of_column(rows, at, spans.count(span => span is some(reach) and reach.has(at)))
  })
}
