// How alike two aligned sequences are: the share of the shorter one's residues that sit in the same
// column as an identical residue of the other. Gaps are in neither part of that fraction.
import ./amino { gap }
import ./cells { residues_in }

pub const whole = 1_000_000

// In millionths.
pub type Similarity = i32 where 0 <= it <= whole

spec fn matches_in(a: [u8], b: [u8]) -> Int {
  claim 0 <= result <= residues_in(a).size and result <= residues_in(b).size

  if a.size == 0 or b.size == 0 { return 0 }
  last = a[a.size - 1]
  earlier = matches_in(a[..a.size - 1], b[..b.size - 1])
  if last != gap and last == b[b.size - 1] { earlier + 1 } else { earlier }
}

spec fn identity(a: [u8], b: [u8]) -> Int {
  shorter = min(residues_in(a).size, residues_in(b).size)
  if shorter == 0 { 0 } else { whole * matches_in(a, b) / shorter }
}

// An unknown residue can't be said to match anything, so it's blanked out like a gap.
spec fn known_in(row: [u8]) -> [u8] {
  row.map(cell => if cell != gap and amino.is_standard(cell) { cell.upper_ascii() } else { gap })
}

// The identity of two rows as they are in the alignment.
pub spec fn of_pair(a: [u8], b: [u8]) -> Int { identity(known_in(a), known_in(b)) }

// Giving both sequences a gap in the same place doesn't make them any more alike.
pub proof fn shared_gap_adds_nothing(a: [u8], b: [u8], at: Int) {
  require a.size == b.size, 0 <= at <= a.size
  claim of_pair(a[..at] + [gap] + a[at..], b[..at] + [gap] + b[at..]) == of_pair(a, b)

  known_keeps_gap(a, at)
  known_keeps_gap(b, at)
  shared_gap_is_no_match(known_in(a), known_in(b), at)
}

proof fn known_keeps_gap(row: [u8], at: Int) {
  require 0 <= at <= row.size

  spec known = known_in(row)
  claim known_in(row[..at] + [gap] + row[at..]) == known[..at] + [gap] + known[at..]
  claim residues_in(known[..at] + [gap] + known[at..]) == residues_in(known)
}

proof fn shared_gap_is_no_match(a: [u8], b: [u8], at: Int) {
  require a.size == b.size, 0 <= at <= a.size
  claim matches_in(a[..at] + [gap] + a[at..], b[..at] + [gap] + b[at..]) == matches_in(a, b)

  if at < a.size { shared_gap_is_no_match(a[..a.size - 1], b[..b.size - 1], at) }
}

pub spec fn share_only_gaps(a: [u8], b: [u8]) -> Bool {
  a.size == b.size and every at in 0..a.size {
    if a[at].upper_ascii() == b[at].upper_ascii() { a[at] == gap and b[at] == gap }
  }
}

// Sequences that have nothing in common but gaps are as far apart as can be.
pub proof fn gaps_alone_give_nothing(a: [u8], b: [u8]) {
  require share_only_gaps(a, b)
  claim of_pair(a, b) == 0

  gaps_are_no_match(known_in(a), known_in(b))
}

proof fn gaps_are_no_match(a: [u8], b: [u8]) {
  require a.size == b.size,
    every at in 0..a.size {
      if a[at] == b[at] { a[at] == gap }
    }

  claim matches_in(a, b) == 0
}

// A row that's ready to be compared.
pub type Comparable { cells: List<u8>, length: Int }
  claim @length == residues_in(@cells).size

pub fn Comparable.new(row: [u8]) -> Comparable {
  claim result.cells == known_in(row)

  known = row.map(cell => if amino.is_standard(cell) { cell.upper_ascii() } else { gap })
  Comparable { length: cells.residue_count(known), cells: known }
}

simd fn count_matches(a: [u8], b: [u8]) -> Int {
  require a.size == b.size
  claim result == matches_in(a, b)

  var count = 0
  for at in 0..a.size { count += Int((a[at] == b[at]) & (a[at] != gap)) }

  count
}

pub fn between(a: Comparable, b: Comparable) -> Similarity {
  require a.cells.size == b.cells.size
  claim result == identity(a.cells, b.cells)

  share(count_matches(a.cells, b.cells), min(a.length, b.length))
}

pub fn share(part: Int, total: Int) -> Similarity {
  if total == 0 { 0 } else { i32(whole * part / total) }
}

pub fn percent(similarity: Similarity) -> Int { similarity / (whole / 100) }
