// Helpers that build and show small alignments for the tests.
import ./alignment { Alignment }

// Some FASTA files. Adding `homologs` to `two` gives `four`.
pub const family = ">one\nMKV\n>two\nMAK\n"
pub const nameless = ">\nMKVW\n>b\nMRVW\n"
pub const two = ">a\nMKVWHECF\n>b\nMRVWHECF\n"
pub const abc = "{two}>c\nMKIWHDCF\n"
pub const three = ">a\nMKVW--HECF\n>c\nMKIWGGHDCF\n>b\nMRVW--HECF\n"
pub const homologs = ">c from yeast\nMK-IWGGHDCF\n>a again\nmkvw-hecf\n>f\nHECF\n"
pub const four = ">a\nMKVW--HECF\n>b\nMRVW--HECF\n>c from yeast\nMKIWGGHDCF\n>f\n------HECF\n"

// The sequences are named a, b, c and so on. `locks` has a # for each locked column.
pub fn aligned(rows: [Str], locks: Str = "") -> Alignment {
  Alignment.of(
    List.filled_by(rows.size, i => "{Char(u8('a' + i))}"),
    rows.map(row => copy row.bytes),
    List.filled_by(rows[0].size, column => locks.get(column) == '#'),
  ) else panic("the rows aren't all the same length")
}

pub fn shown(alignment: Alignment) -> List<Text> { alignment.rows.map(row => row.utf8_lossy()) }

pub fn shown_locks(alignment: Alignment) -> Text {
  alignment.locks.map(is_locked => if is_locked { "#" } else { "." }).join("")
}

// A column from top to bottom, with a dot for each sequence that doesn't reach it.
pub fn dotted_column(alignment: Alignment, at: Int) -> List<Char> {
  alignment.rows.map(row => {
    is_missing = row[..at + 1].all(cell => cell == '-') or row[at..].all(cell => cell == '-')
    if is_missing { '.' } else { Char(row[at]) }
  })
}

// The cells of a dotted column that the help says are compared.
pub fn compared_cells(column: [Char]) -> List<Char> {
  is_half_gaps = 2 * column.count(cell => cell is '-' | '.') >= column.size
  column.filter(cell => cell != '.' or is_half_gaps)
}

// A generated alignment has few kinds of cell, so that matches and shared gaps are common.
pub table Cell | letter: u8 {
  space        | '-'
  other_space  | '-'
  leucine      | 'L'
  isoleucine   | 'i'
  tryptophan   | 'W'
  aspartate    | 'D'
  unknown      | 'X'
}

pub type Lock = free | also_free | still_free | locked
pub data Column { cells: [Cell; 5], lock: Lock }
pub type Height = Int where 1 <= it <= 5
pub type Columns = List<Column> where 1 <= it.size <= 40
pub data Sample { height: Height, columns: Columns }

pub fn Sample.alignment(self) -> Alignment {
  rows = List.filled_by(@height, i => @columns.map(column => column.cells[i].letter).utf8_lossy())
  locks = @columns.map(column => if column.lock == :locked { "#" } else { "." }).join("")
  aligned(rows.map(row => row[..]), locks)
}

// The sequences whose bits are set.
pub fn group_of(bits: u8, alignment: Alignment) -> Set<Int> {
  Set.of(List.filled_by(alignment.rows.size, i => i).filter(i => ((bits >> i) & 1) == 1))
}

pub fn sequences(alignment: Alignment) -> List<Text> {
  shown(alignment).map(row => row.replace("-", ""))
}

// Each locked column, from top to bottom. A cell comes with all the residues to its left, so that a
// residue can't cross the column or stand in for another of the same letter.
pub fn locked_columns(alignment: Alignment) -> List<List<(Text, u8)>> {
  List
    .filled_by(alignment.locks.size, column => column)
    .filter(column => alignment.locks[column])
    .map(column => shown(alignment).map(row => (row[..column].replace("-", ""), row[column])))
}

// Every way to interleave this many columns of each group, as the two groups' patterns of columns.
pub fn every_path(a: Int, b: Int) -> List<(List<Bool>, List<Bool>)> {
  if a + b == 0 { return [([], [])] }
  var paths = List<(List<Bool>, List<Bool>)>()
  for (uses_a, uses_b) in [(true, true), (true, false), (false, true)] {
    if (uses_a and a == 0) or (uses_b and b == 0) { continue }
    for (left, right) in every_path(a - Int(uses_a), b - Int(uses_b)) {
      paths.push((left + [uses_a], right + [uses_b]))
    }
  }

  paths
}
