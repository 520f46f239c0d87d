// The amino acids: their letters, their chemistry, and how readily one replaces another.

// A cell of an alignment is one ASCII byte, which is either this or a residue's letter.
pub const gap: u8 = '-'

// The twenty standard amino acids, in the order of `blosum62`.
pub const letters = "ARNDCQEGHILKMFPSTWYV"
pub const standard_count = 20

// A position in `letters`, or `unknown` for any other residue, such as X, B or a stop.
pub type Code = Int where 0 <= it <= standard_count
pub const unknown: Code = standard_count

pub table Chemistry | title: Str    | members: Str {
  hydrophobic       | "hydrophobic" | "AVILM"
  aromatic          | "aromatic"    | "FWY"
  positive          | "positive"    | "KRH"
  negative          | "negative"    | "DE"
  polar             | "polar"       | "STNQ"
  cysteine          | "cysteine"    | "C"
  glycine           | "glycine"     | "G"
  proline           | "proline"     | "P"
}

// Henikoff and Henikoff's matrix, from 1992.
const blosum62: [[i8; standard_count]; standard_count] = [
  [4, -1, -2, -2, 0, -1, -1, 0, -2, -1, -1, -1, -1, -2, -1, 1, 0, -3, -2, 0],
  [-1, 5, 0, -2, -3, 1, 0, -2, 0, -3, -2, 2, -1, -3, -2, -1, -1, -3, -2, -3],
  [-2, 0, 6, 1, -3, 0, 0, 0, 1, -3, -3, 0, -2, -3, -2, 1, 0, -4, -2, -3],
  [-2, -2, 1, 6, -3, 0, 2, -1, -1, -3, -4, -1, -3, -3, -1, 0, -1, -4, -3, -3],
  [0, -3, -3, -3, 9, -3, -4, -3, -3, -1, -1, -3, -1, -2, -3, -1, -1, -2, -2, -1],
  [-1, 1, 0, 0, -3, 5, 2, -2, 0, -3, -2, 1, 0, -3, -1, 0, -1, -2, -1, -2],
  [-1, 0, 0, 2, -4, 2, 5, -2, 0, -3, -3, 1, -2, -3, -1, 0, -1, -3, -2, -2],
  [0, -2, 0, -1, -3, -2, -2, 6, -2, -4, -4, -2, -3, -3, -2, 0, -2, -2, -3, -3],
  [-2, 0, 1, -1, -3, 0, 0, -2, 8, -3, -3, -1, -2, -1, -2, -1, -2, -2, 2, -3],
  [-1, -3, -3, -3, -1, -3, -3, -4, -3, 4, 2, -3, 1, 0, -3, -2, -1, -3, -1, 3],
  [-1, -2, -3, -4, -1, -2, -3, -4, -3, 2, 4, -2, 2, 0, -3, -2, -1, -2, -1, 1],
  [-1, 2, 0, -1, -3, 1, 1, -2, -1, -3, -2, 5, -1, -3, -1, 0, -1, -3, -2, -2],
  [-1, -1, -2, -3, -1, 0, -2, -3, -2, 1, 2, -1, 5, 0, -2, -1, -1, -1, -1, 1],
  [-2, -3, -3, -3, -2, -3, -3, -3, -1, 0, 0, -3, 0, 6, -4, -2, -2, 1, 3, -1],
  [-1, -2, -2, -1, -3, -1, -1, -2, -2, -3, -3, -1, -2, -4, 7, -1, -1, -4, -3, -2],
  [1, -1, 1, 0, -1, 0, 0, 0, -1, -2, -2, 0, -1, -2, -1, 4, 1, -3, -2, -2],
  [0, -1, 0, -1, -1, -1, -1, -2, -2, -1, -1, -1, -1, -2, -1, 1, 5, -2, -2, 0],
  [-3, -3, -4, -4, -2, -2, -3, -2, -2, -3, -2, -3, -1, 1, -4, -3, -2, 11, 2, -3],
  [-2, -2, -2, -3, -2, -1, -2, -3, 2, -1, -1, -2, -1, 3, -3, -2, -2, 2, 7, -1],
  [0, -3, -3, -3, -1, -2, -2, -3, -3, 3, 1, -2, 1, -1, -2, -2, 0, -3, -1, 4],
]

const codes: List<Code> = List.filled_by(256, byte => find_code(u8(byte)))

fn find_code(cell: u8) -> Code { letters.find(cell.upper_ascii()) else unknown }

pub fn is_residue(byte: u8) -> Bool { byte.is_letter() or byte == '*' }

pub fn code(residue: u8) -> Code { codes[residue] }

pub fn is_standard(cell: u8) -> Bool { code(cell) != unknown }

pub fn substitution(a: Code, b: Code) -> Int {
  if a == unknown or b == unknown { -1 } else { blosum62[a][b] }
}

pub fn chemistry(cell: u8) -> Chemistry? {
  for kind in Chemistry.all {
    if kind.members.has(cell.upper_ascii()) { return kind }
  }

  none
}
