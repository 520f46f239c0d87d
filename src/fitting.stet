// Finds where one more sequence goes among rows that stay as they are. It only chooses columns, so
// it has no way to change a row.
import ./columns
import ./margins
import ./profile { Corridor, Rows }

// For each column of the result, whether it's one of the rows' own, and whether the newcomer has a
// residue in it.
pub data Fit { is_old: List<Bool> = [], has_residue: List<Bool> = [] }

// Every path is tried if the table is no larger than this.
const max_table_cells = 50_000_000

const word_length = 5

pub fn best(rows: Rows, residues: [u8]) -> Fit {
  claim result.is_old.size == result.has_residue.size

  // The score skips empty columns, so the search has to as well.
  is_filled = columns.filled(rows)
  filled = columns.keep(rows, is_filled)
  (takes_residue, takes_column) = profile.line_up(
    margins.add_blank([copy residues]),
    margins.add_blank(filled),
    corridor(filled, residues, max_table_cells),
  )

  var fit = Fit {}, next = 0, unmatched = 0, has_begun = false
  for step, is_residue in takes_residue {
    if not takes_column[step] {
      unmatched += 1
      continue
    }

    empty = is_filled[next..].find(true) else panic("each filled column is taken once")
    fit.add_unmatched(unmatched, empty, keeps_left: has_begun)
    fit.is_old.push(true)
    fit.has_residue.push(is_residue)
    has_begun |= is_residue or unmatched > 0
    next += empty + 1
    unmatched = 0
  }

  fit.add_unmatched(unmatched, is_filled.size - next, keeps_left: true)
  fit
}

// Residues that face no others take the empty columns that are there, and then new ones.
fn Fit.add_unmatched(edit self, residues: Int, empty: Int, keeps_left: Bool) {
  width = max(residues, empty)
  for column in 0..width {
    distance = if keeps_left { column } else { width - 1 - column }
    @is_old.push(distance < empty)
    @has_residue.push(distance < residues)
  }
}

// A fragment may belong anywhere, so a narrow corridor can't just follow the table's diagonal.
fn corridor(rows: Rows, residues: [u8], max_cells: Int) -> Corridor {
  width = rows[0].size
  (offset, radius) = if residues.size * width <= max_cells {
    (0, width + 1)
  } else {
    (likeliest_offset(rows, residues), max(64, max_cells / residues.size / 2))
  }

  Corridor { guide: List.filled_by(residues.size, i => (i + offset).clamp(0, width)), radius }
}

// How far right to move the residues so that the most words line up with the rows' own.
fn likeliest_offset(rows: Rows, residues: [u8]) -> Int {
  var starts = Map<List<u8>, Int>(), votes = Map<Int, Int>()
  for at in 0..residues.size + 1 - word_length {
    starts[residues[at..at + word_length].upper_ascii()] = at
  }

  for row in rows {
    letters = row.upper_ascii()
    for column in 0..letters.size + 1 - word_length {
      if starts.get(letters[column..column + word_length]) is some(at) {
        votes.increment(column - at)
      }
    }
  }

  votes.keys().max_by(offset => votes[offset]) else 0
}
