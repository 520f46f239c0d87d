import random
import ./amino { gap }
import ./cells { spread }
import ./samples { Cell, Sample, aligned, every_path }
import ./score

// The rows, and then the newcomer's.
fn Fit.laid_out(self, rows: Rows, residues: [u8]) -> Rows {
  rows.map(row => spread(row, @is_old, gap)) + [spread(residues, @has_residue, gap)]
}

fn fitted(rows: [Str], residues: Str) -> List<Text> {
  old_rows = aligned(rows).rows
  best(old_rows, residues).laid_out(old_rows, residues).map(row => row.utf8_lossy())
}

test "an insertion gets new columns, and a fragment stays in one piece" {
  expect fitted(["MKVWHECF"], "MKIWGGHDCF") == ["MKVW--HECF", "MKIWGGHDCF"]
  expect fitted(["MKVWHECF"], "hecf") == ["MKVWHECF", "----hecf"]
  expect fitted(["MK"], "") == ["MK", "--"] and fitted(["-"], "MK") == ["--", "MK"]
}

test "empty columns are used first, next to the rest of the sequence" {
  expect fitted(["MKVW-HECF"], "MKIWGGHDCF") == ["MKVW--HECF", "MKIWGGHDCF"]
  expect fitted(["MKVW---HECF"], "MKIWGGHDCF") == ["MKVW---HECF", "MKIWGG-HDCF"]
  expect fitted(["--WH--"], "AWHA") == ["--WH--", "-AWHA-"]
}

test "no other fit scores higher" (block: [[Cell; 5]; 3], newcomer: [Cell; 4]) {
  rows = block[..each(1..=3)].map(row => row.map(cell => cell.letter))
  residues = cells.residues(newcomer.map(cell => cell.letter))
  fits = every_path(5, residues.size).map(((is_old, has_residue)) => Fit { is_old, has_residue })
  highest = fits.map(fit => score.total(fit.laid_out(rows, residues))).max()
  expect score.total(best(rows, residues).laid_out(rows, residues)) == highest
}

test "a column is added only for a residue, and never beside one that's left empty" (
  sample: Sample,
  newcomer: List<Cell>,
) {
  rows = sample.alignment().rows
  residues = cells.residues(newcomer.map(cell => cell.letter))
  fit = best(rows, residues)
  is_filled = columns.filled(fit.laid_out(rows, residues))
  for column, is_old in fit.is_old {
    if is_old { continue }
    expect fit.has_residue[column]
    expect is_filled.get(column - 1) != false and is_filled.get(column + 1) != false
  }
}

test "a narrow corridor goes where a fragment belongs, and where the rows belong in a longer one" {
  var rng = random.new(1)
  whole = List.filled_by(2000, _ => amino.letters[rng.below(amino.standard_count)])
  start = each(0, 700, 1700)
  fragment = whole[start..start + 300].lower_ascii()
  expect corridor([whole], fragment, 1000).guide == List.filled_by(300, i => start + i)
  expect corridor([fragment], whole, 1000).guide[start..start + 300] == List.filled_by(300, i => i)
}
