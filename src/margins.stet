// While a block is being aligned, each of its rows has a margin at either end, which stands for
// what's outside the block. The margins stay lined up with each other, so that a gap at the block's
// edge costs what it would in the whole alignment.
import ./alignment { Span }
import ./amino { gap }
import ./columns

// How many cells are in each.
pub const margin = 2

// Returns just these columns, with margins. All that the score needs to know about each side is
// which sequences have a residue in the nearest filled column, and which have any there at all.
pub fn cut_out(rows: [List<u8>], span: Span) -> List<List<u8>> {
  is_filled = columns.filled(rows)
  left = is_filled[..span.start].find_last(true)
  right = is_filled[span.end..].find(true).map(offset => span.end + offset)
  rows.map(row => {
    before = [any_residue(row[..span.start]), if left is some(at) { row[at] } else { gap }]
    after = [if right is some(at) { row[at] } else { gap }, any_residue(row[span.end..])]
    concat([before, row[span.start..span.end], after])
  })
}

fn any_residue(cells: [u8]) -> u8 {
  if cells.all(cell => cell == gap) { gap } else { 'X' }
}

// Gives margins to whole rows, which have nothing outside them.
pub fn add_blank(rows: [List<u8>]) -> List<List<u8>> {
  rows.map(row => concat([[gap; margin], row, [gap; margin]]))
}

pub fn remove(rows: [List<u8>]) -> List<List<u8>> {
  rows.map(row => copy row[margin..row.size - margin])
}

pub fn inner_width(rows: [List<u8>]) -> Int { rows[0].size - 2 * margin }

// Extends a choice among the inner columns to all of them, with the margins chosen too.
pub fn included_with(is_chosen: [Bool]) -> List<Bool> {
  [true; margin].list() + is_chosen + [true; margin].list()
}
