// Invents a protein family by evolving one ancestor, and then leaves its loops ragged.
import random { Rng }
import ./alignment { Alignment }
import ./amino { gap }
import ./cells
import ./columns

const names = [
  "Griffin", "Hippogriff", "Pegasus", "Unicorn", "Kelpie", "Selkie", "Kraken", "Hydra", "Basilisk",
  "Wyvern", "Dragon", "Phoenix", "Roc", "Sphinx", "Yeti",
]

// The conserved parts, which loops separate. A dot is a residue that varies, and a letter is one
// that never does. The first has a P-loop, GxxxxGK[ST], to try the motif search on.
const cores = [
  "M.......G....GKS.......", "....W...D..G.....", "...C..C......H...", "....NK.D......",
  "....P..F......",
]

const loop_width = 13
const loop_letters = "GGSSPDDNKKEETQARHY"
const core_letters = "AAVVIILLLMFYWEEKKRDSTQN"

// The chance that each kind of thing happens along one branch of the family's tree.
const core_change = 0.13
const loop_change = 0.15
const loop_insertion_or_deletion = 0.3

// And the chance that one sequence's loop is then misaligned.
const raggedness = 0.4

type Site = fixed | core | flexible

pub data Family { truth: Alignment, ragged: Alignment }

pub fn family(seed: Int) -> Family {
  var rng = random.new(seed), sites = List<Site>(), ancestor = List<u8>(), loop_starts = List<Int>()
  for index, core in cores {
    if index > 0 {
      loop_starts.push(sites.size)
      for offset in 0..loop_width {
        sites.push(:flexible)
        ancestor.push(if 5 <= offset < 8 { gap } else { pick(edit rng, loop_letters) })
      }
    }

    for letter in core.bytes {
      sites.push(if letter == '.' { :core } else { :fixed })
      ancestor.push(if letter == '.' { pick(edit rng, core_letters) } else { letter })
    }
  }

  var rows = descendants(edit rng, ancestor, sites, loop_starts, names.size)
  rows[rng.below(rows.size)].last_items(20).fill(gap)  // One sequence is only a fragment.
  truth = finished(rows)
  for edit row in rows {
    for start in loop_starts {
      if rng.chance(raggedness) {
        misalign(edit rng, edit row[start - 3..start + loop_width + 3])
      }
    }
  }

  Family { truth, ragged: finished(rows) }
}

fn pick(edit rng: Rng, letters: Str) -> u8 { letters[rng.below(letters.size)] }

fn descendants(
  edit rng: Rng,
  parent: [u8],
  sites: [Site],
  loop_starts: [Int],
  count: Int,
) -> List<List<u8>> {
  var row = copy parent
  for at, site in sites {
    if site == :fixed or row[at] == gap { continue }
    if rng.chance(if site == :core { core_change } else { loop_change }) {
      row[at] = substitute(edit rng, row[at])
    }
  }

  for start in loop_starts {
    if not rng.chance(loop_insertion_or_deletion) { continue }
    at = start + 2 + rng.below(loop_width - 6)
    is_insertion = row[at] == gap
    for edit cell in row[at..at + 1 + rng.below(3)] {
      if not is_insertion { cell = gap } else if cell == gap { cell = pick(edit rng, loop_letters) }
    }
  }

  if count == 1 { return [row] }
  share = max(1, count / 3) + rng.below(max(1, count / 3))
  descendants(edit rng, row, sites, loop_starts, share)
    + descendants(edit rng, row, sites, loop_starts, count - share)
}

// Likelier replacements are those that BLOSUM62 scores higher.
fn substitute(edit rng: Rng, residue: u8) -> u8 {
  weights = amino.letters.bytes.map(other => {
    if other == residue {
      0.0
    } else {
      (0.7 * F64(amino.substitution(amino.code(residue), amino.code(other)))).exp()
    }
  })

  amino.letters[rng.weighted(weights) else panic("the weights are positive")]
}

// Puts the window's gaps in two random places.
fn misalign(edit rng: Rng, edit window: [u8]) {
  var row = cells.residues(window)
  spare = window.size - row.size
  for length in [spare / 2, spare - spare / 2] {
    at = rng.below(row.size + 1)
    row.replace_range(at, at, List.filled(length, gap))
  }

  window.copy_from(row)
}

fn finished(rows: List<List<u8>>) -> Alignment {
  kept = columns.without_empty(rows)
  Alignment.of(names.map(name => copy name), kept, List.filled(kept[0].size, false))
    else panic("the rows are all one width")
}
