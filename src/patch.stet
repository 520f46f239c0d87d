// The difference between two arrangements of the same sequences. The history keeps these in place
// of whole alignments.
import ./alignment { Alignment }
import ./cells { residues_in }

// Replaces `removed` items, starting at `at`.
pub data Splice<T> { at: Size, removed: Size, inserted: List<T> }

// A row that doesn't change has no splice.
pub data Patch { rows: List<Splice<u8>?>, locks: Splice<Bool>? }

pub data DoesNotFit {}

// All of an alignment that a change can alter.
pub spec data Arrangement { rows: List<List<u8>>, locks: List<Bool> }

pub spec fn arrangement(sheet: Alignment) -> Arrangement {
  Arrangement { rows: sheet.rows, locks: sheet.locks }
}

spec fn is_inside<T: Copy + Equal + Plain>(splice: Splice<T>?, items: [T]) -> Bool {
  if splice is some(change) { change.at + change.removed <= items.size }
}

spec fn with_splice<T: Copy + Equal + Plain>(items: [T], splice: Splice<T>?) -> [T] {
  change = splice else return items
  if not is_inside(splice, items) { return items }
  items[..change.at] + change.inserted + items[change.at + change.removed..]
}

spec fn turns_into<T: Copy + Equal + Plain>(splice: Splice<T>?, from: [T], to: [T]) -> Bool {
  is_inside(splice, from) and to == with_splice(from, splice)
}

fn splice_between<T: Copy + Equal + Plain>(from: [T], to: [T]) -> Splice<T>? {
  claim turns_into(result, from, to)

  if from == to { return none }
  at = from.common_prefix(to).size
  kept = from[at..].common_suffix(to[at..]).size
  Splice { at, removed: from.size - at - kept, inserted: copy to[at..to.size - kept] }
}

fn spliced<T: Copy + Equal + Plain>(items: [T], splice: Splice<T>?) -> List<T> {
  claim succeeds == is_inside(splice, items)
  claim if succeeds { result == with_splice(items, splice) }

  change = splice else return copy items
  if change.at + change.removed > items.size { fail DoesNotFit {} }
  var changed = copy items
  changed.replace_range(change.at, change.at + change.removed, change.inserted)
  changed
}

// Where the patch leads, if it fits.
pub spec fn Patch.outcome(self, from: Arrangement) -> Arrangement {
  if @rows.size != from.rows.size { return from }
  Arrangement {
    rows: range_list(0, @rows.size).map(i => with_splice(from.rows[i], @rows[i])),
    locks: with_splice(from.locks, @locks),
  }
}

// The patch leads to an alignment of the same sequences.
pub spec fn Patch.fits(self, from: Arrangement) -> Bool {
  to = @outcome(from)
  @rows.size == from.rows.size
    and is_inside(@locks, from.locks)
    and to.locks.size > 0
    and every i in 0..@rows.size {
      is_inside(@rows[i], from.rows[i])
        and to.rows[i].size == to.locks.size
        and residues_in(to.rows[i]) == residues_in(from.rows[i])
    }
}

pub fn between(from: Alignment, to: Alignment) -> Patch {
  require from.rows.size == to.rows.size
  claim result.outcome(arrangement(from)) == arrangement(to)
  claim if alignment.has_same_sequences(from, to) { result.fits(arrangement(from)) }

  Patch {
    rows: List.filled_by(from.rows.size, i => splice_between(from.rows[i], to.rows[i])),
    locks: splice_between(from.locks, to.locks),
  }
}

// Fails if the result wouldn't be an alignment of the same sequences, as after a file was damaged.
pub fn Patch.applied_to(self, from: Alignment) -> Alignment {
  claim succeeds == @fits(arrangement(from))
  claim if succeeds {
    alignment.has_same_sequences(from, result)
      and arrangement(result) == @outcome(arrangement(from))
  }

  if @rows.size != from.rows.size { fail DoesNotFit {} }
  rows = List.filled_by(@rows.size, i => spliced(from.rows[i], @rows[i]))
  from.rearranged(rows, spliced(from.locks, @locks)) else fail DoesNotFit {}
}
