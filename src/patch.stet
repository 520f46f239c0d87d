// The difference between two arrangements of the same sequences. The history keeps these in place
// of whole alignments.
import ./alignment { Alignment }

// Replaces `removed` items, starting at `at`.
pub data Splice<T> { at: Size, removed: Size, inserted: List<T> }

// A row that doesn't change has no splice.
pub data Patch { rows: List<Splice<u8>?>, locks: Splice<Bool>? }

pub data DoesNotFit {}

spec fn turns_into<T: Copy + Equal + Plain>(splice: Splice<T>?, from: [T], to: [T]) -> Bool {
  change = splice else return from == to
  change.at + change.removed <= from.size
    and to == from[..change.at] + change.inserted + from[change.at + change.removed..]
}

fn splice_between<T: Copy + Equal + Plain>(from: [T], to: [T]) -> Splice<T>? {
  claim turns_into(result, from, to)

  if from == to { return none }
  at = from.common_prefix(to).size
  kept = from[at..].common_suffix(to[at..]).size
  Splice { at, removed: from.size - at - kept, inserted: copy to[at..to.size - kept] }
}

fn spliced<T: Copy + Equal + Plain>(items: [T], splice: Splice<T>?) -> List<T> {
  claim if succeeds { turns_into(splice, items, result) }

  change = splice else return copy items
  if change.at + change.removed > items.size { fail DoesNotFit {} }
  var changed = copy items
  changed.replace_range(change.at, change.at + change.removed, change.inserted)
  changed
}

pub spec fn leads(patch: Patch, from: Alignment, to: Alignment) -> Bool {
  patch.rows.size == from.rows.size
    and to.rows.size == from.rows.size
    and turns_into(patch.locks, from.locks, to.locks)
    and every i in 0..from.rows.size { turns_into(patch.rows[i], from.rows[i], to.rows[i]) }
}

pub fn between(from: Alignment, to: Alignment) -> Patch {
  require from.rows.size == to.rows.size
  claim leads(result, from, to)

  Patch {
    rows: List.filled_by(from.rows.size, i => splice_between(from.rows[i], to.rows[i])),
    locks: splice_between(from.locks, to.locks),
  }
}

// Fails if the result wouldn't be an alignment of the same sequences, as after a file was damaged.
pub fn Patch.applied_to(self, from: Alignment) -> Alignment {
  claim if succeeds {
    alignment.has_same_sequences(from, result) and leads(self, from, result)
  }

  if @rows.size != from.rows.size { fail DoesNotFit {} }
  rows = List.filled_by(@rows.size, i => spliced(from.rows[i], @rows[i]))
  from.rearranged(rows, spliced(from.locks, @locks)) else fail DoesNotFit {}
}
