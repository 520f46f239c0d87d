// The difference between two versions of a roster. The history keeps these in place of whole ones.
import ./roster { Arrangement, Aside, Roster, agree, arrangement, is_sound }

// Replaces `removed` items, starting at `at`.
pub data Splice<T> { at: Size, removed: Size, inserted: List<T> }

// What doesn't change has no splice. `rows` has an entry for each row of the outcome, and a
// newcomer's row starts from nothing.
pub data Patch {
  rows: List<Splice<u8>?>,
  locks: Splice<Bool>?,
  names: Splice<Text>? = none,
  asides: Splice<Aside?>? = none,
}

pub data DoesNotFit {}

spec fn is_inside<T: Copy + Equal>(splice: Splice<T>?, size: Int) -> Bool {
  if splice is some(change) { change.at + change.removed <= size }
}

spec fn with_splice<T: Copy + Equal>(items: [T], splice: Splice<T>?) -> [T] {
  change = splice else return items
  if not is_inside(splice, items.size) { return items }
  items[..change.at] + change.inserted + items[change.at + change.removed..]
}

// A proof's texts have no size limit, so they can't be given to the generic version.
spec fn with_name_splice(names: [Text], splice: Splice<Text>?) -> [Text] {
  change = splice else return names
  if not is_inside(splice, names.size) { return names }
  names[..change.at] + change.inserted + names[change.at + change.removed..]
}

spec fn turns_into<T: Copy + Equal>(splice: Splice<T>?, from: [T], to: [T]) -> Bool {
  is_inside(splice, from.size) and to == with_splice(from, splice)
}

fn splice_between<T: Copy + Equal>(from: [T], to: [T]) -> Splice<T>? {
  claim turns_into(result, from, to)

  if from == to { return none }
  at = from.common_prefix(to).size
  kept = from[at..].common_suffix(to[at..]).size
  Splice { at, removed: from.size - at - kept, inserted: copy to[at..to.size - kept] }
}

fn spliced<T: Copy + Equal>(items: [T], splice: Splice<T>?) -> List<T> {
  claim succeeds == is_inside(splice, items.size)
  claim if succeeds { result == with_splice(items, splice) }

  change = splice else return copy items
  if change.at + change.removed > items.size { fail DoesNotFit {} }
  var changed = copy items
  changed.replace_range(change.at, change.at + change.removed, change.inserted)
  changed
}

spec fn row_in(parts: Arrangement, place: Int) -> [u8] {
  if 0 <= place < parts.rows.size { parts.rows[place] } else { [] }
}

fn row_of(from: Roster, place: Size) -> [u8] {
  claim result == row_in(arrangement(from), place)

  if place < from.rows.size { from.rows[place] } else { [] }
}

// Where the patch leads, if it fits.
pub spec fn Patch.outcome(self, from: Arrangement) -> Arrangement {
  Arrangement {
    names: with_name_splice(from.names, @names),
    rows: range_list(0, @rows.size).map(i => with_splice(row_in(from, i), @rows[i])),
    asides: with_splice(from.asides, @asides),
    locks: with_splice(from.locks, @locks),
  }
}

// The patch leads to a roster, and changes no sequence's heading or residues.
pub spec fn Patch.fits(self, from: Arrangement) -> Bool {
  is_inside(@names, from.names.size)
    and is_inside(@asides, from.asides.size)
    and is_inside(@locks, from.locks.size)
    and (every i in 0..@rows.size { is_inside(@rows[i], row_in(from, i).size) })
    and is_sound(@outcome(from))
    and agree(from, @outcome(from))
}

pub fn between(from: Roster, to: Roster) -> Patch {
  claim result.outcome(arrangement(from)) == arrangement(to)
  claim if agree(arrangement(from), arrangement(to)) { result.fits(arrangement(from)) }

  Patch {
    names: splice_between(from.names, to.names),
    rows: List.filled_by(to.rows.size, i => splice_between(row_of(from, i), to.rows[i])),
    asides: splice_between(from.asides, to.asides),
    locks: splice_between(from.locks, to.locks),
  }
}

// Fails if the result wouldn't be a version of the same roster, as after a file was damaged.
pub fn Patch.applied_to(self, from: Roster) -> Roster {
  claim succeeds == @fits(arrangement(from))
  claim if succeeds { arrangement(result) == @outcome(arrangement(from)) }

  from.revised(
    spliced(from.names, @names),
    List.filled_by(@rows.size, i => spliced(row_of(from, i), @rows[i])),
    spliced(from.asides, @asides),
    spliced(from.locks, @locks),
  ) else fail DoesNotFit {}
}
