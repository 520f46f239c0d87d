// Every sequence in the work, whether it's in the alignment or aside. A sequence's place is its
// position here, which is the export's order and never changes.
import ./alignment { Alignment }
import ./amino { gap }
import ./cells { residues_in, slot_count, spread_over }
import ./fitting

// A sequence that's aside has its old row until a gap moves, or a column comes or goes.
pub type Aside = has_row | needs_fitting

pub type Roster {
  pub readonly names: List<Text>,
  pub readonly rows: List<List<u8>>,
  pub readonly asides: List<Aside?>,  // None for a sequence that's in the alignment.
  pub readonly locks: List<Bool>,
}
  claim is_sound(Arrangement { names: @names, rows: @rows, asides: @asides, locks: @locks })

  // No sequence is lost, and each keeps its place, its heading and its residues.
  claim every method {
    @rows.size >= old @rows.size and agree(arrangement(old self), arrangement(self))
  }

// All that a change can alter. It's a roster if it's sound.
pub spec data Arrangement {
  names: List<Text>,
  rows: List<List<u8>>,
  asides: List<Aside?>,
  locks: List<Bool>,
}

pub spec fn arrangement(roster: Roster) -> Arrangement {
  Arrangement { names: roster.names, rows: roster.rows, asides: roster.asides, locks: roster.locks }
}

pub spec fn is_sound(parts: Arrangement) -> Bool {
  parts.names.size == parts.rows.size
    and parts.asides.size == parts.rows.size
    and parts.locks.size > 0
    and aligned_in(parts.asides).size > 0
    and every i in 0..parts.rows.size {
      cells.is_legible(parts.rows[i])
        and (parts.asides[i] == :needs_fitting or parts.rows[i].size == parts.locks.size)
    }
}

// At each place that both have, they have the same heading and residues.
pub spec fn agree(a: Arrangement, b: Arrangement) -> Bool {
  (every i in 0..min(a.names.size, b.names.size) { b.names[i] == a.names[i] })
    and every i in 0..min(a.rows.size, b.rows.size) {
      residues_in(b.rows[i]) == residues_in(a.rows[i])
    }
}

// The places of the sequences that aren't aside, in order.
pub spec fn aligned_in(asides: [Aside?]) -> [Int] {
  claim result.size <= asides.size
  claim if (every aside in asides { aside is none }) { result == range_list(0, asides.size) }
  claim every place in result { 0 <= place < asides.size and asides[place] is none }
  claim every place in 0..asides.size {
    if asides[place] is none { result.has(place) }
  }

  claim every i in 0..result.size {
    every j in 0..i { result[j] < result[i] }
  }

  if asides.size == 0 { return [] }
  last = asides.size - 1
  if asides[last] is none {
    aligned_in(asides[..last]) + [last]
  } else {
    aligned_in(asides[..last])
  }
}

fn places_of_aligned(asides: [Aside?]) -> List<Int> {
  claim result == aligned_in(asides)

  var places = List<Int>()
  for place, aside in asides {
    invariant places == aligned_in(asides[..place])

    if aside is none { places.push(place) }
  }

  places
}

// The alignment has just the sequences that aren't aside, in order.
pub spec fn shows(parts: Arrangement, sheet: Alignment) -> Bool {
  places = aligned_in(parts.asides)
  sheet.locks == parts.locks and sheet.rows.size == places.size and every i, place in places {
    parts.names.get(place) == sheet.names[i] and parts.rows.get(place) == sheet.rows[i]
  }
}

pub fn Roster.new(sheet: Alignment) -> Roster {
  claim shows(arrangement(result), sheet)

  asides: List<Aside?> = List.filled(sheet.rows.size, none)
  Roster { names: sheet.names, rows: sheet.rows, asides, locks: sheet.locks }
}

fn sizes_match(names: [Text], rows: [List<u8>], asides: [Aside?], width: Int) -> Bool {
  names.size == rows.size
    and asides.size == rows.size
    and width > 0
    and not places_of_aligned(asides).is_empty()
    and every i in 0..rows.size { asides[i] == :needs_fitting or rows[i].size == width }
}

// Returns none unless the parts are sound.
pub fn Roster.of(
  take names: List<Text>,
  take rows: List<List<u8>>,
  take asides: List<Aside?>,
  take locks: List<Bool>,
) -> Roster? {
  if not sizes_match(names, rows, asides, locks.size) { return none }
  if not rows.all(row => cells.can_read(row)) { return none }
  Roster { names, rows, asides, locks }
}

// Another version of this roster. Returns none unless the parts are sound, and agree with it.
pub fn Roster.revised(
  self,
  take names: List<Text>,
  take rows: List<List<u8>>,
  take asides: List<Aside?>,
  take locks: List<Bool>,
) -> Roster? {
  spec parts = Arrangement {
    names: old names,
    rows: old rows,
    asides: old asides,
    locks: old locks,
  }

  claim (result is not none) == (is_sound(parts) and agree(arrangement(self), parts))
  claim if result is some(other) { arrangement(other) == parts }

  if not sizes_match(names, rows, asides, locks.size) { return none }
  for i, row in rows {
    if i < @rows.size {
      if names[i] != @names[i] { return none }
      if row != @rows[i] and cells.residues(row) != cells.residues(@rows[i]) { return none }
    } else if not cells.can_read(row) {
      return none
    }
  }

  Roster { names, rows, asides, locks }
}

// The place of each of the alignment's rows.
pub fn Roster.aligned(self) -> List<Int> { places_of_aligned(@asides) }

// The places of the sequences that are aside, in order.
pub fn Roster.places_aside(self) -> List<Int> {
  List.filled_by(@asides.size, place => place).filter(place => @asides[place] is not none)
}

pub fn Roster.sheet(self) -> Alignment {
  claim shows(arrangement(self), result)

  places = @aligned()
  Alignment.of(places.map(place => @names[place]), places.map(place => @rows[place]), @locks)
    else panic("a roster's aligned rows are all one width")
}

// Takes the gaps and the locks from the alignment, which has been edited.
pub fn Roster.rearrange(edit self, sheet: Alignment) {
  spec places = aligned_in(old @asides)
  proved require sheet.rows.size == aligned_in(@asides).size
  proved require every i, place in aligned_in(@asides) {
    sheet.names[i] == @names[place] and residues_in(sheet.rows[i]) == residues_in(@rows[place])
  }

  claim shows(arrangement(self), sheet) and aligned_in(@asides) == places and @names == old @names

  var rows = copy @rows
  for i, place in @aligned() { rows[place] = sheet.rows[i] }
  asides = if rows == @rows { copy @asides } else { without_old_rows(@asides) }
  self = Roster { names: @names, rows, asides, locks: sheet.locks }
}

fn without_old_rows(asides: [Aside?]) -> List<Aside?> {
  claim aligned_in(result) == aligned_in(asides) by {
    // All that matters is which sequences are aside.
    same_are_aligned(asides, result)
  }

  asides.map(aside => aside.map(_ => Aside.needs_fitting))
}

proof fn same_are_aligned(a: [Aside?], b: [Aside?]) {
  require a.size == b.size, every place in 0..a.size { (a[place] is none) == (b[place] is none) }
  claim aligned_in(a) == aligned_in(b)

  if a.size > 0 { same_are_aligned(a[..a.size - 1], b[..b.size - 1]) }
}

// Fails if no residue would remain.
pub fn Roster.set_aside(edit self, leaving: Set<Int>) {
  claim if fails { self == old self }
  claim @names == old @names and @rows == old @rows and @locks == old @locks
  claim if succeeds {
    every place, was in old @asides {
      @asides[place] == if was is none and leaving.has(place) { some(Aside.has_row) } else { was }
    }
  }

  if @aligned().all(place => leaving.has(place) or cells.residue_count(@rows[place]) == 0) {
    fail alignment.Refusal.nothing_left
  }

  @asides = List.filled_by(@asides.size, place => {
    if @asides[place] is none and leaving.has(place) { some(Aside.has_row) } else { @asides[place] }
  })
}

// Adds these of the file's sequences at the end. They're aside until they've been fitted.
pub fn Roster.append(edit self, file: Alignment, chosen: [Int]) {
  self = Roster {
    names: @names + chosen.map(i => file.names[i]),
    rows: @rows + chosen.map(i => file.rows[i]),
    asides: @asides + List.filled(chosen.size, some(Aside.needs_fitting)),
    locks: @locks,
  }
}

spec data Marks { is_old: List<Bool> }

// The locks and the aligned sequences of `a` fill the columns of `b` that are marked as old. Each
// other column is unlocked, and those sequences have gaps in it.
spec fn is_widened(a: Arrangement, b: Arrangement, marks: Marks) -> Bool {
  is_old = marks.is_old
  slot_count(is_old) == a.locks.size
    and b.locks == spread_over(a.locks, is_old, false)
    and a.asides.size == a.rows.size
    and a.rows.size <= b.rows.size
    and b.asides.size == b.rows.size
    and every place in 0..a.rows.size {
      if a.asides[place] is none {
        b.asides[place] is none and b.rows[place] == spread_over(a.rows[place], is_old, gap)
      }
    }
}

// The aligned sequences and the locks are as they were, apart from new, unlocked columns of gaps.
pub spec fn only_gains_gaps(a: Arrangement, b: Arrangement) -> Bool {
  any marks: Marks { is_widened(a, b, marks) }
}

// Those that still have their rows go first, since fitting one of the others may add columns.
// Fitting many takes minutes, so `checkpoint` is called after each, and can fail to stop the rest.
pub fn Roster.bring_back<E>(edit self, arriving: Set<Int>, checkpoint: fn() fails E) {
  claim only_gains_gaps(arrangement(old self), arrangement(self))

  // Just those come back.
  claim if succeeds {
    @asides.size == old @asides.size and every place, was in old @asides {
      (@asides[place] is none) == (was is none or arriving.has(place))
    }
  }

  @asides = List.filled_by(@asides.size, place => {
    if arriving.has(place) and @asides[place] == :has_row { none } else { @asides[place] }
  })

  proof same_rows_gain_nothing(arrangement(old self), arrangement(self))
  for place in 0..@asides.size {
    // Each fitting only adds columns of gaps, so all of them together do too.
    invariant only_gains_gaps(arrangement(old self), arrangement(self))
    invariant @asides.size == old @asides.size and every other, was in old @asides {
      if arriving.has(other) {
        other >= place or @asides[other] is none
      } else {
        (@asides[other] is none) == (was is none)
      }
    }

    if arriving.has(place) and @asides[place] is not none {
      spec before = arrangement(self)
      @fit(place)
      proof gains_add_up(arrangement(old self), before, arrangement(self))
      checkpoint()
    }
  }
}

fn Roster.fit(edit self, newcomer: Int) {
  require 0 <= newcomer < @asides.size, @asides[newcomer] is not none
  claim only_gains_gaps(arrangement(old self), arrangement(self))
  claim @asides.size == old @asides.size and every place, was in old @asides {
    (@asides[place] is none) == (was is none or place == newcomer)
  }

  residues = cells.residues(@rows[newcomer])
  fit = fitting.best(@aligned().map(place => @rows[place]), residues)
  locks = cells.spread(@locks, fit.is_old, false)
  var rows = List.filled_by(@rows.size, place => {
    if @asides[place] is none {
      cells.with_gaps(@rows[place], fit.is_old)
    } else {
      copy @rows[place]
    }
  })

  rows[newcomer] = cells.with_gaps(residues, fit.has_residue)
  var asides = if locks.size > @locks.size { without_old_rows(@asides) } else { copy @asides }
  asides[newcomer] = none
  self = Roster { names: @names, rows, asides, locks }
  prove is_widened(arrangement(old self), arrangement(self), Marks { is_old: fit.is_old })
}

proof fn same_rows_gain_nothing(a: Arrangement, b: Arrangement) {
  require is_sound(a), b.rows == a.rows, b.locks == a.locks, b.asides.size == a.asides.size
  require every place, aside in a.asides {
    if aside is none { b.asides[place] is none }
  }

  claim only_gains_gaps(a, b)

  all = a.locks.map(_ => true)
  cells.no_room_to_spread(a.locks, all, false)
  prove every place, row in a.rows {
    if a.asides[place] is none { spread_over(row, all, gap) == row }
  } by {
    cells.no_room_to_spread(row, all, gap)
  }

  // Every column is an old one.
  prove is_widened(a, b, Marks { is_old: all })
}

proof fn gains_add_up(a: Arrangement, b: Arrangement, c: Arrangement) {
  require is_sound(a), only_gains_gaps(a, b), only_gains_gaps(b, c)
  claim only_gains_gaps(a, c)

  prove every first: Marks {
    every second: Marks {
      if is_widened(a, b, first) and is_widened(b, c, second) { only_gains_gaps(a, c) }
    }
  } by {
    widenings_combine(a, b, c, first, second)
  }
}

proof fn widenings_combine(
  a: Arrangement,
  b: Arrangement,
  c: Arrangement,
  first: Marks,
  second: Marks,
) {
  require is_sound(a), is_widened(a, b, first), is_widened(b, c, second)

  spec both = spread_over(first.is_old, second.is_old, false)
  claim is_widened(a, c, Marks { is_old: both })

  cells.spreads_combine(a.locks, first.is_old, second.is_old, false)
  prove every place, row in a.rows {
    if a.asides[place] is none { c.rows[place] == spread_over(row, both, gap) }
  } by {
    cells.spreads_combine(row, first.is_old, second.is_old, gap)
  }
}
