// Every sequence in the work, whether it's in the alignment or aside. A sequence's place is its
// position here, which is the export's order and never changes.
import ./alignment { Alignment }
import ./amino { gap }
import ./cells { residues_in }
import ./fitting

// A sequence that's aside has its old row until a gap moves, or a column comes or goes.
pub type Aside = has_row | needs_fitting

pub type Roster {
  pub readonly names: List<Text>,
  pub readonly rows: List<List<u8>>,
  pub readonly asides: List<Aside?>,  // None for a sequence that's in the alignment.
  pub readonly locks: List<Bool>,
}
  claim is_sound(Arrangement { names: @names, rows: @rows, asides: @asides, locks: @locks })

  // No sequence is lost, and each keeps its place, its heading and its residues.
  claim every method {
    @rows.size >= old @rows.size and agree(arrangement(old self), arrangement(self))
  }

// All that a change can alter. It's a roster if it's sound.
pub spec data Arrangement {
  names: List<Text>,
  rows: List<List<u8>>,
  asides: List<Aside?>,
  locks: List<Bool>,
}

pub spec fn arrangement(roster: Roster) -> Arrangement {
  Arrangement { names: roster.names, rows: roster.rows, asides: roster.asides, locks: roster.locks }
}

pub spec fn is_sound(parts: Arrangement) -> Bool {
  parts.names.size == parts.rows.size
    and parts.asides.size == parts.rows.size
    and parts.locks.size > 0
    and aligned_in(parts.asides).size > 0
    and every i in 0..parts.rows.size {
      cells.is_legible(parts.rows[i])
        and (parts.asides[i] == :needs_fitting or parts.rows[i].size == parts.locks.size)
    }
}

// At each place that both have, they have the same heading and residues.
pub spec fn agree(a: Arrangement, b: Arrangement) -> Bool {
  (every i in 0..min(a.names.size, b.names.size) { b.names[i] == a.names[i] })
    and every i in 0..min(a.rows.size, b.rows.size) {
      residues_in(b.rows[i]) == residues_in(a.rows[i])
    }
}

// The places of the sequences that aren't aside, in order.
pub spec fn aligned_in(asides: [Aside?]) -> [Int] {
  claim result.size <= asides.size
  claim every place in result { 0 <= place < asides.size and asides[place] is none }
  claim every place in 0..asides.size {
    if asides[place] is none { result.has(place) }
  }

  claim every i in 0..result.size {
    every j in 0..i { result[j] < result[i] }
  }

  if asides.size == 0 { return [] }
  last = asides.size - 1
  if asides[last] is none {
    aligned_in(asides[..last]) + [last]
  } else {
    aligned_in(asides[..last])
  }
}

fn places_of_aligned(asides: [Aside?]) -> List<Int> {
  claim result == aligned_in(asides)

  var places = List<Int>()
  for place, aside in asides {
    invariant places == aligned_in(asides[..place])

    if aside is none { places.push(place) }
  }

  places
}

// The alignment has just the sequences that aren't aside, in order.
pub spec fn shows(parts: Arrangement, sheet: Alignment) -> Bool {
  places = aligned_in(parts.asides)
  sheet.locks == parts.locks and sheet.rows.size == places.size and every i, place in places {
    parts.names.get(place) == sheet.names[i] and parts.rows.get(place) == sheet.rows[i]
  }
}

pub fn Roster.new(sheet: Alignment) -> Roster {
  claim shows(arrangement(result), sheet)

  asides: List<Aside?> = List.filled(sheet.rows.size, none)
  Roster { names: sheet.names, rows: sheet.rows, asides, locks: sheet.locks }
}

fn sizes_match(names: [Text], rows: [List<u8>], asides: [Aside?], width: Int) -> Bool {
  names.size == rows.size
    and asides.size == rows.size
    and width > 0
    and not places_of_aligned(asides).is_empty()
    and every i in 0..rows.size { asides[i] == :needs_fitting or rows[i].size == width }
}

// Returns none unless the parts are sound.
pub fn Roster.of(
  take names: List<Text>,
  take rows: List<List<u8>>,
  take asides: List<Aside?>,
  take locks: List<Bool>,
) -> Roster? {
  if not sizes_match(names, rows, asides, locks.size) { return none }
  if not rows.all(row => cells.can_read(row)) { return none }
  Roster { names, rows, asides, locks }
}

// Another version of this roster. Returns none unless the parts are sound, and agree with it.
pub fn Roster.revised(
  self,
  take names: List<Text>,
  take rows: List<List<u8>>,
  take asides: List<Aside?>,
  take locks: List<Bool>,
) -> Roster? {
  spec parts = Arrangement {
    names: old names,
    rows: old rows,
    asides: old asides,
    locks: old locks,
  }

  claim (result is not none) == (is_sound(parts) and agree(arrangement(self), parts))
  claim if result is some(other) { arrangement(other) == parts }

  if not sizes_match(names, rows, asides, locks.size) { return none }
  for i, row in rows {
    if i < @rows.size {
      if names[i] != @names[i] { return none }
      if row != @rows[i] and cells.residues(row) != cells.residues(@rows[i]) { return none }
    } else if not cells.can_read(row) {
      return none
    }
  }

  Roster { names, rows, asides, locks }
}

// The place of each of the alignment's rows.
pub fn Roster.aligned(self) -> List<Int> { places_of_aligned(@asides) }

// The places of the sequences that are aside, in order.
pub fn Roster.aside(self) -> List<Int> {
  List.filled_by(@asides.size, place => place).filter(place => @asides[place] is not none)
}

pub fn Roster.sheet(self) -> Alignment {
  claim shows(arrangement(self), result)

  places = @aligned()
  Alignment.of(places.map(place => @names[place]), places.map(place => @rows[place]), @locks)
    else panic("a roster's aligned rows are all one width")
}

// Takes the gaps and the locks from the alignment, which has been edited.
pub fn Roster.rearrange(edit self, sheet: Alignment) {
  spec places = aligned_in(old @asides)
  proved require sheet.rows.size == aligned_in(@asides).size
  proved require every i, place in aligned_in(@asides) {
    sheet.names[i] == @names[place] and residues_in(sheet.rows[i]) == residues_in(@rows[place])
  }

  claim shows(arrangement(self), sheet) and aligned_in(@asides) == places and @names == old @names

  var rows = copy @rows
  for i, place in @aligned() { rows[place] = sheet.rows[i] }
  asides = if rows == @rows { copy @asides } else { without_old_rows(@asides) }
  self = Roster { names: @names, rows, asides, locks: sheet.locks }
}

fn without_old_rows(asides: [Aside?]) -> List<Aside?> {
  asides.map(aside => aside.map(_ => Aside.needs_fitting))
}

// Fails if no residue would remain.
pub fn Roster.set_aside(edit self, leaving: Set<Int>) {
  claim if fails { self == old self }
  claim @names == old @names and @rows == old @rows and @locks == old @locks
  claim if succeeds {
    every place, was in old @asides {
      @asides[place] == if was is none and leaving.has(place) { some(Aside.has_row) } else { was }
    }
  }

  if @aligned().all(place => leaving.has(place) or cells.residue_count(@rows[place]) == 0) {
    fail alignment.Refusal.nothing_left
  }

  @asides = List.filled_by(@asides.size, place => {
    if @asides[place] is none and leaving.has(place) { some(Aside.has_row) } else { @asides[place] }
  })
}

// Adds these of the file's sequences at the end. They're aside until they've been fitted.
pub fn Roster.append(edit self, file: Alignment, chosen: [Int]) {
  self = Roster {
    names: @names + chosen.map(i => file.names[i]),
    rows: @rows + chosen.map(i => file.rows[i]),
    asides: @asides + List.filled(chosen.size, some(Aside.needs_fitting)),
    locks: @locks,
  }
}

// Those that still have their rows go first, since fitting one of the others may add columns.
pub fn Roster.bring_back(edit self, arriving: Set<Int>) {
  @asides = List.filled_by(@asides.size, place => {
    if arriving.has(place) and @asides[place] == :has_row { none } else { @asides[place] }
  })

  for place in 0..@asides.size {
    if arriving.has(place) and @asides[place] is not none { @fit(place) }
  }
}

fn Roster.fit(edit self, newcomer: Int) {
  residues = cells.residues(@rows[newcomer])
  fit = fitting.best(@aligned().map(place => @rows[place]), residues)
  var rows = copy @rows, asides = copy @asides
  locks = cells.spread(@locks, fit.is_old, false)
  if locks.size > @locks.size {
    for place in @aligned() { rows[place] = cells.spread(@rows[place], fit.is_old, gap) }
    asides = without_old_rows(@asides)
  }

  rows[newcomer] = cells.spread(residues, fit.has_residue, gap)
  asides[newcomer] = none
  self = Roster { names: @names, rows, asides, locks }
}
