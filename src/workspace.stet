// The user's work: the document, and where they are in it.
part undoing

import ./alignment { Alignment, Direction, has_same_locked_cells, has_same_sequences }
import ./cells { residues_in }
import ./document { Document, Leg, Snapshot, Way, is_in, recorded, traveled }
import ./edits { Edit }
import ./focus { Focus }
import ./motif { Motif }
import ./proposal { Block, Proposal }
import ./roster { Roster, agree, aligned_in, arrangement, only_gains_gaps }

// The first line of the tree, and the first column, that are on the screen.
pub data Scroll { line: Size = 0, column: Size = 0 }

pub type Workspace {
  pub readonly document: Frozen<Document>,
  pub readonly focus: Focus = Focus {},
  pub scroll: Scroll = Scroll {},
  pub motif: Motif? = none,
}
  // The cursor and the selection never leave the alignment. If they did, saved work wouldn't open.
  claim @focus.is_within(@document.sheet.rows.size, @document.sheet.locks.size)

  // Moving, selecting, searching and scrolling change neither the alignment nor its history.
  claim every method except [
    apply,
    accept,
    set_aside,
    bring_back,
    add,
    admit,
    rearrange,
    record,
    travel,
  ] { identical(@document, old @document) }

  // Aside or not, a sequence keeps its heading, its residues and its place in the export's order.
  claim every method {
    agree(arrangement((old @document).roster), arrangement(@document.roster))
  }

  // Only the history can remove a sequence, as when an add is undone.
  claim every method except [travel] {
    @document.roster.rows.size >= (old @document).roster.rows.size
  }

  claim every method except [set_aside, bring_back, add, admit, record, travel] {
    has_same_sequences((old @document).sheet, @document.sheet)
  }

pub spec fn Workspace.snapshot(self) -> Snapshot {
  Snapshot { roster: arrangement(@document.roster), focus: @focus }
}

pub fn Workspace.new(sheet: Alignment) -> Workspace {
  Workspace { document: Frozen.of(Document(sheet)) }
}

// Returns none if the cursor or the selection is outside the alignment.
pub fn Workspace.restored(
  take document: Document,
  take focus: Focus,
  scroll: Scroll,
  take motif: Motif?,
) -> Workspace? {
  if not focus.fits(document.roster) { return none }
  Workspace { document: Frozen.of(document), focus, scroll, motif }
}

pub fn Workspace.sheet(self) -> read Alignment { @document.sheet }

// The cursor's position in the order that the tree gives the sequences.
pub fn Workspace.line(self) -> Int { @document.analysis.tree.position(@focus.sequence) }

// The cursor stops at the edges.
pub fn Workspace.move_to(edit self, line: Int, column: Int) {
  order = @document.analysis.tree.order
  @focus.sequence = order[line.clamp(0, order.size - 1)]
  @focus.column = column.clamp(0, @sheet().width() - 1)
  @focus.stretch(@document.analysis.tree)
}

pub type Selecting = block | columns | everything | member | relatives | nothing

pub fn Workspace.select(edit self, how: Selecting) {
  match how {
    :block => @focus.toggle_anchor(true, @document.analysis.tree)
    :columns => @focus.toggle_anchor(false, @document.analysis.tree)
    :everything => @focus.select_all(@document.sheet)
    :member => @focus.toggle_member()
    :relatives => @focus.add_relatives(@document.analysis.tree)
    :nothing => @focus.clear_selection()
  }
}

// Moving the cursor no longer stretches the selection.
pub fn Workspace.finish_selecting(edit self) { @focus.anchor = none }

// Moves to the motif's next match in reading order, wrapping around at the end. Returns its number
// and how many there are, or none if there aren't any.
pub fn Workspace.go_to_match(edit self, direction: Direction, may_stay: Bool) -> (Int, Int)? {
  pattern = try @motif
  var starts = List<(Int, Int)>()
  for line, sequence in @document.analysis.tree.order {
    for span in pattern.find(@sheet().rows[sequence]) { starts.push((line, span.start)) }
  }

  if starts.is_empty() { return none }
  here: (Int, Int) = (@line(), @focus.column)
  ahead = match direction {
    :left => starts.count(start => start < here) - 1
    :right => starts.count(start => start < here or (start == here and not may_stay))
  }

  index = ahead.floor_mod(starts.size)
  @move_to(starts[index].0, starts[index].1)
  (index + 1, starts.size)
}

pub fn Workspace.apply(edit self, kind: Edit) {
  spec was = (old self).document.value
  claim if fails { identical(self, old self) }
  claim if succeeds { recorded(was, @document.value, old @focus, @focus) }
  claim edits.keeps_to_its_aim(kind, (old @focus).targets(was.sheet), was.sheet, @document.sheet)
  claim kind == :toggle_lock or has_same_locked_cells(was.sheet, @document.sheet)
  claim if kind == :toggle_lock {
    edits.keeps_other_locks(old @focus, was.sheet, @document.sheet)
  }

  (sheet, focus) = edits.apply(kind, @document.sheet, @focus)
  @rearrange(kind.title, sheet, focus)
}

fn Workspace.rearrange(edit self, title: Str, sheet: Alignment, focus: Focus) {
  proved require has_same_sequences(@document.sheet, sheet)
  proved require focus.is_within(sheet.rows.size, sheet.locks.size)
  claim @document.sheet == sheet
  claim recorded((old self).document.value, @document.value, old @focus, @focus)

  var roster = copy @document.roster
  roster.rearrange(sheet)
  @record(title, roster, focus)
}

fn Workspace.record(edit self, title: Str, roster: Roster, focus: Focus) {
  proved require roster.rows.size >= @document.roster.rows.size
  proved require agree(arrangement(@document.roster), arrangement(roster))
  proved require is_in(focus, arrangement(roster))
  claim @document.roster == roster and identical(@focus, focus)
  claim recorded((old self).document.value, @document.value, old @focus, @focus)

  @document.edit_value(document => document.change(title, roster, @focus, focus))
  @focus = focus
}

// A group with no columns selected is realigned along its whole length.
pub fn Workspace.selected_block(self) -> Block? {
  if not @focus.has_selection() { return none }
  Block { group: @focus.targets(@sheet()), span: @focus.span else @sheet().all_columns() }
}

pub fn Workspace.accept(edit self, offer: Proposal) {
  claim @document.sheet.rows == offer.sheet.rows and @document.sheet.locks == offer.sheet.locks
  claim recorded((old self).document.value, @document.value, old @focus, @focus)

  sheet = @sheet().rearranged(offer.sheet.rows, offer.sheet.locks)
    else panic("the offer is for other sequences")
  var focus = Focus { ..@focus, span: @focus.span.map(_ => offer.span) }
  focus.finish_edit(sheet.width())
  @rearrange("a realignment", sheet, focus)
}

// Sets aside the selected sequences, or else the cursor's.
pub fn Workspace.set_aside(edit self) {
  spec was = (old self).document.value
  claim if fails { identical(self, old self) }
  claim if succeeds { recorded(was, @document.value, old @focus, @focus) }
  claim @document.roster.rows == was.roster.rows and @document.sheet.locks == was.sheet.locks
  claim if succeeds {
    every i, place in aligned_in(was.roster.asides) {
      (@document.roster.asides[place] is none) != (old @focus).targets(was.sheet).has(i)
    }
  }

  var roster = copy @document.roster
  places = roster.aligned()
  leaving = @focus.targets(@sheet())
  var chosen = Set<Int>()
  for sequence, place in places {
    invariant every i, other in places { chosen.has(other) == (i < sequence and leaving.has(i)) }

    if leaving.has(sequence) { chosen.add(place) }
  }

  roster.set_aside(chosen)

  order = @document.analysis.tree.order
  nearest = order[@line()..].first_where(sequence => not leaving.has(sequence))
    else order.last_where(sequence => not leaving.has(sequence))
    else panic("some sequence stays")
  sequence = roster.aligned().find(places[nearest]) else panic("that one stays")
  @record("setting aside", roster, Focus { sequence, column: @focus.column })
}

// Brings back the sequences that are aside at these places in the roster, or else none of them, if
// `checkpoint` fails after a fitting.
pub fn Workspace.bring_back<E>(edit self, places: Set<Int>, checkpoint: fn() fails E) {
  spec was = (old self).document.value
  claim if fails { identical(self, old self) }
  claim if succeeds {
    only_gains_gaps(arrangement(was.roster), arrangement(@document.roster))
  }

  claim if succeeds { recorded(was, @document.value, old @focus, @focus) }
  claim if succeeds {
    every place, aside in was.roster.asides {
      (@document.roster.asides[place] is none) == (aside is none or places.has(place))
    }
  }

  @admit("bringing back", @document.roster, places, checkpoint)
}

// Fits in the sequences that are at these positions in the file.
pub fn Workspace.add(edit self, file: Alignment, chosen: [Int]) {
  claim only_gains_gaps(arrangement((old @document).roster), arrangement(@document.roster))
  claim @document.roster.names == (old @document).roster.names + chosen.map(i => file.names[i])
  claim every k, i in chosen {
    place = (old @document).roster.rows.size + k
    @document.roster.asides[place] is none
      and residues_in(@document.roster.rows[place]) == residues_in(file.rows[i])
  }

  claim recorded((old self).document.value, @document.value, old @focus, @focus)

  var roster = copy @document.roster
  places = List.filled_by(chosen.size, i => roster.rows.size + i)
  roster.append(file, chosen)
  @admit("adding sequences", roster, Set.of(places), () => {})
}

// Those that arrive become the group, and the first of them has the cursor.
fn Workspace.admit<E>(
  edit self,
  title: Str,
  take roster: Roster,
  arriving: Set<Int>,
  checkpoint: fn() fails E,
) {
  proved require roster.rows.size >= @document.roster.rows.size
  proved require agree(arrangement(@document.roster), arrangement(roster))
  proved require roster.locks == @document.roster.locks

  roster.bring_back(arriving, checkpoint)
  places = roster.aligned()
  group = List.filled_by(places.size, i => i).filter(i => arriving.has(places[i]))
  @record(title, roster, Focus { sequence: group[0], column: @focus.column, group: Set.of(group) })
}

// Returns what was undone or redone, or none if there's nothing that way.
pub fn Workspace.travel(edit self, way: Way) -> Text? {
  spec was = (old self).document.value
  claim (result is none) == was.ahead(way).is_empty()
  claim if result is none { identical(self, old self) }
  claim if result is not none { traveled(way, was, @document.value, @snapshot()) }

  step = try @document.edit_value(document => document.travel(way))
  @focus = step.there
  step.title
}

// Scrolls as little as it takes for a screen of this size to show the cursor.
pub fn Workspace.scroll_to_cursor(edit self, lines: Int, columns: Int) {
  @scroll = Scroll {
    line: scrolled(@scroll.line, @line(), lines, @sheet().rows.size),
    column: scrolled(@scroll.column, @focus.column, columns, @sheet().width()),
  }
}

fn scrolled(first: Int, cursor: Int, visible: Int, count: Int) -> Int {
  margin = min(4, visible / 6)
  first.clamp(cursor + margin + 1 - visible, cursor - margin).clamp(0, max(0, count - visible))
}
