// Where the user is in the alignment, and what they have selected.
import ./alignment { Alignment, Group, Span }
import ./roster { Roster, aligned_in }
import ./tree { Tree }

// Where a selection began, while the cursor is still stretching it. It has no sequence if only
// columns are being selected.
pub data Anchor { sequence: Size?, column: Size }

// These name the alignment's rows and not the screen's lines, so they follow when the tree changes.
pub data Focus {
  sequence: Size = 0,
  column: Size = 0,
  group: Group = Set(),
  span: Span? = none,
  anchor: Anchor? = none,
}

// Every sequence and column that it names is in an alignment of this size.
pub spec fn Focus.is_within(self, height: Int, width: Int) -> Bool {
  @sequence < height
    and @column < width
    and (every member in @group { 0 <= member < height })
    and (if @span is some(span) { span.end <= width })
    and if @anchor is some(anchor) {
      anchor.column < width and if anchor.sequence is some(first) { first < height }
    }
}

pub fn Focus.fits(self, roster: Roster) -> Bool {
  claim result == @is_within(aligned_in(roster.asides).size, roster.locks.size)

  (height, width) = (roster.aligned().size, roster.locks.size)
  if @span is some(span) and span.end > width { return false }
  if @anchor is some(anchor) {
    if anchor.column >= width or (anchor.sequence is some(first) and first >= height) {
      return false
    }
  }

  @sequence < height and @column < width and @group.all(member => 0 <= member < height)
}

pub fn Focus.has_selection(self) -> Bool { not @group.is_empty() or @span is not none }

// The sequences that an edit applies to. Columns that are selected with no group take in everyone.
pub fn Focus.targets(self, sheet: Alignment) -> Group {
  claim if not @group.is_empty() { result == @group }
  claim if not @has_selection() {
    every i: Int { result.has(i) == (i == @sequence) }
  }

  if not @group.is_empty() { return @group }
  if @span is none { Set.of([@sequence]) } else { sheet.everyone() }
}

pub fn Focus.is_in_block(self, sequence: Int, column: Int) -> Bool {
  @span is some(span) and span.has(column) and (@group.is_empty() or @group.has(sequence))
}

pub fn Focus.clear_selection(edit self) { self = Focus { sequence: @sequence, column: @column } }

// An edit finishes the selection, and may have left fewer columns.
pub fn Focus.finish_edit(edit self, width: Int) {
  @anchor = none
  @column = min(@column, width - 1)
  if @span is some(span) {
    @span = Span { start: min(span.start, width - 1), end: min(span.end, width) }
  }
}

// Starts a selection at the cursor, or finishes the one that's being stretched.
pub fn Focus.toggle_anchor(edit self, takes_rows: Bool, tree: Tree) {
  if @anchor.take() is not none { return }
  @anchor = Anchor { sequence: if takes_rows { @sequence } else { none }, column: @column }
  @stretch(tree)
}

// Makes a selection that's under way reach from its anchor to the cursor.
pub fn Focus.stretch(edit self, tree: Tree) {
  anchor = @anchor else return
  @span = Span { start: min(anchor.column, @column), end: max(anchor.column, @column) + 1 }
  if anchor.sequence is some(first) {
    (a, b) = (tree.position(first), tree.position(@sequence))
    @group = Set.of(tree.order[min(a, b)..max(a, b) + 1])
  }
}

pub fn Focus.select_all(edit self, sheet: Alignment) {
  @clear_selection()
  @span = sheet.all_columns()
}

pub fn Focus.toggle_member(edit self) {
  @anchor = none
  if @group.has(@sequence) { _ = @group.swap_remove(@sequence) } else { @group.add(@sequence) }
}

// Adds the smallest branch around the cursor that isn't all in the group yet.
pub fn Focus.add_relatives(edit self, tree: Tree) {
  @anchor = none
  for join in tree.nodes[tree.order.size..] {
    members = tree.members(join)
    if members.has(@sequence) and members.any(member => not @group.has(member)) {
      return @group.extend(members)
    }
  }
}
