// Draws one band: a run of the alignment's columns, with the tree and names beside it and the
// conservation below.
import extra/tui { Frame, Run, Style }
import ./amino { gap }
import ./cells
import ./conservation
import ./dendrogram
import ./document { Document }
import ./focus { Focus }
import ./headings
import ./layout { Layout }
import ./motif { Motif }
import ./moves { Moved }
import ./palette
import ./similarity { Comparable }
import ./workspace { Scroll }

const bar_glyphs = [" ", "▁", "▂", "▃", "▄", "▅", "▆", "▇", "█"]

// What a band underlines: a motif's matches while editing, or the residues that an offer moves.
pub type Highlight = matches(read Motif?) | moves(read Moved)

// What that makes of one cell. Locked columns are bold, except in an offer.
table Mark  | is_underlined: Bool | shows_lock: Bool {
  unmatched | false               | true
  matched   | true                | true
  unmoved   | false               | false
  moved     | true                | false
}

pub data Band {
  document: read Document,
  focus: read Focus,
  highlight: Highlight,
  heading: [Run],  // At the left of the ruler's numbers.
  layout: Layout,
  scroll: Scroll,
  top: Int,
}

pub fn Band.draw(self, edit frame: Frame) {
  @draw_ruler(edit frame)
  @draw_tree(edit frame)
  @draw_conservation(edit frame)
  for line in @scroll.line..@scroll.line + @layout.lines {
    sequence = @document.analysis.tree.order[line]
    @draw_name(edit frame, sequence, @y(line))
    @draw_cells(edit frame, sequence, @y(line))
  }
}

fn Band.draw_cells(self, edit frame: Frame, sequence: Int, y: Int) {
  row = @document.sheet.rows[sequence]
  for (column, mark) in @visible_marks(sequence) {
    frame.put(@x(column), y, "{Char(row[column])}", @cell_style(sequence, column, mark))
  }
}

// Each of the band's columns, with its mark in this sequence. There may be none, since an offer
// that adds columns can be scrolled past the end of the alignment as it was before.
fn Band.visible_marks(self, sequence: Int) -> List<(Int, Mark)> {
  row = @document.sheet.rows[sequence]
  (start, end) = (@scroll.column, @end_column())
  var marks = List<(Int, Mark)>()
  match @highlight {
    :matches(motif) => {
      found = if motif is some(pattern) { pattern.find(row) } else { [] }
      visible = found.filter(span => span.end > start and span.start < end)
      for column in start..end {
        is_match = visible.any(span => span.has(column))
        marks.push((column, if is_match { :matched } else { :unmatched }))
      }
    }
    :moves(moved) => {
      is_moved = cells.spread(moved[sequence], row.map(cell => cell != gap), false)
      for column in start..end {
        marks.push((column, if is_moved[column] { :moved } else { :unmoved }))
      }
    }
  }

  marks
}

fn Band.end_column(self) -> Int {
  min(@scroll.column + @layout.columns, @document.sheet.width())
}

fn Band.x(self, column: Int) -> Int { @layout.gutter() + column - @scroll.column }

fn Band.y(self, line: Int) -> Int { @top + layout.ruler_height + line - @scroll.line }

// A number is left out if it would touch the heading.
fn Band.draw_ruler(self, edit frame: Frame) {
  var heading_end = 0
  for run in @heading {
    frame.put(heading_end, @top, run.text, run.style)
    heading_end += tui.display_width(run.text)
  }

  for column in @scroll.column..@end_column() {
    number = column + 1
    label = "{number}"
    start = @x(column) + 1 - label.size
    if number % 10 == 0 and start >= @layout.gutter() and start > heading_end {
      frame.put(start, @top, label, palette.faint)
    }

    (tick, style) = if @document.sheet.locks[column] {
      ("#", palette.lock)
    } else if column == @focus.column {
      ("▾", palette.strong)
    } else if @focus.span is some(span) and span.has(column) {
      ("━", palette.member)
    } else {
      (if number % 10 == 0 { "╷" } else { "·" }, palette.faint)
    }

    frame.put(@x(column), @top + 1, tick, style)
  }
}

// The tree has its scale above it. After each name comes its identity with the cursor's sequence.
fn Band.draw_tree(self, edit frame: Frame) {
  width = @layout.tree_width
  if @document.sheet.rows.size > 1 {
    (lowest, highest) = dendrogram.scale(@document.analysis.tree)
    frame.put(0, @top + 1, "{similarity.percent(lowest)}%", palette.faint)
    if width >= 9 and highest > lowest {
      frame.put(width - 4, @top + 1, "{similarity.percent(highest)}%".pad_start(4), palette.faint)
    }
  }

  x = @layout.gutter() - layout.identity_width
  frame.put(x, @top + 1, "ident", palette.faint)
  branches = dendrogram.lines(@document.analysis.tree, width)
  current = Comparable(@document.sheet.rows[@focus.sequence])
  for line in @scroll.line..@scroll.line + @layout.lines {
    frame.put(0, @y(line), branches[line], palette.plain)
    sequence = @document.analysis.tree.order[line]
    if sequence == @focus.sequence { continue }
    percent =
      similarity.percent(similarity.between(current, Comparable(@document.sheet.rows[sequence])))
    frame.put(x, @y(line), "{percent}%".pad_start(5), palette.faint)
  }
}

fn Band.draw_conservation(self, edit frame: Frame) {
  y = @y(@scroll.line + @layout.lines)
  floor = y + @layout.bar_height
  for (label, row) in [("consensus", y), ("conserved", floor)] {
    frame.put(@layout.gutter() - label.size - 1, row, label, palette.faint)
  }

  for column in @scroll.column..@end_column() { @draw_bar(edit frame, column, floor) }
}

// How many eighths of a cell a piece of a bar fills. Anything else counts as a full cell.
spec fn eighths_in(glyph: Str) -> Int {
  match glyph {
    " " => 0
    "▁" => 1
    "▂" => 2
    "▃" => 3
    "▄" => 4
    "▅" => 5
    "▆" => 6
    "▇" => 7
    else => 8
  }
}

// By number, so that a slip in the palette can't change what the claim means.
spec fn is_red_or_gray(style: Style) -> Bool { style.color is :numbered(167 | 244) }

// Draws a column's bar up from `floor`, with its consensus on top.
fn Band.draw_bar(self, edit frame: Frame, column: Int, floor: Int) {
  require 0 <= column < @document.sheet.locks.size, @layout.bar_height > 0

  // Under a column that's half gaps or more, the bar is red or gray, it stays below a quarter of
  // its full height, and there's no consensus letter.
  claim before Frame.put(_, x, y, glyph, style) {
    x == @x(column)
      and if conservation.is_half_gaps(@document.sheet.rows, column) {
        is_red_or_gray(style)
          and if y == floor - @layout.bar_height {
            glyph == "-" or glyph == "·"
          } else {
            glyph == " "
              or (y <= floor and 4 * (8 * (floor - y) + eighths_in(glyph)) < 8 * @layout.bar_height)
          }
      }
  }

  measure = @document.analysis.conservation[column]
  style = palette.grade(measure.grade)
  frame.put(@x(column), floor - @layout.bar_height, "{measure.symbol()}", style)
  eighths = measure.percent * @layout.bar_height * 8 / 100
  for level in 0..@layout.bar_height {
    frame.put(@x(column), floor - level, bar_glyphs[(eighths - 8 * level).clamp(0, 8)], style)
  }
}

fn Band.draw_name(self, edit frame: Frame, sequence: Int, y: Int) {
  name = tui.truncate(headings.label(@document.sheet.names[sequence]), @layout.name_width)
  is_member = @focus.group.has(sequence)
  if is_member { frame.put(@layout.tree_width, y, "▸", palette.member) }
  style = Style {
    ..if is_member { palette.member } else { palette.plain },
    reverse: sequence == @focus.sequence,
  }

  frame.put(@layout.tree_width + layout.mark_width, y, name, style)
}

fn Band.cell_style(self, sequence: Int, column: Int, mark: Mark) -> Style {
  cell = @document.sheet.rows[sequence][column]
  style = match mark {
    _ if sequence == @focus.sequence and column == @focus.column => palette.cursor
    :moved => palette.residue(cell)
    :unmoved => palette.unmoved(cell)
    _ if @focus.is_in_block(sequence, column) => palette.selected(cell)
    :matched => palette.found
    :unmatched => palette.residue(cell)
  }

  Style {
    ..style,
    bold: style.bold or (mark.shows_lock and @document.sheet.locks[column]),
    underline: mark.is_underlined,
  }
}
