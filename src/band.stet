// Draws one band: a run of the alignment's columns, with the tree and names beside it and the
// conservation below.
import extra/tui { Frame, Run, Style }
import ./amino { gap }
import ./cells
import ./conservation
import ./dendrogram
import ./document { Document }
import ./focus { Focus }
import ./headings
import ./layout { Layout }
import ./motif { Motif }
import ./moves { Moved }
import ./palette
import ./similarity { Comparable }
import ./workspace { Scroll }

const bar_glyphs = [" ", "▁", "▂", "▃", "▄", "▅", "▆", "▇", "█"]

pub data Band {
  document: read Document,
  focus: read Focus,
  motif: read Motif?,
  moved: read Moved? = none,  // Only when a realignment is being compared.
  heading: [Run],             // At the left of the ruler's numbers.
  layout: Layout,
  scroll: Scroll,
  top: Int,
}

pub fn Band.draw(self, edit frame: Frame) {
  @draw_ruler(edit frame)
  @draw_tree(edit frame)
  @draw_conservation(edit frame)
  for line in @scroll.line..@scroll.line + @layout.lines {
    sequence = @document.analysis.tree.order[line]
    @draw_name(edit frame, sequence, @y(line))
    @draw_cells(edit frame, sequence, @y(line))
  }
}

fn Band.draw_cells(self, edit frame: Frame, sequence: Int, y: Int) {
  row = @document.sheet.rows[sequence]
  matches = if @motif is some(pattern) { pattern.find(row) } else { [] }
  visible = matches.filter(span => span.end > @scroll.column and span.start < @end_column())
  moved = @moved.map(marks => cells.spread(marks[sequence], row.map(cell => cell != gap), false))
  for column in @scroll.column..@end_column() {
    is_moved = moved is some(marks) and marks[column]
    style = @cell_style(sequence, column, visible.any(span => span.has(column)), is_moved)
    frame.put(@x(column), y, "{Char(row[column])}", style)
  }
}

fn Band.end_column(self) -> Int {
  min(@scroll.column + @layout.columns, @document.sheet.width())
}

fn Band.x(self, column: Int) -> Int { @layout.gutter() + column - @scroll.column }

fn Band.y(self, line: Int) -> Int { @top + layout.ruler_height + line - @scroll.line }

// A number is left out if it would touch the heading.
fn Band.draw_ruler(self, edit frame: Frame) {
  var heading_end = 0
  for run in @heading {
    frame.put(heading_end, @top, run.text, run.style)
    heading_end += tui.display_width(run.text)
  }

  for column in @scroll.column..@end_column() {
    number = column + 1
    label = "{number}"
    start = @x(column) + 1 - label.size
    if number % 10 == 0 and start >= @layout.gutter() and start > heading_end {
      frame.put(start, @top, label, palette.faint)
    }

    (tick, style) = if @document.sheet.locks[column] {
      ("#", palette.lock)
    } else if column == @focus.column {
      ("▾", palette.strong)
    } else if @focus.span is some(span) and span.has(column) {
      ("━", palette.member)
    } else {
      (if number % 10 == 0 { "╷" } else { "·" }, palette.faint)
    }

    frame.put(@x(column), @top + 1, tick, style)
  }
}

// The tree has its scale above it. After each name comes its identity with the cursor's sequence.
fn Band.draw_tree(self, edit frame: Frame) {
  width = @layout.tree_width
  if @document.sheet.rows.size > 1 {
    (lowest, highest) = dendrogram.scale(@document.analysis.tree)
    frame.put(0, @top + 1, "{similarity.percent(lowest)}%", palette.faint)
    if width >= 9 and highest > lowest {
      frame.put(width - 4, @top + 1, "{similarity.percent(highest)}%".pad_start(4), palette.faint)
    }
  }

  x = @layout.gutter() - layout.identity_width
  frame.put(x, @top + 1, "ident", palette.faint)
  branches = dendrogram.lines(@document.analysis.tree, width)
  current = Comparable(@document.sheet.rows[@focus.sequence])
  for line in @scroll.line..@scroll.line + @layout.lines {
    frame.put(0, @y(line), branches[line], palette.plain)
    sequence = @document.analysis.tree.order[line]
    if sequence == @focus.sequence { continue }
    percent =
      similarity.percent(similarity.between(current, Comparable(@document.sheet.rows[sequence])))
    frame.put(x, @y(line), "{percent}%".pad_start(5), palette.faint)
  }
}

fn Band.draw_conservation(self, edit frame: Frame) {
  y = @y(@scroll.line + @layout.lines)
  floor = y + @layout.bar_height
  for (label, row) in [("consensus", y), ("conserved", floor)] {
    frame.put(@layout.gutter() - label.size - 1, row, label, palette.faint)
  }

  for column in @scroll.column..@end_column() { @draw_bar(edit frame, column, floor) }
}

// How many eighths of a cell a piece of a bar fills. Anything else counts as a full cell.
spec fn eighths_in(glyph: Str) -> Int {
  match glyph {
    " " => 0
    "▁" => 1
    "▂" => 2
    "▃" => 3
    "▄" => 4
    "▅" => 5
    "▆" => 6
    "▇" => 7
    else => 8
  }
}

// By number, so that a slip in the palette can't change what the claim means.
spec fn is_red_or_gray(style: Style) -> Bool { style.color is :numbered(167 | 244) }

// Draws a column's bar up from `floor`, with its consensus on top.
fn Band.draw_bar(self, edit frame: Frame, column: Int, floor: Int) {
  require 0 <= column < @document.sheet.locks.size, @layout.bar_height > 0

  // Under a column that's half gaps or more, the bar is red or gray, it stays below a quarter of
  // its full height, and there's no consensus letter.
  claim before Frame.put(_, x, y, glyph, style) {
    x == @x(column)
      and if conservation.is_half_gaps(@document.sheet.rows, column) {
        is_red_or_gray(style)
          and if y == floor - @layout.bar_height {
            glyph == "-" or glyph == "·"
          } else {
            glyph == " "
              or (y <= floor and 4 * (8 * (floor - y) + eighths_in(glyph)) < 8 * @layout.bar_height)
          }
      }
  }

  measure = @document.analysis.conservation[column]
  style = palette.grade(measure.grade)
  frame.put(@x(column), floor - @layout.bar_height, "{measure.symbol()}", style)
  eighths = measure.percent * @layout.bar_height * 8 / 100
  for level in 0..@layout.bar_height {
    frame.put(@x(column), floor - level, bar_glyphs[(eighths - 8 * level).clamp(0, 8)], style)
  }
}

fn Band.draw_name(self, edit frame: Frame, sequence: Int, y: Int) {
  name = tui.truncate(headings.label(@document.sheet.names[sequence]), @layout.name_width)
  is_member = @focus.group.has(sequence)
  if is_member { frame.put(@layout.tree_width, y, "▸", palette.member) }
  style = Style {
    ..if is_member { palette.member } else { palette.plain },
    reverse: sequence == @focus.sequence,
  }

  frame.put(@layout.tree_width + layout.mark_width, y, name, style)
}

fn Band.cell_style(self, sequence: Int, column: Int, is_match: Bool, is_moved: Bool) -> Style {
  cell = @document.sheet.rows[sequence][column]
  style = if sequence == @focus.sequence and column == @focus.column {
    palette.cursor
  } else if @moved is not none {
    return if is_moved { palette.moved(cell) } else { palette.unmoved(cell) }
  } else if @focus.is_in_block(sequence, column) {
    palette.selected(cell)
  } else if is_match {
    palette.found
  } else {
    palette.residue(cell)
  }

  Style {
    ..style,
    bold: style.bold or @document.sheet.locks[column],
    underline: is_match or is_moved,
  }
}
