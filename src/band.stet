// Draws one band: a run of the alignment's columns, with its ruler and names.
import extra/tui { Frame, Style }
import ./alignment { Alignment }
import ./analysis { Analysis }
import ./focus { Focus }
import ./layout { Layout }
import ./palette
import ./workspace { Scroll }

pub data Band {
  sheet: read Alignment,
  analysis: read Analysis,
  focus: read Focus,
  layout: Layout,
  scroll: Scroll,
  top: Int,
}

pub fn Band.draw(self, edit frame: Frame) {
  @draw_ruler(edit frame)
  for line in @scroll.line..@scroll.line + @layout.lines {
    sequence = @analysis.tree.order[line]
    @draw_name(edit frame, sequence, @y(line))
    for column in @scroll.column..@end_column() {
      cell = @sheet.rows[sequence][column]
      frame.put(@x(column), @y(line), "{Char(cell)}", @cell_style(sequence, column))
    }
  }
}

fn Band.end_column(self) -> Int { min(@scroll.column + @layout.columns, @sheet.width()) }

fn Band.x(self, column: Int) -> Int { @layout.gutter() + column - @scroll.column }

fn Band.y(self, line: Int) -> Int { @top + layout.ruler_height + line - @scroll.line }

fn Band.draw_ruler(self, edit frame: Frame) {
  for column in @scroll.column..@end_column() {
    number = column + 1
    label = "{number}"
    if number % 10 == 0 and column + 1 - label.size >= @scroll.column {
      frame.put(@x(column) + 1 - label.size, @top, label, palette.faint)
    }

    (tick, style) = if column == @focus.column {
      ("▾", palette.strong)
    } else {
      (if number % 10 == 0 { "╷" } else { "·" }, palette.faint)
    }

    frame.put(@x(column), @top + 1, tick, style)
  }
}

fn Band.draw_name(self, edit frame: Frame, sequence: Int, y: Int) {
  name = tui.truncate(layout.short_name(@sheet.names[sequence]), @layout.name_width)
  style = Style { reverse: sequence == @focus.sequence }
  frame.put(@layout.tree_width + layout.mark_width, y, name, style)
}

fn Band.cell_style(self, sequence: Int, column: Int) -> Style {
  if sequence == @focus.sequence and column == @focus.column { return palette.cursor }
  palette.residue(@sheet.rows[sequence][column])
}
