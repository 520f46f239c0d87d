// The state of the interface, and what each command does to it.
import ./layout { Layout }
import ./workspace { Workspace }

pub type Motion =
  | step(lines: Int, columns: Int)
  | page(lines: Int, columns: Int)
  | first_column
  | last_column

pub type Command = move(Motion) | quit

pub data App {
  title: Text,
  work: Workspace,
  // How many sequences and columns the screen shows.
  page_lines: Int = 1,
  page_columns: Int = 1,
  has_quit: Bool = false,
}

pub fn App.fit_to(edit self, layout: Layout) {
  (@page_lines, @page_columns) = (layout.lines, layout.columns * layout.bands)
  @work.scroll_to_cursor(@page_lines, @page_columns)
}

pub fn App.run(edit self, command: Command) {
  match command {
    :move(motion) => @move(motion)
    :quit => @has_quit = true
  }
}

fn App.move(edit self, motion: Motion) {
  (line, column) = (@work.line(), @work.focus.column)
  match motion {
    :step(lines, columns) => @work.move_to(line + lines, column + columns)
    :page(lines, columns) =>
      @work.move_to(line + lines * @page_lines, column + columns * @page_columns)
    :first_column => @work.move_to(line, 0)
    :last_column => @work.move_to(line, @work.sheet().width() - 1)
  }
}
