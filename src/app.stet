// The state of the interface, and what each command does to it.
import ./edits { Edit }
import ./layout { Layout }
import ./workspace { Selecting, Workspace }

pub type Motion =
  | step(lines: Int, columns: Int)
  | page(lines: Int, columns: Int)
  | first_column
  | last_column

pub type Command = move(Motion) | select(Selecting) | change(Edit) | undo | redo | quit

// A message, which stays until the next key.
pub type Notice = info(Text) | warning(Text)

pub data App {
  title: Text,
  work: Workspace,
  notice: Notice? = none,
  score_change: Int = 0,  // What the latest change did to the score.
  // How many sequences and columns the screen shows.
  page_lines: Int = 1,
  page_columns: Int = 1,
  has_quit: Bool = false,
}

pub fn App.fit_to(edit self, layout: Layout) {
  (@page_lines, @page_columns) = (layout.lines, layout.columns * layout.bands)
  @work.scroll_to_cursor(@page_lines, @page_columns)
}

pub fn App.run(edit self, command: Command) {
  @notice = none
  match command {
    :move(motion) => @move(motion)
    :select(how) => @work.select(how)
    :change(kind) => @change(work => {
      work.apply(kind) catch refusal { return :warning(refusal.message) }
      none
    })
    :undo => @change(work => if work.undo() is some(title) {
      :info("Undid {title}.")
    } else {
      :warning("There's nothing to undo.")
    })
    :redo => @change(work => if work.redo() is some(title) {
      :info("Redid {title}.")
    } else {
      :warning("There's nothing to redo.")
    })
    :quit => @has_quit = true
  }
}

// Tries a change to the document. A warning means that nothing was changed.
fn App.change(edit self, attempt: fn(edit Workspace) -> Notice?) {
  before = @work.document.analysis.score
  @notice = attempt(edit @work)
  if @notice is not some(:warning(_)) { @score_change = @work.document.analysis.score - before }
}

fn App.move(edit self, motion: Motion) {
  (line, column) = (@work.line(), @work.focus.column)
  match motion {
    :step(lines, columns) => @work.move_to(line + lines, column + columns)
    :page(lines, columns) =>
      @work.move_to(line + lines * @page_lines, column + columns * @page_columns)
    :first_column => @work.move_to(line, 0)
    :last_column => @work.move_to(line, @work.sheet().width() - 1)
  }
}
