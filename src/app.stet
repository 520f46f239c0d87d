// The state of the interface, and what each command does to it.
import tasks
import ./alignment { Alignment, Direction }
import ./comparison { Comparison }
import ./document { Way }
import ./edits { Edit }
import ./layout { Layout }
import ./motif
import ./newcomers
import ./search { Search }
import ./workspace { Selecting, Workspace }

// How much of a search is done between two looks at the keyboard, in cells.
const search_slice = 500_000

// The start and the end are those of the row, or of the list of sequences that are aside.
pub type Motion =
  | step(lines: Int, columns: Int)
  | page(lines: Int, columns: Int)
  | to_start
  | to_end

pub type Command =
  | move(Motion)
  | select(Selecting)
  | change(Edit)
  | set_aside
  | list_aside
  | travel(Way)
  | find
  | next_match(Direction)
  | go_to_column
  | realign
  | write(Output)
  | help
  | quit

pub table Question | label: Str     | example: Str {
  motif            | "Motif"        | "such as GxxxxGK[ST], or nothing to clear it"
  column           | "Go to column" | "a number"
}

pub type Output = work | fasta

// A file for storage.stet to write, which then calls `written`, `write_failed` or `ask_to_replace`.
pub data Request { output: Output, may_replace: Bool = false, then_quit: Bool = false }

// What the keys are talking to.
pub type Mode =
  | editing
  | asking(Question, typed: Text)
  | searching(Frozen<Search>)
  | comparing(Comparison)
  | listing_aside(chosen: Int)
  | reading_help
  | confirming_quit
  | confirming_replace(Request, name: Text)

// A message, which stays until the next key.
pub type Notice = info(Text) | warning(Text)

pub data App {
  title: Text,
  work: Workspace,
  mode: Mode = :editing,
  notice: Notice? = none,
  score_change: Int = 0,  // What the latest change did to the score.
  // How many sequences and columns the screen shows.
  page_lines: Int = 1,
  page_columns: Int = 1,
  has_unsaved_edits: Bool = false,
  request: Request? = none,
  has_quit: Bool = false,
}

pub fn App.fit_to(edit self, layout: Layout) {
  (@page_lines, @page_columns) = (layout.lines, layout.columns * layout.bands)
  if @mode is :listing_aside(_) { @page_lines = layout.list_lines }
  if edit @mode is :comparing(comparison) {
    @page_columns = layout.columns  // The bands are for before and after.
    comparison.after.scroll_to_cursor(@page_lines, @page_columns)
  } else {
    @work.scroll_to_cursor(@page_lines, @page_columns)
  }
}

pub fn App.run(edit self, command: Command) {
  match command {
    :move(motion) => @move(motion)
    :select(how) => @work.select(how)
    :change(kind) => @change(work => {
      work.apply(kind) catch refusal { return :warning(refusal.message) }
      none
    })
    :set_aside => @change(work => {
      count = work.focus.targets(work.sheet()).size
      work.set_aside() catch refusal { return :warning(refusal.message) }
      :info("Set aside {count.with_noun("sequence", "sequences")}. Press D to bring any back.")
    })
    :list_aside => if @work.document.roster.places_aside().is_empty() {
      @warn("No sequence is aside.")
    } else {
      @mode = :listing_aside(0)
    }
    :travel(way) => @change(work => if work.travel(way) is some(title) {
      :info("{way.past_tense} {title}.")
    } else {
      :warning("There's nothing to {way.verb}.")
    })
    :find => @mode = :asking(:motif, "")
    :next_match(direction) => @go_to_match(direction, may_stay: false)
    :go_to_column => @mode = :asking(:column, "")
    :realign => @start_search()
    :write(output) => @request = Request { output }
    :help => @mode = :reading_help
    :quit => if @has_unsaved_edits { @mode = :confirming_quit } else { @has_quit = true }
  }
}

// Tries a change to the document. A warning means that nothing was changed.
fn App.change(edit self, attempt: fn(edit Workspace) -> Notice?) {
  before = @work.document.analysis.score
  @notice = attempt(edit @work)
  if @notice is some(:warning(_)) { return }
  @score_change = @work.document.analysis.score - before
  @has_unsaved_edits = true
}

data Interrupted {}

// A signal is noticed only at a wait, which this counts as.
fn stop_at_signal() {
  if not tasks.yield_now() { fail Interrupted {} }
}

pub fn App.bring_back(edit self, places: [Int]) {
  @mode = :editing
  @change(work => {
    work.bring_back(Set.of(places), stop_at_signal) catch _ {
      return :warning("Interrupted, so nothing was brought back.")
    }

    :info("Brought back {places.size.with_noun("sequence", "sequences")}.")
  })
}

// Returns a sentence that says how many were added and skipped.
pub fn App.add(edit self, file: Alignment) -> Text {
  chosen = newcomers.choose(file, @work.document.roster)
  if not chosen.is_empty() {
    @change(work => {
      work.add(file, chosen)
      none
    })
  }

  "Added {chosen.size} and skipped {file.rows.size - chosen.size}."
}

fn App.move(edit self, motion: Motion) {
  edit work = if edit @mode is :comparing(comparison) { comparison.after } else { @work }
  (line, column) = (work.line(), work.focus.column)
  match motion {
    :step(lines, columns) => work.move_to(line + lines, column + columns)
    :page(lines, columns) =>
      work.move_to(line + lines * @page_lines, column + columns * @page_columns)
    :to_start => work.move_to(line, 0)
    :to_end => work.move_to(line, work.sheet().width() - 1)
  }
}

// If the answer won't do, the question stays open, so that it can be corrected.
pub fn App.answer(edit self, question: Question, typed: Str) {
  match question {
    :motif if typed.is_blank() => @work.motif = none
    :motif => {
      @work.motif = motif.parse(typed) catch problem { return @warn(problem.message) }
      @go_to_match(:right, may_stay: true)
    }
    :column => {
      width = @work.sheet().width()
      number = typed.trim().to_int() else return @warn("That isn't a number.")
      if not 1 <= number <= width { return @warn("The columns go from 1 to {width}.") }
      @work.move_to(@work.line(), number - 1)
    }
  }

  @mode = :editing
}

fn App.warn(edit self, text: Str) { @notice = :warning(text) }

fn App.go_to_match(edit self, direction: Direction, may_stay: Bool) {
  text = copy (@work.motif?.text else return @warn("Press / to give a motif first."))
  (number, count) =
    @work.go_to_match(direction, may_stay) else return @warn("No sequence has {text}.")
  @notice = :info("{text}: match {number} of {count}. Press n for the next, or N to go back.")
}

fn App.start_search(edit self) {
  block = @work.selected_block()
    else return @warn("Select what to realign: v for a block, c for columns or a for all.")
  search = Search(@work.sheet(), block)
  if search.is_done() { return @warn("Those columns are all locked.") }
  @work.finish_selecting()
  @mode = :searching(Frozen.of(search))
  @continue_search()
}

pub fn App.continue_search(edit self) {
  if edit @mode is :searching(search) {
    search.edit_value(running => running.advance(search_slice))
    if search.is_done() { @finish_search() }
  }
}

// Offers the best that has been found, even if the search isn't done.
pub fn App.finish_search(edit self) {
  :searching(search) = @mode else return
  if search.offer(@work.document.value) is some(offer) {
    @mode = :comparing(Comparison(@work, offer))
  } else {
    @back_to_editing("The realignment found nothing that scores better, so nothing has changed.")
  }
}

pub fn App.accept(edit self, comparison: Comparison) {
  @change(work => {
    work = comparison.after
    none
  })

  sheet = @work.sheet()
  has_empty = any column in 0..sheet.width() {
    not sheet.locks[column] and sheet.is_empty_column(column)
  }

  @back_to_editing(
    "Realigned. Press u to undo{if has_empty { ", or z to remove the empty columns" } else { "" }}."
  )
}

pub fn App.back_to_editing(edit self, message: Str) {
  @mode = :editing
  @notice = :info(message)
}

pub fn App.written(edit self, request: Request, name: Str) {
  if request.output == :work { @has_unsaved_edits = false }
  @has_quit = request.then_quit
  aside = @work.document.roster.places_aside().size
  @back_to_editing(match request.output {
    :work => "Saved to {name}"
    :fasta if aside == 0 => "Exported to {name}"
    // The count comes first, since a long path runs off the screen.
    :fasta => "Left out {aside.with_commas()} aside. Exported to {name}"
  })
}

pub fn App.write_failed(edit self, message: Str) {
  @mode = :editing
  @warn(message)
}

pub fn App.ask_to_replace(edit self, request: Request, name: Str) {
  @mode = :confirming_replace(request, name)
}
