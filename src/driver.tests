// Runs the interface with no terminal, for the tests.
import extra/term_ui as ui
import extra/tui { Frame, Style }
import ./app { App }
import ./formats
import ./layout
import ./palette
import ./samples { Sample }
import ./view
import ./workspace { Workspace }

pub const escape = "\x1b"

pub data Driver { app: App, session: ui.Session }

pub fn Driver.new(take work: Workspace, size: (Int, Int) = (80, 24)) -> Driver {
  var driver = Driver { app: App { title: "test", work }, session: ui.Session.new(size) }
  _ = driver.frame()
  driver
}

pub fn editing(rows: [Str], locks: Str = "") -> Driver {
  Driver(Workspace(samples.aligned(rows, locks)))
}

// A small screen is quick to draw, and makes even a generated alignment scroll.
pub fn on_small_screen(take work: Workspace) -> Driver { Driver(work, (40, 10)) }

pub fn editing_sample(sample: Sample) -> Driver { on_small_screen(Workspace(sample.alignment())) }

pub fn opened(file: Str) -> Driver { Driver(Workspace(formats.parse(file))) }

pub fn Driver.frame(edit self) -> Frame {
  @session.render((edit provider) => with ui.View = edit provider {
    view.show(edit @app, (_, edit _) => {})
  })
}

pub fn Driver.screen(edit self) -> Text { @frame().text() }

// Each line of the screen, as its characters and their styles. Trailing spaces are put back.
pub fn grid_of(frame: Frame) -> List<List<(Char, Style)>> {
  frame.runs().map(runs => {
    var line = runs.flat_map(run => run.text.char_list().map(letter => (letter, run.style)))
    line.grow_to(frame.columns, (' ', palette.plain))
    line
  })
}

pub fn Driver.press(edit self, keys: Str) {
  @session.send_keys(keys, uses_alt: false)
  _ = @frame()
}

pub fn Driver.rows(self) -> List<Text> { samples.shown(@app.work.sheet()) }

// For each row and column, whether the screen underlines it. An offer has a `side`, which is BEFORE
// or AFTER.
pub fn underlines(edit user: Driver, side: Str? = none) -> List<List<Bool>> {
  frame = user.frame()
  (lines, grid) = (frame.text().lines(), grid_of(frame))
  ruler = if side is some(heading) {
    lines.find_where(line => line.contains(heading)) else panic("there's no {heading}")
  } else {
    layout.title_height
  }

  top = ruler + layout.ruler_height
  work = user.work_on(side)
  sheet = work.sheet()
  left = lines[top + sheet.rows.size].cut_text("consensus").0.size + "consensus ".size
  List.filled_by(sheet.rows.size, i => {
    drawn = grid[top + work.document.analysis.tree.position(i)][left..left + sheet.width()]
    expect drawn.map(cell => cell.0) == sheet.rows[i].map(cell => Char(cell))
    drawn.map(cell => cell.1.underline)
  })
}

fn Driver.work_on(self, side: Str?) -> Workspace {
  if side == "AFTER" and @app.mode is :comparing(offer) { offer.after } else { @app.work }
}

// The rows, with brackets around what the screen underlines.
pub fn bracketed(edit user: Driver, side: Str? = none) -> Text {
  marks = underlines(edit user, side)
  var rows = List<Text>()
  for i, row in user.work_on(side).sheet().rows {
    cells = List.filled_by(row.size, at => {
      if marks[i][at] { "[{Char(row[at])}]" } else { "{Char(row[at])}" }
    })

    rows.push(cells.join("").replace("][", ""))
  }

  rows.join(" ")
}

// Each of these leaves the keys talking to the editor. The last realigns, and accepts any offer.
const editing_keys = [
  "h", "j", "k", "l", "w", "0", "$", " ", "x", "\x7f", "<", ">", "i", "z", "L", "v", "c", "a", "m",
  "t", "u", "U", "\x1b", "r\t\r",
]

// These also change which sequences are in the alignment. Commas part the keys that are pressed one
// at a time.
const all_keys = editing_keys.list() + ["d", "j,m,j,m,d", "D\r", "Dj\r", "Da"]

pub fn some_editing_keys(choices: [u8]) -> List<Text> {
  choices.map(choice => copy editing_keys[choice % editing_keys.size])
}

pub fn some_keys(choices: [u8]) -> List<Text> {
  choices.flat_map(choice => all_keys[choice % all_keys.size].split(',').map(key => copy key))
}
