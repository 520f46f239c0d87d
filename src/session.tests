// Runs the real main on a fake terminal, for the tests. Time is simulated, so waiting takes no
// time. A file that uses these helpers has to provide the same fakes.
import sockets { FakeSignals }
import system { FakeDisk, FakeEnv, FakeLog, FakeStdin, FakeStdout }
import unix { FakeTerminal }
import extra/tui
import ./main
import ./samples
import ./saved

with Env = FakeEnv.new(),
  Fs, Disk, FileInfo, FileControl = FakeDisk.new(),
  Log = FakeLog.new(),
  Signals = FakeSignals.new(),
  Stdin = FakeStdin { input: [], stays_open: true },
  Stdout, Console = FakeStdout.new(),
  Terminal = FakeTerminal.new()

pub fn write_file(name: Str, contents: [u8]) { Fs.files[name] = copy contents }

// Runs the program with these arguments, types the keys after a second, and returns the exit code.
// Keys that it doesn't read are left for the next run.
pub fn run_paw(arguments: Str, keys: Str = "") -> u8 {
  run_as_written()  // If a key or a signal were lost, the program would rightly keep running.
  Env.arguments = arguments.words().map(argument => copy argument)
  Stdin.after(1s, keys)
  main.main()
}

// Types the keys, exports, and quits without saving. Returns the export.
pub fn export_after(arguments: Str, keys: Str = "") -> Text {
  _ = Fs.files.swap_remove("out.fa")
  expect run_paw("{arguments} --export out.fa", "{keys}eqd") == 0
  Fs.files["out.fa"].utf8_lossy()
}

pub fn saved_rows(name: Str) -> List<Text> { samples.shown(saved.decode(Fs.files[name]).sheet()) }

// Whether any screen had this text. Only the cells that change are sent, so the output is replayed.
pub fn has_shown(text: Str) -> Bool {
  var screen = tui.Pane.new(80, 24, 0)
  for update in Stdout.out.utf8_lossy().split_text("\x1b[?2026l") {
    _ = screen.push(update)
    if screen.frame(0).text().contains(text) { return true }
  }

  false
}

// Whether any message on standard error had this text.
pub fn has_said(text: Str) -> Bool { Log.lines.any(line => line.contains(text)) }
