// Types into the built program, PROGRAM, on a terminal of its own, for the scripts in this folder,
// and makes the families that they open.
import exec
import io
import net
import random
import settings
import tasks
import extra/tui

pub fn program() -> Command { settings.program("PROGRAM") else panic("PROGRAM isn't set") }

// Plays the program's output on `screen`, which is a terminal emulator, until that shows `text`.
fn wait_for(terminal: net.Conn, edit screen: tui.Pane, text: Str) {
  while not screen.frame(0).text().contains(text) {
    output = tasks.limit_waits(60s, () => terminal.next()) catch _ { none }
    _ = screen.push(output else panic("it didn't show {text}, but {screen.frame(0).text()}"))
  }
}

// Each step is some keys, and what the screen should then show. It ends by quitting.
pub fn play(steps: [(Str, Str)]) { play_in(".", "{program()} family.fa", steps) }

pub fn play_in(folder: Path, command: Command, steps: [(Str, Str)]) {
  (ending, _) = drive(folder, command, steps, (_, terminal) => terminal.add("q".bytes))
  if not ending is :exited(0) { panic("it didn't end cleanly") }
}

// Returns how long each step took. It ends by quitting, and discards the edits.
pub fn time_each(steps: [(Str, Str)]) -> List<Duration> {
  drive(".", "{program()} family.fa", steps, (_, terminal) => terminal.add("qd".bytes)).1
}

// After the steps, `stop` has to make the program end. Returns how it ended, and each step's time.
pub fn drive<E>(
  folder: Path,
  command: Command,
  steps: [(Str, Str)],
  stop: fn(exec.Child, net.Conn) fails E,
) -> (exec.StopResult, List<Duration>) {
  options = exec.Start {
    input: :terminal,
    output: :terminal,
    folder,
    rows: 24,
    columns: 80,
    input_permit: exec.any_input(),
  }

  :started(child) = exec.start(command, options) else panic("it didn't start")
  terminal = Exec.stream(child, :input) else panic("it has no terminal")
  var screen = tui.Pane.new(80, 24, 0)
  wait_for(terminal, edit screen, "consensus")
  var times = List<Duration>()
  for (keys, text) in steps {
    began = Clock.monotonic()
    terminal.add(keys.bytes)
    wait_for(terminal, edit screen, text)
    times.push(Clock.monotonic() - began)
  }

  // Read to the end, since it can't end while the terminal's buffer is full.
  stop(child, terminal)
  while tasks.limit_waits(60s, () => terminal.next()) is not none {}
  (exec.wait_for_end(child), times)
}

const letters = "ARNDCQEGHILKMFPSTWYV"

// Unaligned relatives, as FASTA. Each is a copy of an earlier one, with changes and a deletion.
pub fn family(count: Int, length: Int) -> Text {
  var rng = random.new(1), file = ""
  var members = List.filled(1, List.filled_by(length, _ => letters[rng.below(letters.size)]))
  for number in 0..count {
    var member = copy members[rng.below(members.size)]
    for _ in 0..length / 20 {
      member[rng.below(member.size)] = letters[rng.below(letters.size)]
    }

    member.remove(rng.below(member.size))
    file.add(">s{number}\n{member.utf8_lossy()}\n")
    members.push(member)
  }

  file
}

// Starts afresh, with a family.fa that has these rows.
pub fn write_family(rows: [Text]) {
  io.remove("family.paw")
  io.save("family.fa", List.filled_by(rows.size, i => ">s{i}\n{rows[i]}\n").join(""))
}

pub fn repeats(length: Int) -> Text { "MKVWHECFAG".repeat(length / 10) }

pub fn expect_quick(what: Str, took: Duration, limit: Duration) {
  if took > limit { panic("{what} took {took}, which is over {limit}") }
}
