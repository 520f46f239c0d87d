// Sends a signal to the built program, PROGRAM, during its slowest commands, and checks that no
// edit is lost.
import exec
import io
import tasks
import unix
import ./typist { drive, expect_quick, family, play, program, repeats, write_family }

const page_down = "\x1b[6~"

// The keys give the program minutes of work. The edit before them has to survive the signal.
fn signal_when_busy(keys: Str, signal: unix.SignalKind) {
  io.save("family.fa", family(2000, 200))
  io.remove("family.paw")
  _ = drive(".", "{program()} family.fa", [("L", "locked")], (child, terminal) => {
    terminal.add(keys.bytes)
    _ = tasks.sleep(500ms)
    _ = Exec.signal(child, signal, false)
  })

  if not io.exists("family.paw") { panic("the edits were lost") }
  play([("", "Resumed"), ("0", "locked")])
}

// Sets aside all but the first sequence, adds a column, and sends the signal while they come back.
fn signal_while_fitting(count: Int, length: Int, signal: unix.SignalKind) {
  write_family(List.filled(count, repeats(length)))
  selecting = "jv{page_down.repeat(count / 10)}"
  var sent = Clock.monotonic()
  _ = drive(".", "{program()} family.fa", [(selecting, "{count - 1} × 1")], (child, terminal) => {
    terminal.add("diDa".bytes)
    _ = tasks.sleep(2s)
    sent = Clock.monotonic()
    _ = Exec.signal(child, signal, false)
  })

  expect_quick("stopping", Clock.monotonic() - sent, 10s)
  play([
    ("", "1 sequence × {(length + 1).with_commas()} columns"),
    ("", "{(count - 1).with_commas()} aside"),
    ("uuu", "nothing to undo"),
    ("s", "Saved"),
  ])

  // Until it's reopened, the top line has no room for the size beside the score's change.
  play([("", "{count.with_commas()} sequences × {length.with_commas()} columns")])
}

fn main() {
  signal_when_busy("l{" ".repeat(4000)}", :hup)
  signal_when_busy("l {"uU".repeat(2000)}", :term)
  signal_when_busy("a{"r\x03".repeat(2000)}", :hup)
  signal_when_busy("ar", :int)
  signal_while_fitting(2000, 1000, :hup)
  signal_while_fitting(2000, 1000, :term)
  signal_while_fitting(200, 4000, :int)  // Here each fitting is slow.
}
