// Gives the built program, PROGRAM, its slowest commands, and checks that they neither freeze it
// nor cost any edits.
import exec
import tasks
import unix
import ./typist { drive, expect_quick, play, program, repeats, time_each, write_family }

const page_down = "\x1b[6~"

// Sets aside all but the first sequence, adds a column, and sends the signal while they come back.
fn signal_while_fitting(count: Int, length: Int, signal: unix.SignalKind) {
  write_family(List.filled(count, repeats(length)))
  selecting = "jv{page_down.repeat(count / 10)}"
  var sent = Clock.monotonic()
  _ = drive(".", "{program()} family.fa", [(selecting, "{count - 1} × 1")], (child, terminal) => {
    terminal.add("diDa".bytes)
    _ = tasks.sleep(2s)
    sent = Clock.monotonic()
    _ = Exec.signal(child, signal, false)
  })

  expect_quick("stopping", Clock.monotonic() - sent, 10s)
  play([
    ("", "1 sequence × {(length + 1).with_commas()} columns"),
    ("", "{(count - 1).with_commas()} aside"),
    ("uuu", "nothing to undo"),
    ("s", "Saved"),
  ])

  // Until it's reopened, the top line has no room for the size beside the score's change.
  play([("", "{count.with_commas()} sequences × {length.with_commas()} columns")])
}

// Wherever the empty columns and the cursor are, z, its undo and its redo take about as long as i.
fn remove_many_columns() {
  (filled, empty) = (repeats(200), "-".repeat(34_800))
  for row in [
    filled + empty,
    empty + filled,
    filled[..100] + empty + filled[100..],
    "W-".repeat(17_500),
  ] {
    write_family(List.filled(100, row))
    left = row.size - row.count("-")
    steps: List<(Str, Str)> = [
      ("i", "35,001 columns"),
      ("z", "× {left.with_commas()} columns"),
      ("ug17000\r", "column 17000"),
      ("z", "× {left.with_commas()} columns"),
      ("u$", "column 35001"),
      ("z", "× {left.with_commas()} columns"),
      ("u", "Undid"),
      ("U", "Redid"),
    ]

    times = time_each(steps)
    for i, took in times { expect_quick(steps[i].0, took, times[0] * 3 + 1s) }
  }
}

fn main() {
  remove_many_columns()
  signal_while_fitting(2000, 1000, :hup)
  signal_while_fitting(2000, 1000, :term)
  signal_while_fitting(200, 4000, :int)  // Here each fitting is slow.
}
