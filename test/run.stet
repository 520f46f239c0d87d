// Types into the built program, PROGRAM, on a terminal of its own, and checks what it draws and
// saves.
import exec
import file_details
import io
import net
import random
import settings
import tasks
import extra/tui

const letters = "ARNDCQEGHILKMFPSTWYV"

// Plays the program's output on `screen`, which is a terminal emulator, until that shows `text`.
fn wait_for(terminal: net.Conn, edit screen: tui.Pane, text: Str) {
  while not screen.frame(0).text().contains(text) {
    output = tasks.limit_waits(60s, () => terminal.next()) catch _ { none }
    _ = screen.push(output else panic("it didn't show {text}, but {screen.frame(0).text()}"))
  }
}

// Opens family.fa. Each step is some keys, and what the screen should then show. It ends by
// quitting.
fn play(steps: [(Str, Str)], folder: Path = ".") {
  program = settings.program("PROGRAM") else panic("PROGRAM isn't set")
  options = exec.Start {
    input: :terminal,
    output: :terminal,
    folder,
    rows: 24,
    columns: 80,
    input_permit: exec.any_input(),
  }

  :started(child) = exec.start("{program} family.fa", options) else panic("it didn't start")
  terminal = Exec.stream(child, :input) else panic("it has no terminal")
  var screen = tui.Pane.new(80, 24, 0)
  wait_for(terminal, edit screen, "consensus")
  for (keys, text) in steps {
    terminal.add(keys.bytes)
    wait_for(terminal, edit screen, text)
  }

  // Read to the end, since it can't end while the terminal's buffer is full.
  terminal.add("q".bytes)
  while tasks.limit_waits(60s, () => terminal.next()) is not none {}
  if not exec.wait_for_end(child) is :exited(0) { panic("it didn't end cleanly") }
}

// Unaligned relatives, as FASTA. Each is a copy of an earlier one, with changes and a deletion.
fn family(count: Int, length: Int) -> Text {
  var rng = random.new(1), file = ""
  var members = List.filled(1, List.filled_by(length, _ => letters[rng.below(letters.size)]))
  for number in 0..count {
    var member = copy members[rng.below(members.size)]
    for _ in 0..length / 20 {
      member[rng.below(member.size)] = letters[rng.below(letters.size)]
    }

    member.remove(rng.below(member.size))
    file.add(">s{number}\n{member.utf8_lossy()}\n")
    members.push(member)
  }

  file
}

fn exported() -> Text { io.read_text("family.edited.fasta") }

fn without_layout(fasta: Str) -> Text { fasta.replace("-", "").replace("\n", "") }

// Edits, realigns and saves, and then reopens the work and undoes it all.
fn round_trip(count: Int, length: Int, realign: [(Str, Str)]) {
  original = family(count, length)
  io.save("family.fa", original)
  for name in ["family.paw", "family.edited.fasta"] { io.remove("./{name}") }

  play([("e", "Exported")])
  unedited = exported()
  play(
    [("w  ", "column 13"), ("/CxxC\r", "match")].list()
      + realign
      + [("\r", "Realigned"), ("ey", "Exported"), ("s", "Saved")]
  )
  if exported() == unedited { panic("the edits weren't exported") }
  if without_layout(exported()) != without_layout(original) { panic("the sequences changed") }

  play([("", "Resumed"), ("uuuu", "nothing to undo"), ("ey", "Exported"), ("s", "Saved")])
  if exported() != unedited { panic("undo didn't lead back to the original") }
}

// The sequence file is a link out of the current folder, as it often is to a shared disk.
fn through_link() {
  for folder in ["project", "shared"] { io.make_folders("./{folder}") }
  io.save("shared/family.fa", family(3, 20))
  file_details.make_symlink("../shared/family.fa", "project/family.fa")
  play([(" s", "Saved")], "project")
}

fn main() {
  through_link()
  round_trip(60, 400, [("ar", "AFTER")])

  // These searches would take a while, so they're cut short.
  round_trip(1000, 200, [("ar", "polishing"), ("\t", "AFTER")])
  round_trip(3, 35_000, [("ar", "polishing"), ("\t", "AFTER")])
}
