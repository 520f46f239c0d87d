// Types into the built program, PROGRAM, on a terminal of its own, and checks what it draws and
// saves.
import exec
import file_details
import io
import ./typist { drive, family, play, play_in, program }

fn exported() -> Text { io.read_text("family.edited.fasta") }

fn without_layout(fasta: Str) -> Text { fasta.replace("-", "").replace("\n", "") }

// Edits, realigns and saves, and then reopens the work and undoes it all.
fn round_trip(count: Int, length: Int, realign: [(Str, Str)]) {
  original = family(count, length)
  io.save("family.fa", original)
  for name in ["family.paw", "family.edited.fasta"] { io.remove("./{name}") }

  play([("e", "Exported")])
  unedited = exported()
  play(
    [("w  ", "column 13"), ("/CxxC\r", "match")].list()
      + realign
      + [("\r", "Realigned"), ("ey", "Exported"), ("s", "Saved")]
  )
  if exported() == unedited { panic("the edits weren't exported") }
  if without_layout(exported()) != without_layout(original) { panic("the sequences changed") }

  play([("", "Resumed"), ("uuuu", "nothing to undo"), ("ey", "Exported"), ("s", "Saved")])
  if exported() != unedited { panic("undo didn't lead back to the original") }
}

// The sequences or the work may be a link out of the current folder, as to a shared disk, or be in
// a folder that is one.
fn through_links() {
  for folder in ["project", "shared"] { io.make_folders("./{folder}") }
  io.save("shared/family.fa", family(3, 20))
  file_details.make_symlink("../shared", "project/data")
  file_details.make_symlink("../shared/family.fa", "project/family.fa")
  file_details.make_symlink("../shared/family.paw", "project/linked")

  saving = [(" s", "Saved")]
  play_in("project", "{program()} family.fa", saving)
  play_in("project", "{program()} data/family.fa", saving)
  io.rename("project/family.paw", "shared/family.paw")
  play_in("project", "{program()} linked", saving)
  play_in("project", "{program()} data/family.paw", [(" s", "Saved"), ("e", "Exported")])
  if not io.read_text("project/family.edited.fasta").contains("\n----") {
    panic("an edit wasn't saved through its link")
  }
}

// The limits don't let the program follow this link, which mustn't stop it from trying the next
// name.
fn rescue_past_a_link() {
  io.make_folders("./taken")
  io.save("taken/family.fa", family(3, 20))
  file_details.make_symlink("../nowhere", "taken/family.rescued.paw")
  _ = drive("taken", "{program()} family.fa", [("L", "locked")], (child, _) => {
    io.save("taken/family.paw", "theirs")
    _ = Exec.signal(child, :hup, false)
  })

  if io.read_text("taken/family.paw") != "theirs" or io.exists("nowhere") {
    panic("the rescue wrote to someone else's file")
  }

  play_in("taken", "{program()} family.rescued-2.paw", [("u", "Undid"), ("s", "Saved")])
}

// Adds the last of a family to the rest, and then has as many set aside and fitted back.
fn come_and_go(count: Int, added: Int, length: Int) {
  original = family(count + added, length)
  split = original.find_bytes(">s{count}\n") else panic("the family is too small")
  io.save("family.fa", original[..split])
  io.save("shared/new.fa", original[split..])
  for name in ["family.paw", "family.edited.fasta"] { io.remove("./{name}") }

  // A Command that's interpolated can't be followed by options, so these go in as words.
  path: Text = "{Env.get("PROGRAM") else panic("PROGRAM isn't set")}"
  adding =
    exec.any_command([path, "family.fa", "--add", "shared/new.fa", "--export", "shared/new.fa"])
  play_in(".", adding, [
    ("", "Added {added} and skipped 0"),
    ("e", "Not written"),
    ("di", "{added} aside"),
    ("s", "Saved"),
  ])
  if io.read_text("shared/new.fa") != original[split..] { panic("the added file changed") }
  io.remove("shared/new.fa")
  play([("Da", "Brought back {added}"), ("e", "Exported"), ("s", "Saved")])
  if without_layout(exported()) != without_layout(original) { panic("the sequences changed") }
}

fn main() {
  through_links()
  rescue_past_a_link()
  come_and_go(1000, 50, 300)
  come_and_go(3, 1, 35_000)
  round_trip(60, 400, [("ar", "AFTER")])

  // These searches would take a while, so they're cut short.
  round_trip(1000, 200, [("ar", "polishing"), ("\t", "AFTER")])
  round_trip(3, 35_000, [("ar", "polishing"), ("\t", "AFTER")])
}
