// Adding the sequences of another file, mostly by running the real main with --add.
import file_details
import sockets { FakeSignals }
import system { FakeDisk, FakeEnv, FakeLog, FakeStdin, FakeStdout }
import unix { FakeTerminal }
import ./driver { editing }
import ./focus { Focus }
import ./formats
import ./samples { abc, four, homologs, nameless, shown_locks, three, two }
import ./saved
import ./session { export_after, has_said, has_shown, run_paw, write_file }
import ./workspace { Workspace }

with Env = FakeEnv.new(),
  Fs, Disk, FileInfo, FileControl = FakeDisk.new(),
  Log = FakeLog.new(),
  Signals = FakeSignals.new(),
  Stdin = FakeStdin { input: [], stays_open: true },
  Stdout, Console = FakeStdout.new(),
  Terminal = FakeTerminal.new()

const adding = "two.fa --add new.fa"

fn write_two_and_new() {
  write_file("two.fa", two)
  write_file("new.fa", homologs)
}

test "--add fits sequences into resumed work, through its locks, and saves nothing by itself" {
  write_two_and_new()
  expect run_paw("two.fa", "aLsq") == 0
  before = copy Fs.files["two.paw"]
  arguments = "{each("two.fa", "two.paw")} --add new.fa"
  expect export_after(arguments, each("", "uU")) == four
  expect has_shown("Added 2 and skipped 1.") and has_shown("score 188") and has_shown("####··####")
  expect export_after(arguments, "uDa") == two and Fs.files["two.paw"] == before
}

test "an added fragment doesn't lower the bars, when it arrives or when the work is reopened" {
  write_file("abc.fa", abc)
  write_file("new.fa", ">f\nHECF\n")
  for (arguments, keys, sixth) in [
    ("abc.fa --add new.fa", "", 75),
    ("abc.fa", "", 75),
    ("abc.fa", "u", 66),
  ] {
    Stdout.out.clear()
    for step in 0..7 { Stdin.after(2s + 1s * step, "l") }
    Stdin.after(10s, "sq")
    expect run_paw(arguments, "{keys}0") == 0 and has_shown("----HECF")
    for at, percent in [100, 66, 66, 100, 100, sixth, 100, 100] {
      expect has_shown("column {at + 1} · {percent}% conserved")
    }
  }
}

test "--add goes with a practice family too" {
  write_two_and_new()
  expect export_after("--add new.fa").contains(">c from yeast\n")
}

test "adding a file again changes nothing, and the work doesn't need that file" {
  write_two_and_new()
  expect run_paw(adding, "dsq") == 0
  Stdout.out.clear()
  expect run_paw(adding, "q") == 0
  expect has_shown("Added 0 and skipped 3. Resumed") and has_shown("2 aside")
  expect not has_shown("unsaved")
  _ = Fs.files.swap_remove("new.fa")
  expect export_after("two.fa", "Da") == four
  expect export_after("two.fa", "Dau") == ">a\nMKVW--HECF\n>b\nMRVW--HECF\n"
}

test "a file that can't be added is refused, and nothing is written" {
  write_two_and_new()
  write_file("bad.fa", ">g\nMKVW\n>b\nMRVWHECY\n")
  write_file("pir.fa", ">P1;abc\nsome description\nMKV*\n")
  write_file("empty.fa", ">g\n--\n")
  Fs.files["other.paw"] = saved.encode(Workspace(formats.parse(three)))
  (name, complaint) = each(
    ("bad.fa", "the name b is taken"),
    ("missing.fa", "no such file"),
    ("pir.fa", "PIR"),
    ("empty.fa", "no residues"),
    ("other.paw", "isn't a FASTA, Clustal or Stockholm file"),
  )

  before = copy Fs.files
  expect run_paw("two.fa --add {name}") == 1 and Fs.files == before
  expect Log.lines.any(line => line.contains(name) and line.contains(complaint))
}

test "two headings with no name count as having the same one" {
  write_file("n.fa", nameless)
  write_file("new.fa", ">\nHECF\n")
  expect run_paw("n.fa --add new.fa") == 1 and has_said("the name (unnamed) is taken")
}

test "with no terminal, what was added isn't saved" {
  write_two_and_new()
  Terminal.attached = false
  expect run_paw(adding) == 1 and not Fs.files.keys().any(name => name.ends_with(".paw"))
}

test "a hangup saves what was added" {
  write_two_and_new()
  Signals.after(2s, :hup)
  _ = run_paw(adding, "j")
  expect formats.to_fasta(saved.decode(Fs.files["two.paw"]).sheet()) == four
}

test "the added file is never written, under any of its names" {
  write_two_and_new()
  file_details.make_symlink("new.fa", "link")
  name = each("new.fa", "./new.fa", "link")
  Stdin.after(2s, "yqd")
  expect run_paw("{adding} --export {name}", "e") == 0 and has_shown("Not written")
  expect run_paw("{adding} --work {name}") == 1
  expect Fs.files["new.fa"] == homologs
}

fn looks_same(a: Workspace, b: Workspace) -> Bool {
  a.document.roster == b.document.roster and a.sheet() == b.sheet() and a.focus == b.focus
}

test "adding is one step, and undoing it removes the sequences altogether" {
  var user = editing(["MKVWHECF", "MRVWHECF"], "########")
  before = copy user.app.work
  expect user.app.add(formats.parse(homologs)) == "Added 2 and skipped 1."
  expect user.screen().contains("score 188")
  expect user.rows() == ["MKVW--HECF", "MRVW--HECF", "MKIWGGHDCF", "------HECF"]
  after = copy user.app.work
  expect shown_locks(after.sheet()) == "####..####" and user.app.has_unsaved_edits
  expect after.focus == Focus { sequence: 2, group: Set.of([2, 3]) }
  user.press("u")
  expect looks_same(user.app.work, before) and user.app.work.document.past.is_empty()

  // Adding none isn't an edit, so there's still something to redo.
  expect user.app.add(before.sheet()) == "Added 0 and skipped 2."
  user.press("U")
  expect looks_same(user.app.work, after)
}
