// When the real main saves the work. rescue.tests has the saves that meet another copy's.
import file_details
import sockets { FakeSignals }
import system { FakeDisk, FakeEnv, FakeLog, FakeStdin, FakeStdout }
import unix { FakeTerminal }
import ./samples { abc, family, three, two }
import ./saved
import ./session { export_after, has_shown, run_paw, saved_rows, write_file }

with Env = FakeEnv.new(),
  Fs, Disk, FileInfo, FileControl = FakeDisk.new(),
  Log = FakeLog.new(),
  Signals = FakeSignals.new(),
  Stdin = FakeStdin { input: [], stays_open: true },
  Stdout, Console = FakeStdout.new(),
  Terminal = FakeTerminal.new()

test "opening and saving again changes nothing" {
  write_file("family.fa", family)
  expect run_paw("family.fa", "l Lu/K\rvjsq") == 0
  first = copy Fs.files["family.paw"]
  expect run_paw("family.fa", "sq") == 0 and Fs.files["family.paw"] == first
}

test "Ctrl-S saves, and says where" {
  write_file("abc.fa", abc)
  Stdin.after(2s, "q")
  expect run_paw("abc.fa", "l-u\x12\x13") == 0 and has_shown("Saved to ./abc.paw")
  expect saved_rows("abc.paw")[0] == "M-KVWHECF"
}

test "the practice family can be realigned and searched, and is saved under its seed" {
  set_time_limit(120s)
  for i, keys in ["\r", "/GxxxxGK[ST]\r", "sq"] { Stdin.after(10s + 1s * i, keys) }
  expect run_paw("", "wwcwwr") == 0
  expect has_shown("19,787 → 22,533") and has_shown("match 2 of 16")
  expect Fs.files.has("practice-1.paw")
}

test "a sequence that was saved aside is fitted back, and the history goes on through the save" {
  write_file("three.fa", three)
  expect export_after("three.fa", "jjdzs") == two
  expect export_after("three.fa", each("D\r", "D\ruuu", "D\ruuuUUD\r")) == three
  expect export_after("three.fa", "D\ruuusUU") == two
  expect saved.decode(Fs.files["three.paw"]).document.past.is_empty()
}

test "quitting with unsaved edits asks first" {
  write_file("family.fa", family)
  expect run_paw("family.fa", " qd") == 0 and not Fs.files.has("family.paw")
  expect run_paw("family.fa", each(" qs", " \x03s")) == 0
    and saved_rows("family.paw") == ["-MKV", "MAK-"]
}

test "a save that fails doesn't quit" {
  write_file("family.fa", family)
  Fs.free_bytes = 0
  Stdin.after(2s, "qd")
  expect run_paw("family.fa", " qs") == 0
  expect Stdout.out.contains("Not written") and not Fs.files.has("family.paw")
}

test "a hangup saves the edits" {
  write_file("family.fa", family)
  Signals.after(2s, :hup)
  _ = run_paw("family.fa", " ")
  expect saved_rows("family.paw") == ["-MKV", "MAK-"]
}

test "the sequence file is never written" {
  write_file("family.fa", family)
  expect run_paw("family.fa --export ./family.fa", " eyqd") == 0
  expect run_paw("family.fa --work family.fa") == 1
  expect Fs.files["family.fa"] == family
}

test "an export that's aimed at the work file doesn't stop the work from being saved" {
  write_file("family.fa", family)
  Signals.after(2s, :hup)
  _ = run_paw("family.fa --export family.paw", each(" s ", " e "))
  expect saved_rows("family.paw") == ["--MKV", "MAK--"]
}

test "an export that can't be reached doesn't stop the work from being saved" {
  write_file("family.fa", family)
  Fs.denied = ["family.edited.fasta"]
  Signals.after(2s, :hup)
  _ = run_paw("family.fa", " s ")
  expect saved_rows("family.paw") == ["--MKV", "MAK--"]
}

test "wherever the export goes, and whenever it's tried, the last edit ends up saved" (
  choices: [u8; 5],
) {
  write_file("family.fa", family)
  Fs.denied = ["denied"]
  file_details.make_symlink("family.paw", "link")
  file_details.make_symlink("loop", "loop")
  export = each(
    "new.fa",
    "family.fa",
    "family.paw",
    "./family.paw",
    "link",
    "loop",
    "denied",
    "missing/new.fa",
    "family.paw/new.fa",
    ".",
  )

  keys = choices.map(choice => [" ", "s", "ey"][choice % 3]).join("") + " "
  Signals.after(2s, :hup)
  _ = run_paw("family.fa --export {export}", keys)
  expect saved_rows("family.paw")[0] == "{"-".repeat(keys.count(" "))}MKV"
  expect Fs.files["family.fa"] == family
}
