// What the real main exports, and what it says about that.
import sockets { FakeSignals }
import system { FakeDisk, FakeEnv, FakeLog, FakeStdin, FakeStdout }
import unix { FakeTerminal }
import ./samples { family }
import ./session { has_shown, run_paw, write_file }

with Env = FakeEnv.new(),
  Fs, Disk, FileInfo, FileControl = FakeDisk.new(),
  Log = FakeLog.new(),
  Signals = FakeSignals.new(),
  Stdin = FakeStdin { input: [], stays_open: true },
  Stdout, Console = FakeStdout.new(),
  Terminal = FakeTerminal.new()

test "exporting asks before it replaces someone else's file, but not its own" {
  write_file("family.fa", family)
  write_file("family.edited.fasta", "precious")
  expect run_paw("family.fa", "enq") == 0 and Fs.files["family.edited.fasta"] == "precious"
  expect run_paw("family.fa", "ey eqd") == 0
    and Fs.files["family.edited.fasta"] == ">one\n-MKV\n>two\nMAK-\n"
}

test "an export says how many sequences it leaves out" {
  write_file("family.fa", family)
  Stdin.after(2s, "qd")
  expect run_paw("family.fa", "de") == 0 and Fs.files["family.edited.fasta"] == ">two\nMAK\n"
  expect has_shown("Left out 1 aside. Exported to")
}

test "a search for a C-terminal signal counts a starred sequence, and the export keeps each star" {
  starred = ">a\nMAKDEL*-\n>b\nMSKDEL--\n>c\nMAKDEL*A\n"
  write_file("family.fa", starred)
  Stdin.after(2s, "eq")
  expect run_paw("family.fa", "/KDEL>\r") == 0 and Stdout.out.contains("match 1 of 2")
  expect Fs.files["family.edited.fasta"] == starred
}

test "README.md's first alignment goes as it says" {
  write_file(
    "demo.fa",
    ">cow\nMCWYKVLAWHECFGK\n>hen\nMCWYRVLAWHECFGK\n>eel\nMCWYVLAWHDCFGK\n>fly\nMCWYKIWHDCFGK\n",
  )
  for i, keys in [" ", "ar", "\r", "esq"] { Stdin.after(2s + 1s * i, keys) }
  expect run_paw("demo.fa", "/VLAWHD\r") == 0 and Fs.files.has("demo.paw")
  expect has_shown("score 167") and has_shown("score 291") and has_shown("291 → 466")
  expect Fs.files["demo.edited.fasta"]
    == ">cow\nMCWYKVLAWHECFGK\n>hen\nMCWYRVLAWHECFGK\n>eel\nMCWY-VLAWHDCFGK\n>fly\nMCWYKI--WHDCFGK\n"
}
