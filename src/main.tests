// How the real main takes its options, and how it ends.
import sockets { FakeSignals }
import system { FakeDisk, FakeEnv, FakeLog, FakeStdin, FakeStdout }
import unix { FakeTerminal }
import ./samples { abc }
import ./session { export_after, has_said, has_shown, run_paw, write_file }

with Env = FakeEnv.new(),
  Fs, Disk, FileInfo, FileControl = FakeDisk.new(),
  Log = FakeLog.new(),
  Signals = FakeSignals.new(),
  Stdin = FakeStdin { input: [], stays_open: true },
  Stdout, Console = FakeStdout.new(),
  Terminal = FakeTerminal.new()

test "q quits, and the terminal is put back" {
  // If the q were lost, the program would rightly keep running.
  run_as_written()
  Stdin.after(1s, "l")
  Stdin.after(2s, "q")
  expect main() == 0 and Terminal.mode is :normal
  expect Stdout.out.contains("Griffin")
}

test "Ctrl-C isn't a success" {
  run_as_written()
  Stdin.after(1s, "\x03")
  expect main() == 130
}

test "the terminal is put back after SIGTERM" {
  run_as_written()  // If the signal were lost, the program would rightly keep running.
  Signals.after(1s, :term)
  _ = main()
  expect Terminal.mode is :normal and Signals.exit_signal == :term
}

test "a run that has no terminal says so" {
  Terminal.attached = false
  expect main() == 1 and has_said("can't use the terminal")
}

test "an option that's given twice is refused by its name, and nothing is written" {
  write_file("abc.fa", abc)
  write_file("new.fa", ">f\nHECF\n")
  write_file("g.fa", ">g\nMKVW\n")
  before = copy Fs.files
  (line, option) = each(
    ("abc.fa --add new.fa --add g.fa", "--add"),
    ("abc.fa --export x.fa --export y.fa", "--export"),
    ("--work=x.paw abc.fa --work x.paw", "--work"),
    ("--seed 1 --add new.fa --seed=2", "--seed"),
  )

  expect run_paw(line, "esq") == 2 and Fs.files == before
  expect has_said("{option} was given twice")
}

test "--add and --export can be given together" {
  write_file("abc.fa", abc)
  write_file("new.fa", ">f\nHECF\n")
  expect export_after("abc.fa --add new.fa") == "{abc}>f\n----HECF\n"
  expect has_shown("Added 1 and skipped 0.")
}

test "--work can't go with a file that's already saved work" {
  write_file("abc.fa", abc)
  expect run_paw("abc.fa", "sq") == 0
  expect run_paw("abc.paw --work x.paw") == 1
  expect has_said("abc.paw is already saved work, so leave out --work")
}

test "--seed can't go with a file" {
  write_file("abc.fa", abc)
  expect run_paw("abc.fa --seed 7") == 2 and has_said("--seed")
}
