// These tests run the real main on a fake terminal. Time is simulated, so waiting takes no time.
import file_details
import sockets { FakeSignals }
import system { FakeDisk, FakeEnv, FakeLog, FakeStdin, FakeStdout }
import unix { FakeTerminal }
import extra/tui
import ./samples

with Env = FakeEnv.new(),
  Fs, Disk, FileInfo, FileControl = FakeDisk.new(),
  Log = FakeLog.new(),
  Signals = FakeSignals.new(),
  Stdin = FakeStdin { input: [], stays_open: true },
  Stdout, Console = FakeStdout.new(),
  Terminal = FakeTerminal.new()

const family = ">one\nMKV\n>two\nMAK\n"

// Runs the program on family.fa, or with these arguments, and types the keys.
fn session(keys: Str, arguments: [Str] = ["family.fa"]) -> u8 {
  run_as_written()
  if not Fs.files.has("family.fa") { Fs.files["family.fa"] = copy family.bytes }
  Env.arguments = arguments.map(argument => copy argument)
  Stdin.after(1s, keys)
  main()
}

fn saved_rows() -> List<Text> { samples.shown(saved.decode(Fs.files["family.paw"]).sheet()) }

test "q quits, and the terminal is put back" {
  // If the q were lost, the program would rightly keep running.
  run_as_written()
  Stdin.after(1s, "l")
  Stdin.after(2s, "q")
  expect main() == 0 and Terminal.mode is :normal
  expect Stdout.out.contains("Griffin")
}

test "Ctrl-C isn't a success" {
  run_as_written()
  Stdin.after(1s, "\x03")
  expect main() == 130
}

test "the terminal is put back after SIGTERM" {
  run_as_written()  // If the signal were lost, the program would rightly keep running.
  Signals.after(1s, :term)
  _ = main()
  expect Terminal.mode is :normal and Signals.exit_signal == :term
}

test "it says so if there's no terminal" {
  Terminal.attached = false
  expect main() == 1 and Log.lines.any(line => line.contains("can't use the terminal"))
}

test "a file that can't be opened is reported" {
  Env.arguments = ["bad.fa"]
  expect main() == 1 and Log.lines.any(line => line.contains("no such file"))
  Fs.files["bad.fa"] = copy ">a\nM7".bytes
  expect main() == 1 and Log.lines.any(line => line.contains("line 2 has a character"))
}

test "saved work is resumed, by either name, with its history" {
  expect session("l sq") == 0 and saved_rows() == ["M-KV", "MAK-"]
  expect session("usq", [each("family.fa", "family.paw")]) == 0 and saved_rows() == ["MKV", "MAK"]
  expect Fs.files["family.fa"] == family
}

test "opening and saving again changes nothing" {
  expect session("l Lu/K\rvjsq") == 0
  first = copy Fs.files["family.paw"]
  expect session("sq") == 0 and Fs.files["family.paw"] == first
}

test "quitting with unsaved edits asks first" {
  expect session(" qd") == 0 and not Fs.files.has("family.paw")
  expect session(each(" qs", " \x03s")) == 0 and saved_rows() == ["-MKV", "MAK-"]
}

test "a save that fails doesn't quit" {
  Fs.files["family.fa"] = copy family.bytes
  Fs.free_bytes = 0
  Stdin.after(2s, "qd")
  expect session(" qs") == 0
  expect Stdout.out.contains("Not written") and not Fs.files.has("family.paw")
}

test "a hangup saves the edits" {
  Signals.after(2s, :hup)
  _ = session(" ")
  expect saved_rows() == ["-MKV", "MAK-"]
}

test "exporting asks before it replaces someone else's file, but not its own" {
  Fs.files["family.edited.fasta"] = copy "precious".bytes
  expect session("enq") == 0 and Fs.files["family.edited.fasta"] == "precious"
  expect session("ey eqd") == 0 and Fs.files["family.edited.fasta"] == ">one\n-MKV\n>two\nMAK-\n"
}

test "the sequence file is never written" {
  expect session(" eyqd", ["family.fa", "--export", "./family.fa"]) == 0
  expect session("", ["family.fa", "--work", "family.fa"]) == 1
  expect Fs.files["family.fa"] == family
}

test "work on other sequences, or damaged work, is left alone" {
  expect session(" sq") == 0
  if each(true, false) {
    Fs.files["family.fa"] = copy ">one\nWWW\n".bytes
  } else {
    Fs.files["family.paw"].truncate(30)
  }

  before = copy Fs.files["family.paw"]
  expect session("sq") == 1 and Fs.files["family.paw"] == before
}

test "an export that's aimed at the work file doesn't stop the work from being saved" {
  Signals.after(2s, :hup)
  _ = session(each(" s ", " e "), ["family.fa", "--export", "family.paw"])
  expect saved_rows() == ["--MKV", "MAK--"]
}

test "nor does an export that can't be reached" {
  Fs.denied = ["family.edited.fasta"]
  Signals.after(2s, :hup)
  _ = session(" s ")
  expect saved_rows() == ["--MKV", "MAK--"]
}

test "wherever the export goes, and whenever it's tried, the last edit ends up saved" (
  choices: [u8; 5],
) {
  Fs.denied = ["denied"]
  file_details.make_symlink("family.paw", "link")
  file_details.make_symlink("loop", "loop")
  export = each(
    "new.fa",
    "family.fa",
    "family.paw",
    "./family.paw",
    "link",
    "loop",
    "denied",
    "missing/new.fa",
    "family.paw/new.fa",
    ".",
  )

  keys = choices.map(choice => [" ", "s", "ey"][choice % 3]).join("") + " "
  Signals.after(2s, :hup)
  _ = session(keys, ["family.fa", "--export", export])
  expect saved_rows()[0] == "{"-".repeat(keys.count(" "))}MKV"
  expect Fs.files["family.fa"] == family
}

test "work in which one residue has become another is refused, by either name, and left alone" {
  Fs.files["a.fa"] = copy ">a\nMKVWHE\n>b\nMRVWHE\n".bytes
  expect session("sq", ["a.fa"]) == 0
  damaged = Fs.files["a.paw"].replace("MKVWHE", "MKVYHE")
  Fs.files["a.paw"] = damaged
  expect session("sq", [each("a.paw", "a.fa")]) == 1 and Fs.files["a.paw"] == damaged
  expect Log.lines.any(line => line.contains("a.paw is damaged"))
}

test "damaged work is called that however it's opened, even if it no longer begins as work" {
  name = each("family.paw", "kept")
  expect session(" sq", ["family.fa", "--work", name]) == 0
  file = copy Fs.files[name]
  damaged = each(
    concat([each(">", ";", " ", "\n", "\0", "["), file[1..]]),
    concat([List.filled(100, u8(0)), file[100..]]),
    copy file[1..],
    copy file[..file.size / 2],
    file.replace("-MKV", "-MKY"),
  )

  Fs.files[name] = damaged
  is_by_own_name = each(true, false)
  arguments: List<Str> = if is_by_own_name { [name] } else { ["family.fa", "--work", name] }
  expect session("sq", arguments) == 1 and Fs.files[name] == damaged
  expect Log.lines.any(line => line.contains("{name} is damaged"))
}

test "so is a work file that has nothing left in it" {
  Fs.files["family.paw"] = List.filled(each(0, 512), u8(0))
  expect session("sq", [each("family.paw", "family.fa")]) == 1
  expect Log.lines.any(line => line.contains("family.paw is damaged"))
}

// Returns what was said about a sequence file that's refused.
fn refusal(contents: [u8]) -> Text {
  Fs.files["family.fa"] = copy contents
  expect session("") == 1  // A key would be left for the next session.
  Log.lines.join("\n")
}

test "a PIR file is refused, but not a FASTA heading that's like one" {
  said = refusal(">P1;abc\nsome description\nMKV*\n")
  expect said.contains("PIR") and said.contains("convert it to FASTA")
  Fs.files["family.fa"] = copy ">P12345;abc\nMKV*\n".bytes
  expect session("q") == 0
}

test "a PIR entry after a FASTA one is refused by its line, whether it's opened or added" {
  Fs.files["family.fa"] = copy family.bytes
  Fs.files["mixed.fa"] = copy ">g\nMKV\n{each(">P1;x", ">F1;x")}\nsome protein\nMKV*\n".bytes
  before = copy Fs.files
  expect session("esq", each("mixed.fa", "family.fa --add mixed.fa").words().list()) == 1
  expect Log.lines.any(line => line.contains("PIR") and line.contains("line 3"))
  expect Fs.files == before
}

test "a later heading that's only like PIR's opens as FASTA" {
  heading = each(">P12345", ">sp|P1;x")
  Fs.files["family.fa"] = copy ">g\nMKV\n{heading}\nsome protein\nMKV*\n".bytes
  expect session("eq") == 0
  expect Fs.files["family.edited.fasta"] == ">g\nMKV------------\n{heading}\nsomeproteinMKV*\n"
}

test "a Stockholm file opens only with its closing line" {
  said = refusal("# STOCKHOLM 1.0\na MKV\nb MRV\n")
  expect said.contains("//") and said.contains("may be cut short")
  annotation = if each(true, false) { concat(["#=GF AU M", [0xfc], "ller\n"]) } else { [] }
  Fs.files["family.fa"] = concat(["# STOCKHOLM 1.0\n", annotation, "a MKV\nb MRV\n//\n"])
  expect session("q") == 0
}

test "a Stockholm file with a second heading before its closing line is refused" {
  said = refusal("# STOCKHOLM 1.0\na MKV\nb MRV\n\n# STOCKHOLM 1.0\na MKVWHE\nb MRVWHE\n//\n")
  expect said.contains("line 5 has a second # STOCKHOLM")
}

test "a heading in Latin-1 is refused, and one in UTF-8 is exported as it was" {
  expect refusal(concat([">a\nMKV\n>b M", [0xfc], "ller\nMRV\n"])).contains("line 3")
  in_utf8 = ">a\nMKV\n>b Müller\nMRV\n"
  Fs.files["family.fa"] = copy in_utf8.bytes
  expect session("eq") == 0 and Fs.files["family.edited.fasta"] == in_utf8
}

test "work that was saved from a file that's now refused opens by its own name" {
  sheet = formats.parse("> P1;abc M\u{fffd}ller\nsomedescriptionMKV*\n")
  Fs.files["family.paw"] = saved.encode(Workspace(sheet))
  expect refusal(">P1;abc\nsome description\nMKV*\n").contains("PIR")
  expect session(" sq", ["family.paw"]) == 0 and saved_rows() == ["-somedescriptionMKV*"]
}

test "so does work from a file with a later PIR entry" {
  Fs.files["family.paw"] = saved.encode(Workspace(formats.parse(">g\nMKV\n> P1;x\nitMKV*\n")))
  expect session(" sq", ["family.paw"]) == 0 and saved_rows() == ["-MKV--", "itMKV*"]
}

test "a search for a C-terminal signal counts a starred sequence, and the export keeps each star" {
  starred = ">a\nMAKDEL*-\n>b\nMSKDEL--\n>c\nMAKDEL*A\n"
  Fs.files["family.fa"] = copy starred.bytes
  Stdin.after(2s, "eq")
  expect session("/KDEL>\r") == 0 and Stdout.out.contains("match 1 of 2")
  expect Fs.files["family.edited.fasta"] == starred
}

// Whether any screen had this text. Only the cells that change are sent, so the output is replayed.
fn has_shown(text: Str) -> Bool {
  var screen = tui.Pane.new(80, 24, 0)
  for update in Stdout.out.utf8_lossy().split_text("\x1b[?2026l") {
    _ = screen.push(update)
    if screen.frame(0).text().contains(text) { return true }
  }

  false
}

test "an export says how many sequences it leaves out" {
  Stdin.after(2s, "qd")
  expect session("de") == 0 and Fs.files["family.edited.fasta"] == ">two\nMAK\n"
  expect has_shown("Left out 1 aside. Exported to")
}

const two = ">a\nMKVWHECF\n>b\nMRVWHECF\n"
const abc = "{two}>c\nMKIWHDCF\n"
const three = ">a\nMKVW--HECF\n>c\nMKIWGGHDCF\n>b\nMRVW--HECF\n"
const four = ">a\nMKVW--HECF\n>b\nMRVW--HECF\n>c from yeast\nMKIWGGHDCF\n>f\n------HECF\n"
const homologs = ">c from yeast\nMK-IWGGHDCF\n>a again\nmkvw-hecf\n>f\nHECF\n"
const adding = ["two.fa", "--add", "new.fa"]

fn write_examples() {
  for (name, text) in [("two.fa", two), ("three.fa", three), ("new.fa", homologs)] {
    Fs.files[name] = copy text.bytes
  }
}

// Types the keys, exports, and quits without saving.
fn export_after(keys: Str, arguments: [Str]) -> Text {
  _ = Fs.files.swap_remove("out.fa")
  expect session("{keys}eqd", arguments + ["--export", "out.fa"]) == 0
  Fs.files["out.fa"].utf8_lossy()
}

test "a sequence that was saved aside is fitted back, and the history goes on through the save" {
  write_examples()
  expect export_after("jjdzs", ["three.fa"]) == two
  expect export_after(each("D\r", "D\ruuu", "D\ruuuUUD\r"), ["three.fa"]) == three
  expect export_after("D\ruuusUU", ["three.fa"]) == two
  expect saved.decode(Fs.files["three.paw"]).document.past.is_empty()
}

test "--add fits sequences into resumed work, through its locks, and saves nothing by itself" {
  write_examples()
  expect session("aLsq", ["two.fa"]) == 0
  before = copy Fs.files["two.paw"]
  arguments = [each("two.fa", "two.paw"), "--add", "new.fa"]
  expect export_after(each("", "uU"), arguments) == four
  expect has_shown("Added 2 and skipped 1.") and has_shown("score 188") and has_shown("####··####")
  expect export_after("uDa", arguments) == two and Fs.files["two.paw"] == before
}

test "an added fragment doesn't lower the bars, when it arrives or when the work is reopened" {
  Fs.files["abc.fa"] = copy abc.bytes
  Fs.files["new.fa"] = copy ">f\nHECF\n".bytes
  for (arguments, keys, sixth) in [
    ("abc.fa --add new.fa", "", 75),
    ("abc.fa", "", 75),
    ("abc.fa", "u", 66),
  ] {
    Stdout.out.clear()
    for step in 0..7 { Stdin.after(2s + 1s * step, "l") }
    Stdin.after(10s, "sq")
    expect session("{keys}0", arguments.words().list()) == 0 and has_shown("----HECF")
    for at, percent in [100, 66, 66, 100, 100, sixth, 100, 100] {
      expect has_shown("column {at + 1} · {percent}% conserved")
    }
  }
}

test "--add goes with a practice family too" {
  write_examples()
  expect export_after("", ["--add", "new.fa"]).contains(">c from yeast\n")
}

test "adding a file again changes nothing, and the work doesn't need that file" {
  write_examples()
  expect session("dsq", adding) == 0
  Stdout.out.clear()
  expect session("q", adding) == 0
  expect has_shown("Added 0 and skipped 3. Resumed") and has_shown("2 aside")
  expect not has_shown("unsaved")
  _ = Fs.files.swap_remove("new.fa")
  expect export_after("Da", ["two.fa"]) == four
  expect export_after("Dau", ["two.fa"]) == ">a\nMKVW--HECF\n>b\nMRVW--HECF\n"
}

test "a file that can't be added is refused, and nothing is written" {
  write_examples()
  Fs.files["bad.fa"] = copy ">g\nMKVW\n>b\nMRVWHECY\n".bytes
  Fs.files["pir.fa"] = copy ">P1;abc\nsome description\nMKV*\n".bytes
  Fs.files["empty.fa"] = copy ">g\n--\n".bytes
  Fs.files["other.paw"] = saved.encode(Workspace(formats.parse(three)))
  (name, complaint) = each(
    ("bad.fa", "the name b is taken"),
    ("missing.fa", "no such file"),
    ("pir.fa", "PIR"),
    ("empty.fa", "no residues"),
    ("other.paw", "isn't a FASTA, Clustal or Stockholm file"),
  )

  Fs.files["family.fa"] = copy family.bytes  // `session` would write this.
  before = copy Fs.files
  expect session("", ["two.fa", "--add", name]) == 1 and Fs.files == before
  expect Log.lines.any(line => line.contains(name) and line.contains(complaint))
}

test "with no terminal, what was added isn't saved" {
  write_examples()
  Terminal.attached = false
  expect session("", adding) == 1 and not Fs.files.keys().any(name => name.ends_with(".paw"))
}

test "but it is after a hangup" {
  write_examples()
  Signals.after(2s, :hup)
  _ = session("j", adding)
  expect formats.to_fasta(saved.decode(Fs.files["two.paw"]).sheet()) == four
}

test "the added file is never written, under any of its names" {
  write_examples()
  file_details.make_symlink("new.fa", "link")
  name = each("new.fa", "./new.fa", "link")
  Stdin.after(2s, "yqd")
  expect session("e", adding.list() + ["--export", name]) == 0 and has_shown("Not written")
  expect session("", adding.list() + ["--work", name]) == 1
  expect Fs.files["new.fa"] == homologs
}

test "an option that's given twice is refused by its name, and nothing is written" {
  Fs.files["abc.fa"] = copy abc.bytes
  Fs.files["new.fa"] = copy ">f\nHECF\n".bytes
  Fs.files["g.fa"] = copy ">g\nMKVW\n".bytes
  Fs.files["family.fa"] = copy family.bytes  // `session` would write this.
  before = copy Fs.files
  (line, option) = each(
    ("abc.fa --add new.fa --add g.fa", "--add"),
    ("abc.fa --export x.fa --export y.fa", "--export"),
    ("--work=x.paw abc.fa --work x.paw", "--work"),
    ("--seed 1 --add new.fa --seed=2", "--seed"),
  )

  expect session("esq", line.words().list()) == 2 and Fs.files == before
  expect Log.lines.any(said => said.contains("{option} was given twice"))
}

test "different options go together" {
  Fs.files["abc.fa"] = copy abc.bytes
  Fs.files["new.fa"] = copy ">f\nHECF\n".bytes
  expect export_after("", ["abc.fa", "--add", "new.fa"]) == "{abc}>f\n----HECF\n"
  expect has_shown("Added 1 and skipped 0.")
}
