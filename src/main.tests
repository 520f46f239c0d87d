// These tests run the real main on a fake terminal. Time is simulated, so waiting takes no time.
import file_details
import sockets { FakeSignals }
import system { FakeDisk, FakeEnv, FakeLog, FakeStdin, FakeStdout }
import unix { FakeTerminal }
import ./samples { abc, family, four, homologs, three, two }
import ./session { export_after, has_said, has_shown, run_paw, saved_rows, write_file }

with Env = FakeEnv.new(),
  Fs, Disk, FileInfo, FileControl = FakeDisk.new(),
  Log = FakeLog.new(),
  Signals = FakeSignals.new(),
  Stdin = FakeStdin { input: [], stays_open: true },
  Stdout, Console = FakeStdout.new(),
  Terminal = FakeTerminal.new()

test "q quits, and the terminal is put back" {
  // If the q were lost, the program would rightly keep running.
  run_as_written()
  Stdin.after(1s, "l")
  Stdin.after(2s, "q")
  expect main() == 0 and Terminal.mode is :normal
  expect Stdout.out.contains("Griffin")
}

test "Ctrl-C isn't a success" {
  run_as_written()
  Stdin.after(1s, "\x03")
  expect main() == 130
}

test "the terminal is put back after SIGTERM" {
  run_as_written()  // If the signal were lost, the program would rightly keep running.
  Signals.after(1s, :term)
  _ = main()
  expect Terminal.mode is :normal and Signals.exit_signal == :term
}

test "a run that has no terminal says so" {
  Terminal.attached = false
  expect main() == 1 and has_said("can't use the terminal")
}

test "a file that can't be opened is reported" {
  Env.arguments = ["bad.fa"]
  expect main() == 1 and has_said("no such file")
  write_file("bad.fa", ">a\nM7")
  expect main() == 1 and has_said("line 2 has a character")
}

test "saved work is resumed, by either name, with its history" {
  write_file("family.fa", family)
  expect run_paw("family.fa", "l sq") == 0 and saved_rows("family.paw") == ["M-KV", "MAK-"]
  expect run_paw(each("family.fa", "family.paw"), "usq") == 0
    and saved_rows("family.paw") == ["MKV", "MAK"]
  expect Fs.files["family.fa"] == family
}

test "opening and saving again changes nothing" {
  write_file("family.fa", family)
  expect run_paw("family.fa", "l Lu/K\rvjsq") == 0
  first = copy Fs.files["family.paw"]
  expect run_paw("family.fa", "sq") == 0 and Fs.files["family.paw"] == first
}

test "quitting with unsaved edits asks first" {
  write_file("family.fa", family)
  expect run_paw("family.fa", " qd") == 0 and not Fs.files.has("family.paw")
  expect run_paw("family.fa", each(" qs", " \x03s")) == 0
    and saved_rows("family.paw") == ["-MKV", "MAK-"]
}

test "a save that fails doesn't quit" {
  write_file("family.fa", family)
  Fs.free_bytes = 0
  Stdin.after(2s, "qd")
  expect run_paw("family.fa", " qs") == 0
  expect Stdout.out.contains("Not written") and not Fs.files.has("family.paw")
}

test "a hangup saves the edits" {
  write_file("family.fa", family)
  Signals.after(2s, :hup)
  _ = run_paw("family.fa", " ")
  expect saved_rows("family.paw") == ["-MKV", "MAK-"]
}

test "exporting asks before it replaces someone else's file, but not its own" {
  write_file("family.fa", family)
  write_file("family.edited.fasta", "precious")
  expect run_paw("family.fa", "enq") == 0 and Fs.files["family.edited.fasta"] == "precious"
  expect run_paw("family.fa", "ey eqd") == 0
    and Fs.files["family.edited.fasta"] == ">one\n-MKV\n>two\nMAK-\n"
}

test "the sequence file is never written" {
  write_file("family.fa", family)
  expect run_paw("family.fa --export ./family.fa", " eyqd") == 0
  expect run_paw("family.fa --work family.fa") == 1
  expect Fs.files["family.fa"] == family
}

test "work on other sequences, or damaged work, is left alone" {
  write_file("family.fa", family)
  expect run_paw("family.fa", " sq") == 0
  if each(true, false) {
    write_file("family.fa", ">one\nWWW\n")
  } else {
    Fs.files["family.paw"].truncate(30)
  }

  before = copy Fs.files["family.paw"]
  expect run_paw("family.fa", "sq") == 1 and Fs.files["family.paw"] == before
}

test "an export that's aimed at the work file doesn't stop the work from being saved" {
  write_file("family.fa", family)
  Signals.after(2s, :hup)
  _ = run_paw("family.fa --export family.paw", each(" s ", " e "))
  expect saved_rows("family.paw") == ["--MKV", "MAK--"]
}

test "an export that can't be reached doesn't stop the work from being saved" {
  write_file("family.fa", family)
  Fs.denied = ["family.edited.fasta"]
  Signals.after(2s, :hup)
  _ = run_paw("family.fa", " s ")
  expect saved_rows("family.paw") == ["--MKV", "MAK--"]
}

test "wherever the export goes, and whenever it's tried, the last edit ends up saved" (
  choices: [u8; 5],
) {
  write_file("family.fa", family)
  Fs.denied = ["denied"]
  file_details.make_symlink("family.paw", "link")
  file_details.make_symlink("loop", "loop")
  export = each(
    "new.fa",
    "family.fa",
    "family.paw",
    "./family.paw",
    "link",
    "loop",
    "denied",
    "missing/new.fa",
    "family.paw/new.fa",
    ".",
  )

  keys = choices.map(choice => [" ", "s", "ey"][choice % 3]).join("") + " "
  Signals.after(2s, :hup)
  _ = run_paw("family.fa --export {export}", keys)
  expect saved_rows("family.paw")[0] == "{"-".repeat(keys.count(" "))}MKV"
  expect Fs.files["family.fa"] == family
}

test "work in which one residue has become another is refused, by either name, and left alone" {
  write_file("a.fa", ">a\nMKVWHE\n>b\nMRVWHE\n")
  expect run_paw("a.fa", "sq") == 0
  damaged = Fs.files["a.paw"].replace("MKVWHE", "MKVYHE")
  Fs.files["a.paw"] = damaged
  expect run_paw(each("a.paw", "a.fa"), "sq") == 1 and Fs.files["a.paw"] == damaged
  expect has_said("a.paw is damaged")
}

test "damaged work is called damaged however it's opened, even if it no longer begins as work" {
  write_file("family.fa", family)
  name = each("family.paw", "kept")
  expect run_paw("family.fa --work {name}", " sq") == 0
  file = copy Fs.files[name]
  damaged = each(
    concat([each(">", ";", " ", "\n", "\0", "["), file[1..]]),
    concat([List.filled(100, u8(0)), file[100..]]),
    copy file[1..],
    copy file[..file.size / 2],
    file.replace("-MKV", "-MKY"),
  )

  Fs.files[name] = damaged
  expect run_paw(each("{name}", "family.fa --work {name}"), "sq") == 1 and Fs.files[name] == damaged
  expect has_said("{name} is damaged")
}

test "a work file that has nothing left in it is called damaged" {
  write_file("family.fa", family)
  Fs.files["family.paw"] = List.filled(each(0, 512), u8(0))
  expect run_paw(each("family.paw", "family.fa"), "sq") == 1
  expect has_said("family.paw is damaged")
}

// Returns what was said about a sequence file that's refused.
fn refusal(contents: [u8]) -> Text {
  write_file("family.fa", contents)
  expect run_paw("family.fa") == 1  // It would read no key, so none is typed.
  Log.lines.join("\n")
}

test "a PIR file is refused, but not a FASTA heading that's like one" {
  said = refusal(">P1;abc\nsome description\nMKV*\n")
  expect said.contains("PIR") and said.contains("convert it to FASTA")
  write_file("family.fa", ">P12345;abc\nMKV*\n")
  expect run_paw("family.fa", "q") == 0
}

test "a PIR entry after a FASTA one is refused by its line, whether it's opened or added" {
  write_file("family.fa", family)
  write_file("mixed.fa", ">g\nMKV\n{each(">P1;x", ">F1;x")}\nsome protein\nMKV*\n")
  before = copy Fs.files
  expect run_paw(each("mixed.fa", "family.fa --add mixed.fa"), "esq") == 1
  expect Log.lines.any(line => line.contains("PIR") and line.contains("line 3"))
  expect Fs.files == before
}

test "a later heading that's only like PIR's opens as FASTA" {
  heading = each(">P12345", ">sp|P1;x")
  write_file("family.fa", ">g\nMKV\n{heading}\nsome protein\nMKV*\n")
  expect run_paw("family.fa", "eq") == 0
  expect Fs.files["family.edited.fasta"] == ">g\nMKV------------\n{heading}\nsomeproteinMKV*\n"
}

test "a Stockholm file opens only with its closing line" {
  said = refusal("# STOCKHOLM 1.0\na MKV\nb MRV\n")
  expect said.contains("//") and said.contains("may be cut short")
  annotation = if each(true, false) { concat(["#=GF AU M", [0xfc], "ller\n"]) } else { [] }
  Fs.files["family.fa"] = concat(["# STOCKHOLM 1.0\n", annotation, "a MKV\nb MRV\n//\n"])
  expect run_paw("family.fa", "q") == 0
}

test "a Stockholm file with a second heading before its closing line is refused" {
  said = refusal("# STOCKHOLM 1.0\na MKV\nb MRV\n\n# STOCKHOLM 1.0\na MKVWHE\nb MRVWHE\n//\n")
  expect said.contains("line 5 has a second # STOCKHOLM")
}

test "a heading in Latin-1 is refused, and one in UTF-8 is exported as it was" {
  expect refusal(concat([">a\nMKV\n>b M", [0xfc], "ller\nMRV\n"])).contains("line 3")
  in_utf8 = ">a\nMKV\n>b Müller\nMRV\n"
  write_file("family.fa", in_utf8)
  expect run_paw("family.fa", "eq") == 0 and Fs.files["family.edited.fasta"] == in_utf8
}

test "work that was saved from a file that's now refused opens by its own name" {
  sheet = formats.parse("> P1;abc M\u{fffd}ller\nsomedescriptionMKV*\n")
  Fs.files["family.paw"] = saved.encode(Workspace(sheet))
  expect refusal(">P1;abc\nsome description\nMKV*\n").contains("PIR")
  expect run_paw("family.paw", " sq") == 0 and saved_rows("family.paw") == ["-somedescriptionMKV*"]
}

test "work that was saved from a file with a later PIR entry opens by its own name" {
  Fs.files["family.paw"] = saved.encode(Workspace(formats.parse(">g\nMKV\n> P1;x\nitMKV*\n")))
  expect run_paw("family.paw", " sq") == 0 and saved_rows("family.paw") == ["-MKV--", "itMKV*"]
}

test "a search for a C-terminal signal counts a starred sequence, and the export keeps each star" {
  starred = ">a\nMAKDEL*-\n>b\nMSKDEL--\n>c\nMAKDEL*A\n"
  write_file("family.fa", starred)
  Stdin.after(2s, "eq")
  expect run_paw("family.fa", "/KDEL>\r") == 0 and Stdout.out.contains("match 1 of 2")
  expect Fs.files["family.edited.fasta"] == starred
}

test "an export says how many sequences it leaves out" {
  write_file("family.fa", family)
  Stdin.after(2s, "qd")
  expect run_paw("family.fa", "de") == 0 and Fs.files["family.edited.fasta"] == ">two\nMAK\n"
  expect has_shown("Left out 1 aside. Exported to")
}

const adding = "two.fa --add new.fa"

fn write_two_and_new() {
  write_file("two.fa", two)
  write_file("new.fa", homologs)
}

test "a sequence that was saved aside is fitted back, and the history goes on through the save" {
  write_file("three.fa", three)
  expect export_after("three.fa", "jjdzs") == two
  expect export_after("three.fa", each("D\r", "D\ruuu", "D\ruuuUUD\r")) == three
  expect export_after("three.fa", "D\ruuusUU") == two
  expect saved.decode(Fs.files["three.paw"]).document.past.is_empty()
}

test "--add fits sequences into resumed work, through its locks, and saves nothing by itself" {
  write_two_and_new()
  expect run_paw("two.fa", "aLsq") == 0
  before = copy Fs.files["two.paw"]
  arguments = "{each("two.fa", "two.paw")} --add new.fa"
  expect export_after(arguments, each("", "uU")) == four
  expect has_shown("Added 2 and skipped 1.") and has_shown("score 188") and has_shown("####··####")
  expect export_after(arguments, "uDa") == two and Fs.files["two.paw"] == before
}

test "an added fragment doesn't lower the bars, when it arrives or when the work is reopened" {
  write_file("abc.fa", abc)
  write_file("new.fa", ">f\nHECF\n")
  for (arguments, keys, sixth) in [
    ("abc.fa --add new.fa", "", 75),
    ("abc.fa", "", 75),
    ("abc.fa", "u", 66),
  ] {
    Stdout.out.clear()
    for step in 0..7 { Stdin.after(2s + 1s * step, "l") }
    Stdin.after(10s, "sq")
    expect run_paw(arguments, "{keys}0") == 0 and has_shown("----HECF")
    for at, percent in [100, 66, 66, 100, 100, sixth, 100, 100] {
      expect has_shown("column {at + 1} · {percent}% conserved")
    }
  }
}

test "--add goes with a practice family too" {
  write_two_and_new()
  expect export_after("--add new.fa").contains(">c from yeast\n")
}

test "adding a file again changes nothing, and the work doesn't need that file" {
  write_two_and_new()
  expect run_paw(adding, "dsq") == 0
  Stdout.out.clear()
  expect run_paw(adding, "q") == 0
  expect has_shown("Added 0 and skipped 3. Resumed") and has_shown("2 aside")
  expect not has_shown("unsaved")
  _ = Fs.files.swap_remove("new.fa")
  expect export_after("two.fa", "Da") == four
  expect export_after("two.fa", "Dau") == ">a\nMKVW--HECF\n>b\nMRVW--HECF\n"
}

test "a file that can't be added is refused, and nothing is written" {
  write_two_and_new()
  write_file("bad.fa", ">g\nMKVW\n>b\nMRVWHECY\n")
  write_file("pir.fa", ">P1;abc\nsome description\nMKV*\n")
  write_file("empty.fa", ">g\n--\n")
  Fs.files["other.paw"] = saved.encode(Workspace(formats.parse(three)))
  (name, complaint) = each(
    ("bad.fa", "the name b is taken"),
    ("missing.fa", "no such file"),
    ("pir.fa", "PIR"),
    ("empty.fa", "no residues"),
    ("other.paw", "isn't a FASTA, Clustal or Stockholm file"),
  )

  before = copy Fs.files
  expect run_paw("two.fa --add {name}") == 1 and Fs.files == before
  expect Log.lines.any(line => line.contains(name) and line.contains(complaint))
}

test "with no terminal, what was added isn't saved" {
  write_two_and_new()
  Terminal.attached = false
  expect run_paw(adding) == 1 and not Fs.files.keys().any(name => name.ends_with(".paw"))
}

test "a hangup saves what was added" {
  write_two_and_new()
  Signals.after(2s, :hup)
  _ = run_paw(adding, "j")
  expect formats.to_fasta(saved.decode(Fs.files["two.paw"]).sheet()) == four
}

test "the added file is never written, under any of its names" {
  write_two_and_new()
  file_details.make_symlink("new.fa", "link")
  name = each("new.fa", "./new.fa", "link")
  Stdin.after(2s, "yqd")
  expect run_paw("{adding} --export {name}", "e") == 0 and has_shown("Not written")
  expect run_paw("{adding} --work {name}") == 1
  expect Fs.files["new.fa"] == homologs
}

test "an option that's given twice is refused by its name, and nothing is written" {
  write_file("abc.fa", abc)
  write_file("new.fa", ">f\nHECF\n")
  write_file("g.fa", ">g\nMKVW\n")
  before = copy Fs.files
  (line, option) = each(
    ("abc.fa --add new.fa --add g.fa", "--add"),
    ("abc.fa --export x.fa --export y.fa", "--export"),
    ("--work=x.paw abc.fa --work x.paw", "--work"),
    ("--seed 1 --add new.fa --seed=2", "--seed"),
  )

  expect run_paw(line, "esq") == 2 and Fs.files == before
  expect has_said("{option} was given twice")
}

test "--add and --export can be given together" {
  write_file("abc.fa", abc)
  write_file("new.fa", ">f\nHECF\n")
  expect export_after("abc.fa --add new.fa") == "{abc}>f\n----HECF\n"
  expect has_shown("Added 1 and skipped 0.")
}
