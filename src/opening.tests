// Which files the real main opens, resumes or refuses.
import sockets { FakeSignals }
import system { FakeDisk, FakeEnv, FakeLog, FakeStdin, FakeStdout }
import unix { FakeTerminal }
import ./samples { family, nameless }
import ./session { export_after, has_said, has_shown, run_paw, saved_rows, write_file }

with Env = FakeEnv.new(),
  Fs, Disk, FileInfo, FileControl = FakeDisk.new(),
  Log = FakeLog.new(),
  Signals = FakeSignals.new(),
  Stdin = FakeStdin { input: [], stays_open: true },
  Stdout, Console = FakeStdout.new(),
  Terminal = FakeTerminal.new()

// Returns what was said about a sequence file that's refused.
fn refusal(contents: [u8]) -> Text {
  write_file("family.fa", contents)
  expect run_paw("family.fa") == 1  // It would read no key, so none is typed.
  Log.lines.join("\n")
}

test "a file that can't be opened is reported" {
  expect run_paw("bad.fa") == 1 and has_said("no such file")
  write_file("bad.fa", ">a\nM7")
  expect run_paw("bad.fa") == 1 and has_said("line 2 has a character")
}

test "a PIR file is refused, but not a FASTA heading that's like one" {
  said = refusal(">P1;abc\nsome description\nMKV*\n")
  expect said.contains("PIR") and said.contains("convert it to FASTA")
  write_file("family.fa", ">P12345;abc\nMKV*\n")
  expect run_paw("family.fa", "q") == 0
}

test "a PIR entry after a FASTA one is refused by its line, whether it's opened or added" {
  write_file("family.fa", family)
  write_file("mixed.fa", ">g\nMKV\n{each(">P1;x", ">F1;x")}\nsome protein\nMKV*\n")
  before = copy Fs.files
  expect run_paw(each("mixed.fa", "family.fa --add mixed.fa"), "esq") == 1
  expect Log.lines.any(line => line.contains("PIR") and line.contains("line 3"))
  expect Fs.files == before
}

test "a later heading that's only like PIR's opens as FASTA" {
  heading = each(">P12345", ">sp|P1;x")
  write_file("family.fa", ">g\nMKV\n{heading}\nsome protein\nMKV*\n")
  expect run_paw("family.fa", "eq") == 0
  expect Fs.files["family.edited.fasta"] == ">g\nMKV------------\n{heading}\nsomeproteinMKV*\n"
}

test "a Stockholm file opens only with its closing line" {
  said = refusal("# STOCKHOLM 1.0\na MKV\nb MRV\n")
  expect said.contains("//") and said.contains("may be cut short")
  annotation = if each(true, false) { concat(["#=GF AU M", [0xfc], "ller\n"]) } else { [] }
  Fs.files["family.fa"] = concat(["# STOCKHOLM 1.0\n", annotation, "a MKV\nb MRV\n//\n"])
  expect run_paw("family.fa", "q") == 0
}

test "a Stockholm file with a second heading before its closing line is refused" {
  said = refusal("# STOCKHOLM 1.0\na MKV\nb MRV\n\n# STOCKHOLM 1.0\na MKVWHE\nb MRVWHE\n//\n")
  expect said.contains("line 5 has a second # STOCKHOLM")
}

test "a heading in Latin-1 is refused, and one in UTF-8 is exported as it was" {
  expect refusal(concat([">a\nMKV\n>b M", [0xfc], "ller\nMRV\n"])).contains("line 3")
  in_utf8 = ">a\nMKV\n>b Müller\nMRV\n"
  write_file("family.fa", in_utf8)
  expect run_paw("family.fa", "eq") == 0 and Fs.files["family.edited.fasta"] == in_utf8
}

test "a heading with no name is shown as unnamed, and exported as it was" {
  write_file("n.fa", nameless)
  expect export_after("n.fa") == nameless and has_shown("(unnamed) M1 · column 1")
}

test "MUSCLE's output opens, and the work and the export take all of its name but the extension" {
  write_file("my.kinases.aln", "MUSCLE (3.8)\n\na MK~V\nb MAKV\n")
  expect run_paw("my.kinases.aln", "seq") == 0 and has_shown("MK-V") and has_shown("score -3")
  expect saved_rows("my.kinases.paw") == ["MK-V", "MAKV"]
  expect Fs.files["my.kinases.edited.fasta"] == ">a\nMK-V\n>b\nMAKV\n"
}

test "saved work is resumed, by either name, with its history" {
  write_file("family.fa", family)
  expect run_paw("family.fa", "l sq") == 0 and saved_rows("family.paw") == ["M-KV", "MAK-"]
  expect run_paw(each("family.fa", "family.paw"), "usq") == 0
    and saved_rows("family.paw") == ["MKV", "MAK"]
  expect Fs.files["family.fa"] == family
}

test "work that was saved from a file that's now refused opens by its own name" {
  sheet = formats.parse("> P1;abc M\u{fffd}ller\nsomedescriptionMKV*\n")
  Fs.files["family.paw"] = saved.encode(Workspace(sheet))
  expect refusal(">P1;abc\nsome description\nMKV*\n").contains("PIR")
  expect run_paw("family.paw", " sq") == 0 and saved_rows("family.paw") == ["-somedescriptionMKV*"]
}

test "work that was saved from a file with a later PIR entry opens by its own name" {
  Fs.files["family.paw"] = saved.encode(Workspace(formats.parse(">g\nMKV\n> P1;x\nitMKV*\n")))
  expect run_paw("family.paw", " sq") == 0 and saved_rows("family.paw") == ["-MKV--", "itMKV*"]
}

test "work on other sequences, or damaged work, is left alone" {
  write_file("family.fa", family)
  expect run_paw("family.fa", " sq") == 0
  if each(true, false) {
    write_file("family.fa", ">one\nWWW\n")
  } else {
    Fs.files["family.paw"].truncate(30)
  }

  before = copy Fs.files["family.paw"]
  expect run_paw("family.fa", "sq") == 1 and Fs.files["family.paw"] == before
}

test "work in which one residue has become another is refused, by either name, and left alone" {
  write_file("a.fa", ">a\nMKVWHE\n>b\nMRVWHE\n")
  expect run_paw("a.fa", "sq") == 0
  damaged = Fs.files["a.paw"].replace("MKVWHE", "MKVYHE")
  Fs.files["a.paw"] = damaged
  expect run_paw(each("a.paw", "a.fa"), "sq") == 1 and Fs.files["a.paw"] == damaged
  expect has_said("a.paw is damaged")
}

test "damaged work is called damaged however it's opened, even if it no longer begins as work" {
  write_file("family.fa", family)
  name = each("family.paw", "kept")
  expect run_paw("family.fa --work {name}", " sq") == 0
  file = copy Fs.files[name]
  damaged = each(
    concat([each(">", ";", " ", "\n", "\0", "["), file[1..]]),
    concat([List.filled(100, u8(0)), file[100..]]),
    copy file[1..],
    copy file[..file.size / 2],
    file.replace("-MKV", "-MKY"),
  )

  Fs.files[name] = damaged
  expect run_paw(each("{name}", "family.fa --work {name}"), "sq") == 1 and Fs.files[name] == damaged
  expect has_said("{name} is damaged")
}

test "a work file that has nothing left in it is called damaged" {
  write_file("family.fa", family)
  Fs.files["family.paw"] = List.filled(each(0, 512), u8(0))
  expect run_paw(each("family.paw", "family.fa"), "sq") == 1
  expect has_said("family.paw is damaged")
}
