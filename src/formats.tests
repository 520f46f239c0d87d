import ./samples { Sample, shown }

test "FASTA keeps names and letters as written, and pads the shorter sequences" {
  sheet = parse("\u{feff}; a comment\r\n>one a kinase\r\nMK.v\r\n\r\nX *\r\n>two\rMA\r>empty")
  expect sheet.names == ["one a kinase", "two", "empty"]
  expect shown(sheet) == ["MK-vX*", "MA----", "------"]
}

test "Clustal's blocks are joined" {
  sheet = parse("CLUSTAL W\n\none MK-V 3\ntwo MAKV 4\n    *  *\n\none W\ntwo F\n    :\n")
  expect sheet.names == ["one", "two"] and shown(sheet) == ["MK-VW", "MAKVF"]
}

test "a heading after a comment isn't taken for a sequence" {
  expect parse("; a comment\nCLUSTAL W\n\none M\n").names == ["one"]
}

test "Stockholm's annotations are skipped" {
  sheet = parse("# STOCKHOLM 1.0\n#=GF ID demo\none/1-3 MK.V\ntwo MAKV\n#=GC SS_cons HHHH\n//\n")
  expect sheet.names == ["one/1-3", "two"] and shown(sheet) == ["MK-V", "MAKV"]
}

test "a file that would lose or mix up residues is refused" {
  expect parse(each("", ">a\n--\n", "CLUSTAL\n")) fails :no_residues
  expect parse("MKV\n>a\nMKV") fails :unknown_format
  expect parse(">a\nMK\nM7K") fails :bad_character(3)
  expect parse("CLUSTAL\n\na MK VV") fails :bad_line(3)
  expect parse("CLUSTAL\n\na MK\na MA") fails :repeated_name(4)
  expect parse("CLUSTAL\n\na MK\nb MA\n\na VV") fails :uneven_rows
  expect parse("# STOCKHOLM 1.0\na MK\n//\n# STOCKHOLM 1.0\na VV\n//") fails :second_alignment(4)
}

test "FASTA is written in lines of 60" {
  expect to_fasta(parse(">a\n{"M".repeat(61)}")) == ">a\n{"M".repeat(60)}\nM\n"
}

test "what's written reads back" (sample: Sample) {
  sheet = sample.alignment()
  if sheet.rows.all(row => row.all(cell => cell == gap)) { return }
  read_back = parse(to_fasta(sheet))
  expect read_back.names == sheet.names and read_back.rows == sheet.rows
}

test "no file causes a panic" (rest: List<u8>) {
  _ = parse(concat([each(">", "CLUSTAL\n", ""), rest])) catch _ { return }
}

test "a Clustal sequence whose name begins with # isn't taken for an annotation" {
  expect parse("CLUSTAL W\n\n#1 MKV\n#2 MAK\nthree MAV\n").names == ["#1", "#2", "three"]
}

test "every sequence is read, in each format, whatever its name begins with" {
  mark = Char(u8(each(33..127)))
  name = each("{mark}", "{mark}{mark}", "{mark}=1")
  var files: List<Text> = [
    ">{name}\nMK\nV\n>other\nM-\nK\n",
    "CLUSTAL W\n\n{name} MK\nother M-\n      *\n\n{name} V\nother K\n",
  ]

  // In Stockholm, # begins an annotation.
  if mark != '#' {
    files.push("# STOCKHOLM 1.0\n{name} MK\nother M.\n\n{name} V\nother K\n//\n")
  }

  for file in files {
    expect parse(file).names == [name, "other"] and shown(parse(file)) == ["MKV", "M-K"]
  }
}

// The export of a file, or else why it's refused.
fn outcome(file: [u8]) -> Text {
  to_fasta(parse(file)).utf8_lossy() catch e { e.message() }
}

test "PIR is refused as that, whatever comes before or after its first heading" (rest: List<u8>) {
  before = each("", "\u{feff}", "\r\n; a comment\r\n ")
  heading = each(">P1;", ">F1;")
  expect outcome(concat([before, heading, rest])).contains("PIR")
}

// An entry as it's written, and the name and residues that it holds. One in PIR has no name here.
table Written  | text: Str             | name: Str? = none | residues: Str = "" {
  plain        | ">a\nMK\nV\n"         | "a"               | "MKV"
  commented    | ">b\n; >P1;x\n\nW*\n" | "b"               | "W*"
  accession    | ">P12345 F1;\nHE\n"   | "P12345 F1;"      | "HE"
  prefixed     | ">sp|P1;x\nCF\n"      | "sp|P1;x"         | "CF"
  pir          | ">P1;x\nsome protein\nMKV*\n"
  pir_fragment | "  >F1;y\n\nMK*\n"
  pir_numbered | ">P1;z\nkinase 2\nMK*\n"
}

test "FASTA opens with just the residues that it holds, or is refused at its first PIR heading" (
  first: Written,
  rest: List<Written>,
) {
  entries = [first].list() + rest
  file = entries.map(entry => entry.text).join("").replace("\n", each("\n", "\r\n", "\r"))
  if entries.find_where(entry => entry.name is none) is some(at) {
    line = 1 + entries[..at].sum(entry => entry.text.count("\n"))
    expect outcome(file).contains("PIR") and outcome(file).contains("line {line} ")
  } else {
    expect parse(file).names == entries.map(entry => copy (entry.name else ""))
    expect samples.sequences(parse(file)) == entries.map(entry => copy entry.residues)
  }
}

test "PIR is named even if an earlier line is wrong too" {
  expect outcome(">a\nM7\n>P1;x\n\nMKV*\n").contains("PIR")
}

test "Stockholm that's cut off anywhere opens whole, or is said to be cut short" {
  heading = "# STOCKHOLM"
  file = "{heading} 1.0\n#=GF CC http://x\none MK\ntwo M.\n\none V\ntwo K\n#=GC SS H\n//\n".replace(
    "\n",
    each("\n", "\r\n"),
  )
  kept = file[..each(heading.size..=file.size)]
  if kept.trim() == file.trim() {
    expect outcome(kept) == ">one\nMKV\n>two\nM-K\n"
  } else {
    expect outcome(kept).contains("may be cut short")
  }
}

test "Stockholm that's cut off anywhere, and joined to more, is refused at the join" {
  heading = "# STOCKHOLM 1.0\n"
  body = "#=GF CC a # STOCKHOLM file\none MK\ntwo M.\n#=GC SS HH\n\n#=GF CC more\none V\ntwo K\n"
  whole = "{heading}{body}//\n"
  expect outcome(whole) == ">one\nMKV\n>two\nM-K\n"
  kept = "{heading}{body[..each(0..=body.size)]}"
  expect outcome(kept + whole).starts_with("line {kept.count("\n") + 1} ")
}

// Some bytes that mean nothing in any format. They often make a character, even U+FFFD, and often
// don't.
fn odd_bytes(picks: [u8]) -> List<u8> {
  pieces: List<List<u8>> = [[0xc3], [0xbc], [0xef, 0xbf, 0xbd], [0xc3, 0xbc], ['x']]
  picks.flat_map(pick => if pick < 0x80 { copy pieces[pick % pieces.size] } else { [pick] })
}

test "a name is exported byte for byte, or else its line is refused" (picks: [u8; 2]) {
  name = concat(["b", odd_bytes(picks)])
  (before, after) = each(
    (">a\nMK\n>", "\nMR\n"),
    ("CLUSTAL W\na MK\n", " MR\n"),
    ("# STOCKHOLM 1.0\na MK\n", " MR\n//\n"),
  )

  file = concat([before, name, after]).replace("\n", each("\n", "\r\n", "\r"))
  if name.utf8() is some(text) {
    expect outcome(file) == ">a\nMK\n>{text}\nMR\n"
  } else {
    expect outcome(file).contains("line 3 has a name or a heading that isn't UTF-8")
  }
}

test "what's skipped may hold any bytes" (picks: [u8; 2]) {
  (before, after) = each(
    (";", "\n>a\nMK\n"),
    (">a\nM\n;", "\nK\n"),
    ("CLUSTAL ", "\na MK\n"),
    ("# STOCKHOLM 1.0\na MK\n#=GS ", " DE it\n//\n"),
  )

  expect outcome(concat([before, odd_bytes(picks), after])) == ">a\nMK\n"
}
