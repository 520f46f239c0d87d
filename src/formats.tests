import ./samples { Sample, shown }

test "FASTA keeps names and letters as written, and pads the shorter sequences" {
  sheet = parse("\u{feff}; a comment\r\n>one a kinase\r\nMK.v\r\n\r\nX *\r\n>two\rMA\r>empty")
  expect sheet.names == ["one a kinase", "two", "empty"]
  expect shown(sheet) == ["MK-vX*", "MA----", "------"]
}

test "Clustal's blocks are joined" {
  sheet = parse("CLUSTAL W\n\none MK-V 3\ntwo MAKV 4\n    *  *\n\none W\ntwo F\n    :\n")
  expect sheet.names == ["one", "two"] and shown(sheet) == ["MK-VW", "MAKVF"]
}

test "a heading after a comment isn't taken for a sequence" {
  expect parse("; a comment\nCLUSTAL W\n\none M\n").names == ["one"]
}

test "Stockholm's annotations are skipped" {
  sheet = parse("# STOCKHOLM 1.0\n#=GF ID demo\none/1-3 MK.V\ntwo MAKV\n#=GC SS_cons HHHH\n//\n")
  expect sheet.names == ["one/1-3", "two"] and shown(sheet) == ["MK-V", "MAKV"]
}

test "a file that would lose or mix up residues is refused" {
  expect parse(each("", ">a\n--\n", "CLUSTAL\n")) fails :no_residues
  expect parse("MKV\n>a\nMKV") fails :unknown_format
  expect parse(">a\nMK\nM7K") fails :bad_character(3)
  expect parse("CLUSTAL\n\na MK VV") fails :bad_line(3)
  expect parse("CLUSTAL\n\na MK\na MA") fails :repeated_name(4)
  expect parse("CLUSTAL\n\na MK\nb MA\n\na VV") fails :uneven_rows
  expect parse("# STOCKHOLM 1.0\na MK\n//\n# STOCKHOLM 1.0\na VV\n//") fails :second_alignment(4)
}

test "FASTA is written in lines of 60" {
  expect to_fasta(parse(">a\n{"M".repeat(61)}")) == ">a\n{"M".repeat(60)}\nM\n"
}

test "what's written reads back" (sample: Sample) {
  sheet = sample.alignment()
  if sheet.rows.all(row => row.all(cell => cell == gap)) { return }
  read_back = parse(to_fasta(sheet))
  expect read_back.names == sheet.names and read_back.rows == sheet.rows
}

test "no file causes a panic" (rest: List<u8>) {
  _ = parse(concat([each(">", "CLUSTAL\n", ""), rest])) catch _ { return }
}

test "a Clustal sequence whose name begins with # isn't taken for an annotation" {
  expect parse("CLUSTAL W\n\n#1 MKV\n#2 MAK\nthree MAV\n").names == ["#1", "#2", "three"]
}

test "every sequence is read, in each format, whatever its name begins with" {
  mark = Char(u8(each(33..127)))
  name = each("{mark}", "{mark}{mark}", "{mark}=1")
  var files: List<Text> = [
    ">{name}\nMK\nV\n>other\nM-\nK\n",
    "CLUSTAL W\n\n{name} MK\nother M-\n      *\n\n{name} V\nother K\n",
  ]

  // In Stockholm, # begins an annotation.
  if mark != '#' {
    files.push("# STOCKHOLM 1.0\n{name} MK\nother M.\n\n{name} V\nother K\n//\n")
  }

  for file in files {
    expect parse(file).names == [name, "other"] and shown(parse(file)) == ["MKV", "M-K"]
  }
}
