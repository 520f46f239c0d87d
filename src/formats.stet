// Reads FASTA, Clustal and Stockholm files, and writes FASTA.
import ./alignment { Alignment }
import ./amino { gap }

const fasta_line_length = 60

pub type Problem =
  | unknown_format
  | pir(line: Int)
  | no_residues
  | bad_name(line: Int)
  | bad_character(line: Int)
  | bad_line(line: Int)
  | repeated_name(line: Int)
  | second_alignment(line: Int)
  | second_heading(line: Int)
  | unclosed
  | uneven_rows

pub fn Problem.message(self) -> Text {
  match self {
    :unknown_format => "it isn't a FASTA, Clustal or Stockholm file"
    :pir(line) => "line {line} begins a PIR entry, so convert it to FASTA first"
    :no_residues => "it has no residues"
    :bad_name(line) => "line {line} has a name or a heading that isn't UTF-8"
    :bad_character(line) => "line {line} has a character that's neither a residue nor a gap"
    :bad_line(line) => "line {line} should have a name and then residues"
    :repeated_name(line) => "line {line} repeats a name in its block"
    :second_alignment(line) => "line {line} is after the end of the alignment"
    :second_heading(line) => "line {line} has a second # STOCKHOLM, before the closing //"
    :unclosed => "it has no closing //, so it may be cut short"
    :uneven_rows => "its rows have different lengths, so some of it may be missing"
  }
}

data Entry { name: Text, cells: List<u8> = [] }

// They stay as bytes, since only the names have to be UTF-8.
fn trimmed_lines(file: [u8]) -> List<List<u8>> {
  var text = file
  while text.strip_prefix("\u{feff}") is some(rest) { text = rest }
  text.replace("\r\n", "\n").replace("\r", "\n").split('\n').map(line => copy line.trim())
}

// Sequences that aren't aligned yet are padded with gaps on the right.
pub fn parse(file: [u8]) -> Alignment {
  lines = trimmed_lines(file)
  start = lines.find_where(line => not line.is_empty() and not line.starts_with(";"))
    else fail Problem.no_residues
  first = lines[start]
  var entries = if first.starts_with(">") {
    fasta_entries(lines)
  } else if ["CLUSTAL", "MUSCLE", "# STOCKHOLM"].any(heading => first.starts_with(heading)) {
    interleaved_entries(lines, start)
  } else {
    fail Problem.unknown_format
  }

  if entries.all(entry => entry.cells.all(cell => cell == gap)) { fail Problem.no_residues }
  width = entries.map(entry => entry.cells.size).max() else panic("there's an entry")
  for edit entry in entries { entry.cells.grow_to(width, gap) }
  Alignment.of(
    entries.map(entry => entry.name),
    entries.map(entry => entry.cells),
    List.filled(width, false),
  ) else panic("the rows were padded to one width")
}

fn Entry.add_cells(edit self, text: [u8], line: Int) {
  for byte in text {
    if amino.is_residue(byte) {
      @cells.push(byte)
    } else if byte is '-' | '.' | '~' {
      @cells.push(gap)
    } else if not byte.is_space() {
      fail Problem.bad_character(line)
    }
  }
}

fn fasta_entries(lines: [List<u8>]) -> List<Entry> {
  // A PIR entry's second line is a description, which would be read as residues.
  if lines.find_where(line => line.starts_with(">P1;") or line.starts_with(">F1;")) is some(index) {
    fail Problem.pir(index + 1)
  }

  var entries = List<Entry>()
  for index, line in lines {
    if line.is_empty() or line.starts_with(";") { continue }
    if line.strip_prefix(">") is some(heading) {
      name = heading.trim().utf8() else fail Problem.bad_name(index + 1)
      entries.push(Entry { name })
    } else {
      edit entry = entries.last() else fail Problem.unknown_format
      entry.add_cells(line, index + 1)
    }
  }

  entries
}

// If a file that was cut in mid-line is joined to another, the second's heading ends that line.
fn has_stockholm_heading(line: [u8]) -> Bool {
  line.starts_with("# STOCKHOLM") or line.ends_with("# STOCKHOLM 1.0")
}

// Clustal and Stockholm both have a heading, and then blocks with a line for each sequence.
fn interleaved_entries(lines: [List<u8>], heading: Int) -> List<Entry> {
  var entries = Map<Text, Entry>(), names_in_block = Set<Text>(), has_ended = false
  is_stockholm = lines[heading].starts_with("# STOCKHOLM")
  if is_stockholm and not lines.any(line => line == "//") { fail Problem.unclosed }
  for index in heading + 1..lines.size {
    line = lines[index]
    if line.all(byte => byte is '*' | ':' | '.' | ' ') {
      names_in_block.clear()  // A blank line or Clustal's conservation marks end a block.
    } else if has_ended {
      fail Problem.second_alignment(index + 1)
    } else if line == "//" {
      has_ended = true
    } else if is_stockholm and has_stockholm_heading(line) {
      fail Problem.second_heading(index + 1)
    } else if not (is_stockholm and line.starts_with("#")) {  // A Clustal name may begin with #.
      (word, piece) = match line.words().list() {
        [label, text] => (label, text)
        [label, text, count] if count.to_u64() is not none => (label, text)
        else => fail Problem.bad_line(index + 1)
      }

      name = word.utf8() else fail Problem.bad_name(index + 1)
      if names_in_block.has(name) { fail Problem.repeated_name(index + 1) }
      names_in_block.add(name)
      entries.get_or_insert(name, Entry { name }).add_cells(piece, index + 1)
    }
  }

  found = entries.values()
  if found.any(entry => entry.cells.size != found[0].cells.size) { fail Problem.uneven_rows }
  found
}

pub fn to_fasta(alignment: Alignment) -> List<u8> {
  var file = List<u8>()
  for i, row in alignment.rows {
    file.extend(">{alignment.names[i]}\n")
    for line in row.chunks(fasta_line_length) {
      file.extend(line)
      file.push('\n')
    }
  }

  file
}
