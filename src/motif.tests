fn matches(pattern: Str, row: Str) -> List<Text> {
  parse(pattern).find(row).map(span => copy row[span.start..span.end])
}

test "a motif is found across gaps, in either case, and where matches overlap" {
  expect matches("kv", "-MK--VAkv") == ["K--V", "kv"]
  expect matches("AA", "AAA") == ["AA", "AA"]
  expect matches("A", "---").is_empty()
}

test "PROSITE's choices, exclusions, counts and ends" {
  expect matches(each("[AG]-x(4)-G-K-[ST].", "G....GK[ST]"), "MGPSG-SGKT") == ["GPSG-SGKT"]
  expect matches(`N{P}[ST]`, "NPSNAS") == ["NAS"]
  expect matches("Cx(2,4)C", "CAC-AACAAAAAC") == ["CAC-AAC", "C-AAC"]
  expect matches("<M", "-MAM") == ["M"] and matches("Ax(0,9)M>", "AMM-") == ["AMM"]
}

test "a mistake is explained" {
  expect parse(each("", "<>", "x(0)")) fails :no_residues
  expect parse(each("A?", "é", "A]")) fails :bad_character
  expect parse(each("[ST", "[]", "[S1]")) fails :bad_choice
  expect parse(each("(2)", "x(4,2)", "x(", "x(2)(3)", "x(99999999999999999999)")) fails :bad_count
}

// Every length that these elements can match at the start of the residues.
fn plain_lengths(elements: [Element], residues: [u8]) -> List<Int> {
  element = elements.first() else return [0]
  List
    .filled_by(residues.size + 1, length => length)
    .filter(length => element.fewest <= length <= element.most)
    .filter(
      length => residues[..length].all(letter => element.letters.has(letter) != element.is_negated)
    )
    .flat_map(length => plain_lengths(elements[1..], residues[length..]).map(rest => length + rest))
}

test "the search agrees with trying every length" (pieces: [u8; 3], letters: [Bool; 9]) {
  choices = ["A", "C", "x", "A(0,2)", "x(1,3)", `{A}(2,3)`]
  motif = parse("{pieces.map(piece => choices[piece % choices.size]).join("")}C")
  row = letters.map(is_a => if is_a { u8('A') } else { u8('C') })
  expected = List.filled_by(row.size, start => start).filter_map(start => {
    Span { start, end: start + try plain_lengths(motif.pattern.elements, row[start..]).min() }
  })

  expect motif.find(row) == expected
}

test "no pattern causes a panic" (pattern: Text) {
  _ = matches(pattern, "MK-VX") catch _ { return }
}

test "a range that's written with a dash isn't read as something else" {
  expect parse("C-x(2-4)-C") fails :bad_count
  expect parse("[A-D]") fails :bad_choice
}

// The number in some text, which may have spaces around it.
fn plain_number(text: Str) -> Int? {
  if text.trim().bytes.all(byte => byte.is_digit()) { text.trim().to_int() } else { none }
}

test "a count is one number or a rising pair, and means just those" (picks: [u8; 4]) {
  pieces = ["", "", "1", "2", ",", "-", " "]
  inside = picks.map(pick => pieces[pick % pieces.size]).join("")
  (first, second) = inside.cut(',')
  expected = match (plain_number(first), plain_number(second else first)) {
    (some(fewest), some(most)) if fewest <= most => some((fewest, most))
    else => none
  }

  motif = parse("C - x({inside}) - C") catch _ {
    expect expected is none
    return
  }

  element = motif.pattern.elements[1]
  expect expected == (Int(element.fewest), Int(element.most))
}

test "a choice is letters and spaces, and means just those letters" (picks: [u8; 4]) {
  pieces = ["", "A", "D", ",", "-", " "]
  inside = picks.map(pick => pieces[pick % pieces.size]).join("")
  letters = inside.replace(" ", "")
  is_valid = not letters.is_empty() and letters.bytes.all(byte => byte.is_letter())
  motif = parse(each("[{inside}]", "\{{inside}}")) catch _ {
    expect not is_valid
    return
  }

  expect is_valid and motif.pattern.elements[0].letters == letters
}

test "a wide count that never matches doesn't take long on a long sequence" {
  expect parse("Cx(0,999999)W").find("C".repeat(500_000)).is_empty()
}

// A search that's quadratic in the row's length runs out of time here.
test "any count is quick on a long sequence, wherever the match ends, or if there's none" {
  length = 200_000
  (fewest, most) =
    each((0, length), (0, length / 2), (length / 2, length), (length / 2, length / 2))
  motif = parse("C{each("x", "C", `{W}`)}({fewest},{most})W")
  expect motif.find("C".repeat(length)).is_empty()
  expect motif.find("{"C".repeat(length)}W").size == min(most + 1, length) - fewest
}

test "a C-terminal signal is found before a final star, which only a star matches" {
  rows = ["MAKDEL*-", "MSKDEL--", "MAKDEL*A"]
  (pattern, expected) = each(
    ("KDEL>", "a 3-6, b 3-6"),
    ("L*>", "a 6-7"),
    ("Lx", "c 6-7"),
    (`L{P}`, "c 6-7"),
    ("Lx>", ""),
  )

  var found = List<Text>()
  for i, row in rows {
    for span in parse(pattern).find(row) {
      found.push("{Char(u8('a' + i))} {span.start + 1}-{span.end}")
    }
  }

  expect found.join(", ") == expected
}

// Whether the elements, each with its least and greatest count, match just `start` to `end`.
fn plainly_matches(elements: [(Str, Int, Int)], residues: Str, start: Int, end: Int) -> Bool {
  (element, fewest, most) = elements.first() else return start == end
  any next in start + fewest..min(start + most, end) + 1 {
    (every at in start..next { plainly_fits(element, residues[at], at == residues.size - 1) })
      and plainly_matches(elements[1..], residues, next, end)
  }
}

fn plainly_fits(element: Str, residue: u8, is_last: Bool) -> Bool {
  is_exclusion = element == "x" or element.starts_with("\{")
  if residue == '*' and is_last { return not is_exclusion and element.has('*') }
  element.has(residue) != is_exclusion
}

test "wherever a row has stars and gaps, a motif matches as the help says" (
  picks: [(u8, u8); 3],
  length: u8,
  cells: [u8; 6],
) {
  choices: List<Str> = ["L", "*", "x", "[L*]", "[LA]", `{A}`, `{*}`]
  counts = [(1, 1), (1, 2), (0, 2)]
  var elements = List<(Str, Int, Int)>()
  for (choice, count) in picks[..1 + length % 3] {
    (fewest, most) = counts[count % if elements.is_empty() { 2 } else { 3 }]
    elements.push((choices[choice % choices.size], fewest, most))
  }

  (start_mark, end_mark) = (each("", "<"), each("", ">"))
  body = elements.map(((element, fewest, most)) => "{element}({fewest},{most})").join("")
  row = cells.map(cell => ["L", "A", "*", "-"][cell % 4]).join("") + each("", "*", "-*-")
  residues = row.replace("-", "")
  columns = List.filled_by(row.size, at => at).filter(at => row[at] != '-')
  ends = List
    .filled_by(residues.size + 1, end => end)
    .filter(end => end_mark.is_empty() or residues[end..] is "" | "*")
  expected = List.filled_by(residues.size, start => start).filter_map(start => {
    if start > 0 and not start_mark.is_empty() { return none }
    end = try ends.first_where(
      end => end > start and plainly_matches(elements, residues, start, end)
    )
    Span { start: columns[start], end: columns[end - 1] + 1 }
  })

  expect parse("{start_mark}{body}{end_mark}").find(row) == expected
}
