// Finds motifs, which are written as in PROSITE. A match is in a sequence's residues, so it can run
// across gaps.
import ./alignment { Span }
import ./amino
import ./cells

// Between `fewest` and `most` residues, which are all in `letters`, or else all not in it.
data Element { letters: List<u8>, is_negated: Bool, fewest: Size = 1, most: Size = 1 }

data Pattern { elements: List<Element>, is_at_start: Bool, is_at_end: Bool }

pub type Motif { pub readonly text: Text, pattern: Pattern }
  // Only the text is saved, so the rest has to follow from it.
  claim @pattern == parse_pattern(@text)

pub table Problem | message: Str {
  no_residues     | "A motif needs at least one residue."
  bad_character   | "A motif is made of letters, x, [ST], \{P} and counts such as x(2,4)."
  bad_choice      | "Brackets must hold letters and be closed, as in [ST] or \{P}."
  bad_count       | "A count comes after a residue, and looks like x(3) or x(2,4)."
}

pub fn parse(text: Str) -> Motif {
  claim every known: Motif {
    if known.text == text { succeeds and result == known }
  }

  Motif { text, pattern: parse_pattern(text) }
}

// Earlier builds ignored a dash or a space even in brackets, so their saved work may have one
// there. It reopens with what they searched for, as in x(24) for x(2-4).
pub fn parse_saved(text: Str) -> Motif {
  claim every known: Motif {
    if known.text == text { succeeds and result == known }
  }

  parse(text) catch _ {
    parse(without_period(text).replace("-", "").replace(" ", ""))
  }
}

// PROSITE puts dashes between elements, and then ends with a period.
const separators = ascii_set("- ")

fn without_period(text: Str) -> Str {
  if text.contains("-") { text.trim().trim_suffix(".") } else { text }
}

fn parse_pattern(text: Str) -> Pattern {
  upper = without_period(text).upper_ascii()
  body = upper.trim_chars(separators)
  var rest = body.trim_prefix("<").trim_suffix(">").bytes, elements = List<Element>()
  while rest.first() is some(byte) {
    rest = rest[1..]
    match byte {
      _ if separators.has(byte) => {}
      'X' | '.' => elements.push(Element { letters: [], is_negated: true })
      '[' | '{' => {
        (inside, some(after)) =
          rest.cut(if byte == '[' { ']' } else { '}' }) else fail Problem.bad_choice
        letters = inside.filter(letter => letter != ' ')
        if letters.is_empty() or not letters.all(letter => amino.is_residue(letter)) {
          fail Problem.bad_choice
        }

        elements.push(Element { letters, is_negated: byte == '{' })
        rest = after
      }
      '(' => {
        (counts, some(after)) = rest.cut(')') else fail Problem.bad_count
        edit element = elements.last() else fail Problem.bad_count
        if after.trim_chars(separators).starts_with("(") { fail Problem.bad_count }
        (element.fewest, element.most) = parse_counts(counts) else fail Problem.bad_count
        rest = after
      }
      _ if amino.is_residue(byte) => elements.push(Element { letters: [byte], is_negated: false })
      else => fail Problem.bad_character
    }
  }

  if elements.all(element => element.fewest == 0) { fail Problem.no_residues }
  Pattern { elements, is_at_start: body.starts_with("<"), is_at_end: body.ends_with(">") }
}

fn parse_counts(text: [u8]) -> (Size, Size)? {
  (first, second) = text.cut(',')
  fewest = try Size.of(try first.trim().to_u64())
  most = try Size.of(try (second else first).trim().to_u64())
  if fewest <= most { (fewest, most) } else { none }
}

// Only an element that asks for a final * gets it.
fn Element.accepts(self, residue: u8, is_stop: Bool) -> Bool {
  is_listed = @letters.has(residue.upper_ascii())
  if @is_negated { not is_listed and not is_stop } else { is_listed }
}

// Returns the columns of the shortest match from each residue that starts one, from left to right.
pub fn Motif.find(self, row: [u8]) -> List<Span> {
  columns = cells.residue_columns(row)
  count = columns.size

  // A final * marks where the protein stops, so it ends on either side of that.
  stop = if columns.last() is some(last) and row[last] == '*' { count - 1 } else { count }

  // Working back through the elements, ends[i] is where the rest of them end if they begin at i.
  var ends: List<Int?> =
    List.filled_by(count + 1, i => if @pattern.is_at_end and i < stop { none } else { some(i) })
  for element in reverse @pattern.elements {
    var earlier: List<Int?> = List.filled(count + 1, none), run = 0
    var nearest: Int? = none  // The first place, at least `fewest` ahead, where the rest can begin.
    for i in reverse 0..count + 1 {
      fits = i < count and element.accepts(row[columns[i]], is_stop: i == stop)
      run = if fits { run + 1 } else { 0 }
      if i + element.fewest <= count and ends[i + element.fewest] is not none {
        nearest = i + element.fewest
      }

      if nearest is some(next) and next - i <= min(element.most, run) { earlier[i] = ends[next] }
    }

    ends = earlier
  }

  var found = List<Span>()
  for i, end in ends {
    if end is some(after) and (i == 0 or not @pattern.is_at_start) {
      found.push(Span { start: columns[i], end: columns[after - 1] + 1 })
    }
  }

  found
}
