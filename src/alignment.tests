import ./samples { Sample, aligned, group_of, locked_columns, sequences, shown, shown_locks }

fn first() -> Group { Set.of([0]) }

test "an alignment holds only residues and gaps" {
  expect Alignment.of(["a"], [copy "M*-x".bytes], List.filled(4, false)) is not none
  expect Alignment.of(["a"], [['M', each(u8('.'), ' ', '7', 0xe9)]], [false, false]) is none
}

test "opening a gap shifts the rest of the row, into the gap at its end" {
  var sheet = aligned(["MK-V-", "MAKLV"])
  sheet.open_gap(first(), 1)
  expect shown(sheet) == ["M-K-V", "MAKLV"]
}

test "a full row gets another column, which goes when the gap is closed" {
  var sheet = aligned(["MKV", "MAK"])
  sheet.open_gap(first(), 1)
  expect shown(sheet) == ["M-KV", "MAK-"]
  sheet.close_gap(first(), 1)
  expect shown(sheet) == ["MKV", "MAK"]
}

test "nothing is pushed into or past a lock" {
  var sheet = aligned(["MKWC", "MAWC"], "..#.")
  sheet.open_gap(first(), 0)
  expect shown(sheet) == ["-MKWC", "MA-WC"] and shown_locks(sheet) == "...#."
  expect sheet.open_gap(first(), 3) fails :locked
}

test "closing a gap pulls the row only as far as a lock" {
  var sheet = aligned(["-KWC", "MAWC"], "..#.")
  sheet.close_gap(first(), 0)
  expect shown(sheet) == ["K-WC", "MAWC"]
}

test "a group's gap closes only if all of them have it, and never in a locked column" {
  var sheet = aligned(["M-K-", "MAK-"], "...#")
  expect sheet.close_gap(sheet.everyone(), 1) fails :no_gap
  expect sheet.close_gap(sheet.everyone(), 3) fails :locked
}

test "a stretch slides into a gap, and the rest of its row stays" {
  var sheet = aligned(["M-KV-W", "MAKLVW"])
  stretch = sheet.stretch_at(first(), 3)
  expect sheet.slide(first(), stretch, :right) == Span { start: 3, end: 5 }
  expect shown(sheet) == ["M--KVW", "MAKLVW"]
  expect sheet.stretch_at(first(), 1) fails :no_residue
}

test "each of a group pushes what's in its way into its own nearest gap" {
  var sheet = aligned(["MK-V-W", "MAK--W", "MAKLVW"])
  _ = sheet.slide(Set.of([0, 1]), Span { start: 0, end: 1 }, :right)
  expect shown(sheet) == ["-MKV-W", "-MAK-W", "MAKLVW"]
}

test "a slide past either end widens the alignment" {
  var sheet = aligned(["MK", "MA"])
  expect sheet.slide(first(), Span { start: 0, end: 2 }, :left) == Span { start: 0, end: 2 }
  expect shown(sheet) == ["MK-", "-MA"]
  _ = sheet.slide(Set.of([1]), Span { start: 1, end: 2 }, :right)
  expect shown(sheet) == ["MK--", "--MA"]
}

test "a stretch ends at a lock, and can't slide through one" {
  var sheet = aligned(["-MKV-"], "..#..")
  expect sheet.stretch_at(first(), 3) == Span { start: 3, end: 4 }
  expect sheet.slide(first(), Span { start: 3, end: 4 }, :left) fails :no_room
  expect sheet.slide(first(), Span { start: 1, end: 4 }, :right) fails :locked
}

test "empty columns are removed, unless they're locked or nothing else is left" {
  var sheet = aligned(["-M--K-", "-M--A-"], "..#...")
  sheet.remove_empty_columns(Span { start: 0, end: 5 })
  expect shown(sheet) == ["M-K-", "M-A-"]

  var blank = aligned(["---"])
  blank.remove_empty_columns(Span { start: 0, end: 3 })
  expect shown(blank) == ["-"]
}

type Edit = open | close | slide(Direction, u8) | insert_column | remove_empty_columns

fn apply(edit sheet: Alignment, kind: Edit, group: Group, column: Int) {
  match kind {
    :open => sheet.open_gap(group, column)
    :close => sheet.close_gap(group, column)
    :slide(direction, length) => {
      span = Span { start: column, end: min(column + 1 + length % 4, sheet.width()) }
      before = copy sheet
      moved = sheet.slide(group, span, direction)
      for i in group {
        expect sheet.rows[i][moved.start..moved.end] == before.rows[i][span.start..span.end]
      }
    }
    :insert_column => sheet.insert_column(column)
    :remove_empty_columns => sheet.remove_empty_columns(Span { start: column, end: sheet.width() })
  }
}

test "edits keep the residues and the locked columns, and one that's refused changes nothing" (
  sample: Sample,
  edits: List<(Edit, u8, u8)>,
) {
  original = sample.alignment()
  var sheet = copy original
  for (kind, bits, place) in edits {
    before = copy sheet
    apply(edit sheet, kind, group_of(bits, sheet), place % sheet.width()) catch _ {
      expect sheet == before
    }

    expect sequences(sheet) == sequences(original)
    expect locked_columns(sheet) == locked_columns(original)
  }
}
