import ./samples { Sample, aligned, group_of, locked_columns, sequences, shown, shown_locks }

fn first() -> Group { Set.of([0]) }

test "opening a gap shifts the rest of the row, into the gap at its end" {
  var sheet = aligned(["MK-V-", "MAKLV"])
  sheet.open_gap(first(), 1)
  expect shown(sheet) == ["M-K-V", "MAKLV"]
}

test "a full row gets another column, which goes when the gap is closed" {
  var sheet = aligned(["MKV", "MAK"])
  sheet.open_gap(first(), 1)
  expect shown(sheet) == ["M-KV", "MAK-"]
  sheet.close_gap(first(), 1)
  expect shown(sheet) == ["MKV", "MAK"]
}

test "nothing is pushed into or past a lock" {
  var sheet = aligned(["MKWC", "MAWC"], "..#.")
  sheet.open_gap(first(), 0)
  expect shown(sheet) == ["-MKWC", "MA-WC"] and shown_locks(sheet) == "...#."
  expect sheet.open_gap(first(), 3) fails :locked
}

test "closing a gap pulls the row only as far as a lock" {
  var sheet = aligned(["-KWC", "MAWC"], "..#.")
  sheet.close_gap(first(), 0)
  expect shown(sheet) == ["K-WC", "MAWC"]
}

test "a group's gap closes only if all of them have it, and never in a locked column" {
  var sheet = aligned(["M-K-", "MAK-"], "...#")
  expect sheet.close_gap(sheet.everyone(), 1) fails :no_gap
  expect sheet.close_gap(sheet.everyone(), 3) fails :locked
}

type Edit = open | close

fn apply(edit sheet: Alignment, kind: Edit, group: Group, column: Int) {
  match kind {
    :open => sheet.open_gap(group, column)
    :close => sheet.close_gap(group, column)
  }
}

test "edits keep the residues and the locked columns, and one that's refused changes nothing" (
  sample: Sample,
  edits: List<(Edit, u8, u8)>,
) {
  original = sample.alignment()
  var sheet = copy original
  for (kind, bits, place) in edits {
    before = copy sheet
    apply(edit sheet, kind, group_of(bits, sheet), place % sheet.width()) catch _ {
      expect sheet == before
    }

    expect sequences(sheet) == sequences(original)
    expect locked_columns(sheet) == locked_columns(original)
  }
}
