import ./samples { Sample, aligned, group_of, locked_columns, sequences, shown, shown_locks }

fn finished(sheet: Alignment, block: Block) -> Search {
  var search = Search(sheet, block)
  while not search.is_done() { search.advance(1000) }
  search
}

fn realigned(sheet: Alignment, start: Size, end: Size) -> Alignment? {
  block = Block { group: sheet.everyone(), span: Span { start, end } }
  finished(sheet, block).offer(Document(sheet))?.sheet
}

test "a ragged block is mended, and a ragged stretch outside it isn't" {
  after = realigned(aligned(["MW-CHAY-", "M-WCHA-Y"]), 0, 5) else panic("nothing was offered")
  expect shown(after) == ["MWCH-AY-", "MWCH-A-Y"]
}

test "a residue doesn't cross a lock, even where its row has a gap" {
  expect realigned(aligned(["W--", "-AW"], ".#."), 0, 3) is none
}

test "a block of every sequence widens if it has to" {
  after = realigned(aligned(["AWWWC", "WWWDC"], "....#"), 0, 5) else panic("nothing was offered")
  expect shown(after) == ["AWWW-C", "-WWWDC"] and shown_locks(after) == ".....#"
}

test "nothing is offered for a block that's already at its best, empty or all locked" {
  expect realigned(aligned(["MK-W", "MKAW"]), 0, 4) is none
  expect realigned(aligned(["M--W", "M--W"]), 1, 3) is none
  expect realigned(aligned(["W-", "-W"], "##"), 0, 2) is none
}

test "whenever it's stopped, an offer keeps to its block and gains what the search reported" (
  sample: Sample,
  bits: u8,
  ends: (u8, u8),
  steps: u8?,
) {
  before = sample.alignment()
  group = if group_of(bits, before).is_empty() { before.everyone() } else { group_of(bits, before) }
  (a, b) = (ends.0 % before.width(), before.width() - 1 - ends.1 % before.width())
  span = Span { start: min(a, b), end: max(a, b) + 1 }
  var search = Search(before, Block { group, span })
  search.advance(if steps is some(count) { 20 * Int(count) } else { 1 << 40 })

  offer = search.offer(Document(before)) else {
    expect search.gain() == 0
    return
  }

  after = offer.sheet
  expect score.total(after.rows) - score.total(before.rows) == search.gain() and search.gain() > 0
  expect sequences(after) == sequences(before) and locked_columns(after) == locked_columns(before)
  for i, row in before.rows {
    expect after.rows[i].starts_with(row[..span.start]) and after.rows[i].ends_with(row[span.end..])
    expect group.has(i) or after.rows[i] == row
  }
}
