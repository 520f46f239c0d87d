import ./samples { aligned }

// The first sequence's columns 2 to 6 are selected.
fn is_allowed(rows: [Str], locks: Str) -> Bool {
  block = Block { group: Set.of([0]), span: Span { start: 1, end: 6 } }
  stays_in_bounds(block, aligned(["-MK-W-C-", "-MK-W-C-"], "....#..."), aligned(rows, locks))
}

test "the check allows a change inside the block, and nothing else" {
  expect is_allowed(["-M-KW-C-", "-MK-W-C-"], "....#...")
  expect not is_allowed(["M-K-W-C-", "-MK-W-C-"], "....#...")
  expect not is_allowed(["-MK-W--C", "-MK-W-C-"], "....#...")
  expect not is_allowed(["-MK-W-C-", "-M-KW-C-"], "....#...")
  expect not is_allowed(["-MKW--C-", "-MK-W-C-"], "....#...")
  expect not is_allowed(["-MK--W-C-", "-MK--W-C-"], ".....#...")
}

test "the check refuses a residue that crosses a lock, or takes another's place in one" {
  block = Block { group: Set.of([0]), span: Span { start: 0, end: 3 } }
  (before, after) = each(("W--", "--W"), ("--W", "W--"), ("AA-", "-AA"), ("-AA", "AA-"))
  expect not stays_in_bounds(block, aligned([before], ".#."), aligned([after], ".#."))
}

test "the check refuses a lock that moves, even over gaps" {
  block = Block { group: Set.of([0]), span: Span { start: 0, end: 3 } }
  expect not stays_in_bounds(
    block,
    aligned(["W---"], ".#.."),
    aligned(["W---"], each("..#.", "...#")),
  )
}

test "an equal or lower score isn't offered" {
  document = Document(aligned(["W-W", "WW-"]))
  block = Block { group: Set.of([0, 1]), span: Span { start: 0, end: 3 } }
  expect review(document, block, aligned(["WW-", "W-W"])) is none
  offer = review(document, block, aligned(["WW-", "WW-"])) else panic("nothing was offered")
  expect score.total(offer.sheet.rows) == 22
}
