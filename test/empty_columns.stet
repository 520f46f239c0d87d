// Times z in the built program, PROGRAM, on tens of thousands of empty columns.
import ./typist { expect_quick, repeats, time_each, write_family }

// Wherever the empty columns and the cursor are, z, its undo and its redo take about as long as i.
fn main() {
  (filled, empty) = (repeats(200), "-".repeat(34_800))
  for row in [
    filled + empty,
    empty + filled,
    filled[..100] + empty + filled[100..],
    "W-".repeat(17_500),
  ] {
    write_family(List.filled(100, row))
    left = row.size - row.count("-")
    steps: List<(Str, Str)> = [
      ("i", "35,001 columns"),
      ("z", "× {left.with_commas()} columns"),
      ("ug17000\r", "column 17000"),
      ("z", "× {left.with_commas()} columns"),
      ("u$", "column 35001"),
      ("z", "× {left.with_commas()} columns"),
      ("u", "Undid"),
      ("U", "Redid"),
    ]

    times = time_each(steps)
    for i, took in times { expect_quick(steps[i].0, took, times[0] * 3 + 1s) }
  }
}
