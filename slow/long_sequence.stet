// Setting aside one very long sequence leaves 34,700 empty columns for z, of which the last is
// locked. This needs the optimized program from `stet build`, as PROGRAM, and an empty folder.
import /test/typist { expect_quick, repeats, time_each, write_family }

fn main() {
  write_family(List.filled_by(1000, i => repeats(if i == 0 { 35_000 } else { 300 })))
  times = time_each([
    ("$L0d", "1 aside"),
    ("z", "999 sequences × 301 columns"),
    ("", "score 942,166,890"),
    ("$", "gap · column 301 · 0% conserved (mostly gaps) · locked"),
    ("u", "999 sequences × 35,000 columns"),
  ])

  expect_quick("z", times[1], 10s)
}
