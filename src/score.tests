import ./samples { Sample, aligned }

fn score_of(rows: [Str]) -> Int { total(aligned(rows).rows) }

test "residues score by BLOSUM62, and one sequence has no pairs" {
  expect score_of(["WL", "WI"]) == 11 + 2
  expect score_of(["W", "W", "W"]) == 3 * 11
  expect score_of(["W-L"]) == 0
}

test "an inner gap is opened once, and an end gap never" {
  expect score_of(["W--W", "WAAW"]) == 22 - 10 - 2
  expect score_of(["W-A-W", "WAAAW"]) == 26 - 20 - 2
  expect score_of(["--W-", "AAWA"]) == 11 - 3
}

test "shared gaps and empty columns earn and cost nothing" {
  expect score_of(["W---W", "W---W"]) == 22
  expect score_of(["W---W", "WA-AW"]) == score_of(["W--W", "WAAW"])
}

// The score in the help's words, one pair and one column at a time.
fn plain_score(rows: [List<u8>]) -> Int {
  var sum = 0
  for i, a in rows {
    for j, b in rows {
      var was_facing = false
      for at in 0..a.size {
        if rows.all(row => row[at] == '-') { continue }
        is_facing = a[at] == '-' and b[at] != '-'
        is_inside = a[..at].any(cell => cell != '-') and a[at..].any(cell => cell != '-')
        if is_facing {
          sum -= if is_inside and not was_facing { 11 } else { 1 }
        }

        if i < j and a[at] != '-' and b[at] != '-' {
          sum += amino.substitution(amino.code(a[at]), amino.code(b[at]))
        }

        was_facing = is_facing
      }
    }
  }

  sum
}

test "counting gives the same score as visiting each pair" (sample: Sample) {
  rows = sample.alignment().rows
  expect total(rows) == plain_score(rows)
}
