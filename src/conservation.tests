import ./samples { Sample }

// The column is written from top to bottom.
fn measured(column: Str) -> Conservation {
  of_column(column.bytes.map(cell => List.filled(1, cell)), 0)
}

test "identical residues agree fully, and similar ones by half" {
  expect measured("WwWW") == Conservation { percent: 100, grade: :high, consensus: 'W' }
  expect measured("LLII").percent == 66 and measured("LLII").grade == :moderate
  expect measured("LDWG").percent == 0 and measured("LDWG").grade == :low
}

test "gaps count against a column, however well the rest agree" {
  expect measured("WWWWWWWWW-").percent == 80
  expect measured("WW--") == Conservation { percent: 16, grade: :low, consensus: 'W' }
  expect measured("WW---") == Conservation { percent: 10, grade: :mostly_gaps, consensus: 'W' }
  expect measured("----") == Conservation { percent: 0, grade: :mostly_gaps, consensus: none }
}

test "unknown residues and a lone sequence show no conservation" {
  expect measured("XXXX") == Conservation { percent: 0, grade: :low, consensus: none }
  expect measured("W").percent == 0
}

test "the percentage is the mean over all pairs" (sample: Sample) {
  rows = sample.alignment().rows
  for at, found in of_rows(rows) {
    var points = 0, pairs = 0
    for i in 0..rows.size {
      for j in 0..i {
        pair = [rows[i][at], rows[j][at]].sorted().utf8_lossy()
        pairs += 1
        points += if ["LL", "ii", "WW", "DD"].has(pair) {
          100
        } else if pair == "Li" {
          50
        } else {
          0
        }
      }
    }

    expect found.percent == if pairs == 0 { 0 } else { points / pairs }
  }
}
