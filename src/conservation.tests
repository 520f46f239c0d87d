import ./samples { Sample, aligned, compared_cells, dotted_column }

// The column is written from top to bottom. A dash is a gap inside a sequence, and a dot is a
// missing end.
fn measured(column: Str) -> Conservation {
  rows = column.char_list().map(cell => if cell == '.' { copy "M--" } else { "M{cell}M" })
  of_rows(rows.map(row => copy row.bytes))[1]
}

test "identical residues agree fully, and similar ones by half" {
  expect measured("WwWW") == Conservation { percent: 100, grade: :high, consensus: 'W' }
  expect measured("LLII").percent == 66 and measured("LLII").grade == :moderate
  expect measured("LDWG").percent == 0 and measured("LDWG").grade == :low
}

test "gaps count against a column, however well the rest agree" {
  expect measured("WWWWWWWWW-").percent == 80
  expect measured("WW--") == Conservation { percent: 16, grade: :low, consensus: 'W' }
  expect measured("WW---") == Conservation { percent: 10, grade: :mostly_gaps, consensus: 'W' }
  expect measured("----") == Conservation { percent: 0, grade: :mostly_gaps, consensus: none }
}

test "unknown residues and a lone sequence show no conservation" {
  expect measured("XXXX") == Conservation { percent: 0, grade: :low, consensus: none }
  expect measured("W").percent == 0
}

test "missing ends don't count against a column, but deletions and unknown residues do" {
  (others, percents) = each(
    ("", [100, 66, 66, 100, 100, 66, 100, 100]),
    ("----HECF", [100, 66, 66, 100, 100, 75, 100, 100]),
    ("MK--HECF", [100, 75, 33, 50, 100, 75, 100, 100]),
    ("---WHE-- M-VWHECF", [100, 33, 75, 100, 100, 80, 100, 100]),
    ("X--WH--*", [50, 33, 33, 100, 100, 33, 50, 50]),
    ("--------", [100, 66, 66, 100, 100, 66, 100, 100]),
  )

  family = "MKVWHECF MRVWHECF MKIWHDCF {others}"
  expect of_rows(aligned(family.words().list()).rows).map(found => found.percent) == percents
}

test "in a column that's half gaps or more, missing ends count like any other gap" {
  expect measured("WWW..") == Conservation { percent: 100, grade: :high, consensus: 'W' }
  expect measured("WWW-.") == Conservation { percent: 50, grade: :moderate, consensus: 'W' }
  expect measured("WWW...") == Conservation { percent: 20, grade: :low, consensus: 'W' }
  expect measured("WWW-..") == measured("WWW---")
  expect measured("WW........") == Conservation { percent: 2, grade: :mostly_gaps, consensus: 'W' }
  expect measured("W.") == Conservation { percent: 0, grade: :low, consensus: 'W' }
  expect measured("...") == Conservation { percent: 0, grade: :mostly_gaps, consensus: none }
}

test "the percentage is the mean over all the pairs that are compared" (sample: Sample) {
  sheet = sample.alignment()
  for at, found in of_rows(sheet.rows) {
    column = compared_cells(dotted_column(sheet, at))
    var points = 0, pairs = 0
    for i in 0..column.size {
      for j in 0..i {
        pair = "{column[i]}{column[j]}".bytes.sorted().utf8_lossy()
        pairs += 1
        points += if ["LL", "ii", "WW", "DD"].has(pair) {
          100
        } else if pair == "Li" {
          50
        } else {
          0
        }
      }
    }

    expect found.percent == if pairs == 0 { 0 } else { points / pairs }
  }
}
