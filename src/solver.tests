import ./practice

fn solved(rows: Rows, group: [Int]) -> Rows {
  plan = Plan(rows, Set.of(group))
  var solver = Solver(margins.add_blank(rows), plan)
  while not solver.is_done() { _ = solver.step(plan) }
  margins.remove(solver.best_rows())
}

fn solved_text(rows: [Str], group: [Int]) -> List<Text> {
  solved(rows.map(row => copy row.bytes), group).map(row => row.utf8_lossy())
}

test "unaligned sequences are aligned, with more columns if they need them" {
  expect solved_text(["MKWCHY-", "MKWAACH", "KWCHY--"], [0, 1, 2])
    == ["MKW--CHY", "MKWAACH-", "-KW--CHY"]
}

test "some sequences are fitted to the rest, even if they agree with each other where they are" {
  expect solved_text(["WCH----", "WCH----", "AAAAWCH"], [0, 1]) == ["----WCH", "----WCH", "AAAAWCH"]
}

test "a lone sequence is left as it is" { expect solved_text(["M-K"], [0]) == ["M-K"] }

test "a practice family comes out at least as well as its true alignment" {
  set_time_limit(120s)
  family = practice.family(each(1..=3))
  everyone = List.filled_by(family.ragged.rows.size, i => i)
  expect score.total(solved(family.ragged.rows, everyone)) >= score.total(family.truth.rows)
}
