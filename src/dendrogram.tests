import ./samples { aligned }

fn drawn(rows: [Str]) -> List<Text> { lines(tree.of_rows(aligned(rows).rows), 6) }

test "closer relatives join further to the right" {
  expect drawn(["MKVL", "WDDE", "MKVL", "WDCC"]) == ["┌───┬─", "│   └─", "└─┬───", "  └───"]
}

test "one sequence, or equally alike ones, can be drawn" {
  expect drawn(["M"]) == ["     ─"]
  expect drawn(["M", "M", "M"]) == ["┌─────", "├─────", "└─────"]
}
