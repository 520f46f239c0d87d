import ./samples { Cell, aligned }

fn moved_in(before: [Str], after: [Str]) -> Moved {
  between(aligned(before), aligned(after), aligned(before).everyone())
}

test "only the residues that leave their column's others are marked" {
  moved = moved_in(["MK-W", "MK-W", "MK-W"], ["-MK-W", "-MK-W", "-M-KW"])
  expect moved.map(marks => marks.find(true)) == [none, none, 1]
  expect moved.flatten().count(is_moved => is_moved) == 1
}

test "if either of two sequences could be marked, it's the one whose residues change columns" {
  rows: List<Str> = each(["WHE-", "-WHE"], ["-WHE", "WHE-"])
  still = each(0, 1)
  for i, marks in moved_in(rows, [rows[still], rows[still]]) {
    expect marks == List.filled(3, i != still)
  }
}

// The most residues that can stay, of those from these old and new columns on.
fn most_staying(routes: [(Int, Int)], from: Int, to: Int) -> Int {
  routes
      .filter(route => route.0 >= from and route.1 >= to)
      .map(
        route => routes.count(other => other == route)
          + most_staying(routes, route.0 + 1, route.1 + 1)
      )
      .max()
    else 0
}

test "no fewer marks would do, wherever the residues go" (
  cells: [[Cell; 5]; 3],
  places: [[u8; 5]; 3],
) {
  before = cells.map(row => row.map(cell => cell.letter).utf8_lossy())
  var after = List<Text>(), routes = List<(Int, Int)>()
  for i, row in before {
    var spread = ""
    for from, cell in row.bytes {
      if cell == '-' { continue }
      spread.add("-".repeat(places[i][from] % 3))
      routes.push((from, spread.size))
      spread.push_char(Char(cell))
    }

    after.push(spread.pad_end(15, '-'))
  }

  moved = moved_in(before.map(row => row[..]), after.map(row => row[..]))
  expect moved.flatten().count(is_moved => not is_moved) == most_staying(routes, 0, 0)
}
