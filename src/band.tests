import ./app { App }
import ./driver { Driver, editing, grid_of, some_keys }
import ./samples { Sample, compared_cells, dotted_column }
import ./workspace { Workspace }

// The help's definition, for the letters that a Sample has.
fn plain_percent(column: [Char]) -> Int {
  compared = compared_cells(column)
  var points = 0, pairs = 0
  for i, a in compared {
    for b in compared[..i] {
      pairs += 1
      if ["LL", "ii", "WW", "DD"].has("{a}{b}") { points += 100 }
      if ["Li", "iL"].has("{a}{b}") { points += 50 }
    }
  }

  if pairs == 0 { 0 } else { points / pairs }
}

fn plain_style(column: [Char]) -> Style {
  percent = plain_percent(column)
  if 2 * column.count(cell => cell is '-' | '.') > column.size { return palette.faint }
  palette.grade(if percent >= 70 { :high } else if percent >= 40 { :moderate } else { :low })
}

// The work that a band with this ruler shows, and its first column. `passed` is how many columns
// the bands above it have room for.
fn source_of(app: App, ruler: Str, passed: Int) -> (Workspace, Int) {
  :comparing(offer) = app.mode else return (app.work, app.work.scroll.column + passed)
  (if ruler.contains("BEFORE") { app.work } else { offer.after }, offer.after.scroll.column)
}

// This reads the screen, so it covers scrolling, later bands and both sides of a comparison. But a
// sequence's ends may be out of sight, so those come from the work.
test "each bar's height and color are those of the column that's drawn above it" (
  sample: Sample,
  choices: List<u8>,
  is_comparing: Bool,
) {
  (screen_rows, bar_height) = each((12, 1), (14, 2), (30, 3))
  var user = Driver(Workspace(sample.alignment()), (40, screen_rows))
  user.press(some_keys(choices).join(""))
  if is_comparing { user.press("ar\t") }

  height = sample.height - user.app.work.document.roster.places_aside().size
  frame = user.frame()
  grid = grid_of(frame)
  expect frame.text().contains("consensus")
  var passed = 0
  for y, line in frame.text().lines() {
    (label, some(_)) = line.cut_text("consensus") else continue
    left = label.size + "consensus ".size
    (work, first) =
      source_of(user.app, frame.text().lines()[y - height - layout.ruler_height], passed)
    passed += frame.columns - left
    for x in left..frame.columns {
      drawn = grid[y - height..y].map(cells => cells[x].0)
      bar = grid[y + 1..y + 1 + bar_height].map(cells => cells[x])
      eighths = bar.sum(piece => " ▁▂▃▄▅▆▇█".char_list().find(piece.0) else panic("that's no bar"))
      if drawn[0] == ' ' {  // The alignment has ended.
        expect eighths == 0
        continue
      }

      column = dotted_column(work.sheet(), first + x - left)
      order = work.document.analysis.tree.order
      expect drawn == order.map(i => if column[i] == '.' { '-' } else { column[i] })
      expect eighths == plain_percent(column) * bar_height * 8 / 100
      expect grid[y][x].1 == plain_style(column)
      expect bar.all(piece => piece.0 == ' ' or piece.1 == plain_style(column))
    }
  }
}

fn family_with(row: Str) -> Driver { editing(["MKVWHECF", "MRVWHECF", "MKIWHDCF", row]) }

test "a fragment's missing end leaves the bars full, and still costs in the score" {
  var user = family_with("----HECF")
  expect user.screen().lines()[7..11] == [
    "         consensus MkvWHECF",
    "                   █  ██▂██",
    "                   █▇▇█████",
    "         conserved ████████",
  ]

  expect user.frame().runs()[8].first_where(run => run.text.contains("█"))?.style
    == palette.grade(:high)
  expect user.screen().contains("column 1 · 100% conserved (high)")
  expect user.screen().contains("score 214")
}

test "a sequence with no residues leaves the bars as they were, and still costs in the score" {
  var user = family_with("--------")
  expect user.screen().contains("consensus MkvWHeCF") and user.screen().contains("score 121")
}

test "a deletion makes a column low and red, beside a missing end" {
  var user = editing(["MKVWHECF", "MRVWHECF", "MKIWHDCF", "---WHE--", "M-VWHECF"])
  user.press("l")
  expect user.screen().contains("column 2 · 33% conserved (low)")
  expect user.screen().lines()[11] == "         conserved █▇██████"
  expect user.frame().runs()[11].first_where(run => run.text == "▇")?.style == palette.grade(:low)
}

test "the bars follow a sequence's end through edits, undo and redo" {
  var user = family_with("MKVWHE--")
  for (keys, row, percents) in [
    ("", "MKVWHE--", [75, 100, 100]),
    ("jlllll ", "MKVWH-E-", [33, 50, 100]),
    (" ", "MKVWH--E", [33, 50, 50]),
    ("uu", "MKVWHE--", [75, 100, 100]),
    ("U", "MKVWH-E-", [33, 50, 100]),
  ] {
    user.press(keys)
    expect user.rows()[3] == row
    expect user.app.work.document.analysis.conservation[5..].map(found => found.percent) == percents
  }
}
