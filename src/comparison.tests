import ./driver { Driver, editing, escape }
import ./practice
import ./samples { Cell, aligned }

test "only the residues that leave their column's others are marked" {
  (before, after) = moved(aligned(["MK-W", "MK-W", "MK-W"]), aligned(["-MK-W", "-MK-W", "-M-KW"]))
  expect before.map(row => row.find(true)) == [none, none, 1]
  expect after.map(row => row.find(true)) == [none, none, 3]
  expect (before + after).flatten().count(is_moved => is_moved) == 2
}

fn offered() -> Driver {
  var user = editing(["MW-CH", "MAWCH"])
  user.press("ar")
  user
}

test "an offer shows both alignments and their scores, and changes nothing yet" {
  var user = offered()
  screen = user.screen()
  expect screen.contains("BEFORE") and screen.contains("MW-CH")
  expect screen.contains("AFTER") and screen.contains("-MWCH")
  expect screen.contains("Score 8 → 26 (+18)")
  user.press(" x<u{escape}")
  expect user.rows() == ["MW-CH", "MAWCH"] and user.app.work.document.past.is_empty()
}

test "each side of an offer has the bars for its own sequences' ends" {
  var user = editing(["MW-CH", "MAWCH", "MAWCH", "MAWCH"])
  user.press("ar")
  (before, some(after)) = user.screen().cut_text("AFTER") else panic("nothing was offered")
  expect before.contains("MW-CH") and before.contains("consensus MawCH")
  expect after.contains("-MWCH") and after.contains("consensus MaWCH")
}

test "accepting gives the score that was promised, and is one step to undo" {
  var user = offered()
  user.press("\r")
  expect user.rows() == ["-MWCH", "MAWCH"] and user.screen().contains("score 26 (+18)")
  user.press("r")
  expect user.screen().contains("nothing that scores better")
  user.press("u")
  expect user.rows() == ["MW-CH", "MAWCH"]
}

test "on a short screen, Tab flips between the two" {
  var user = offered()
  user.session.resize((80, 10))
  expect user.screen().contains("-MWCH") and not user.screen().contains("MW-CH")
  user.press("\t")
  expect user.screen().contains("MW-CH") and not user.screen().contains("-MWCH")
}

test "realigning needs a selection that isn't all locked" {
  var user = editing(["MW-CH", "MAWCH"])
  user.press("r")
  expect user.screen().contains("Select")
  user.press("aLar")
  expect user.screen().contains("all locked")
}

test "a long search goes on between keys, and can be canceled or cut short" {
  set_time_limit(120s)
  original = practice.family(1).ragged
  var user = Driver(Workspace(original))
  user.press("ar")
  expect user.screen().contains("Realigning")
  user.press(escape)
  expect user.app.mode is :editing and user.app.work.sheet() == original

  user.press("r")
  while user.app.mode is :searching(search) and search.gain() == 0 {
    user.session.advance(10ms)
    _ = user.frame()
  }

  user.press("\t")
  expect user.screen().contains("AFTER") and user.app.work.sheet() == original
}

test "a sequence that the realignment moves in the tree is on the screen before and after" {
  var user = editing(["MKVLWC-", "MKDDDD-", "MKDDDE-", "MKDDEE-", "-MKVLWC"])
  user.session.resize((60, 9))
  user.press("jjjjmr")
  expect user.screen().contains("AFTER") and user.screen().contains("e      MKVLWC-")
  user.press("\t")
  expect user.screen().contains("BEFORE") and user.screen().contains("e      -MKVLWC")
}

test "the cursor's sequence is on a short screen, while editing and on both sides of an offer" (
  cells: [[Cell; 8]; 5],
) {
  rows = cells.map(row => row.map(cell => cell.letter).utf8_lossy())
  var user = editing(rows.map(row => row[..]))
  user.session.resize((40, each(8, 9)))
  for keys in ["j", "ar", "\t", "j", "j", "j", "\t", "kk", "\t", "k", "k"] {
    user.press(keys)
    work = if user.app.mode is :comparing(comparison) { comparison.after } else { user.app.work }
    name = Char(work.sheet().names[work.focus.sequence][0])
    lines = user.screen().lines().map(line => line.char_list())
    expect lines[3..lines.size - 4].any(line => line[6] == name)
  }
}
