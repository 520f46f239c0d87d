import ./driver { Driver, bracketed, editing, escape, underlines }
import ./practice
import ./samples { Cell, aligned }
import ./alignment { Alignment }

fn offered() -> Driver {
  var user = editing(["MW-CH", "MAWCH"])
  user.press("ar")
  user
}

test "an offer shows both alignments and their scores, and changes nothing yet" {
  var user = offered()
  screen = user.screen()
  expect screen.contains("BEFORE") and screen.contains("MW-CH")
  expect screen.contains("AFTER") and screen.contains("-MWCH")
  expect screen.contains("Score 8 → 26 (+18)")
  user.press(" x<u{escape}")
  expect user.rows() == ["MW-CH", "MAWCH"] and user.app.work.document.past.is_empty()
}

test "each side of an offer has the bars for its own sequences' ends" {
  var user = editing(["MW-CH", "MAWCH", "MAWCH", "MAWCH"])
  user.press("ar")
  (before, some(after)) = user.screen().cut_text("AFTER") else panic("nothing was offered")
  expect before.contains("MW-CH") and before.contains("consensus MawCH")
  expect after.contains("-MWCH") and after.contains("consensus MaWCH")
}

test "accepting gives the score that was promised, and is one step to undo" {
  var user = offered()
  user.press("\r")
  expect user.rows() == ["-MWCH", "MAWCH"] and user.screen().contains("score 26 (+18)")
  user.press("r")
  expect user.screen().contains("nothing that scores better")
  user.press("u")
  expect user.rows() == ["MW-CH", "MAWCH"]
}

test "on a short screen, Tab flips between before and after" {
  var user = offered()
  user.session.resize((80, 10))
  expect user.screen().contains("-MWCH") and not user.screen().contains("MW-CH")
  user.press("\t")
  expect user.screen().contains("MW-CH") and not user.screen().contains("-MWCH")
}

test "an offer can be scrolled past the end of the alignment as it was before" {
  shared_part = "W".repeat(40)
  var user = editing(["{"A".repeat(40)}{shared_part}", "{shared_part}{"D".repeat(40)}"])
  user.session.resize((40, 24))
  user.press("ar$")
  (before, some(after)) = user.screen().cut_text("AFTER") else panic("nothing was offered")
  expect before.contains("BEFORE") and not before.contains("DDD") and after.contains("DDD")
}

test "realigning needs a selection that isn't all locked" {
  var user = editing(["MW-CH", "MAWCH"])
  user.press("r")
  expect user.screen().contains("Select")
  user.press("aLar")
  expect user.screen().contains("all locked")
}

test "a long search goes on between keys, and can be canceled or cut short" {
  set_time_limit(120s)
  original = practice.family(1).ragged
  var user = Driver(Workspace(original))
  user.press("ar")
  expect user.screen().contains("Realigning")
  user.press(escape)
  expect user.app.mode is :editing and user.app.work.sheet() == original

  user.press("r")
  while user.app.mode is :searching(search) and search.gain() == 0 {
    user.session.advance(10ms)
    _ = user.frame()
  }

  user.press("\t")
  expect user.screen().contains("AFTER") and user.app.work.sheet() == original
}

test "a sequence that the realignment moves in the tree is on the screen before and after" {
  var user = editing(["MKVLWC-", "MKDDDD-", "MKDDDE-", "MKDDEE-", "-MKVLWC"])
  user.session.resize((60, 9))
  user.press("jjjjmr")
  expect user.screen().contains("AFTER") and user.screen().contains("e      MKVLWC-")
  user.press("\t")
  expect user.screen().contains("BEFORE") and user.screen().contains("e      -MKVLWC")
}

test "the cursor's sequence is on a short screen, while editing and on both sides of an offer" (
  cells: [[Cell; 8]; 5],
) {
  rows = cells.map(row => row.map(cell => cell.letter).utf8_lossy())
  var user = editing(rows.map(row => row[..]))
  user.session.resize((40, each(8, 9)))
  for keys in ["j", "ar", "\t", "j", "j", "j", "\t", "kk", "\t", "k", "k"] {
    user.press(keys)
    work = if user.app.mode is :comparing(comparison) { comparison.after } else { user.app.work }
    name = Char(work.sheet().names[work.focus.sequence][0])
    lines = user.screen().lines().map(line => line.char_list())
    expect lines[3..lines.size - 4].any(line => line[6] == name)
  }
}

fn expect_offer(keys: Str, scores: Str, before: Str, after: Str) {
  rows = before.replace("[", "").replace("]", "")
  var user = editing(rows.words().list())
  user.press(keys)
  expect user.screen().contains("Score {scores} ")
  expect bracketed(edit user, "BEFORE") == before
  expect bracketed(edit user, "AFTER") == after
}

test "a stretch that moves is underlined, even if it had its columns to itself" {
  before = "MKV---WHECF MKV---WHECF MKV[WHE]---CF"
  expect_offer("jjmr", "59 → 159", before, "MKV---WHECF MKV---WHECF MKV---[WHE]CF")
  expect_offer("ar", "59 → 159", before, "MKVWHECF--- MKVWHECF--- MKV[WHE]CF---")
}

test "the selected sequences are underlined, even if they outnumber the rest" {
  expect_offer(
    "mjmr",
    "41 → 159",
    "MKV[WHECF]- MKV[WHECF]- MKV-WHECF",
    "MKV-[WHECF] MKV-[WHECF] MKV-WHECF",
  )
}

test "a whole stretch is underlined, under the cursor too" {
  expect_offer(
    "jjllllmr",
    "41 → 159",
    "MKVWHECF- MKVWHECF- MKV-[WHECF]",
    "MKVWHECF- MKVWHECF- MKV[WHECF]-",
  )
}

test "a new column doesn't underline everything to its right" {
  expect_offer("ar", "59 → 123", "MKVWHECF MKVWHECF MKV[AWHEC]", "MKV-WHECF MKV-WHECF MKV[AWHEC]-")
}

test "an offer underlines its moves in place of the motif, which comes back if it's rejected" {
  var user = editing(["MKV---WHECF", "MKV---WHECF", "MKVWHE---CF"])
  user.press("/MKV\rjjmr")
  expect bracketed(edit user, "BEFORE") == "MKV---WHECF MKV---WHECF MKV[WHE]---CF"
  expect bracketed(edit user, "AFTER") == "MKV---WHECF MKV---WHECF MKV---[WHE]CF"
  user.press("n")
  expect bracketed(edit user) == "[MKV]---WHECF [MKV]---WHECF [MKV]WHE---CF"
  user.press("ry")
  expect user.screen().contains("Realigned. Press u to undo, or z to remove the empty columns.")
}

// For each residue of the row, whether it's marked. A gap never is.
fn by_residue(row: [u8], marks: [Bool]) -> List<Bool> {
  columns = List.filled_by(row.size, at => at)
  expect not columns.any(at => marks[at] and row[at] == '-')
  columns.filter(at => row[at] != '-').map(at => marks[at])
}

// The columns as they'd be without the marked residues, leaving out the empty ones.
fn unmarked_columns(sheet: Alignment, marks: [List<Bool>]) -> List<List<u8>> {
  List
    .filled_by(sheet.width(), at => List.filled_by(marks.size, i => {
      if marks[i][at] { u8('-') } else { sheet.rows[i][at] }
    }))
    .filter(column => column.any(cell => cell != '-'))
}

test "the underlines account for the whole change, and are only on what could have moved" (
  cells: [[Cell; 8]; 4],
) {
  rows = cells.map(row => row.map(cell => cell.letter).utf8_lossy())
  var user = Driver(Workspace(aligned(rows.map(row => row[..]), each("", "...#"))), (60, 26))
  user.press(each("a", "jm", "mjmjm", "lvjllll", "llcllll"))
  block = user.app.work.selected_block() else panic("those keys select something")
  user.press("r")
  :comparing(offer) = copy user.app.mode else return
  work = copy user.app.work
  (before, after) = (work.sheet(), offer.after.sheet())
  departures = underlines(edit user, "BEFORE")
  arrivals = underlines(edit user, "AFTER")

  expect unmarked_columns(before, departures) == unmarked_columns(after, arrivals)
  for i, marks in departures {
    expect by_residue(before.rows[i], marks) == by_residue(after.rows[i], arrivals[i])
    for at, is_marked in marks {
      if is_marked {
        expect block.group.has(i) and block.span.has(at) and not before.locks[at]
      }
    }
  }
}
