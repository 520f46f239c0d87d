import ./alignment { Span }
import ./driver { bracketed, editing, editing_sample, escape, opened, some_editing_keys, some_keys }
import ./samples { Sample, abc, locked_columns, sequences, shown_locks }
import ./score
import ./workspace { Workspace }

const backspace = "\x7f"

test "Space opens a gap and Backspace closes it, as in a text editor" {
  var user = editing(["MKV", "MAK"])
  user.press("l  ")
  expect user.rows() == ["M--KV", "MAK--"]
  user.press("{backspace}{backspace}")
  expect user.rows() == ["MKV", "MAK"]
}

test "no key deletes a residue" {
  var user = editing(["MKV", "MAK"])
  user.press(each("x", backspace, "l{backspace}", "\x1b[3~"))
  expect user.rows() == ["MKV", "MAK"] and user.screen().contains("residues can't be deleted")
}

test "the cursor travels with a stretch, and the score shows what the slide did" {
  var user = editing(["MW--C", "MAAWC"])
  user.press("$<")
  expect user.rows() == ["MW-C-", "MAAWC"] and user.screen().contains("a C3 · column 4")
  expect user.screen().contains("score -12 (-11)")
}

test "the tree and the bars follow an edit, and the cursor stays on its sequence" {
  var user = editing(["MKVLW-", "MKDDD-", "-MKVLW"])
  expect user.app.work.document.analysis.tree.order == [0, 1, 2]
  user.press("jj0x")
  expect user.app.work.document.analysis.tree.order == [0, 2, 1] and user.app.work.line() == 1
  expect user.screen().contains("c M1 · column 1 · 100% conserved (high)")
}

test "a locked column refuses edits until it's unlocked" {
  var user = editing(["MKV", "MAK"])
  user.press("lL ")
  expect user.rows() == ["MKV", "MAK"] and user.screen().contains("would change a locked column")
  user.press("L ")
  expect user.rows() == ["M-KV", "MAK-"]
}

test "removing empty columns leaves the cursor on its residue" {
  var user = editing(["-M--K-"])
  user.press("lllliz")
  expect user.rows() == ["MK"] and user.screen().contains("a K2")
  user.press("z")
  expect user.screen().contains("no empty column")
}

test "z removes just the unlocked empty columns, and the cursor stays with its column or the next" (
  sample: Sample,
  moves: u8,
) {
  before = sample.alignment()
  cursor = moves % before.width()
  var kept = List.filled_by(before.width(), at => at)
  kept.retain(at => before.locks[at] or before.rows.any(row => row[at] != '-'))
  if kept.is_empty() { kept.push(0) }

  var user = editing_sample(sample)
  user.press("{"l".repeat(cursor)}z")
  expect user.app.work.sheet().rows == before.rows.map(row => kept.map(at => row[at]))
  expect user.app.work.sheet().locks == kept.map(at => before.locks[at])
  expect user.app.work.focus.column == (kept.find_where(at => at >= cursor) else kept.size - 1)
}

test "an edit that would change nothing isn't added to the history" {
  var user = editing(["M---", "MAKV"])
  user.press(each("l ", "lx"))
  expect user.screen().contains("nothing has changed")
  expect user.app.work.document.past.is_empty() and not user.app.has_unsaved_edits
}

test "undo and redo say what they did, and bring the cursor back" {
  var user = editing(["MKV", "MAK"])
  user.press("l j$u")
  expect user.rows() == ["MKV", "MAK"] and user.screen().contains("Undid opening a gap.")
  expect user.screen().contains("a K2")
  user.press("u")
  expect user.screen().contains("nothing to undo")
  user.press("U")
  expect user.rows() == ["M-KV", "MAK-"]
  user.press("U")
  expect user.screen().contains("There's nothing to redo.")
}

test "a dash opens a gap, and Ctrl-R redoes it" {
  var user = opened(abc)
  user.press("l-")
  expect user.rows()[0] == "M-KVWHECF" and user.screen().contains("score 4 ")
  user.press("u\x12")
  expect user.rows()[0] == "M-KVWHECF" and user.screen().contains("Redid opening a gap.")
}

test "a block slides as one, and stays selected" {
  var user = editing(["MKV--W", "MKV--W", "M--KVW"])
  user.press("lvjl")
  expect user.screen().contains("2 × 2 selected")
  user.press(">>")
  expect user.rows() == ["M--KVW", "M--KVW", "M--KVW"]
  expect user.screen().contains("2 × 2 selected") and user.screen().contains("b V3 · column 5")
}

test "a new column widens the selection from inside, moves it from the left, and else leaves it" {
  var user = opened(abc)
  for (keys, first, last) in [("llcllc", 3, 5), ("hi", 3, 6), ("0i", 4, 7), ("$i", 4, 7)] {
    user.press(keys)
    expect user.app.work.focus.span == Span { start: first - 1, end: last }
  }

  expect user.rows()[0] == "-MKV-WHEC-F"
}

test "a group needn't be neighbors, and Esc dissolves it" {
  var user = editing(["MKV", "MKV", "MKV"])
  user.press("mjmjmkml ")
  expect user.rows() == ["M-KV", "MKV-", "M-KV"]
  user.press("{escape}h ")
  expect user.rows() == ["M-KV", "M-KV", "M-KV"]
}

test "t adds ever more distant relatives to the group" {
  var user = editing(["MKVL", "WDDE", "MKVA", "MKCC"])
  for expected in [[0, 2].list(), [0, 2, 3], [0, 1, 2, 3], [0, 1, 2, 3]] {
    user.press("t")
    expect user.app.work.focus.group == Set.of(expected)
  }
}

test "selected columns are locked together, and unlocked once they're all locked" {
  var user = editing(["MKVL"], ".#..")
  user.press("cllL")
  expect shown_locks(user.app.work.sheet()) == "###."
  user.press("chL")
  expect shown_locks(user.app.work.sheet()) == "#..."
}

test "/ goes to a motif, and n and N step through its matches and wrap around" {
  var user = editing(["GK-SAGKT", "GK-AAGKS"])
  user.press("/gk[st]\r")
  expect user.screen().contains("match 1 of 3") and user.screen().contains("a G1")
  user.press("nn")
  expect user.screen().contains("match 3 of 3") and user.screen().contains("b G5")
  user.press("nN")
  expect user.screen().contains("match 3 of 3")
  user.press("/WWW\r")
  expect user.screen().contains("No sequence has WWW.")
  user.press("/\rn")
  expect user.screen().contains("give a motif first")
}

test "a bad answer can be corrected, and typing it edits nothing" {
  var user = editing(["M-KV"])
  user.press("l/x [K\r")
  expect user.screen().contains("Brackets must") and user.screen().contains("Motif: x [K")
  user.press("]\rg9\r")
  expect user.screen().contains("The columns go from 1 to 4.")
  user.press("{backspace}4\r")
  expect user.screen().contains("a V3") and user.rows() == ["M-KV"]
}

test "Ctrl-U clears a motif, a pasted one loses its white space, and its matches are underlined" {
  var user = opened(abc)
  user.press("/zz\x15\x1b[200~W H\nE\x1b[201~")
  expect user.screen().lines().has(" Motif: WHE")
  user.press("\r")
  expect user.screen().contains("match 1 of 2") and user.screen().contains("a W4")
  expect bracketed(edit user) == "MKV[WHE]CF MRV[WHE]CF MKIWHDCF"
}

test "a column that isn't a number leaves the question open" {
  var user = opened(abc)
  user.press("gabc\r")
  expect user.screen().contains("That isn't a number.")
  expect user.screen().contains("Go to column: abc")
}

test "undo and redo go through the cursor and the selection of each change" (
  sample: Sample,
  choices: List<u8>,
) {
  set_time_limit(120s)  // A thorough run may draw thousands of keys.
  var user = editing_sample(sample)
  var changes = List<(Workspace, Workspace)>()
  for key in some_keys(choices).filter(key => key != "u" and key != "U") {
    var before = copy user.app.work
    if key.starts_with("r") { before.finish_selecting() }
    user.press(key)
    if user.app.work.sheet() != before.sheet() { changes.push((before, user.app.work)) }
  }

  for (before, _) in reverse changes {
    user.press("u")
    expect user.app.work.sheet() == before.sheet() and user.app.work.focus == before.focus
  }

  for (_, after) in changes {
    user.press("U")
    expect user.app.work.sheet() == after.sheet() and user.app.work.focus == after.focus
  }
}

test "a realignment from the keyboard raises the score, and keeps to what was selected" (
  sample: Sample,
  choices: List<u8>,
) {
  var user = editing_sample(sample)
  user.press(some_keys(choices).join("") + each("", "vjw", "cw", "m"))
  (before, focus) = (copy user.app.work.sheet(), copy user.app.work.focus)
  user.press("r\t\r")
  after = user.app.work.sheet()
  if after == before { return }

  expect focus.has_selection() and score.total(after.rows) > score.total(before.rows)
  for i, row in before.rows {
    if not focus.group.is_empty() and not focus.group.has(i) { expect after.rows[i] == row }
    span = focus.span else continue
    expect after.rows[i].starts_with(row[..span.start]) and after.rows[i].ends_with(row[span.end..])
  }
}

test "whatever is pressed, the residues stay, locks hold, and it can all be undone" (
  sample: Sample,
  choices: List<u8>,
) {
  original = sample.alignment()
  var user = editing_sample(sample)
  for key in some_editing_keys(choices) {
    locked = locked_columns(user.app.work.sheet())
    document = copy user.app.work.document
    user.app.has_unsaved_edits = false
    user.press(key)
    expect user.app.has_unsaved_edits == (user.app.work.document != document)
    expect sequences(user.app.work.sheet()) == sequences(original)
    expect user.app.work.focus.fits(user.app.work.document.roster)
    if not ["L", "u", "U"].has(key) { expect locked_columns(user.app.work.sheet()) == locked }
  }

  user.press("u".repeat(choices.size))
  expect user.app.work.sheet() == original
}
