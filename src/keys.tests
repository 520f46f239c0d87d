import ./driver { editing }

const backspace = "\x7f"

test "Space opens a gap and Backspace closes it, as in a text editor" {
  var user = editing(["MKV", "MAK"])
  user.press("l  ")
  expect user.rows() == ["M--KV", "MAK--"]
  user.press("{backspace}{backspace}")
  expect user.rows() == ["MKV", "MAK"]
}

test "no key deletes a residue" {
  var user = editing(["MKV", "MAK"])
  user.press(each("x", backspace, "l{backspace}", "\x1b[3~"))
  expect user.rows() == ["MKV", "MAK"] and user.screen().contains("residues can't be deleted")
}

test "the cursor travels with a stretch, and the score shows what the slide did" {
  var user = editing(["MW--C", "MAAWC"])
  user.press("$<")
  expect user.rows() == ["MW-C-", "MAAWC"] and user.screen().contains("a C3 · column 4")
  expect user.screen().contains("score -12 (-11)")
}

test "the tree and the bars follow an edit, and the cursor stays on its sequence" {
  var user = editing(["MKVLW-", "MKDDD-", "-MKVLW"])
  expect user.app.work.document.analysis.tree.order == [0, 1, 2]
  user.press("jj0x")
  expect user.app.work.document.analysis.tree.order == [0, 2, 1] and user.app.work.line() == 1
  expect user.screen().contains("c M1 · column 1 · 100% conserved (high)")
}

test "a locked column refuses edits until it's unlocked" {
  var user = editing(["MKV", "MAK"])
  user.press("lL ")
  expect user.rows() == ["MKV", "MAK"] and user.screen().contains("would change a locked column")
  user.press("L ")
  expect user.rows() == ["M-KV", "MAK-"]
}

test "removing empty columns leaves the cursor on its residue" {
  var user = editing(["-M--K-"])
  user.press("lllliz")
  expect user.rows() == ["MK"] and user.screen().contains("a K2")
  user.press("z")
  expect user.screen().contains("no empty column")
}

test "undo and redo say what they did, and bring the cursor back" {
  var user = editing(["MKV", "MAK"])
  user.press("l j$u")
  expect user.rows() == ["MKV", "MAK"] and user.screen().contains("Undid opening a gap.")
  expect user.screen().contains("a K2")
  user.press("u")
  expect user.screen().contains("nothing to undo")
  user.press("U")
  expect user.rows() == ["M-KV", "MAK-"]
}
