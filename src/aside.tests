// Setting sequences aside with d, and bringing them back with D.
import ./document { Document }
import ./driver { Driver, editing, escape, opened, some_editing_keys }
import ./focus { Focus }
import ./formats
import ./samples { Sample, shown_locks, three }
import ./workspace { Workspace }

fn exported(user: Driver) -> Text { formats.to_fasta(user.app.work.sheet()).utf8_lossy() }

fn top_line(edit user: Driver) -> Text { user.screen().lines()[0] }

fn cursor_name(user: Driver) -> Text { user.app.work.sheet().names[user.app.work.focus.sequence] }

test "a sequence that's aside is out of the score, the bars, searches and the export" {
  var user = opened(three)
  user.press("ll")
  expect user.screen().contains("column 3 · 66% conserved")
  expect top_line(edit user).contains("score 121") and not top_line(edit user).contains("aside")
  user.press("jjd")
  expect user.screen().contains("b V3 · column 3 · 100% conserved")
  expect top_line(edit user).contains("1 aside  score 50 (-71)") and user.app.has_unsaved_edits
  user.press("/GG\r")
  expect user.screen().contains("No sequence has GG.")
  expect exported(user) == ">a\nMKVW--HECF\n>b\nMRVW--HECF\n"
}

test "d clears the selection, and the cursor stays, or goes down the screen, or else up it" {
  (keys, left, cursor) = each(
    ("d", "bcd", "c"),
    ("jd", "abd", "b"),
    ("jjjd", "abc", "b"),
    ("mjjd", "bcd", "b"),
    ("jjvkld", "ad", "d"),
    ("jjjmkmcld", "ac", "c"),
  )

  var user = editing(["MKVL", "WDDE", "MKVA", "WDDC"])  // These are shown as a, c, b, d.
  user.press(keys)
  expect user.app.work.sheet().names.join("") == left and cursor_name(user) == cursor
  expect not user.app.work.focus.has_selection() and user.app.work.focus.anchor is none
}

test "d is refused if no residue would remain, and changes nothing" {
  var user = editing(["MKV", "---"])
  user.press(each("", "a", "c", "vj"))
  before = copy user.app.work
  user.press("d")
  expect user.screen().contains("No residue would remain")
  expect user.app.work == before and not user.app.has_unsaved_edits
}

test "the narrowest top line has the count and the score" {
  var user = opened(">s\n{"W".repeat(1000)}\n".repeat(200))
  user.session.resize((40, 8))
  user.press("v{"j".repeat(9)}d")
  expect top_line(edit user).contains("10 aside  score 197,505,000")
}

test "editing goes as if the sequences that are aside had never been there" (
  sample: Sample,
  choices: List<u8>,
) {
  set_time_limit(120s)  // A thorough run may draw thousands of keys.
  var user = Driver(Workspace(sample.alignment()), (60, 18))
  user.press(each("d", "jvjd", "djd"))
  start = copy user.app.work
  fresh = Workspace.restored(Document(start.sheet()), start.focus, start.scroll, none)
  var other = Driver(fresh else panic("the cursor is outside the alignment"), (60, 18))
  for key in some_editing_keys(choices) + ["/L[WD]\r", "n"] {
    if key == "u" and other.app.work.document.past.is_empty() { continue }
    user.press(key)
    other.press(key)
    expect user.app.work.sheet() == other.app.work.sheet()
    expect user.app.work.document.analysis == other.app.work.document.analysis
    expect user.screen().lines()[1..] == other.screen().lines()[1..]
  }
}

test "D and Enter bring a sequence back to its place, as the group" {
  var user = opened(three)
  user.press("jjdcD\r")
  expect top_line(edit user).contains("score 121") and not top_line(edit user).contains("aside")
  expect exported(user) == three
    and user.app.work.focus == Focus { sequence: 1, group: Set.of([1]) }
  user.press("ad")
  expect user.screen().contains("No residue would remain") and exported(user) == three
}

test "a sequence gets its old row unless a gap has moved, or a column has come or gone" {
  (keys, has_old_row) = each(
    (each("", "Liu", "zu", " uUu", "dDk\r", "D\ru"), true),
    (each("iz", " \x7f", "><", "zuU", "zD\ru"), false),
  )

  var user = editing(["MKVWHECF-", "MRVWHECF-", "-MKVWHECF"])
  user.press("jjd{keys}D\r")
  expect user.rows()[2].trim_suffix("-") == if has_old_row { "-MKVWHECF" } else { "MKVWHECF" }
  expect user.app.work.document.analysis.score == if has_old_row { 18 } else { 153 }
}

test "after z, a sequence is fitted back into the columns that are left" {
  var user = editing(["MKVWHECF-", "MRVWHECF-", "-MKVWHECF"])
  user.press("jjdzD\r")
  expect user.rows() == ["MKVWHECF", "MRVWHECF", "MKVWHECF"]
  expect top_line(edit user).contains("score 153")
}

test "old rows go in before a fitting, and are lost if they stay aside while it adds columns" {
  var user = editing(["MKIWGGHDCF", "MKVW--HECF", "HECF------"])
  user.press("dzjd")
  (keys, fragment) = each(("Da", "HECF------"), ("D\rD\r", "------HECF"))
  user.press(keys)
  expect user.rows() == ["MKIWGGHDCF", "MKVW--HECF", fragment]
}

test "residues leave and enter locked columns, and are then held there" {
  var user = opened(three)
  user.press("aLjjdiD\rllll ")
  expect user.rows() == ["-MKVW--HECF", "-MKIWGGHDCF", "-MRVW--HECF"]
  expect shown_locks(user.app.work.sheet()) == ".##########"
  expect user.screen().contains("would change a locked column")
}

test "D's list has names and lengths, and scrolls to the one that's chosen" {
  var user = opened(List.filled_by(30, i => ">s{i} more\n-{"W".repeat(i + 2)}\n").join(""))
  user.session.resize((40, 8))
  user.press("D")
  expect user.screen().contains("No sequence is aside.")
  user.press("v{"j".repeat(19)}dD\x1b[A")
  for i in 0..20 {
    expect user.screen()
      .lines()
      .any(line => line.words().list() == ["▸s{i}", "{i + 2}", "residues"])
    user.press("\x1b[B")
  }

  user.press("\x1b[5~")
  expect user.screen().contains("15 of 20")
  before = copy user.app.work
  user.press("dxzu {escape}")
  expect user.app.work == before and user.screen().contains("consensus")
  user.press("D$k\r")
  expect cursor_name(user) == "s18 more" and top_line(edit user).contains("19 aside")
}
