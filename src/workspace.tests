import ./driver { Driver, editing, some_editing_keys }
import ./formats
import ./samples { Sample }

const three = ">a\nMKVW--HECF\n>c\nMKIWGGHDCF\n>b\nMRVW--HECF\n"

fn opened(file: Str) -> Driver { Driver(Workspace(formats.parse(file))) }

fn exported(user: Driver) -> Text { formats.to_fasta(user.app.work.sheet()).utf8_lossy() }

fn top_line(edit user: Driver) -> Text { user.screen().lines()[0] }

fn cursor_name(user: Driver) -> Text { user.app.work.sheet().names[user.app.work.focus.sequence] }

test "a sequence that's aside is out of the score, the bars, searches and the export" {
  var user = opened(three)
  user.press("ll")
  expect user.screen().contains("column 3 · 66% conserved")
  expect top_line(edit user).contains("score 121") and not top_line(edit user).contains("aside")
  user.press("jjd")
  expect user.screen().contains("b V3 · column 3 · 100% conserved")
  expect top_line(edit user).contains("1 aside  score 50 (-71)") and user.app.has_unsaved_edits
  user.press("/GG\r")
  expect user.screen().contains("No sequence has GG.")
  expect exported(user) == ">a\nMKVW--HECF\n>b\nMRVW--HECF\n"
}

test "d clears the selection, and the cursor stays, or goes down the screen, or else up it" {
  (keys, left, cursor) = each(
    ("d", "bcd", "c"),
    ("jd", "abd", "b"),
    ("jjjd", "abc", "b"),
    ("mjjd", "bcd", "b"),
    ("jjvkld", "ad", "d"),
    ("jjjmkmcld", "ac", "c"),
  )

  var user = editing(["MKVL", "WDDE", "MKVA", "WDDC"])  // These are shown as a, c, b, d.
  user.press(keys)
  expect user.app.work.sheet().names.join("") == left and cursor_name(user) == cursor
  expect not user.app.work.focus.has_selection() and user.app.work.focus.anchor is none
}

test "d is refused if no residue would remain, and changes nothing" {
  var user = editing(["MKV", "---"])
  user.press(each("", "a", "c", "vj"))
  before = copy user.app.work
  user.press("d")
  expect user.screen().contains("No residue would remain")
  expect user.app.work == before and not user.app.has_unsaved_edits
}

test "the narrowest top line has the count and the score" {
  var user = opened(">s\n{"W".repeat(1000)}\n".repeat(200))
  user.session.resize((40, 8))
  user.press("v{"j".repeat(9)}d")
  expect top_line(edit user).contains("10 aside  score 197,505,000")
}

test "editing goes as if the sequences that are aside had never been there" (
  sample: Sample,
  choices: List<u8>,
) {
  var user = Driver(Workspace(sample.alignment()), (60, 18))
  user.press(each("d", "jvjd", "djd"))
  start = copy user.app.work
  fresh = Workspace.restored(Document(start.sheet()), start.focus, start.scroll, none)
  var other = Driver(fresh else panic("the cursor is outside the alignment"), (60, 18))
  for key in some_editing_keys(choices) + ["/L[WD]\r", "n"] {
    if key == "u" and other.app.work.document.past.is_empty() { continue }
    user.press(key)
    other.press(key)
    expect user.app.work.sheet() == other.app.work.sheet()
    expect user.app.work.document.analysis == other.app.work.document.analysis
    expect user.screen().lines()[1..] == other.screen().lines()[1..]
  }
}
