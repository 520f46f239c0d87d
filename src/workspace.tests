import tasks
import ./driver { Driver, editing, escape, some_editing_keys, some_keys }
import ./formats
import ./samples { Sample, homologs, shown_locks, three }
import ./saved

fn opened(file: Str) -> Driver { Driver(Workspace(formats.parse(file))) }

fn exported(user: Driver) -> Text { formats.to_fasta(user.app.work.sheet()).utf8_lossy() }

fn top_line(edit user: Driver) -> Text { user.screen().lines()[0] }

fn cursor_name(user: Driver) -> Text { user.app.work.sheet().names[user.app.work.focus.sequence] }

test "a sequence that's aside is out of the score, the bars, searches and the export" {
  var user = opened(three)
  user.press("ll")
  expect user.screen().contains("column 3 · 66% conserved")
  expect top_line(edit user).contains("score 121") and not top_line(edit user).contains("aside")
  user.press("jjd")
  expect user.screen().contains("b V3 · column 3 · 100% conserved")
  expect top_line(edit user).contains("1 aside  score 50 (-71)") and user.app.has_unsaved_edits
  user.press("/GG\r")
  expect user.screen().contains("No sequence has GG.")
  expect exported(user) == ">a\nMKVW--HECF\n>b\nMRVW--HECF\n"
}

test "d clears the selection, and the cursor stays, or goes down the screen, or else up it" {
  (keys, left, cursor) = each(
    ("d", "bcd", "c"),
    ("jd", "abd", "b"),
    ("jjjd", "abc", "b"),
    ("mjjd", "bcd", "b"),
    ("jjvkld", "ad", "d"),
    ("jjjmkmcld", "ac", "c"),
  )

  var user = editing(["MKVL", "WDDE", "MKVA", "WDDC"])  // These are shown as a, c, b, d.
  user.press(keys)
  expect user.app.work.sheet().names.join("") == left and cursor_name(user) == cursor
  expect not user.app.work.focus.has_selection() and user.app.work.focus.anchor is none
}

test "d is refused if no residue would remain, and changes nothing" {
  var user = editing(["MKV", "---"])
  user.press(each("", "a", "c", "vj"))
  before = copy user.app.work
  user.press("d")
  expect user.screen().contains("No residue would remain")
  expect user.app.work == before and not user.app.has_unsaved_edits
}

test "the narrowest top line has the count and the score" {
  var user = opened(">s\n{"W".repeat(1000)}\n".repeat(200))
  user.session.resize((40, 8))
  user.press("v{"j".repeat(9)}d")
  expect top_line(edit user).contains("10 aside  score 197,505,000")
}

test "editing goes as if the sequences that are aside had never been there" (
  sample: Sample,
  choices: List<u8>,
) {
  var user = Driver(Workspace(sample.alignment()), (60, 18))
  user.press(each("d", "jvjd", "djd"))
  start = copy user.app.work
  fresh = Workspace.restored(Document(start.sheet()), start.focus, start.scroll, none)
  var other = Driver(fresh else panic("the cursor is outside the alignment"), (60, 18))
  for key in some_editing_keys(choices) + ["/L[WD]\r", "n"] {
    if key == "u" and other.app.work.document.past.is_empty() { continue }
    user.press(key)
    other.press(key)
    expect user.app.work.sheet() == other.app.work.sheet()
    expect user.app.work.document.analysis == other.app.work.document.analysis
    expect user.screen().lines()[1..] == other.screen().lines()[1..]
  }
}

test "D and Enter bring a sequence back to its place, as the group" {
  var user = opened(three)
  user.press("jjdcD\r")
  expect top_line(edit user).contains("score 121") and not top_line(edit user).contains("aside")
  expect exported(user) == three
    and user.app.work.focus == Focus { sequence: 1, group: Set.of([1]) }
  user.press("ad")
  expect user.screen().contains("No residue would remain") and exported(user) == three
}

test "a sequence gets its old row unless a gap has moved, or a column has come or gone" {
  (keys, has_old_row) = each(
    (each("", "Liu", "zu", " uUu", "dDk\r", "D\ru"), true),
    (each("iz", " \x7f", "><", "zuU", "zD\ru"), false),
  )

  var user = editing(["MKVWHECF-", "MRVWHECF-", "-MKVWHECF"])
  user.press("jjd{keys}D\r")
  expect user.rows()[2].trim_suffix("-") == if has_old_row { "-MKVWHECF" } else { "MKVWHECF" }
  expect user.app.work.document.analysis.score == if has_old_row { 18 } else { 153 }
}

test "after z it's fitted into the columns that are left" {
  var user = editing(["MKVWHECF-", "MRVWHECF-", "-MKVWHECF"])
  user.press("jjdzD\r")
  expect user.rows() == ["MKVWHECF", "MRVWHECF", "MKVWHECF"]
  expect top_line(edit user).contains("score 153")
}

test "old rows go in before a fitting, and are lost if they stay aside while it adds columns" {
  var user = editing(["MKIWGGHDCF", "MKVW--HECF", "HECF------"])
  user.press("dzjd")
  (keys, fragment) = each(("Da", "HECF------"), ("D\rD\r", "------HECF"))
  user.press(keys)
  expect user.rows() == ["MKIWGGHDCF", "MKVW--HECF", fragment]
}

test "residues leave and enter locked columns, and are then held there" {
  var user = opened(three)
  user.press("aLjjdiD\rllll ")
  expect user.rows() == ["-MKVW--HECF", "-MKIWGGHDCF", "-MRVW--HECF"]
  expect shown_locks(user.app.work.sheet()) == ".##########"
  expect user.screen().contains("would change a locked column")
}

test "the list has names and lengths, and scrolls to the one that's chosen" {
  var user = opened(List.filled_by(30, i => ">s{i} more\n-{"W".repeat(i + 2)}\n").join(""))
  user.session.resize((40, 8))
  user.press("D")
  expect user.screen().contains("No sequence is aside.")
  user.press("v{"j".repeat(19)}dD\x1b[A")
  for i in 0..20 {
    expect user.screen()
      .lines()
      .any(line => line.words().list() == ["▸s{i}", "{i + 2}", "residues"])
    user.press("\x1b[B")
  }

  user.press("\x1b[5~")
  expect user.screen().contains("15 of 20")
  before = copy user.app.work
  user.press("dxzu {escape}")
  expect user.app.work == before and user.screen().contains("consensus")
  user.press("D$k\r")
  expect cursor_name(user) == "s18 more" and top_line(edit user).contains("19 aside")
}

test "adding is one step, and undoing it removes the sequences altogether" {
  var user = editing(["MKVWHECF", "MRVWHECF"], "########")
  before = copy user.app.work
  user.app.add(formats.parse(homologs))
  expect user.screen().contains("Added 2 and skipped 1.") and user.screen().contains("score 188")
  expect user.rows() == ["MKVW--HECF", "MRVW--HECF", "MKIWGGHDCF", "------HECF"]
  after = copy user.app.work
  expect shown_locks(after.sheet()) == "####..####" and user.app.has_unsaved_edits
  expect after.focus == Focus { sequence: 2, group: Set.of([2, 3]) }
  user.press("u")
  expect looks_same(user.app.work, before) and user.app.work.document.past.is_empty()

  // Adding none isn't an edit, so there's still something to redo.
  user.app.add(before.sheet())
  user.press("U")
  expect looks_same(user.app.work, after)
}

// Each column's lock, and the cells that these sequences have in it.
fn columns_of(sheet: Alignment, names: [Text]) -> List<(Bool, List<u8>)> {
  rows = names.map(name => sheet.rows[sheet.names.find(name) else panic("it isn't there")])
  List.filled_by(sheet.width(), at => (sheet.locks[at], rows.map(row => row[at])))
}

fn expect_others_spared(before: Alignment, after: Alignment) {
  others = before.names.filter(name => after.names.has(name))
  old_columns = columns_of(before, others)
  var found = 0
  for column in columns_of(after, others) {
    if old_columns.get(found) == column {
      found += 1
    } else {
      expect not column.0 and column.1.all(cell => cell == '-')
    }
  }

  expect found == before.width()
}

fn records_in(sheet: Alignment) -> List<(Text, List<u8>)> {
  List.filled_by(sheet.rows.size, i => (sheet.names[i], sheet.rows[i].replace("-", "")))
}

// The keys that make sequences come and go are drawn more often than the others.
type Turn = any_key(u8) | deselect | leave | return_one | add([samples.Cell; 8])

// Returns whether that could only make sequences come or go.
fn Driver.play(edit self, turn: Turn, number: Int) -> Bool {
  match turn {
    :any_key(choice) => @press(some_keys([choice]).join(""))
    :deselect => @press(escape)
    :leave => @press("d")
    :return_one => @press("D{"j".repeat(number % 3)}\r")
    :add(cells) =>
      @app.add(formats.parse(concat([">n{number} new\nW", cells.map(cell => cell.letter)])))
  }

  turn is not :any_key(_)
}

test "whoever comes and goes, the others are spared, and all come back as they were" (
  sample: Sample,
  turns: List<Turn>,
) {
  var user = Driver(Workspace(sample.alignment()), (40, 10))
  var everyone = records_in(sample.alignment())
  for number, turn in turns {
    if turn is :any_key(choice) and some_keys([choice]) == ["u"] { continue }
    before = copy user.app.work.sheet()
    if user.play(turn, number) { expect_others_spared(before, user.app.work.sheet()) }
    if turn is :add(cells) {
      everyone.push(
        ("n{number} new", concat(["W", cells.map(cell => cell.letter).replace("-", "")]))
      )
    }
  }

  user.press("Da")
  expect records_in(user.app.work.sheet()) == everyone
}

test "whoever comes and goes, saved work reopens the same, and undoes and redoes exactly" (
  sample: Sample,
  turns: List<Turn>,
) {
  var user = Driver(Workspace(sample.alignment()), (40, 10))
  var versions = List.filled(1, user.app.work.document.roster)
  for number, turn in turns {
    _ = user.play(turn, number)
    versions.truncate(user.app.work.document.past.size)
    versions.push(user.app.work.document.roster)
  }

  for (key, expected) in [("u", versions.reversed()), ("U", versions)] {
    reopened = saved.decode(saved.encode(user.app.work))
    expect reopened == user.app.work and reopened.document.origin() == Roster(sample.alignment())
    user = Driver(reopened, (40, 10))
    for version in expected[1..] {
      user.press(key)
      expect user.app.work.document.roster == version
    }
  }
}

// A signal cancels the view's task, which looks to it just like a deadline that has passed.
test "after a signal, a bringing back that needs fitting is given up, and leaves no trace" (
  sample: Sample,
  turns: List<Turn>,
) {
  var user = Driver(Workspace(sample.alignment()), (40, 10))
  for number, turn in turns { _ = user.play(turn, number) }
  user.press("{escape}d{each("", "i")}D")
  if user.app.mode is not :listing_aside(_) { return }

  user.app.has_unsaved_edits = each(true, false)
  before = copy user.app
  roster = before.work.document.roster
  (key, wanted) = each(("a", roster.aside()), ("\r", roster.aside()[..1].list()))
  tasks.limit_waits(0s, () => user.press(key))
  if wanted.any(place => roster.asides[place] == :needs_fitting) {
    expect user.app.work.document == before.work.document
    expect user.app.work.focus == before.work.focus
    expect user.app.has_unsaved_edits == before.has_unsaved_edits
  } else {
    expect wanted.all(place => user.app.work.document.roster.asides[place] is none)
  }
}
