// Generated sessions in which sequences are set aside, brought back and added among other edits.
import tasks
import ./alignment { Alignment }
import ./driver { Driver, editing_sample, escape, on_small_screen, some_keys }
import ./formats
import ./roster { Roster }
import ./samples { Sample }
import ./saved

// Each column's lock, and the cells that these sequences have in it.
fn columns_of(sheet: Alignment, names: [Text]) -> List<(Bool, List<u8>)> {
  rows = names.map(name => sheet.rows[sheet.names.find(name) else panic("it isn't there")])
  List.filled_by(sheet.width(), at => (sheet.locks[at], rows.map(row => row[at])))
}

fn expect_others_spared(before: Alignment, after: Alignment) {
  others = before.names.filter(name => after.names.has(name))
  old_columns = columns_of(before, others)
  var found = 0
  for column in columns_of(after, others) {
    if old_columns.get(found) == column {
      found += 1
    } else {
      expect not column.0 and column.1.all(cell => cell == '-')
    }
  }

  expect found == before.width()
}

fn records_in(sheet: Alignment) -> List<(Text, List<u8>)> {
  List.filled_by(sheet.rows.size, i => (sheet.names[i], sheet.rows[i].replace("-", "")))
}

// The keys that make sequences come and go are drawn more often than the others.
type Turn = any_key(u8) | deselect | leave | return_one | add([samples.Cell; 8])

// Returns whether that could only make sequences come or go.
fn Driver.play(edit self, turn: Turn, number: Int) -> Bool {
  match turn {
    :any_key(choice) => @press(some_keys([choice]).join(""))
    :deselect => @press(escape)
    :leave => @press("d")
    :return_one => @press("D{"j".repeat(number % 3)}\r")
    :add(cells) =>
      _ = @app.add(formats.parse(concat([">n{number} new\nW", cells.map(cell => cell.letter)])))
  }

  turn is not :any_key(_)
}

test "whoever comes and goes, the others are spared, and all come back as they were" (
  sample: Sample,
  turns: List<Turn>,
) {
  var user = editing_sample(sample)
  var everyone = records_in(sample.alignment())
  for number, turn in turns {
    if turn is :any_key(choice) and some_keys([choice]) == ["u"] { continue }
    before = copy user.app.work.sheet()
    if user.play(turn, number) { expect_others_spared(before, user.app.work.sheet()) }
    if turn is :add(cells) {
      everyone.push(
        ("n{number} new", concat(["W", cells.map(cell => cell.letter).replace("-", "")]))
      )
    }
  }

  user.press("Da")
  expect records_in(user.app.work.sheet()) == everyone
}

test "whoever comes and goes, saved work reopens the same, and undoes and redoes exactly" (
  sample: Sample,
  turns: List<Turn>,
) {
  var user = editing_sample(sample)
  var versions = List.filled(1, user.app.work.document.roster)
  for number, turn in turns {
    _ = user.play(turn, number)
    versions.truncate(user.app.work.document.past.size)
    versions.push(user.app.work.document.roster)
  }

  for (key, expected) in [("u", versions.reversed()), ("U", versions)] {
    reopened = saved.decode(saved.encode(user.app.work))
    expect reopened == user.app.work and reopened.document.origin() == Roster(sample.alignment())
    user = on_small_screen(reopened)
    for version in expected[1..] {
      user.press(key)
      expect user.app.work.document.roster == version
    }
  }
}

// A signal cancels the view's task, which looks to it just like a deadline that has passed.
test "after a signal, a bringing back that needs fitting is given up, and leaves no trace" (
  sample: Sample,
  turns: List<Turn>,
) {
  var user = editing_sample(sample)
  for number, turn in turns { _ = user.play(turn, number) }
  user.press("{escape}d{each("", "i")}D")
  if user.app.mode is not :listing_aside(_) { return }

  user.app.has_unsaved_edits = each(true, false)
  before = copy user.app
  roster = before.work.document.roster
  (key, wanted) = each(("a", roster.places_aside()), ("\r", roster.places_aside()[..1].list()))
  tasks.limit_waits(0s, () => user.press(key))
  if wanted.any(place => roster.asides[place] == :needs_fitting) {
    expect user.app.work.document == before.work.document
    expect user.app.work.focus == before.work.focus
    expect user.app.has_unsaved_edits == before.has_unsaved_edits
  } else {
    expect wanted.all(place => user.app.work.document.roster.asides[place] is none)
  }
}
