import ./document { Document }
import ./driver { Driver, editing, opened, some_keys }
import ./practice
import ./samples { Sample }
import ./score

fn practicing(size: (Int, Int)) -> Driver { Driver(Workspace(practice.family(1).ragged), size) }

test "the status numbers the residue under the cursor within its sequence" {
  var user = editing(["M-KV", "MAKV"])
  user.press("l")
  expect user.screen().contains("a gap · column 2")
  user.press("l")
  expect user.screen().contains("a K2 · column 3")
  user.press("jjjw")
  expect user.screen().contains("b V4 · column 4")
}

test "the view scrolls to follow the cursor" {
  var user = editing(["{"A".repeat(200)}WHY"])
  expect not user.screen().contains("WHY")
  user.press("$")
  expect user.screen().contains("WHY")
  user.press("[")
  expect not user.screen().contains("WHY")
}

test "a short screen says which rows it shows" {
  var user = practicing((80, 14))
  expect user.screen().contains("rows 1–6")
  user.press("j".repeat(14))
  expect user.screen().contains("rows 10–15")
}

test "a tall screen continues the alignment in more bands" {
  expect practicing((80, 24)).screen().count("Kraken") == 1
  expect practicing((80, 50)).screen().count("Kraken") == 2
}

test "a screen of any size can be drawn" (columns: u8, rows: u8) {
  var user = practicing((columns, rows % 64))
  user.press("]\x1b[6~")
  expect user.screen().contains("score") == (columns >= 40 and rows % 64 >= 8)
}

test "the tree is beside the names, and the bars are under the columns" {
  var user = editing(["WLKC-", "WIDP-", "WLKG-", "WIEPH"])
  expect user.screen().lines()[2..11] == [
    "25%     75%  ident ▾····",
    "┌────────┬─ a      WLKC-",
    "│        └─ c  75% WLKG-",
    "└────────┬─ b  25% WIDP-",
    "         └─ d  25% WIEPH",
    "         consensus Wik·-",
    "                   █",
    "                   █▇▁",
    "         conserved ███▃",
  ]
}

test "after any keys, the screen is that of the same alignment opened afresh" (
  sample: Sample,
  choices: List<u8>,
) {
  set_time_limit(120s)  // A thorough run may draw thousands of keys.
  var user = Driver(Workspace(sample.alignment()), (60, 14))
  for key in some_keys(choices) {
    user.press(key)
    work = user.app.work
    reopened = Workspace.restored(Document(work.sheet()), work.focus, work.scroll, none)
    var afresh = Driver(reopened else panic("the cursor is outside the alignment"), (60, 14))

    // The first and last lines also tell of the latest change.
    expect user.screen().lines()[1..13] == afresh.screen().lines()[1..13]
    expect user.screen().contains("score {score.total(work.sheet().rows).with_commas()}")
  }
}

test "sequences that share only gaps are drawn apart, with no identity" {
  var user = editing(["MKV------", "WDE------", "MKVGGGGGG", "WDEPPPPPP"])
  expect user.screen().lines()[2..7] == [
    "0%     100%  ident ▾········",
    "┌────────┬─ a      MKV------",
    "│        └─ c 100% MKVGGGGGG",
    "└────────┬─ b   0% WDE------",
    "         └─ d   0% WDEPPPPPP",
  ]
}

// Every sequence is the same, apart from the last, which is one column out of place.
fn crowd(height: Int, width: Int) -> Driver {
  row = "WC".repeat(width / 2)
  file = ">s\n{row}-\n".repeat(height - 1) + ">s\n-{row}\n"
  opened(file)
}

test "a ruler's number doesn't run into the score of a comparison" {
  var user = crowd(100, 60)
  user.session.resize((40, 10))
  user.press("a")
  user.press("r\t{"l".repeat(26)}")
  expect user.screen().lines()[1].starts_with(" AFTER  2,970,000 ")
}

test "at any scroll, a band's heading stands apart, and each number is whole and over its column" {
  (height, keys, heading) =
    each((100, "ar\t", " AFTER  2,970,000"), (1000, "\x1b[6~".repeat(100), "rows 989–1000"))

  var user = crowd(height, 60)
  user.session.resize((40, 20))
  user.press(keys)
  plan = layout.plan(user.app.work.sheet(), 40, 20) else panic("the screen is big enough")
  for _ in 0..60 {
    user.press("l")
    line = copy user.screen().lines()[1]
    work = if user.app.mode is :comparing(comparison) { comparison.after } else { user.app.work }
    expect line.starts_with("{heading} ")
    for word in line.trim_prefix(heading).words() {
      x = plan.gutter() + (word.to_int() else panic("that's no number")) - 1 - work.scroll.column
      expect line.char_list()[x + 1 - word.size..x + 1] == word.char_list()
    }
  }
}
