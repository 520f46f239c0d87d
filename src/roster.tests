import ./samples { aligned, shown, shown_locks }

fn without_b() -> Roster {
  var roster = Roster(aligned(["M-K", "MAK", "MK-"], ".#."))
  roster.set_aside(Set.of([1]))
  roster
}

test "a sequence leaves whole, and the columns and locks stay" {
  sheet = without_b().sheet()
  expect sheet.names == ["a", "c"] and shown(sheet) == ["M-K", "MK-"]
  expect shown_locks(sheet) == ".#." and without_b().places_aside() == [1]
}

test "some residue has to remain, and one that's aside doesn't count" {
  var roster = Roster(aligned(["MK", "--", "MA"]))
  roster.set_aside(Set.of([2]))
  expect roster.set_aside(Set.of([0])) fails :nothing_left
  roster.set_aside(Set.of([1]))
  expect roster.aligned() == [0]
}

test "an old row outlasts a change of locks, but not a gap that moves" {
  var roster = without_b()
  var sheet = roster.sheet()
  sheet.set_locks(sheet.all_columns(), false)
  roster.rearrange(sheet)
  expect roster.sheet() == sheet and roster.asides[1] == :has_row
  sheet.open_gap(Set.of([1]), 0)
  roster.rearrange(sheet)
  expect shown(roster.sheet()) == ["M-K", "-MK"] and roster.asides[1] == :needs_fitting
}

test "another version can't change a heading or a residue, even of a sequence that's aside" {
  roster = without_b()
  var names = copy roster.names, rows = copy roster.rows
  expect roster.revised(names, rows, roster.asides, roster.locks) == roster
  if each(true, false) { names[1] = "other" } else { rows[1][0] = 'W' }
  expect roster.revised(names, rows, roster.asides, roster.locks) is none
}
