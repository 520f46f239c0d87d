import ./formats

// The work has two sequences named a, and b is aside.
fn chosen_from(file: Str) -> List<Int> {
  var roster =
    Roster(formats.parse(">a one\nM-K\n>a two\nww\n>b\nMR\n") catch _ { panic("it's FASTA") })
  roster.set_aside(Set.of([2])) catch _ { panic("others remain") }
  choose(formats.parse(file) catch _ { panic("it's FASTA") }, roster)
}

test "a newcomer is skipped if it has no residues, or a known name and the same residues" {
  skipped = each(">a again\nmk-", ">a\nW.W", ">b\tback\nMR", ">new\nm-k", ">b\n--", ">other")
  expect chosen_from(">new\nMK\n{skipped}\n>last\nMK") == [0, 2]
}

test "a different sequence is refused if its name is in the work, or earlier in its file" {
  heading = each("a", "b back", "new one", "empty")
  expect chosen_from(">new\nMK\n>empty\n>{heading}\nMK*") fails NameTaken { .. }
}

test "names are compared whole, and in their own case" {
  expect chosen_from(">A\nMK\n>ab\nMK\n>\nMK\n>(unnamed)\nW") == [0, 1, 2, 3]
}
