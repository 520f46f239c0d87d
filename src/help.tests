import ./driver { editing, escape }

test "the help scrolls through the keys and each method, and its keys edit nothing" {
  var user = editing(["MKV", "MAK"])
  user.press("? x")
  var seen = user.screen()
  for _ in 0..8 {
    user.press("\x1b[6~")
    seen.add(user.screen())
  }

  for topic in [
    "Open a gap", "Set aside", "List those aside", "--add FILE", "Fitting", "PROSITE",
    "NAME.rescued.paw", "hydrophobic", "BLOSUM62", "fragment's", "UPGMA", "profiles", "with i.",
  ] {
    expect seen.contains(topic)
  }

  user.press(each(escape, "q", "?"))
  expect user.screen().contains("consensus") and user.rows() == ["MKV", "MAK"]
}
