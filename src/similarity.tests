fn identity_of(a: Str, b: Str) -> Int { percent(between(Comparable(a), Comparable(b))) }

test "identity is a share of the shorter sequence" {
  expect identity_of("MKVL", "mkAA") == 50
  expect identity_of("MKVLAAAA", "--VL----") == 100
  expect identity_of("MKVL---", "---LAAA") == 25
}

test "gaps and unknown residues never match" {
  expect identity_of("M-------K", "W-------D") == 0
  expect identity_of("XXXXM", "XXXXW") == 0
  expect identity_of("----", "----") == 0
}

test "a shared deletion doesn't outweigh the residues" {
  expect identity_of("MKVL------", "MKVAWWWWWW") > identity_of("MKVL------", "MKDD------")
}
