test "the matrix is symmetric, and each residue is its own best match" {
  for a in 0..standard_count {
    for b in 0..standard_count {
      expect substitution(a, b) == substitution(b, a)
      if a != b { expect substitution(a, a) > substitution(a, b) }
    }
  }
}

test "some well-known scores" {
  expect substitution(code('W'), code('W')) == 11
  expect substitution(code('I'), code('v')) == 3
  expect substitution(code('D'), code('L')) == -4
  expect substitution(code('X'), code('X')) == -1
}

test "each standard residue has one chemistry, in either case, and nothing else has any" {
  for letter in letters.bytes {
    expect Chemistry.all.count(kind => kind.members.has(letter)) == 1
    expect chemistry(letter.lower_ascii()) == chemistry(letter)
  }

  expect chemistry(each(gap, 'X', '*')) is none
}
