import ./samples { sequences }
import ./score

test "a seed always gives the same family, and another seed gives another" {
  expect family(1) == family(1)
  expect sequences(family(1).ragged) != sequences(family(2).ragged)
}

test "the ragged family has the true one's residues, worse aligned" {
  Family { truth, ragged } = family(each(1..=20))
  expect sequences(ragged) == sequences(truth)
  expect score.total(ragged.rows) < score.total(truth.rows)
}

test "any seed gives a family" (seed: Int) { expect family(seed).ragged.rows.size == 15 }
