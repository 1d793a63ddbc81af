test "a paper with both terms of a pair always passes" (
  pairs: List<(Text, Text)>,
  others: List<Text>,
) {
  sieve = Sieve(pairs.map(pair => (pair.0[..], pair.1[..])))
  for (first, second) in pairs { expect sieve.may_have_pair([second] + others + [first]) }
}

test "a paper with halves of two pairs doesn't" {
  expect not Sieve([("fish oil", "raynaud"), ("magnesium", "migraine")])
    .may_have_pair(["fish oil", "migraine"])

  one_term = Sieve([("oil", "raynaud"), ("oil", "migraine")])
  expect one_term.may_have_pair(["migraine", "oil"])
    and not one_term.may_have_pair(["migraine", "raynaud"])
}
