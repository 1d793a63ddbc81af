fn Sieve.passes(self, terms: [Text]) -> Bool { @sift([terms]) == [0] }

test "a paper with both terms of a pair always passes" (
  pairs: List<(Text, Text)>,
  others: List<Text>,
) {
  sieve = Sieve(pairs.map(pair => (pair.0[..], pair.1[..])))
  for (first, second) in pairs { expect sieve.passes([second] + others + [first]) }
}

test "a paper with halves of two pairs doesn't" {
  expect not Sieve([("fish oil", "raynaud"), ("magnesium", "migraine")])
    .passes(["fish oil", "migraine"])

  one_term = Sieve([("oil", "raynaud"), ("oil", "migraine")])
  expect one_term.passes(["migraine", "oil"]) and not one_term.passes(["migraine", "raynaud"])
}
