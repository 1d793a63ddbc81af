test "each term lists the papers that have it, once" (papers: List<List<u8>>, copies: u8) {
  // The copies make enough tags for several batches.
  all = papers.map(terms => terms.map(term => u32(term % 5))).repeat(copies % 16)
  var starts: List<Size> = [0]
  for terms in all { starts.push(starts[starts.size - 1] + terms.size) }

  numbers = List.filled_by(all.size, paper => u32(paper))
  expected = List.filled_by(5, term => numbers.filter(paper => all[paper].has(u32(term))))
  expect invert(all.flatten(), starts, 5) == expected
}
