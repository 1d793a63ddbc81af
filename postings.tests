fn expect_plain_lists(papers: [List<u32>], term_count: Size) {
  var starts: List<Size> = [0], expected = List.filled(term_count, List<u32>())
  for paper, terms in papers {
    starts.push(starts[paper] + terms.size)
    for term in Set.of(terms) { expected[term].push(u32(paper)) }
  }

  expect invert(papers.flatten(), starts, term_count) == expected
}

test "each term lists the papers that have it, once" (papers: List<List<u8>>, copies: u8) {
  expect_plain_lists(papers.map(terms => terms.map(term => u32(term % 5))).repeat(copies % 16), 5)
}

test "several batches of papers and groups of terms" {
  // The first of each paper's terms is common, the second is rare, and the third is in one batch.
  papers: List<List<u32>> =
    List.filled_by(2 * batch_size + 1, n => [u32(n % 3), u32(n % 5000), u32(n / 10)])
  expect_plain_lists(papers, 7000)
}
