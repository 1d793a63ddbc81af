part of intake

spec fn count_with(papers: [Paper], hash: u64) -> Int {
  papers.count(paper => hash_of(paper.id) == hash)
}

spec fn count_in(groups: List<List<u64>>?, group: Int, hash: u64) -> Int {
  ((groups else []).get(group) else []).count_of(hash)
}

proof fn batches_add_up(papers: [Paper], batches: [List<List<u64>>?], hash: u64) {
  require batches.size == papers.size.ceil_div(batch_size)
  require every at, groups in batches {
    count_in(groups, group_of(hash), hash)
      == count_with(papers[at * batch_size..min((at + 1) * batch_size, papers.size)], hash)
  }

  claim batches.sum(groups => count_in(groups, group_of(hash), hash)) == count_with(papers, hash)

  prove every n in 0..batches.size + 1 {
    batches[..n].sum(groups => count_in(groups, group_of(hash), hash))
      == count_with(papers[..min(n * batch_size, papers.size)], hash)
  }
}

proof fn twice_is_too_often(papers: [Paper], at: Int, later: Int) {
  require 0 <= at < later < papers.size
  claim if papers[at].id == papers[later].id { count_with(papers, hash_of(papers[at].id)) >= 2 }
}
