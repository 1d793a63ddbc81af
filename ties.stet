// Works out which of the terms that a term has met can be its bridges under a focus.
//
// An index doesn't keep how many papers each pair shares, which would take many times the room of
// its neighbors. So a focus that needs those counts makes them again from the catalog.
import parallel
import ./catalog { Catalog }
import ./focus { Focus, Role, is_firm }
import ./meetings
import ./neighbors { Neighbors }

// Each batch of papers searches every term's list, so it should have at least a paper for each.
const smallest_batch = 1 << 14

// How many papers ahead to ask for memory, since a term's papers are scattered.
const lookahead = 16

// An ignored term keeps its own list, since it can still be asked about by name.
pub fn without_ignored(lists: [Neighbors], roles: [Role]) -> List<Neighbors> {
  parallel.map(lists, each => {
    Neighbors.of(each.list().filter(term => roles[term] != :ignored), roles.size)
  })
}

// Returns those of the terms that each has `met` whose ties to it have enough papers and strength.
pub fn firm(catalog: Catalog, met: [Neighbors], focus: Focus) -> List<Neighbors> {
  terms_of = terms_of_papers(catalog)
  var all = List.filled(met.size, Neighbors.sparse([]))
  bounds = meetings.even_bounds(catalog.papers.map(papers => Int(papers.size)))
  parallel.parts(edit all, bounds, (part, edit lists) => {
    find_run(catalog, met, terms_of, focus, bounds[part], edit lists)
  })

  all
}

// `lists` are those of the terms from `first` on.
fn find_run(
  catalog: Catalog,
  met: [Neighbors],
  terms_of: [List<u32>],
  focus: Focus,
  first: Size,
  edit lists: [Neighbors],
) {
  var counts = List.filled(met.size, 0)
  for at, edit list in lists {
    list = firm_among(catalog, met[first + at].list(), terms_of, focus, first + at, edit counts)
  }
}

// `counts` has room for every term. Only those of `others` are cleared or read.
fn firm_among(
  catalog: Catalog,
  take others: List<u32>,
  terms_of: [List<u32>],
  focus: Focus,
  term: Size,
  edit counts: [Int],
) -> Neighbors {
  papers = catalog.papers[term]
  for other in others { counts[other] = 0 }
  count_terms(papers, terms_of, edit counts)
  others.retain(other => {
    is_firm(focus, counts[other], papers.size, catalog.papers[other].size, catalog.paper_count)
  })

  // The copy has no room left over from the terms that were dropped.
  Neighbors.of(copy others, counts.size)
}

fn count_terms(papers: [u32], terms_of: [List<u32>], edit counts: [Int]) {
  for at, paper in papers {
    if papers.get(at + 2 * lookahead) is some(ahead) { terms_of.prefetch(ahead) }
    if papers.get(at + lookahead) is some(ahead) { terms_of[ahead].prefetch(0) }
    for term in terms_of[paper] { counts[term] += 1 }
  }
}

// Returns each paper's terms, in order.
fn terms_of_papers(catalog: Catalog) -> List<List<u32>> {
  var all = List.filled(catalog.paper_count, List<u32>())
  batch_size = max(smallest_batch, catalog.term_count())
  all.parallel_chunks(batch_size, (first, edit lists) => collect(catalog, first, edit lists))
  all
}

// `lists` are those of the papers from `first` on.
fn collect(catalog: Catalog, first: Size, edit lists: [List<u32>]) {
  for term, papers in catalog.papers {
    start = papers.partition_point(paper => paper < first)
    end = papers.partition_point(paper => paper < first + lists.size)
    for paper in papers[start..end] { lists[paper - first].push(u32(term)) }
  }
}
