// Works out each term's neighbors under a focus, by dropping some of its supported sides.
//
// An index doesn't keep how many papers each pair shares, which would take many times the room of
// its lists of terms. So a focus that needs those counts makes them again from the catalog.
import parallel
import ./ascending { ascends, is_in, lists_just, shared }
import ./barred { Barred }
import ./catalog { Catalog }
import ./focus { Focus, Role, is_firm_with, is_firm }
import ./runs
import ./term_list { TermList }

part proofs/sides

// Each batch of papers searches every term's list, so it should have at least a paper for each.
const smallest_batch = 1 << 14

// How many papers ahead to ask for memory, since a term's papers are scattered.
const lookahead = 16

// Whether the papers that support two terms' side are enough for the focus.
pub spec fn is_firm_in(catalog: Catalog, focus: Focus, term: Int, other: Int) -> Bool {
  opaque
  0 <= term < catalog.papers.size
    and 0 <= other < catalog.papers.size
    and is_firm_with(
      focus,
      catalog.support(term, other).size,
      catalog.papers[term].size,
      catalog.papers[other].size,
      catalog.paper_count,
    )
}

// Whether these are just those of a term's supported sides that are firm.
pub spec fn are_firm_among(
  kept: TermList,
  supported: TermList,
  catalog: Catalog,
  focus: Focus,
  term: Int,
) -> Bool {
  kept.fits(catalog.papers.size) and every other in 0..catalog.papers.size {
    kept.holds(other) == (supported.holds(other) and is_firm_in(catalog, focus, term, other))
  }
}

// An ignored term keeps its own list, since it can still be asked about by name.
pub fn without_ignored(lists: [TermList], roles: [Role]) -> List<TermList> {
  proved require every each in lists { each.fits(roles.size) }
  claim result.size == lists.size
    and every at, kept in result { are_not_ignored(kept, lists[at], roles) }

  // With `parallel.map`, a caller's release can't follow the closure's `proved require`.
  parallel.filled_by(lists.size, at => not_ignored(lists[at], roles))
}

fn not_ignored(all: TermList, roles: [Role]) -> TermList {
  proved require all.fits(roles.size)
  claim are_not_ignored(result, all, roles)

  TermList.of(all.list().filter(term => roles[term] != :ignored), roles.size)
}

// Returns those of each term's supported sides that have enough papers and strength.
pub fn firm(catalog: Catalog, supported: [TermList], focus: Focus) -> List<TermList> {
  proved require are_lists_of(supported, catalog)
  claim result.size == supported.size
    and every term, kept in result { are_firm_among(kept, supported[term], catalog, focus, term) }

  terms_of = terms_of_papers(catalog)
  var all = List.filled(supported.size, TermList.sparse([]))
  bounds = runs.even_bounds(catalog.papers.map(papers => Int(papers.size)))
  parallel.parts(edit all, bounds, (part, edit lists) => {
    find_run(catalog, supported, terms_of, focus, bounds[part], edit lists)
  })

  all
}

// `lists` are those of the terms from `first` on.
fn find_run(
  catalog: Catalog,
  supported: [TermList],
  terms_of: [List<u32>],
  focus: Focus,
  first: Size,
  edit lists: [TermList],
) {
  proved require are_lists_of(supported, catalog)
    and are_terms_of(terms_of, catalog)
    and first + lists.size <= supported.size
  claim every at, kept in lists {
    are_firm_among(kept, supported[first + at], catalog, focus, first + at)
  }

  var counts = List.filled(supported.size, 0)
  for at, edit list in lists {
    list = firm_among(catalog, supported[first + at], terms_of, focus, first + at, edit counts)
  }
}

// `counts` has room for every term. Only those of the terms in `supported` are cleared or read.
fn firm_among(
  catalog: Catalog,
  supported: TermList,
  terms_of: [List<u32>],
  focus: Focus,
  term: Size,
  edit counts: [Int],
) -> TermList {
  proved require term < counts.size == catalog.papers.size
    and supported.fits(counts.size)
    and are_terms_of(terms_of, catalog)
  claim are_firm_among(result, supported, catalog, focus, term)

  papers = catalog.papers[term]
  var others = supported.list()
  for done, other in others {
    invariant every each in others[..done] { counts[each] == 0 }

    counts[other] = 0
  }

  count_terms(papers, catalog.barred, terms_of, edit counts)
  prove every other in others {
    is_firm_with(focus, counts[other], papers.size, catalog.papers[other].size, catalog.paper_count)
      == is_firm_in(catalog, focus, term, other)
  } by {
    counts_are_shared(catalog, terms_of, term, other)
  }

  others.retain(other => {
    is_firm(focus, counts[other], papers.size, catalog.papers[other].size, catalog.paper_count)
  })

  // The copy has no room left over from the terms that were dropped.
  TermList.of(copy others, counts.size)
}

fn count_terms(papers: [u32], barred: Barred, terms_of: [List<u32>], edit counts: [Int]) {
  proved require every terms in terms_of { ascends(terms) }
  claim every term, count in counts {
    count == (old counts)[term] + times_among(papers, barred, terms_of, term)
  }

  for at, paper in papers {
    if papers.get(at + 2 * lookahead) is some(ahead) { terms_of.prefetch(ahead) }
    if papers.get(at + lookahead) is some(ahead) { terms_of[ahead].prefetch(0) }
    if not barred.has(paper) { count_each(terms_of[paper], edit counts) }
  }
}

inline fn count_each(terms: [u32], edit counts: [Int]) {
  proved require ascends(terms)
  claim every term, count in counts { count == (old counts)[term] + Int(is_in(terms, term)) }

  for term in terms { counts[term] += 1 }
}

// Returns each paper's terms, in order.
fn terms_of_papers(catalog: Catalog) -> List<List<u32>> {
  claim are_terms_of(result, catalog)

  var all = List.filled(catalog.paper_count, List<u32>())
  batch_size = max(smallest_batch, catalog.term_count())
  all.parallel_chunks(batch_size, (first, edit lists) => collect(catalog, first, edit lists))
  all
}

// `lists` are those of the papers from `first` on.
fn collect(catalog: Catalog, first: Size, edit lists: [List<u32>]) {
  claim every at, terms in lists {
    has_terms_below(terms, catalog, first + at, catalog.papers.size)
  }

  for edit terms in lists { terms.clear() }
  for term, papers in catalog.papers {
    invariant every at, terms in lists { has_terms_below(terms, catalog, first + at, term) }

    start = papers.partition_point(paper => paper < first)
    end = papers.partition_point(paper => paper < first + lists.size)
    ours = papers[start..end]
    spec before = lists
    for done, paper in ours {
      invariant every at, terms in lists {
        terms == if is_in(ours[..done], first + at) { before[at] + [u32(term)] } else { before[at] }
      }

      lists[paper - first].push(u32(term))
    }
  }
}
