// Turns each paper's list of terms into each term's list of papers.
//
// Writing straight to those lists would miss the cache at nearly every tag. So each batch of papers
// is sorted by term within a core's cache, and then each term's pieces are joined.
import parallel
import ./ascending { ascends }
import ./pieces { are_starts }

part proofs/postings

// A u16 can number the papers in a batch.
const batch_size = 1 << 15

// How many terms a core joins at a time.
const group_size = 256

// Most pieces are short. They're copied as one vector, and the next piece overwrites the excess.
const lanes = 8

pub spec fn has_tag(tags: [u32], starts: [Size], paper: Int, term: Int) -> Bool {
  0 <= paper < starts.size - 1
    and starts[paper + 1] <= tags.size
    and any at in starts[paper]..starts[paper + 1] { tags[at] == term }
}

// Whether the list has just the papers with the term, in order.
pub spec fn is_list_for(papers: [u32], tags: [u32], starts: [Size], term: Int) -> Bool {
  ascends(papers)
    and (every paper in papers { has_tag(tags, starts, paper, term) })
    and every paper in 0..starts.size - 1 {
      if has_tag(tags, starts, paper, term) {
        any listed in papers { listed == paper }
      }
    }
}

// Returns the ascending list of papers for each term below `term_count`. Paper p's terms are
// tags[starts[p]..starts[p + 1]], and it's listed once under a term that it repeats.
pub fn invert(tags: [u32], starts: [Size], term_count: Size) -> List<List<u32>> {
  proved require are_starts(starts, tags.size)
  claim result.size == term_count
  claim every term, list in result { is_list_for(list, tags, starts, term) }

  paper_count = starts.size - 1
  batches = parallel.filled_by(paper_count.ceil_div(batch_size), at => {
    sort_batch(tags, starts, at * batch_size, min((at + 1) * batch_size, paper_count), term_count)
  })

  var lists = List.filled(term_count, List<u32>())
  proof all_are_joined(batches, tags, starts, term_count)
  lists.parallel_chunks(group_size, (first, edit group) => {
    invariant every term in 0..min(first, term_count) {
      is_tidied(lists[term], joined(batches, term, batches.size))
    }

    join(batches, first, edit group)
  })

  lists
}

// The papers of terms[k] are papers[starts[k]..starts[k + 1]]. Terms that have none are left out.
type Batch { papers: List<u16>, terms: List<u32>, starts: List<Size> }
  claim ascends(@terms) and @starts.size > @terms.size
  claim every k in 0..@terms.size { @starts[k] <= @starts[k + 1] <= @papers.size }
  claim every paper in @papers { paper < batch_size }

// Sorts the papers in `first..end`.
simd fn sort_batch(
  tags: [u32],
  paper_starts: [Size],
  first: Size,
  end: Size,
  term_count: Size,
) -> Batch {
  proved require are_starts(paper_starts, tags.size)
    and first <= end < paper_starts.size
    and end - first <= batch_size
  claim every term in 0..term_count {
    result.papers_of(term, first) == papers_with(tags, paper_starts, term, first, end)
  }

  ours = tags[paper_starts[first]..paper_starts[end]]
  var places: List<Size> = List.filled(term_count, 0)
  for at, term in ours {
    invariant every each, count in places {
      count == times(tags, each, paper_starts[first], paper_starts[first] + at)
    }

    places[term] += 1
  }

  spec counts = places
  (terms, starts) = lay_out(edit places, ours.size)
  spec homes = places
  var papers = List.filled(starts[terms.size], u16(0))
  for paper in first..end {
    invariant every each in papers { each < batch_size }
    invariant every term in 0..term_count {
      places[term] == homes[term] + times(tags, term, paper_starts[first], paper_starts[paper])
    }

    invariant every term in 0..term_count {
      is_at(papers, homes[term], papers_with(tags, paper_starts, term, first, paper), first)
    }

    spec before = papers
    spec were = places
    prove every term in 0..term_count {
      were[term] + times(tags, term, paper_starts[paper], paper_starts[paper + 1])
        <= homes[term] + counts[term]
    } by {
      times_add_up(tags, term, paper_starts[first], paper_starts[paper], paper_starts[paper + 1])
      times_add_up(tags, term, paper_starts[first], paper_starts[paper + 1], paper_starts[end])
    }

    file(
      u16(paper - first),
      tags,
      paper_starts[paper],
      paper_starts[paper + 1],
      proof_only(homes),
      proof_only(counts),
      edit places,
      edit papers,
    )
  }

  Batch { papers, terms, starts }
}

// Turns each term's count into the place where its papers start. Returns the terms that have any,
// and where each of those starts and the last one ends. `most` is the most that there can be.
inline fn lay_out(edit places: [Size], most: Size) -> (List<u32>, List<Size>) {
  spec counts = old places
  claim ascends(result.0) and result.1.size > result.0.size
  claim are_apart(places, counts, result.1[result.0.size])
  claim every k, term in result.0 {
    term < places.size
      and result.1[k] == places[term]
      and result.1[k + 1] == places[term] + counts[term]
  }

  claim every term, count in counts {
    count == 0 or any listed in result.0 { listed == term }
  }

  // Each term is written down, and the next overwrites it if it has no papers.
  room = min(places.size, most) + 1
  var terms = List.filled(room, u32(0)), starts: List<Size> = List.filled(room, 0)
  var present: Size = 0, total: Size = 0
  for term, edit place in places {
    invariant every k in 0..present {
      terms[k] < term
        and starts[k] == places[terms[k]]
        and starts[k] + counts[terms[k]] == if k + 1 < present { starts[k + 1] } else { total }
    }

    count = replace(edit place, total)
    (terms[present], starts[present]) = (u32(term), total)
    present += Int(count > 0)
    total += count
  }

  starts[present] = total
  terms.truncate(present)
  (terms, starts)
}

// Writes a paper at the next place of each term in `tags[from..to]`.
inline fn file(
  paper: u16,
  tags: [u32],
  from: Size,
  to: Size,
  homes: ProofOnly<List<Size>>,
  counts: ProofOnly<List<Size>>,
  edit places: [Size],
  edit papers: [u16],
) {
  spec were = old places
  proved require from <= to <= tags.size
    and homes.size == were.size
    and are_apart(homes, counts, papers.size)
  proved require every term, place in were {
    homes[term] <= place and place + times(tags, term, from, to) <= homes[term] + counts[term]
  }

  claim every term, place in places { place == were[term] + times(tags, term, from, to) }
  claim every term, place in places {
    every at in homes[term]..place {
      papers[at] == if at < were[term] { (old papers)[at] } else { paper }
    }
  }

  claim every at, each in papers { each == paper or each == (old papers)[at] }

  for term in tags[from..to] {
    papers[places[term]] = paper
    places[term] += 1
  }
}

// Where a batch has the terms from `first` up to `end`.
fn Batch.positions(self, first: Size, end: Size) -> (Size, Size) {
  claim result.0 <= @terms.size and result.1 <= @terms.size
  claim every k, term in @terms {
    (k < result.0) == (term < first) and (k < result.1) == (term < end)
  }

  (@terms.partition_point(term => term < first), @terms.partition_point(term => term < end))
}

// `lists` are those of the terms from `first` on.
simd fn join(batches: [Batch], first: Size, edit lists: [List<u32>]) {
  claim every at, list in lists { is_tidied(list, joined(batches, first + at, batches.size)) }

  spans = batches.map(batch => batch.positions(first, first + lists.size))
  var sizes: List<Size> = List.filled(lists.size, 0)
  for number, batch in batches {
    for at in spans[number].0..spans[number].1 {
      sizes[batch.terms[at] - first] += batch.starts[at + 1] - batch.starts[at]
    }
  }

  for at, edit list in lists { list = List.filled(sizes[at] + lanes, u32(0)) }
  sizes.fill(0)
  for number, batch in batches {
    invariant every term, list in lists {
      begins_with(list, sizes[term], joined(batches, first + term, number))
    }

    base = u32(number * batch_size)
    (start, end) = spans[number]
    for at in start..end {
      invariant every term, list in lists {
        is_done = at >= batch.terms.size or first + term < batch.terms[at]
        begins_with(
          list,
          sizes[term],
          joined(batches, first + term, if is_done { number + 1 } else { number }),
        )
      }

      term = batch.terms[at] - first
      append(batch, at, base, edit lists[term], edit sizes[term])
    }
  }

  for at, edit list in lists {
    tidy(edit list, sizes[at], proof_only(joined(batches, first + at, batches.size)))
  }
}

// Adds the papers of the batch's term number `at` to the first `size` of a list that has room.
inline fn append(batch: Batch, at: Size, base: u32, edit list: [u32], edit size: Size) {
  proved require at < batch.terms.size and base % batch_size == 0
  claim size <= list.size and old size <= size
  claim list[..size] == (old list)[..old size] + batch.papers_of(batch.terms[at], base)

  (from, count) = (batch.starts[at], batch.starts[at + 1] - batch.starts[at])
  offsets = batch.papers[from..]
  if count <= lanes and offsets.size >= lanes {
    widen(offsets[..lanes], base, edit list[size..size + lanes])
  } else {
    widen(offsets[..count], base, edit list[size..size + count])
  }

  size += count
}

// Drops a list's spare room, and the repeats of papers that had the term twice.
inline fn tidy(edit list: List<u32>, size: Size, papers: ProofOnly<List<Int>>) {
  proved require begins_with(list, size, papers)
  claim is_tidied(list, papers)

  list.truncate(size)
  if has_repeats(list) { list.dedup() }
}

inline fn widen(offsets: [u16], base: u32, edit papers: [u32]) {
  require papers.size == offsets.size
  proved require base % batch_size == 0 and every offset in offsets { offset < batch_size }
  claim every at, offset in offsets { papers[at] == base + offset }

  for at, offset in offsets {
    invariant every k in 0..at { papers[k] == base + offsets[k] }

    papers[at] = base | u32(offset)
  }
}

inline fn has_repeats(papers: [u32]) -> Bool {
  claim result or every at in 1..papers.size { papers[at - 1] != papers[at] }

  var found: u32 = 0
  for at in 1..papers.size { found |= u32(papers[at - 1] == papers[at]) }
  found != 0
}
