// Turns each paper's list of terms into each term's list of papers.
//
// Writing straight to those lists would miss the cache at nearly every tag. So each batch of papers
// is sorted by term within a core's cache, and then each term's pieces are joined.
import parallel

// A u16 can number the papers in a batch.
const batch_size = 1 << 15

// How many terms a core joins at a time.
const group_size = 256

// Most pieces are short. They're copied as one vector, and the next piece overwrites the excess.
const lanes = 8

// Returns the ascending list of papers for each term below `term_count`. Paper p's terms are
// tags[starts[p]..starts[p + 1]], and it's listed once under a term that it repeats.
pub fn invert(tags: [u32], starts: [Size], term_count: Size) -> List<List<u32>> {
  batches = parallel.filled_by((starts.size - 1).ceil_div(batch_size), at => {
    sort_batch(tags, starts[at * batch_size..].first_items(batch_size + 1), term_count)
  })

  var lists = List.filled(term_count, List<u32>())
  lists.parallel_chunks(group_size, (first, edit group) => join(batches, first, edit group))
  lists
}

// The papers of terms[k] are papers[starts[k]..starts[k + 1]]. Terms that have none are left out.
type Batch { papers: List<u16>, terms: List<u32>, starts: List<Size> }

simd fn sort_batch(tags: [u32], paper_starts: [Size], term_count: Size) -> Batch {
  ours = tags[paper_starts[0]..paper_starts[paper_starts.size - 1]]
  var places: List<Size> = List.filled(term_count, 0)
  for term in ours { places[term] += 1 }

  // Each term is written down, and the next overwrites it if it has no papers.
  room = min(term_count, ours.size) + 1
  var terms = List.filled(room, u32(0)), starts: List<Size> = List.filled(room, 0)
  var present: Size = 0, total: Size = 0
  for term, edit place in places {
    count = replace(edit place, total)
    (terms[present], starts[present]) = (u32(term), total)
    present += Int(count > 0)
    total += count
  }

  starts[present] = total
  terms.truncate(present)

  var papers = List.filled(total, u16(0))
  for paper in 0..paper_starts.size - 1 {
    for term in tags[paper_starts[paper]..paper_starts[paper + 1]] {
      papers[places[term]] = u16(paper)
      places[term] += 1
    }
  }

  Batch { papers, terms, starts }
}

// Where a batch has the terms from `first` up to `end`.
fn Batch.positions(self, first: Size, end: Size) -> (Size, Size) {
  (@terms.partition_point(term => term < first), @terms.partition_point(term => term < end))
}

// `lists` are those of the terms from `first` on.
simd fn join(batches: [Batch], first: Size, edit lists: [List<u32>]) {
  spans = batches.map(batch => batch.positions(first, first + lists.size))
  var sizes: List<Size> = List.filled(lists.size, 0)
  for number, batch in batches {
    for at in spans[number].0..spans[number].1 {
      sizes[batch.terms[at] - first] += batch.starts[at + 1] - batch.starts[at]
    }
  }

  for at, edit list in lists { list = List.filled(sizes[at] + lanes, u32(0)) }
  sizes.fill(0)
  for number, batch in batches {
    base = u32(number * batch_size)
    for at in spans[number].0..spans[number].1 {
      term = batch.terms[at] - first
      (from, count) = (batch.starts[at], batch.starts[at + 1] - batch.starts[at])
      (offsets, to) = (batch.papers[from..], sizes[term])
      if count <= lanes and offsets.size >= lanes {
        widen(offsets[..lanes], base, edit lists[term][to..to + lanes])
      } else {
        widen(offsets[..count], base, edit lists[term][to..to + count])
      }

      sizes[term] += count
    }
  }

  for at, edit list in lists {
    list.truncate(sizes[at])
    if has_repeats(list) { list.dedup() }
  }
}

inline fn widen(offsets: [u16], base: u32, edit papers: [u32]) {
  require papers.size == offsets.size

  for at, offset in offsets { papers[at] = base | u32(offset) }
}

inline fn has_repeats(papers: [u32]) -> Bool {
  var found: u32 = 0
  for at in 1..papers.size { found |= u32(papers[at - 1] == papers[at]) }
  found != 0
}
