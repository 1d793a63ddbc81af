// Turns each paper's list of terms into each term's list of papers.
//
// Writing straight to those lists would miss the cache at nearly every tag. So each batch of papers
// is sorted by term within a core's cache, and then each term's pieces are joined.
import parallel

// A batch needs a table of every term, so it should have several tags for each.
const most_batches = 64
const tags_per_term = 8

// How many terms a core joins at a time.
const group_size = 128

// Returns the ascending list of papers for each term below `term_count`. Paper p's terms are
// tags[starts[p]..starts[p + 1]], and it's listed once under a term that it repeats.
pub fn invert(tags: [u32], starts: [Size], term_count: Size) -> List<List<u32>> {
  paper_count = starts.size - 1
  batch_count = (tags.size / (1 + tags_per_term * term_count)).clamp(1, most_batches)
  batches = parallel.filled_by(batch_count, at => {
    sort_batch(
      tags,
      starts,
      paper_count * at / batch_count,
      paper_count * (at + 1) / batch_count,
      term_count,
    )
  })

  var lists = List.filled(term_count, List<u32>())
  lists.parallel_chunks(group_size, (first, edit group) => join(batches, first, edit group))
  lists
}

// Term t's papers are papers[starts[t]..starts[t + 1]].
type Batch { papers: List<u32>, starts: List<Size> }

fn sort_batch(tags: [u32], starts: [Size], first: Size, end: Size, term_count: Size) -> Batch {
  var places: List<Size> = List.filled(term_count + 2, 0)
  for term in tags[starts[first]..starts[end]] { places[Int(term) + 2] += 1 }

  var total: Size = 0
  for edit place in places {
    total += place
    place = total
  }

  // Entry t + 1 moves from the start of term t's papers to their end, which is where the next's
  // start.
  var papers = List.filled(total, u32(0))
  for paper in first..end {
    for term in tags[starts[paper]..starts[paper + 1]] {
      edit place = places[Int(term) + 1]
      papers[place] = u32(paper)
      place += 1
    }
  }

  Batch { papers, starts: places }
}

// `lists` are those of the terms from `first` on.
fn join(batches: [Batch], first: Size, edit lists: [List<u32>]) {
  var sizes = List.filled(lists.size, 0)
  for batch in batches {
    for at, edit size in sizes {
      size += batch.starts[first + at + 1] - batch.starts[first + at]
    }
  }

  for at, edit list in lists { list.reserve_exact(sizes[at]) }
  for batch in batches {
    for at, edit list in lists {
      list.extend(batch.papers[batch.starts[first + at]..batch.starts[first + at + 1]])
    }
  }

  for edit list in lists {
    if has_repeats(list) { list.dedup() }
  }
}

simd fn has_repeats(papers: [u32]) -> Bool {
  var found: u32 = 0
  for at in 1..papers.size { found |= u32(papers[at - 1] == papers[at]) }
  found != 0
}
