part of postings

// How many of the tags in `from..to` are this term.
spec fn times(tags: [u32], term: Int, from: Int, to: Int) -> Int {
  decreases to - from
  claim result >= 0
  claim if 0 <= from and to <= tags.size {
    (result > 0) == any at in from..to { tags[at] == term }
  }

  if to <= from {
    0
  } else {
    times(tags, term, from, to - 1) + Int(0 < to <= tags.size and tags[to - 1] == term)
  }
}

proof fn times_add_up(tags: [u32], term: Int, from: Int, middle: Int, to: Int) {
  require from <= middle <= to
  claim times(tags, term, from, to)
    == times(tags, term, from, middle) + times(tags, term, middle, to)
}

// The papers in `first..end` that have the term, each as many times as it has it.
spec fn papers_with(tags: [u32], starts: [Size], term: Int, first: Int, end: Int) -> List<Int> {
  require 0 <= first <= end < starts.size
  decreases end - first
  claim if are_starts(starts, tags.size) {
    result.size == times(tags, term, starts[first], starts[end])
  } by {
    if first < end {
      times_add_up(tags, term, starts[first], starts[end - 1], starts[end])
    }
  }

  if end == first { return [] }
  copies = range_list(0, times(tags, term, starts[end - 1], starts[end])).map(_ => end - 1)
  papers_with(tags, starts, term, first, end - 1) + copies
}

spec fn never_falls(numbers: [Int]) -> Bool {
  every later in 0..numbers.size {
    every at in 0..later { numbers[at] <= numbers[later] }
  }
}

proof fn papers_are_right(tags: [u32], starts: [Size], term: Int, end: Int) {
  require are_starts(starts, tags.size), 0 <= end < starts.size
  decreases end

  spec papers = papers_with(tags, starts, term, 0, end)
  claim every paper in papers { paper < end and has_tag(tags, starts, paper, term) }
  claim every paper in 0..end {
    if has_tag(tags, starts, paper, term) { papers.has(paper) }
  }

  claim never_falls(papers)

  if end > 0 { papers_are_right(tags, starts, term, end - 1) }
}

proof fn papers_add_up(tags: [u32], starts: [Size], term: Int, middle: Int, end: Int) {
  require 0 <= middle <= end < starts.size
  claim papers_with(tags, starts, term, 0, end)
    == papers_with(tags, starts, term, 0, middle) + papers_with(tags, starts, term, middle, end)
}

// Whether pieces of these sizes at these places are in order, and end by `total`.
spec fn are_apart(places: [Size], counts: [Size], total: Int) -> Bool {
  places.size == counts.size and every later, place in places {
    place + counts[later] <= total and every at in 0..later { places[at] + counts[at] <= place }
  }
}

// Whether the batch that starts at paper `base` has these papers from `place` on.
spec fn is_at(offsets: [u16], place: Size, papers: [Int], base: Int) -> Bool {
  place + papers.size <= offsets.size
    and every at in place..place + papers.size { base + offsets[at] == papers[at - place] }
}

// A term's papers in the batch that starts at paper `base`.
spec fn Batch.papers_of(self, term: Int, base: Int) -> List<Int> {
  k = @terms.find_where(listed => listed == term) else return []
  @papers[@starts[k]..@starts[k + 1]].map(offset => base + offset)
}

// A term's papers in the first `count` batches.
spec fn joined(batches: [Batch], term: Int, count: Int) -> List<Int> {
  require 0 <= count <= batches.size
  decreases count

  if count == 0 { return [] }
  joined(batches, term, count - 1) + batches[count - 1].papers_of(term, (count - 1) * batch_size)
}

spec fn begins_with(list: [u32], size: Size, papers: [Int]) -> Bool {
  size <= list.size and list[..size] == papers
}

// Whether the list is these papers without their repeats, if they're in order.
spec fn is_tidied(list: [u32], papers: [Int]) -> Bool {
  if never_falls(papers) {
    ascends(list) and (every listed in list { papers.has(listed) }) and every paper in papers {
      any listed in list { listed == paper }
    }
  }
}

proof fn all_are_joined(batches: [Batch], tags: [u32], starts: [Size], term_count: Int) {
  require are_starts(starts, tags.size), batches.size == (starts.size - 1).ceil_div(batch_size)
  require every at, batch in batches {
    every term in 0..term_count {
      batch.papers_of(term, at * batch_size) == papers_with(
        tags,
        starts,
        term,
        at * batch_size,
        min((at + 1) * batch_size, starts.size - 1),
      )
    }
  }

  claim every term in 0..term_count {
    papers = joined(batches, term, batches.size)
    never_falls(papers)
      and (every paper in papers { has_tag(tags, starts, paper, term) })
      and every paper in 0..starts.size - 1 {
        if has_tag(tags, starts, paper, term) { papers.has(paper) }
      }
  } by {
    prove every count in 0..batches.size + 1 {
      joined(batches, term, count)
        == papers_with(tags, starts, term, 0, min(count * batch_size, starts.size - 1))
    } by {
      if count > 0 {
        papers_add_up(
          tags,
          starts,
          term,
          (count - 1) * batch_size,
          min(count * batch_size, starts.size - 1),
        )
      }
    }

    papers_are_right(tags, starts, term, starts.size - 1)
  }
}
