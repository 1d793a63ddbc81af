// A list that has a piece for each paper, end to end.
import ./papers { Paper }

// Whether these cut a list of this size into pieces, where piece p is starts[p]..starts[p + 1].
pub spec fn are_starts(starts: [Size], size: Int) -> Bool {
  starts.size >= 1
    and starts[0] == 0
    and starts[starts.size - 1] == size
    and every later in 0..starts.size {
      every p in 0..later + 1 { starts[p] <= starts[later] }
    }
}

// If each paper takes this much of a list, returns where each starts, and where the last one ends.
pub fn starts_of(chosen: [read Paper], size_of: pure fn(Paper) -> Size) -> List<Size> {
  claim result.size == chosen.size + 1 and are_starts(result, result[chosen.size])
  claim every p, paper in chosen { result[p + 1] == result[p] + size_of(paper) }

  var starts: List<Size> = List.filled(chosen.size + 1, 0)
  starts[1..].parallel_chunks(4096, (first, edit sizes) => {
    for at, edit size in sizes { size = size_of(chosen[first + at]) }
  })

  prove every p, paper in chosen { starts[p + 1] == size_of(paper) }
  spec sizes = starts
  var total: Size = 0
  for at, edit start in starts {
    invariant total == if at == 0 { 0 } else { starts[at - 1] }
    invariant every p in 1..at { starts[p] == starts[p - 1] + sizes[p] }

    total += start
    start = total
  }

  starts
}
