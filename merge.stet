// The plain merge, which says what an intersection is. The vector code in intersect.stet is proved
// equal to it and timed against it, so the two must never share code.
import ./ascending { ascends, shared, shared_weight }

// Returns the numbers that are in both ascending lists, in order.
pub fn common(left: [u32], right: [u32]) -> List<u32> {
  claim if ascends(left) and ascends(right) { result == shared(left, right) }

  spec are_in_order = ascends(left) and ascends(right)
  var found = List<u32>(), i: Size = 0, j: Size = 0
  while i < left.size and j < right.size {
    invariant if are_in_order { found == left[..i].filter(number => right.has(number)) }
    invariant if are_in_order and i < left.size {
      every k in 0..j { right[k] < left[i] }
    }

    if left[i] < right[j] {
      i += 1
    } else if left[i] > right[j] {
      j += 1
    } else {
      found.push(left[i])
      i += 1
      j += 1
    }
  }

  found
}

// Adds up the weights of the numbers in `left` that `right` has too.
pub fn weight(left: [u32], weights: [u16], right: [u32]) -> Int {
  require weights.size == left.size
  claim if ascends(left) and ascends(right) { result == shared_weight(left, weights, right) }

  both = Set.of(common(left, right))
  var total = 0
  for at, number in left {
    invariant if ascends(left) and ascends(right) {
      total == range_list(0, at).sum(k => if right.has(left[k]) { Int(weights[k]) } else { 0 })
    }

    if both.has(number) { total += weights[at] }
  }

  total
}
