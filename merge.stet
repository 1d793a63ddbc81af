// The plain merge, which says what an intersection is. The vector code in intersect.stet is tested
// and timed against it, so the two must never share code.

// Returns the numbers that are in both ascending lists, in order.
pub fn common(left: [u32], right: [u32]) -> List<u32> {
  var found = List<u32>(), i: Size = 0, j: Size = 0
  while i < left.size and j < right.size {
    if left[i] < right[j] {
      i += 1
    } else if left[i] > right[j] {
      j += 1
    } else {
      found.push(left[i])
      i += 1
      j += 1
    }
  }

  found
}

// Adds up the weights of the numbers in `left` that `right` has too.
pub fn weight(left: [u32], weights: [u16], right: [u32]) -> Int {
  require weights.size == left.size

  shared = Set.of(common(left, right))
  var total = 0
  for at, number in left {
    if shared.has(number) { total += weights[at] }
  }

  total
}

// Whether the numbers are in order, with none repeated.
pub fn is_ascending(numbers: [u32]) -> Bool {
  for at in 1..numbers.size {
    if numbers[at - 1] >= numbers[at] { return false }
  }

  true
}
