// What the claims say about lists of numbers that are in order.

// Whether the numbers are in order, with none repeated.
pub spec fn ascends(numbers: [u32]) -> Bool {
  every later in 0..numbers.size {
    every at in 0..later { numbers[at] < numbers[later] }
  }
}

// Two ascending lists are equal if they have the same numbers.
pub proof fn same_members(ours: [u32], theirs: [u32]) {
  require ascends(ours), ascends(theirs)
  require every number in ours { theirs.has(number) }
  require every number in theirs { ours.has(number) }
  claim ours == theirs

  same_members_sorted(ours, theirs, (a, b) => a < b)
}

// The numbers of one list that the other has too.
pub spec fn shared(left: [u32], right: [u32]) -> List<u32> {
  claim every number in result { left.has(number) and right.has(number) }
  claim every number in left {
    if right.has(number) { result.has(number) }
  }

  claim if ascends(left) { ascends(result) }

  left.filter(number => right.has(number))
}

// The total weight of those numbers, where `weights` has one for each number in `left`.
pub spec fn shared_weight(left: [u32], weights: [u16], right: [u32]) -> Int {
  require weights.size == left.size

  range_list(0, left.size).sum(at => if right.has(left[at]) { Int(weights[at]) } else { 0 })
}
