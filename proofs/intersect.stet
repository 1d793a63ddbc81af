part of intersect

// Whether these are the positions in `left` of just the matches that are below `floor`, in order.
spec fn are_matches(positions: [Int], left: [u32], right: [u32], floor: Int) -> Bool {
  (every later in 0..positions.size {
    every k in 0..later { positions[k] < positions[later] }
  })
    and (every at in positions {
      0 <= at < left.size and left[at] < floor and right.has(left[at])
    })
    and every at, number in left {
      if number < floor and right.has(number) { positions.has(at) }
    }
}

// Whether the matches that aren't below `floor` are just those of `left[i..]` with `right[j..]`.
spec fn is_left_over(left: [u32], right: [u32], i: Int, j: Int, floor: Int) -> Bool {
  every k, ours in left {
    every m, theirs in right {
      if ours == theirs { (ours >= floor) == (k >= i and m >= j) }
    }
  }
}

proof fn all_are_found(positions: [Int], left: [u32], right: [u32]) {
  require are_matches(positions, left, right, 1 << 32)
  claim positions == range_list(0, left.size).filter(at => right.has(left[at]))
  claim positions.map(at => left[at]) == shared(left, right)

  all = range_list(0, left.size).filter(at => right.has(left[at]))
  filter_is(range_list(0, left.size), at => right.has(left[at]))
  prove every at in positions { range_list(0, left.size)[at] == at }
  prove every at in positions { all.has(at) }
  prove every at in all { positions.has(at) }
  prove all.strictly_sorted((a, b) => a < b)
  prove positions.strictly_sorted((a, b) => a < b)
  same_members_sorted(
    positions,
    range_list(0, left.size).filter(at => right.has(left[at])),
    (a, b) => a < b,
  )
  prove every n in 0..left.size + 1 {
    range_list(0, n).filter(at => right.has(left[at])).map(at => left[at])
      == left[..n].filter(number => right.has(number))
  }
}

proof fn block_is_added(
  positions: [Int],
  left: [u32],
  right: [u32],
  i: Int,
  j: Int,
  mask: u32,
  floor: Int,
  next_floor: Int,
) {
  require ascends(left), ascends(right), 0 <= i <= left.size - lanes, 0 <= j <= right.size - lanes
  require are_matches(positions, left, right, floor), is_left_over(left, right, i, j, floor)
  require every k in 0..lanes { has_bit32(mask, k) == right[j..j + lanes].has(left[i + k]) }
  require next_floor == max(floor, min(left[i + lanes - 1], right[j + lanes - 1]) + 1)
  claim are_matches(positions + positions_in(i, mask, lanes), left, right, next_floor)

  more = positions_in(i, mask, lanes)

  prove every at, number in left {
    if floor <= number < next_floor and right.has(number) { more.has(at) }
  }
}

// The floor once the numbers before `at` have been looked up.
spec fn floor_at(short: [u32], at: Int, floor: Int) -> Int {
  if 0 <= at < short.size { max(floor, short[at]) } else { max(floor, 1 << 32) }
}

proof fn one_is_added(
  positions: [Int],
  left: [u32],
  right: [u32],
  at: Int,
  floor: Int,
  next_floor: Int,
) {
  require ascends(left), are_matches(positions, left, right, floor)
  require 0 <= at < left.size, floor <= left[at] < next_floor, right.has(left[at])
  require every other in left {
    if floor <= other < next_floor and right.has(other) { other == left[at] }
  }

  claim are_matches(positions + positions_in(at, 1, lanes), left, right, next_floor)
}

// Whether the number can only be among the `span` from `low` on.
spec fn is_within(long: [u32], number: u32, low: Int, span: Int) -> Bool {
  0 <= low <= long.size and every at, other in long {
    (at >= low or other < number) and (at < low + span or other > number)
  }
}
