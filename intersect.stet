// Intersects lists of numbers by comparing a block of one list against a block of the other.
//
// Every list has to be ascending, with no repeats. That isn't tested here, since the test would
// cost as much as the intersection.
import masks
import ./ascending { ascends, shared, shared_weight }
import ./matches { Counter, Lister, Matches, Weigher, lanes, positions_in, weight_at }
import ./merge
import ./tally { Tally }

part proofs/intersect

// If one list is this many times as long as the other, searching it beats reading all of it.
const lopsided = 16

// How many numbers are searched for at once.
const searches = 32

// A search ends by comparing its number with a block of this many.
const last_block = 16

// Returns how many numbers are in both lists.
pub simd fn count(left: [u32], right: [u32]) -> Int {
  proved require ascends(left) and ascends(right)
  claim result == shared(left, right).size
  claim if merge.common(left, right) returns merged { result == merged.size }

  var counter = Counter {}
  find_matches(left, right, edit counter)
  proof all_are_found(counter.added, left, right)
  counter.total
}

// Returns the numbers that are in both lists, in order.
pub simd fn common(left: [u32], right: [u32]) -> List<u32> {
  proved require ascends(left) and ascends(right)
  claim result == shared(left, right)
  claim if merge.common(left, right) returns merged { result == merged }

  var lister = Lister {}
  find_matches(left, right, edit lister)
  proof all_are_found(lister.added, left, right)
  lister.found
}

// Counts the numbers that are in both lists, and adds up their weights. `weights` has one for each
// number in `left`.
pub simd fn weigh(left: [u32], weights: [u16], right: [u32]) -> Tally {
  require weights.size == left.size
  proved require ascends(left) and ascends(right)
  claim result.count == shared(left, right).size
    and result.weight == shared_weight(left, weights, right)
  claim if merge.weight(left, weights, right) returns merged { result.weight == merged }

  var weigher = Weigher { weights }
  find_matches(left, right, edit weigher)
  proof all_are_found(weigher.added, left, right)
  proof filter_sum(
    range_list(0, left.size),
    at => right.has(left[at]),
    at => weight_at(weights, at),
  )
  prove weigher.added.size == shared(left, right).size <= left.size
  prove weigher.weights == weights
  prove weigher.added.sum(at => weight_at(weights, at)) == shared_weight(left, weights, right)
  prove weigher.sums.sum() == matches.sum_of_lanes(weigher.sums)
  Tally { count: weigher.count, weight: Int(weigher.sums.sum()) + weigher.lone_sum }
}

// Adds each match once, in order.
inline fn find_matches<M: Matches>(left: [u32], right: [u32], edit found: M) {
  proved require ascends(left)
    and ascends(right)
    and found.is_for(left)
    and found.positions().size == 0
  claim found.is_for(left) and are_matches(found.positions(), left, right, 1 << 32)

  var i: Size = 0, j: Size = 0
  spec var floor = 0
  if left.size < right.size * lopsided and right.size < left.size * lopsided {
    while i + lanes <= left.size and j + lanes <= right.size {
      // The matches below the floor have been added, and all the others are still ahead.
      invariant are_matches(found.positions(), left, right, floor)
        and is_left_over(left, right, i, j, floor)

      ours = left[i..i + lanes]
      theirs = right[j..j + lanes]
      mask = compare_blocks(ours, theirs)
      spec next_floor = max(floor, min(ours[lanes - 1], theirs[lanes - 1]) + 1)
      proof block_is_added(found.positions(), left, right, i, j, mask, floor, next_floor)
      found.add(left, i, mask)
      spec floor = next_floor

      // The block that ends lower can match nothing further on. Which one that is can't be
      // predicted, so this doesn't branch.
      i += lanes * Int(ours[lanes - 1] <= theirs[lanes - 1])
      j += lanes * Int(theirs[lanes - 1] <= ours[lanes - 1])
    }
  }

  // What's left of one list is now short, so each of its numbers is looked up in the other. A
  // number that has matched can't match again, since its partner's block has been passed.
  if left.size - i <= right.size - j {
    search(left, right, i, j, true, proof_only(floor), edit found)
  } else {
    search(left, right, i, j, false, proof_only(floor), edit found)
  }
}

// Compares all 64 pairs, and returns a bit for each of our numbers that they have.
inline fn compare_blocks(ours: [u32], theirs: [u32]) -> u32 {
  require ours.size == lanes, theirs.size == lanes
  claim result < 1 << lanes and every k in 0..lanes { has_bit32(result, k) == theirs.has(ours[k]) }

  var hits = [u32(0); lanes]
  for other in 0..lanes {
    invariant every k in 0..lanes { (hits[k] != 0) == theirs[..other].has(ours[k]) }

    for k in 0..lanes {
      hits[k] |= if ours[k] == theirs[other] { u32.max_value() } else { 0 }
    }
  }

  var mask: u32 = 0
  for k in 0..lanes {
    mask |= if hits[k] != 0 { u32(1) << k } else { 0 }
  }

  mask
}

// Adds the matches of `left[i..]` with `right[j..]`, by looking up each number of the short one in
// the long one.
inline fn search<M: Matches>(
  left: [u32],
  right: [u32],
  i: Size,
  j: Size,
  is_left_short: Bool,
  floor: ProofOnly<Int>,
  edit found: M,
) {
  proved require ascends(left)
    and ascends(right)
    and found.is_for(left)
    and i <= left.size
    and j <= right.size
  proved require are_matches(found.positions(), left, right, floor)
    and is_left_over(left, right, i, j, floor)
  claim found.is_for(left) and are_matches(found.positions(), left, right, 1 << 32)

  short = if is_left_short { left[i..] } else { right[j..] }
  long = if is_left_short { right[j..] } else { left[i..] }

  // Kept for a caller's release.
  prove ascends(short) and ascends(long)

  var start: Size = 0, lows: [Size; searches] = [0; searches], first: Size = 0
  while first < short.size {
    // Kept for a caller's release.
    invariant are_matches(found.positions(), left, right, floor_at(short, first, floor))

    wanted = short[first..].first_items(searches)
    narrow(long, start, wanted, edit lows)
    for k, number in wanted {
      // Kept for a caller's release.
      invariant are_matches(found.positions(), left, right, floor_at(short, first + k, floor))

      spec below = floor_at(short, first + k, floor)
      spec next_floor = floor_at(short, first + k + 1, floor)

      // Kept for a caller's release.
      prove every other in left {
        if below <= other < next_floor and right.has(other) { other == number and long.has(number) }
      }

      if position_near(long, lows[k], number) is some(at) {
        position = i + if is_left_short { first + k } else { at }

        // Kept for a caller's release.
        proof one_is_added(found.positions(), left, right, position, below, next_floor)
        found.add(left, position, 1)
      }
    }

    start = lows[wanted.size - 1]
    first += wanted.size
  }
}

// Finds the block where each wanted number would be. Several binary searches go in step, so that
// they wait for memory together.
inline fn narrow(long: [u32], start: Size, wanted: [u32], edit lows: [Size; searches]) {
  require wanted.size <= searches
  proved require ascends(long) and start <= long.size
  proved require every number in wanted {
    every at in 0..start { long[at] < number }
  }

  claim every k, number in wanted { is_within(long, number, lows[k], last_block) }

  var span = long.size - start
  lows.fill(start)
  while span > last_block {
    // Each number can only be among the `span` from its entry in `lows`.
    invariant every k, number in wanted { is_within(long, number, lows[k], span) }

    half = span / 2
    for k, number in wanted {
      lows[k] = if long[lows[k] + half] <= number { lows[k] + half } else { lows[k] }
    }

    span -= half
  }
}

// Looks for a number that can only be in the block that starts at `low`.
inline fn position_near(numbers: [u32], low: Size, wanted: u32) -> Int? {
  claim if result is some(at) { 0 <= at < numbers.size and numbers[at] == wanted }
  claim if result is none and is_within(numbers, wanted, low, last_block) {
    not numbers.has(wanted)
  }

  if numbers.size < last_block { return numbers.find(wanted) }

  start = min(low, numbers.size - last_block)
  block = numbers[start..start + last_block]
  hits = masks.bitmask_x16(k => block[k] == wanted)
  if hits == 0 { none } else { start + hits.trailing_zeros() }
}
