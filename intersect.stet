// Intersects lists of numbers by comparing a block of one list against a block of the other.
//
// Every list has to be ascending, with no repeats. That isn't tested here, since the test would
// cost as much as the intersection.
import masks
import ./merge

// Eight u32s fill an AVX2 vector.
const lanes = 8
const lane_bits: [u32; lanes] = [1, 2, 4, 8, 16, 32, 64, 128]

// If one list is this many times as long as the other, searching it beats reading all of it.
const lopsided = 16

// How many numbers are searched for at once.
const searches = 32

// A search ends by comparing its number with a block of this many.
const last_block = 16

pub data Overlap { count: Int, weight: Int }

// Returns how many numbers are in both lists.
pub simd fn count(left: [u32], right: [u32]) -> Int {
  tested claim if merge.is_ascending(left) and merge.is_ascending(right) {
    result == merge.common(left, right).size
  }

  var total = 0
  each_match(left, right, (_, mask) => { total += mask.count_ones() })
  total
}

// Returns the numbers that are in both lists, in order.
pub simd fn common(left: [u32], right: [u32]) -> List<u32> {
  tested claim if merge.is_ascending(left) and merge.is_ascending(right) {
    result == merge.common(left, right)
  }

  var found = List<u32>()
  each_match(left, right, (at, mask) => {
    var rest = mask
    while rest != 0 {
      found.push(left[at + rest.trailing_zeros()])
      rest &= rest - 1
    }
  })

  found
}

// Counts the numbers that are in both lists, and adds up their weights. `weights` has one for each
// number in `left`.
pub simd fn weigh(left: [u32], weights: [u16], right: [u32]) -> Overlap {
  require weights.size == left.size

  tested claim if merge.is_ascending(left) and merge.is_ascending(right) {
    result.count == merge.common(left, right).size
      and result.weight == merge.weight(left, weights, right)
  }

  // A lane gets fewer than 2^32 weights, each below 2^16, so its sum can't wrap.
  var matches = 0, sums = [u64(0); lanes], lone_sum = 0
  each_match(left, right, (at, mask) => {
    matches += mask.count_ones()
    if at + lanes <= weights.size {
      var picked = [u32(0); lanes]
      for k in 0..lanes { picked[k] = u32(weights[at + k]) }
      for k in 0..lanes {
        picked[k] = if mask & lane_bits[k] != 0 { picked[k] } else { 0 }
      }

      for k in 0..lanes { sums[k] = sums[k] +% u64(picked[k]) }
    } else {
      lone_sum += weights[at]  // There's no room for a block here, so this is a lone match.
    }
  })

  Overlap { count: matches, weight: Int(sums.sum()) + lone_sum }
}

// Reports each match once, in order. Bit k of the mask is set if `left[at + k]` is a match.
inline fn each_match(left: [u32], right: [u32], visit: fn(Size, u32)) {
  var i: Size = 0, j: Size = 0
  if left.size < right.size * lopsided and right.size < left.size * lopsided {
    while i + lanes <= left.size and j + lanes <= right.size {
      ours = left[i..i + lanes]
      theirs = right[j..j + lanes]
      visit(i, compare_blocks(ours, theirs))

      // The block that ends lower can match nothing further on. Which one that is can't be
      // predicted, so this doesn't branch.
      i += lanes * Int(ours[lanes - 1] <= theirs[lanes - 1])
      j += lanes * Int(theirs[lanes - 1] <= ours[lanes - 1])
    }
  }

  // What's left of one list is now short, so each of its numbers is looked up in the other. A
  // number that has matched can't match again, since its partner's block has been passed.
  if left.size - i <= right.size - j {
    each_found(left[i..], right[j..], (at, _) => visit(i + at, 1))
  } else {
    each_found(right[j..], left[i..], (_, at) => visit(i + at, 1))
  }
}

// Compares all 64 pairs, and returns a bit for each of our numbers that they have.
inline fn compare_blocks(ours: [u32], theirs: [u32]) -> u32 {
  require ours.size == lanes, theirs.size == lanes

  var hits = [u32(0); lanes]
  for other in 0..lanes {
    for k in 0..lanes {
      hits[k] |= if ours[k] == theirs[other] { u32.max_value() } else { 0 }
    }
  }

  var mask: u32 = 0
  for k in 0..lanes {
    mask |= if hits[k] != 0 { u32(1) << k } else { 0 }
  }

  mask
}

// Looks up each of the short list's numbers in the long one, and reports both positions of each
// that's there. Several binary searches go in step, so that they wait for memory together.
inline fn each_found(short: [u32], long: [u32], visit: fn(Size, Size)) {
  var start: Size = 0, lows: [Size; searches] = [0; searches]
  for first in 0..short.size by searches {
    wanted = short[first..].first_items(searches)

    // Each number can only be among the `span` from its entry in `lows`.
    var span = long.size - start
    lows.fill(start)
    while span > last_block {
      half = span / 2
      for k, number in wanted {
        lows[k] = if long[lows[k] + half] <= number { lows[k] + half } else { lows[k] }
      }

      span -= half
    }

    for k, number in wanted {
      if position_near(long, lows[k], number) is some(at) { visit(first + k, at) }
    }

    start = lows[wanted.size - 1]
  }
}

// Looks for a number that can only be in the block that starts at `low`.
inline fn position_near(numbers: [u32], low: Size, wanted: u32) -> Int? {
  if numbers.size < last_block { return numbers.find(wanted) }

  start = min(low, numbers.size - last_block)
  block = numbers[start..start + last_block]
  hits = masks.bitmask_x16(k => block[k] == wanted)
  if hits == 0 { none } else { start + hits.trailing_zeros() }
}
