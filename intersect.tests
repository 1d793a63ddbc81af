import random

fn expect_same_as_merge(left: [u32], right: [u32]) {
  shared = merge.common(left, right)
  expect count(left, right) == shared.size
  expect common(left, right) == shared

  weights = List.filled_by(left.size, at => u16(65_535 - at * 251 % 65_536))
  weight = merge.weight(left, weights, right)
  expect weigh(left, weights, right) == Tally { count: shared.size, weight }
}

fn expect_same_both_ways(left: [u32], right: [u32]) {
  expect_same_as_merge(left, right)
  expect_same_as_merge(right, left)
}

fn ascending(take numbers: List<u32>) -> List<u32> {
  numbers.sort()
  numbers.dedup()
  numbers
}

fn run(from: Int, size: Int, step: Int = 1) -> List<u32> {
  List.filled_by(size, k => u32(from + k * step))
}

test "the plain merge finds the shared numbers" {
  expect merge.common([1, 3, 5, 9], [0, 3, 4, 9, 12]) == [3, 9]
  expect merge.weight([1, 3, 5, 9], [1, 20, 300, 4000], [0, 3, 4, 9, 12]) == 4020
  expect merge.common([], [1]).is_empty()
}

test "any two lists" (left: List<u32>, right: List<u32>) {
  expect_same_both_ways(ascending(left), ascending(right))
}

test "every pair of sizes around the ends of blocks" {
  for left_size in 0..26 {
    for right_size in 0..26 {
      expect_same_as_merge(run(0, left_size), run(0, right_size))
      expect_same_as_merge(run(0, left_size, 2), run(3, right_size, 3))
    }
  }
}

test "a lone match is found in every pair of lanes" {
  for ours in 0..17 {
    for theirs in 0..17 {
      left = run(100 - 2 * ours, 17, 2)
      right = List.filled_by(17, k => u32(100 + 2 * (k - theirs) + (k - theirs).sign()))
      expect common(left, right) == [100]
    }
  }
}

test "numbers are compared unsigned, up to the largest" {
  expect_same_both_ways(run((1 << 31) - 20, 40), run((1 << 31) - 30, 30, 2))
  expect_same_both_ways(run((1 << 32) - 40, 40), run((1 << 32) - 47, 24, 2))
  expect_same_both_ways(run(0, 16) + run((1 << 32) - 16, 16), run((1 << 32) - 24, 24))
}

test "a search finds a number at every position of a long list" {
  long = run(10, 300, 2)
  for number in 0..620 { expect_same_both_ways([u32(number)], long) }
}

test "lists of every shape, from sparse to dense and from even to lopsided" (seed: u64) {
  var rng = random.new(seed)
  size = 1 + rng.below(1500)
  span = size << rng.below(5)
  long = List.filled_by(size, _ => u32(rng.below(span)))
  short = List.filled_by(size >> rng.below(9), _ => u32(rng.below(span)))
  expect_same_both_ways(ascending(long), ascending(short))
}
