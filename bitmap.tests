test "a bitmap lists the numbers that it was made of" {
  numbers: List<u32> = [0, 7, 8, 63, 64, 511, 512, 1023]
  expect Bitmap.of(numbers, 1024).list() == numbers
  expect Bitmap.of([], 0).list().is_empty()

  all = List.filled_by(512, number => u32(number))
  expect Bitmap.of(all, 512).list() == all
}

test "a shortfall is returned only if it's within what's allowed" {
  ours = Bitmap.of([1, 2, 64, 4000, 4001], 4096)
  theirs = Bitmap.of([2, 3, 4001], 4096)
  weights = List.filled_by(64, word => u16(100 + word))
  expect ours.total(weights) == 100 + 100 + 101 + 162 + 162

  missing = Tally { count: 3, weight: 100 + 101 + 162 }
  expect ours.shortfall(theirs, weights, missing) == missing
  expect ours.shortfall(theirs, weights, Tally { ..missing, count: 2 }) is none
  expect ours.shortfall(theirs, weights, Tally { ..missing, weight: 362 }) is none
}
