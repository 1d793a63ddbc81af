part of bitmap

spec fn ones_below(word: u64, end: Int) -> Int {
  range_list(0, end).sum(bit => Int(has_bit(word, bit)))
}

proof fn ones_are_counted(word: u64) {
  claim word.count_ones() == ones_below(word, 64)
  claim if word < 256 { word.count_ones() == ones_below(word, 8) }
}

pub proof fn lowest_bit(word: u64) {
  require word != 0
  claim has_bit(word, word.trailing_zeros())
    and every k in 0..word.trailing_zeros() { not has_bit(word, k) }
  claim every k in 0..64 {
    has_bit(word & (word - 1), k) == (k > word.trailing_zeros() and has_bit(word, k))
  }
}

proof fn or_adds(start: u32, bit: u32) {
  require start % 8 == 0, bit < 8
  claim start | bit == start + bit by bits
}

// A sum over the bits that are set can be taken a word at a time.
proof fn sum_by_words(
  count: Int,
  word_at: fn(Int) -> u64,
  weight_at: fn(Int) -> Int,
  value: fn(Int) -> Int,
) {
  require count >= 0
  require every number in 0..64 * count {
    value(number)
      == if has_bit(word_at(number / 64), number % 64) { weight_at(number / 64) } else { 0 }
  }

  decreases count
  claim range_list(0, 64 * count).sum(value)
    == range_list(0, count).sum(at => word_at(at).count_ones() * weight_at(at))

  if count > 0 {
    last = count - 1
    sum_by_words(last, word_at, weight_at, value)
    ones_are_counted(word_at(last))
    prove every bit in 0..65 {
      range_list(0, 64 * last + bit).sum(value)
        == range_list(0, 64 * last).sum(value) + ones_below(word_at(last), bit) * weight_at(last)
    }
  }
}

proof fn byte_is_listed(
  words: [u64],
  before: [u32],
  after: [u32],
  start: Int,
  row: [u32],
  byte: u8,
) {
  require start >= 0, lists_just(before, start, number => is_set(words, number))
  require lists_just(row, 8, bit => has_bit(byte, bit)),
    every bit in 0..8 { has_bit(byte, bit) == is_set(words, start + bit) }
  require after == before + row.map(bit => start + bit)
  claim lists_just(after, start + 8, number => is_set(words, number))

  prove every number in start..start + 8 {
    if is_set(words, number) { is_in(after, number) }
  }
}

// Whether these are the highest of the numbers that both have, from `start` on.
spec fn has_highest(found: [u32], limit: Int, ours: [u64], theirs: [u64], start: Int) -> Bool {
  lists_highest(
    found,
    limit,
    64 * ours.size,
    number => number >= start and is_set(ours, number) and is_set(theirs, number),
  )
}

spec fn missing_at(ours: [u64], theirs: [u64], at: Int) -> u64 {
  (ours.get(at) else 0) & ~(theirs.get(at) else 0)
}

spec fn count_in(ours: [u64], theirs: [u64], start: Int, end: Int) -> Int {
  range_list(start, end).sum(at => missing_at(ours, theirs, at).count_ones())
}

spec fn weight_in(ours: [u64], theirs: [u64], weights: [u16], start: Int, end: Int) -> Int {
  range_list(start, end)
    .sum(at => missing_at(ours, theirs, at).count_ones() * (weights.get(at) else 0))
}

proof fn missing_by_words(ours: Bitmap, theirs: Bitmap, weights: [u16]) {
  require theirs.words.size == ours.words.size
  claim ours.count_missing(theirs) == count_in(ours.words, theirs.words, 0, ours.words.size)
  claim ours.weigh_missing(theirs, weights)
    == weight_in(ours.words, theirs.words, weights, 0, ours.words.size)

  sum_by_words(
    ours.words.size,
    at => missing_at(ours.words, theirs.words, at),
    _ => 1,
    number => Int(is_set(ours.words, number) and not is_set(theirs.words, number)),
  )
  sum_by_words(
    ours.words.size,
    at => missing_at(ours.words, theirs.words, at),
    at => weights.get(at) else 0,
    number => if is_set(ours.words, number) and not is_set(theirs.words, number) {
      rough_weight(weights, number)
    } else {
      0
    },
  )
}

proof fn stretch_adds_up(ours: [u64], theirs: [u64], weights: [u16], start: Int, end: Int) {
  require 0 <= start <= end <= ours.size, theirs.size == ours.size, weights.size == ours.size
  claim count_in(ours, theirs, 0, start)
      + count_in(ours[start..end], theirs[start..end], 0, end - start)
    == count_in(ours, theirs, 0, end)
    <= count_in(ours, theirs, 0, ours.size)
  claim weight_in(ours, theirs, weights, 0, start)
      + weight_in(ours[start..end], theirs[start..end], weights[start..end], 0, end - start)
    == weight_in(ours, theirs, weights, 0, end)
    <= weight_in(ours, theirs, weights, 0, ours.size)

  prove every n in 0..end - start + 1 {
    count_in(ours, theirs, 0, start) + count_in(ours[start..end], theirs[start..end], 0, n)
      == count_in(ours, theirs, 0, start + n)
  }

  prove every n in 0..end - start + 1 {
    weight_in(ours, theirs, weights, 0, start)
        + weight_in(ours[start..end], theirs[start..end], weights[start..end], 0, n)
      == weight_in(ours, theirs, weights, 0, start + n)
  }

  prove every n in end..ours.size + 1 {
    count_in(ours, theirs, 0, end) <= count_in(ours, theirs, 0, n)
  }
}

spec fn are_positions(row: [u32; 8], byte: u8) -> Bool {
  byte.count_ones() <= 8 and lists_just(row[..byte.count_ones()], 8, bit => has_bit(byte, bit))
}
