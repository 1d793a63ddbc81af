// An ascending list of numbers that's stored as a bit for each number that it might hold.
import masks
import ./ascending { ascends, is_in, lists_highest, lists_just }
import ./tally { Tally }

part proofs/bitmap

// A bitmap has a whole number of blocks, so that vector loops have no remainder.
pub const block_words = 8

// How many words `shortfall` reads before it looks at whether it can stop.
const stretch_words = 4 * block_words

// The positions of the set bits in each byte.
const bit_positions = Table { rows: List.filled_by(256, byte => positions_in(u8(byte))) }

type Table { rows: List<[u32; 8]> }
  claim @rows.size == 256 and every byte, row in @rows { are_positions(row, u8(byte)) }

pub type Bitmap { pub readonly words: List<u64>, pub readonly size: Size }
  claim @size == range_list(0, 64 * @words.size).sum(number => Int(is_set(@words, number)))

pub spec fn is_set(words: [u64], number: Int) -> Bool {
  0 <= number < 64 * words.size and has_bit(words[number / 64], number % 64)
}

// What a number weighs if it counts as its word's entry in `weights`.
pub spec fn rough_weight(weights: [u16], number: Int) -> Int {
  if number < 0 { 0 } else { weights.get(number / 64) else 0 }
}

// How many of our numbers the other lacks, and what those roughly weigh.
pub spec fn Bitmap.count_missing(self, other: Bitmap) -> Int {
  range_list(0, 64 * @words.size)
    .sum(number => Int(is_set(@words, number) and not is_set(other.words, number)))
}

pub spec fn Bitmap.weigh_missing(self, other: Bitmap, weights: [u16]) -> Int {
  range_list(0, 64 * @words.size)
    .sum(number => if is_set(@words, number) and not is_set(other.words, number) {
      rough_weight(weights, number)
    } else {
      0
    })
}

// How many words it takes to hold numbers below `span`.
pub fn words_for(span: Size) -> Size { span.ceil_div(64).round_up(block_words) }

pub fn Bitmap.of(numbers: [u32], span: Size) -> Bitmap {
  proved require ascends(numbers) and every number in numbers { number < span }
  claim result.words.size == words_for(span)
  claim every number in 0..64 * words_for(span) {
    is_set(result.words, number) == is_in(numbers, number)
  }

  var words = List.filled(words_for(span), u64(0))
  for done, number in numbers {
    invariant every each in 0..64 * words.size {
      is_set(words, each) == is_in(numbers[..done], each)
    }

    words[number / 64] |= u64(1) << (number % 64)
  }

  proof ascending.sum_over_range(
    numbers,
    64 * words.size,
    _ => 1,
    number => Int(is_set(words, number)),
  )
  Bitmap { words, size: numbers.size }
}

// Makes a bitmap of the positions whose marks are 255, and sets all the marks to 0.
pub simd fn Bitmap.take_marks(edit marks: [u8]) -> Bitmap {
  require marks.size % (64 * block_words) == 0
  claim 64 * result.words.size == marks.size and every mark in marks { mark == 0 }
  claim every number, mark in old marks { is_set(result.words, number) == (mark >= 128) }

  var words = List.filled(marks.size / 64, u64(0)), size: Size = 0
  for at, edit word in words {
    invariant every number in 0..64 * at {
      marks[number] == 0 and is_set(words, number) == ((old marks)[number] >= 128)
    }

    invariant every number in 64 * at..marks.size { marks[number] == (old marks)[number] }
    invariant size == words[..at].sum(each => each.count_ones())

    edit run = marks[64 * at..64 * at + 64]
    word = masks.bitmask_x64(k => run[k] >= 128)
    run.fill(0)
    size += word.count_ones()
  }

  proof sum_by_words(
    words.size,
    at => words.get(at) else 0,
    _ => 1,
    number => Int(is_set(words, number)),
  )

  Bitmap { words, size }
}

pub inline fn Bitmap.has(self, number: u32) -> Bool {
  claim result == is_set(@words, number)

  (@words[number / 64] >> (number % 64)) & 1 != 0
}

// Returns the numbers in order.
pub simd fn Bitmap.list(self) -> List<u32> {
  claim lists_just(result, 64 * @words.size, number => is_set(@words, number))

  // Each byte writes eight numbers, and the next byte overwrites those that weren't real.
  var numbers = List.filled(@size + 64, u32(0)), found: Size = 0
  positions = bit_positions.rows[..256]
  for at, word in @words {
    if word == 0 { continue }
    for k in 0..8 {
      byte = u8.wrap(word >> (8 * k))
      start = u32(64 * at + 8 * k)
      row = positions[byte]
      spec before = numbers[..found]
      edit next = numbers[found..found + 8]
      for lane in 0..8 { next[lane] = start | row[lane] }
      prove every lane in 0..byte.count_ones() { numbers[found + lane] == start + row[lane] } by {
        or_adds(start, row[lane])
      }

      proof byte_is_listed(
        @words,
        before,
        numbers[..found + byte.count_ones()],
        start,
        row[..byte.count_ones()],
        byte,
      )
      found += byte.count_ones()
    }
  }

  numbers.truncate(found)
  numbers
}

// Adds up our numbers' weights, where each weighs as much as its word's entry in `weights`.
pub simd fn Bitmap.total(self, weights: [u16]) -> Int {
  require weights.size == @words.size
  claim result == range_list(0, 64 * @words.size)
    .sum(number => if is_set(@words, number) { rough_weight(weights, number) } else { 0 })

  var total = 0
  for at, word in @words {
    invariant total
      == range_list(0, at).sum(k => (@words.get(k) else 0).count_ones() * (weights.get(k) else 0))

    total += word.count_ones() * weights[at]
  }

  proof sum_by_words(
    @words.size,
    at => @words.get(at) else 0,
    at => weights.get(at) else 0,
    number => if is_set(@words, number) { rough_weight(weights, number) } else { 0 },
  )
  total
}

// Returns up to `limit` of the numbers that both have, from the highest down.
pub fn Bitmap.last_common(self, other: Bitmap, limit: Size) -> List<u32> {
  claim lists_highest(
    result,
    limit,
    64 * @words.size,
    number => is_set(@words, number) and is_set(other.words, number),
  )

  var found = List<u32>()
  for at, word in reverse @words {
    invariant has_highest(found, limit, @words, other.words, 64 * at)

    if found.size == limit { break }
    var shared = word & other.words[at]
    spec var end = 64
    while shared != 0 and found.size < limit {
      invariant 0 <= end <= 64 and has_highest(found, limit, @words, other.words, 64 * at + end)
      invariant every k in 0..64 {
        has_bit(shared, k) == (k < end and has_bit(word, k) and has_bit(other.words[at], k))
      }

      bit = shared.bit_width() - 1
      prove has_bit(shared, bit) and every k in bit + 1..64 { not has_bit(shared, k) }
      spec end = bit
      found.push(u32(64 * at + bit))
      shared ^= u64(1) << bit
    }
  }

  found
}

// Tallies our numbers that the other lacks, where each weighs as much as its word's entry in
// `weights`. Returns none if the count or the weight is more than is `allowed`.
pub simd fn Bitmap.shortfall(self, other: Bitmap, weights: [u16], allowed: Tally) -> Tally? {
  require other.words.size == @words.size, weights.size == @words.size
  spec count_missing = @count_missing(other)
  spec weight_missing = @weigh_missing(other, weights)
  claim if result is some(lost) {
    lost.count == count_missing and lost.weight == weight_missing
  }

  claim if @words.size > 0 {
    (result is none) == (count_missing > allowed.count or weight_missing > allowed.weight)
  }

  proof missing_by_words(self, other, weights)
  var count = 0, weight = 0, start: Size = 0
  while start < @words.size {
    invariant start <= @words.size
      and (start == 0 or (count <= allowed.count and weight <= allowed.weight))
    invariant count == count_in(@words, other.words, 0, start)
      and weight == weight_in(@words, other.words, weights, 0, start)

    end = min(start + stretch_words, @words.size)
    more = tally_missing(@words[start..end], other.words[start..end], weights[start..end])
    proof stretch_adds_up(@words, other.words, weights, start, end)
    count += more.count
    weight += more.weight
    if count > allowed.count or weight > allowed.weight { return none }
    start = end
  }

  Tally { count, weight }
}

inline fn tally_missing(ours: [u64], theirs: [u64], weights: [u16]) -> Tally {
  require ours.size <= stretch_words, theirs.size == ours.size, weights.size == ours.size
  claim result.count == count_in(ours, theirs, 0, ours.size)
    and result.weight == weight_in(ours, theirs, weights, 0, ours.size)

  var count = 0, weight = 0
  for at, word in ours {
    invariant count == count_in(ours, theirs, 0, at)
      and weight == weight_in(ours, theirs, weights, 0, at)

    missing = (word & ~theirs[at]).count_ones()
    count += missing
    weight += missing * weights[at]
  }

  Tally { count, weight }
}

// Pushes the position of each bit that's set, counting from `first`.
pub inline fn push_positions(edit numbers: List<u32>, word: u64, first: Size) {
  proved require ascends(numbers) and every number in numbers { number < first }
  claim (old numbers).is_prefix_of(numbers)
  claim lists_just(
    numbers,
    first + 64,
    number => is_in(old numbers, number) or has_bit(word, number - first),
  )

  var rest = word
  spec var done = 0
  while rest != 0 {
    invariant lists_just(
      numbers,
      first + done,
      number => is_in(old numbers, number) or has_bit(word, number - first),
    )
    invariant every k in 0..64 { has_bit(rest, k) == (k >= done and has_bit(word, k)) }

    spec done = rest.trailing_zeros() + 1
    numbers.push(u32(first + rest.trailing_zeros()))
    rest &= rest - 1
  }
}

fn positions_in(byte: u8) -> [u32; 8] {
  claim are_positions(result, byte)

  proof ones_are_counted(byte)
  var positions = [u32(0); 8], found = 0
  for bit in 0..8 {
    invariant 0 <= found <= bit and found == ones_below(byte, bit)
    invariant lists_just(positions[..found], bit, each => has_bit(byte, each))

    if (byte >> bit) & 1 != 0 {
      positions[found] = u32(bit)
      found += 1
    }
  }

  positions
}
