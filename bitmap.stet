// An ascending list of numbers that's stored as a bit for each number that it might hold.
import masks

// A bitmap has a whole number of blocks, so that vector loops have no remainder.
pub const block_words = 8

// How many words `shortfall` reads before it looks at whether it can stop.
const stretch_words = 4 * block_words

// The positions of the set bits in each byte.
const bit_positions: List<[u32; 8]> = List.filled_by(256, byte => positions_in(u8(byte)))

pub type Bitmap { pub readonly words: List<u64>, pub readonly size: Size }

// Some numbers, and a total of their weights.
pub data Tally { count: Int, weight: Int }

// How many words it takes to hold numbers below `span`.
pub fn words_for(span: Size) -> Size { span.ceil_div(64).round_up(block_words) }

// The numbers have to be distinct, and below `span`.
pub fn Bitmap.of(numbers: [u32], span: Size) -> Bitmap {
  var words = List.filled(words_for(span), u64(0))
  for number in numbers { words[number / 64] |= u64(1) << (number % 64) }
  Bitmap { words, size: numbers.size }
}

// Makes a bitmap of the positions whose marks are 255, and sets all the marks to 0.
pub simd fn Bitmap.take_marks(edit marks: [u8]) -> Bitmap {
  require marks.size % (64 * block_words) == 0

  var words = List.filled(marks.size / 64, u64(0)), size: Size = 0
  for at, edit word in words {
    edit run = marks[64 * at..64 * at + 64]
    word = masks.bitmask_x64(k => run[k] >= 128)
    run.fill(0)
    size += word.count_ones()
  }

  Bitmap { words, size }
}

pub inline fn Bitmap.has(self, number: u32) -> Bool {
  (@words[number / 64] >> (number % 64)) & 1 != 0
}

// Returns the numbers in order.
pub simd fn Bitmap.list(self) -> List<u32> {
  // Each byte writes eight numbers, and the next byte overwrites those that weren't real.
  var numbers = List.filled(@size + 64, u32(0)), found: Size = 0
  positions = bit_positions[..256]
  for at, word in @words {
    if word == 0 { continue }
    for k in 0..8 {
      byte = u8.wrap(word >> (8 * k))
      start = u32(64 * at + 8 * k)
      row = positions[byte]
      edit next = numbers[found..found + 8]
      for lane in 0..8 { next[lane] = start | row[lane] }
      found += byte.count_ones()
    }
  }

  numbers.truncate(found)
  numbers
}

// Adds up our numbers' weights, where each weighs as much as its word's entry in `weights`.
pub simd fn Bitmap.total(self, weights: [u16]) -> Int {
  require weights.size == @words.size

  var total = 0
  for at, word in @words { total += word.count_ones() * weights[at] }
  total
}

// Returns up to `limit` of the numbers that both have, from the highest down.
pub fn Bitmap.last_common(self, other: Bitmap, limit: Size) -> List<u32> {
  var found = List<u32>()
  for at, word in reverse @words {
    if found.size == limit { break }
    var shared = word & other.words[at]
    while shared != 0 and found.size < limit {
      bit = shared.bit_width() - 1
      found.push(u32(64 * at + bit))
      shared ^= u64(1) << bit
    }
  }

  found
}

// Tallies our numbers that the other lacks, where each weighs as much as its word's entry in
// `weights`. Returns none if the count or the weight is more than is `allowed`.
pub simd fn Bitmap.shortfall(self, other: Bitmap, weights: [u16], allowed: Tally) -> Tally? {
  require other.words.size == @words.size, weights.size == @words.size

  var count = 0, weight = 0
  for start in 0..@words.size by stretch_words {
    end = min(start + stretch_words, @words.size)
    more = tally_missing(@words[start..end], other.words[start..end], weights[start..end])
    count += more.count
    weight += more.weight
    if count > allowed.count or weight > allowed.weight { return none }
  }

  Tally { count, weight }
}

inline fn tally_missing(ours: [u64], theirs: [u64], weights: [u16]) -> Tally {
  require ours.size <= stretch_words, theirs.size == ours.size, weights.size == ours.size

  var count = 0, weight = 0
  for at, word in ours {
    missing = (word & ~theirs[at]).count_ones()
    count += missing
    weight += missing * weights[at]
  }

  Tally { count, weight }
}

// Pushes the position of each bit that's set, counting from `first`.
pub inline fn push_positions(edit numbers: List<u32>, word: u64, first: Size) {
  var rest = word
  while rest != 0 {
    numbers.push(u32(first + rest.trailing_zeros()))
    rest &= rest - 1
  }
}

fn positions_in(byte: u8) -> [u32; 8] {
  var positions = [u32(0); 8], found = 0
  for bit in 0..8 {
    if (byte >> bit) & 1 != 0 {
      positions[found] = u32(bit)
      found += 1
    }
  }

  positions
}
