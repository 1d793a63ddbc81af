part of census

// Whether these are just the frequent terms of the words in `start..end`.
spec fn are_frequent(found: [u32], lists: [TermList], needed: Int, start: Int, end: Int) -> Bool {
  lists_just(found, 64 * end, term => term >= 64 * start and votes(lists, term) >= needed)
}

// Each strip lies between two of the edges. This is a lemma of its own for a caller's release.
proof fn all_strips_join(strips: [List<u32>], edges: [Int], lists: [TermList], needed: Int) {
  require edges.size == strips.size + 1,
    every at, strip in strips {
      edges[0] <= edges[at] <= edges[at + 1]
        and are_frequent(strip, lists, needed, edges[at], edges[at + 1])
    }

  decreases strips.size
  claim are_frequent(strips.flat_map(strip => strip), lists, needed, edges[0], edges[strips.size])

  if strips.size > 0 {
    last = strips.size - 1
    all_strips_join(strips[..last], edges[..last + 1], lists, needed)
  }
}

spec fn rows_with(rows: [[u64]], counter: Int) -> Int { rows.count(row => is_set(row, counter)) }

spec fn digit(word: u64, k: Int) -> Int { Int(has_bit(word, k)) }

spec fn bit_of(planes: [u64], width: Int, plane: Int, counter: Int) -> Bool {
  has_bit(planes.get(plane * width + counter / 64) else 0, counter % 64)
}

// The number that a counter has in the first `count` planes.
spec fn value_of(planes: [u64], width: Int, count: Size, counter: Int) -> Int {
  decreases count
  claim 0 <= result < 1 << count

  if count == 0 { return 0 }
  value_of(planes, width, count - 1, counter)
    + if bit_of(planes, width, count - 1, counter) { 1 << (count - 1) } else { 0 }
}

spec fn lacking_in(planes: [u64], width: Int, top: Size, counter: Int) -> Int {
  if bit_of(planes, width, top, counter) {
    0
  } else {
    (1 << top) - value_of(planes, width, top, counter)
  }
}

proof fn low_bits_grow(number: Int, bit: Int) {
  require 0 <= number < 1 << 62, 0 <= bit < 62
  claim number % (1 << (bit + 1))
    == number % (1 << bit) + if (number >> bit) & 1 != 0 { 1 << bit } else { 0 }
}

proof fn same_value(ours: [u64], theirs: [u64], width: Size, count: Size, counter: Int) {
  require 0 <= counter < 64 * width, ours.size == theirs.size
  require every at in 0..min(count * width, ours.size) { ours[at] == theirs[at] }
  decreases count
  claim value_of(ours, width, count, counter) == value_of(theirs, width, count, counter)

  if count > 0 { same_value(ours, theirs, width, count - 1, counter) }
}

// Whether `added` has gone into the first `plane` planes, but for the carries out of them, and the
// other planes are as they were.
spec fn is_carried(
  first: [u64],
  now: [u64],
  width: Size,
  plane: Size,
  carries: [u64],
  added: [Int],
) -> Bool {
  now.size == first.size
    and carries.size == width
    and added.size == 64 * width
    and (every at in plane * width..now.size { now[at] == first[at] })
    and every counter, amount in added {
      value_of(now, width, plane, counter) + (if is_set(carries, counter) { 1 << plane } else { 0 })
        == value_of(first, width, plane, counter) + amount
    }
}

proof fn carry_goes_up(
  first: [u64],
  before: [u64],
  after: [u64],
  width: Size,
  plane: Size,
  carried: [u64],
  carries: [u64],
  added: [Int],
) {
  require plane < 1 << 50, is_carried(first, before, width, plane, carried, added)
  require after.size == before.size >= plane * width + width, carries.size == width
  require every at, word in before {
    plane * width <= at < plane * width + width or after[at] == word
  }

  require every at, carry in carried {
    after[plane * width + at] == before[plane * width + at] ^ carry
      and carries[at] == before[plane * width + at] & carry
  }

  claim is_carried(first, after, width, plane + 1, carries, added)

  prove every counter, amount in added {
    value_of(after, width, plane + 1, counter)
        + (if is_set(carries, counter) { 1 << (plane + 1) } else { 0 })
      == value_of(first, width, plane + 1, counter) + amount
  } by {
    same_value(before, after, width, plane, counter)
    prove bit_of(first, width, plane, counter) == bit_of(before, width, plane, counter)
  }
}

proof fn carry_is_kept(
  first: [u64],
  before: [u64],
  after: [u64],
  width: Size,
  top: Size,
  carries: [u64],
  added: [Int],
) {
  require is_carried(first, before, width, top, carries, added),
    after.size == before.size == top * width + width
  require every at in 0..top * width { after[at] == before[at] }
  require every at, carry in carries { after[top * width + at] == before[top * width + at] | carry }
  claim every counter, amount in added {
    lacking_in(after, width, top, counter)
        == max(0, lacking_in(first, width, top, counter) - amount)
      or amount < 0
  }
}

spec fn row_digit(rows: [[u64]], row: Int, at: Int, k: Int) -> Int {
  digit((rows.get(row) else []).get(at) else 0, k)
}

// Whether each bit of word `at` of the eight rows has been added to the same bit of three words.
spec fn adds_up(
  rows: [[u64]],
  at: Int,
  one: u64,
  two: u64,
  four: u64,
  ones: u64,
  twos: u64,
  fours: u64,
  eights: u64,
) -> Bool {
  every k in 0..64 {
    digit(ones, k) + 2 * digit(twos, k) + 4 * digit(fours, k) + 8 * digit(eights, k)
      == digit(one, k)
        + 2 * digit(two, k)
        + 4 * digit(four, k)
        + row_digit(rows, 0, at, k)
        + row_digit(rows, 1, at, k)
        + row_digit(rows, 2, at, k)
        + row_digit(rows, 3, at, k)
        + row_digit(rows, 4, at, k)
        + row_digit(rows, 5, at, k)
        + row_digit(rows, 6, at, k)
        + row_digit(rows, 7, at, k)
  }
}

proof fn low_planes_are_added(
  first: [u64],
  now: [u64],
  width: Size,
  carries: [u64],
  rows: [[u64]],
  added: [Int],
) {
  require rows.size == 8,
    now.size == first.size >= 3 * width,
    carries.size == width,
    added.size == 64 * width
  require every counter, amount in added { amount == rows_with(rows, counter) }
  require every at in 3 * width..now.size { now[at] == first[at] }
  require every at, carry in carries {
    adds_up(
      rows,
      at,
      first[at],
      first[width + at],
      first[2 * width + at],
      now[at],
      now[width + at],
      now[2 * width + at],
      carry,
    )
  }

  claim is_carried(first, now, width, 3, carries, added)

  prove every counter, amount in added {
    value_of(now, width, 3, counter) + 8 * Int(is_set(carries, counter))
      == value_of(first, width, 3, counter) + amount
  } by {
    at = counter / 64
    k = counter % 64
    prove every n in 0..9 {
      rows_with(rows[..n], counter) == range_list(0, n).sum(row => row_digit(rows, row, at, k))
    }

    prove amount
      == row_digit(rows, 0, at, k)
        + row_digit(rows, 1, at, k)
        + row_digit(rows, 2, at, k)
        + row_digit(rows, 3, at, k)
        + row_digit(rows, 4, at, k)
        + row_digit(rows, 5, at, k)
        + row_digit(rows, 6, at, k)
        + row_digit(rows, 7, at, k)
    prove adds_up(
      rows,
      at,
      first[at],
      first[width + at],
      first[2 * width + at],
      now[at],
      now[width + at],
      now[2 * width + at],
      carries[at],
    )
  }
}
