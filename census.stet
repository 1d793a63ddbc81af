// Finds the terms that are on many lists of neighbors at once.
import parallel
import sorted/numbers
import ./bitmap { block_words }
import ./neighbors { Neighbors }

// The terms are counted in strips, one for each core, that are narrow enough to stay in its cache.
const strip_count = 4
const widest_strip = 32 * block_words

// Sorting a number takes about as long as keeping counts for this many terms.
const terms_per_sorted_number = 256

// Returns, in order, the terms in `start..end` that are on at least `needed` of the chosen lists.
pub fn frequent(
  lists: [Neighbors],
  chosen: [u32],
  needed: Size,
  start: Size,
  end: Size,
) -> List<u32> {
  require needed >= 1, start <= end

  var found = if chosen.all(at => lists[at] is :sparse(_))
      and chosen.sum(at => lists[at].count()) < end / terms_per_sorted_number {
    by_sorting(lists, chosen, needed)
  } else {
    first_word = (start / 64).round_down(block_words)
    by_counting(lists, chosen, needed, first_word, bitmap.words_for(end))
  }

  found.retain(term => start <= term < end)
  found
}

fn by_sorting(lists: [Neighbors], chosen: [u32], needed: Size) -> List<u32> {
  var all = chosen.flat_map(at => lists[at].list())
  numbers.sort_u32s(edit all)
  all.chunks_by(term => term).filter_map(run => run.get(needed - 1))
}

// From here on, `start` and `end` count the words of a bitmap.
fn by_counting(
  lists: [Neighbors],
  chosen: [u32],
  needed: Size,
  start: Size,
  end: Size,
) -> List<u32> {
  width =
    (end - start).ceil_div(strip_count).round_up(block_words).clamp(2 * block_words, widest_strip)
  strips = parallel.filled_by((end - start).ceil_div(width), strip => {
    from = start + strip * width
    count_strip(lists, chosen, needed, from, min(from + width, end))
  })

  strips.flatten()
}

simd fn count_strip(
  lists: [Neighbors],
  chosen: [u32],
  needed: Size,
  start: Size,
  end: Size,
) -> List<u32> {
  var counters = Counters.new(end - start, needed), rows = List<[u64]>()
  for k, at in chosen {
    if chosen.get(k + 16) is some(far) { lists.prefetch(far) }
    if chosen.get(k + 8) is some(near) and lists[near] is :sparse(terms) { terms.prefetch(0) }

    match lists[at] {
      :dense(bits) => rows.push(bits.words[start..end])
      :sparse(terms) => {
        skipped = if start == 0 { 0 } else { terms.partition_point(term => term < 64 * start) }
        for term in terms[skipped..] {
          if term >= 64 * end { break }
          counters.add_one(term - 64 * start)
        }
      }
    }
  }

  blank = List.filled(end - start, u64(0))
  rows.grow_to(rows.size.round_up(8), blank[..])
  for at in 0..rows.size by 8 {
    for row in rows[at + 8..].first_items(8) {
      for word in 0..row.size by block_words { row.prefetch(word) }
    }

    counters.add_eight(rows[at..at + 8])
  }

  counters.full(64 * start)
}

// A counter for each bit of `width` words. Plane k has bit k of every counter, so one vector
// instruction works on hundreds of them. They start so high that the `needed`th addition carries
// into the top plane, where that bit stays set.
type Counters { width: Size, top: Size, planes: List<u64>, carries: List<u64> }

fn Counters.new(width: Size, needed: Size) -> Counters {
  top = max(3, u64(needed).bit_width())
  first = (1 << top) - needed
  var planes = List.filled((top + 1) * width, u64(0))
  for plane in 0..top {
    if (first >> plane) & 1 != 0 { planes.chunk(plane, width).fill(u64.max_value()) }
  }

  Counters { width, top, planes, carries: List.filled(width, u64(0)) }
}

inline fn Counters.add_one(edit self, counter: Size) {
  var carry = u64(1) << (counter % 64)
  for plane in 0..@top {
    edit word = @planes[plane * @width + counter / 64]
    (word, carry) = (word ^ carry, word & carry)
  }

  @planes[@top * @width + counter / 64] |= carry
}

// Adds 1 to a counter for each row that has its bit.
inline fn Counters.add_eight(edit self, rows: [[u64]]) {
  width = @width
  edit carries = @carries[..width]
  add_low_planes(
    rows,
    edit @planes[..width],
    edit @planes[width..2 * width],
    edit @planes[2 * width..3 * width],
    edit carries,
  )
  for plane in 3..@top {
    for at, edit word in @planes.chunk(plane, width) {
      (word, carries[at]) = (word ^ carries[at], word & carries[at])
    }
  }

  for at, edit word in @planes.chunk(@top, width) { word |= carries[at] }
}

// Harley and Seal's tree of adders, which leaves just one bit to carry for the eight rows.
inline fn add_low_planes(
  rows: [[u64]],
  edit ones: [u64],
  edit twos: [u64],
  edit fours: [u64],
  edit eights: [u64],
) {
  require rows.size == 8, twos.size == ones.size, fours.size == ones.size, eights.size == ones.size

  width = ones.size
  (a, b, c, d) = (rows[0][..width], rows[1][..width], rows[2][..width], rows[3][..width])
  (e, f, g, h) = (rows[4][..width], rows[5][..width], rows[6][..width], rows[7][..width])
  for at in 0..width {
    var one = ones[at], two = twos[at]
    low = add_bits(edit two, add_bits(edit one, a[at], b[at]), add_bits(edit one, c[at], d[at]))
    high = add_bits(edit two, add_bits(edit one, e[at], f[at]), add_bits(edit one, g[at], h[at]))
    eights[at] = add_bits(edit fours[at], low, high)
    (ones[at], twos[at]) = (one, two)
  }
}

// Adds each bit of `a` and of `b` to the same bit of `sum`, and returns the carries.
inline fn add_bits(edit sum: u64, a: u64, b: u64) -> u64 {
  either = a ^ b
  carries = (a & b) | (either & sum)
  sum ^= either
  carries
}

// Returns the numbers of the counters that have all they needed, counting from `first`.
inline fn Counters.full(self, first: Size) -> List<u32> {
  var found = List<u32>()
  for at, word in @planes.chunk(@top, @width) {
    bitmap.push_positions(edit found, word, first + 64 * at)
  }

  found
}
