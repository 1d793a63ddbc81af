// Finds the terms that are on many lists at once.
import parallel
import sorted/numbers
import ./ascending { ascends, is_in, lists_just }
import ./bitmap { block_words, is_set }
import ./term_list { TermList }

part proofs/census

// The terms are counted in strips, one for each core, that are narrow enough to stay in its cache.
const strip_count = 4
const widest_strip = 32 * block_words

// Sorting a number takes about as long as keeping counts for this many terms.
const terms_per_sorted_number = 256

// How many of the lists have the term.
pub spec fn votes(lists: [TermList], term: Int) -> Int { lists.count(list => list.holds(term)) }

// Returns, in order, the terms in `start..end` that are on at least `needed` of the lists.
pub fn frequent(lists: [read TermList], needed: Size, start: Size, end: Size) -> List<u32> {
  require needed >= 1, start <= end
  proved require every list in lists { list.is_in_order() }
  claim lists_just(result, end, term => term >= start and votes(lists, term) >= needed)

  var found = if lists.all(list => list is :sparse(_))
      and lists.sum(list => list.count()) < end / terms_per_sorted_number {
    by_sorting(lists, needed)
  } else {
    first_word = (start / 64).round_down(block_words)
    by_counting(lists, needed, first_word, bitmap.words_for(end))
  }

  found.retain(term => start <= term < end)
  found
}

fn by_sorting(lists: [read TermList], needed: Size) -> List<u32> {
  proved require needed >= 1 and every list in lists { list.is_in_order() }
  proved require every list in lists { list is :sparse(_) }
  claim ascends(result) and every term: u32 { result.has(term) == (votes(lists, term) >= needed) }

  var all = List<u32>()
  for done, list in lists {
    invariant every term: u32 { all.count_of(term) == votes(lists[..done], term) }

    terms = list.list()

    all.append(terms)
  }

  numbers.sort_u32s(edit all)
  repeated(all, needed)
}

// Returns the terms that a sorted list has at least `needed` times.
fn repeated(all: [u32], needed: Size) -> List<u32> {
  proved require needed >= 1 and every at in 1..all.size { all[at - 1] <= all[at] }
  claim ascends(result) and every term: u32 { result.has(term) == (all.count_of(term) >= needed) }

  var found = List<u32>(), run: Size = 0
  for at, term in all {
    invariant at == 0 or run == all[..at].count_of(all[at - 1])
    invariant ascends(found) and every each in found { at > 0 and each <= all[at - 1] }
    invariant every each: u32 { found.has(each) == (all[..at].count_of(each) >= needed) }

    run = if at > 0 and all[at - 1] == term { run + 1 } else { 1 }
    prove run == all[..at].count_of(term) + 1
    if run == needed { found.push(term) }
  }

  found
}

// From here on, `start` and `end` count the words of a bitmap.
fn by_counting(lists: [read TermList], needed: Size, start: Size, end: Size) -> List<u32> {
  proved require needed >= 1 and start <= end and every list in lists { list.is_in_order() }
  claim are_frequent(result, lists, needed, start, end)

  width =
    (end - start).ceil_div(strip_count).round_up(block_words).clamp(2 * block_words, widest_strip)
  strips = parallel.filled_by((end - start).ceil_div(width), strip => {
    from = start + strip * width
    count_strip(lists, needed, from, min(from + width, end))
  })

  spec edges = range_list(0, strips.size + 1).map(strip => min(start + strip * width, end))
  proof all_strips_join(strips, edges, lists, needed)
  strips.flatten()
}

simd fn count_strip(lists: [read TermList], needed: Size, start: Size, end: Size) -> List<u32> {
  proved require needed >= 1 and start <= end and every list in lists { list.is_in_order() }
  claim are_frequent(result, lists, needed, start, end)

  var counters = Counters.new(end - start, needed), rows = List<[u64]>()
  for k, list in lists {
    // Kept for a caller's release.
    invariant counters.width == end - start and every row in rows { row.size == end - start }
    invariant every counter in 0..64 * (end - start) {
      max(0, counters.lacking(counter) - rows_with(rows, counter))
        == max(0, needed - votes(lists[..k], 64 * start + counter))
    }

    if lists.get(k + 8) is some(:sparse(terms)) { terms.prefetch(0) }

    match list {
      :dense(bits) => rows.push(bits.words[start..end])
      :sparse(terms) => counters.add_list(terms, 64 * start)
    }
  }

  blank = List.filled(end - start, u64(0))
  spec real_rows = rows
  rows.grow_to(rows.size.round_up(8), blank[..])
  prove every counter in 0..64 * (end - start) {
    rows_with(rows, counter) == rows_with(real_rows, counter)
  } by {
    // Kept for a caller's release.
    prove every n in real_rows.size..rows.size + 1 {
      rows_with(rows[..n], counter) == rows_with(real_rows, counter)
    }
  }

  spec before = counters
  for eighth in 0..rows.size / 8 {
    // Kept for a caller's release.
    invariant counters.width == end - start
    invariant every counter in 0..64 * (end - start) {
      counters.lacking(counter)
        == max(0, before.lacking(counter) - rows_with(rows[..8 * eighth], counter))
    }

    at = 8 * eighth

    // Kept for a caller's release.
    prove rows[..at + 8] == rows[..at] + rows[at..at + 8]
    for row in rows[at + 8..].first_items(8) {
      for word in 0..row.size by block_words { row.prefetch(word) }
    }

    counters.add_eight(rows[at..at + 8])
  }

  counters.full(64 * start)
}

// A counter for each bit of `width` words. Plane k has bit k of every counter, so one vector
// instruction works on hundreds of them. They start so high that the `needed`th addition carries
// into the top plane, where that bit stays set.
type Counters { width: Size, top: Size, planes: List<u64>, carries: List<u64> }
  claim 3 <= @top <= 64 and @planes.size == (@top + 1) * @width and @carries.size == @width

// How many more additions a counter needs.
spec fn Counters.lacking(self, counter: Int) -> Int {
  claim result >= 0

  lacking_in(@planes, @width, @top, counter)
}

fn Counters.new(width: Size, needed: Size) -> Counters {
  proved require needed >= 1
  claim result.width == width
    and every counter in 0..64 * width { result.lacking(counter) == needed }

  top = max(3, u64(needed).bit_width())
  first = (1 << top) - needed
  var planes = List.filled((top + 1) * width, u64(0))
  for plane in 0..top {
    invariant every at in plane * width..planes.size { planes[at] == 0 }

    // Kept for a caller's release.
    invariant every counter in 0..64 * width {
      value_of(planes, width, plane, counter) == first % (1 << plane)
    }

    spec before = planes
    if (first >> plane) & 1 != 0 {
      planes[plane * width..(plane + 1) * width].fill(u64.max_value())
    }

    proof low_bits_grow(first, plane)
    prove every counter in 0..64 * width {
      value_of(planes, width, plane + 1, counter) == first % (1 << (plane + 1))
    } by {
      same_value(before, planes, width, plane, counter)
      prove bit_of(planes, width, plane, counter) == ((first >> plane) & 1 != 0)
    }
  }

  Counters { width, top, planes, carries: List.filled(width, u64(0)) }
}

// Adds 1 to a counter for each of the terms, where the first counter is that of term `first`.
inline fn Counters.add_list(edit self, terms: [u32], first: Size) {
  proved require ascends(terms)
  claim @width == old @width
  claim every counter in 0..64 * @width {
    @lacking(counter) == max(0, (old self).lacking(counter) - Int(is_in(terms, first + counter)))
  }

  end = first + 64 * @width
  skipped = if first == 0 { 0 } else { terms.partition_point(term => term < first) }
  for term in terms[skipped..] {
    if term >= end { break }
    @add_one(term - first)
  }
}

inline fn Counters.add_one(edit self, counter: Size) {
  proved require counter < 64 * @width
  claim @width == old @width
  claim every each in 0..64 * @width {
    @lacking(each) == max(0, (old self).lacking(each) - Int(each == counter))
  }

  spec added = range_list(0, 64 * @width).map(each => Int(each == counter))
  spec blank = range_list(0, @width).map(_ => u64(0))
  var carry = u64(1) << (counter % 64)
  for plane in 0..@top {
    invariant is_carried(
      old @planes,
      @planes,
      @width,
      plane,
      blank.with_item_at(counter / 64, carry),
      added,
    )

    spec before = @planes
    spec carried = blank.with_item_at(counter / 64, carry)
    edit word = @planes[plane * @width + counter / 64]
    (word, carry) = (word ^ carry, word & carry)
    proof carry_goes_up(
      old @planes,
      before,
      @planes,
      @width,
      plane,
      carried,
      blank.with_item_at(counter / 64, carry),
      added,
    )
  }

  spec before = @planes
  @planes[@top * @width + counter / 64] |= carry
  proof carry_is_kept(
    old @planes,
    before,
    @planes,
    @width,
    @top,
    blank.with_item_at(counter / 64, carry),
    added,
  )
}

// Adds 1 to a counter for each row that has its bit.
inline fn Counters.add_eight(edit self, rows: [[u64]]) {
  claim @width == old @width
  claim every counter in 0..64 * @width {
    @lacking(counter) == max(0, (old self).lacking(counter) - rows_with(rows, counter))
  }

  width = @width
  spec added = range_list(0, 64 * width).map(counter => rows_with(rows, counter))
  add_low_planes(
    rows,
    edit @planes[..width],
    edit @planes[width..2 * width],
    edit @planes[2 * width..3 * width],
    edit @carries[..width],
  )
  proof low_planes_are_added(old @planes, @planes, width, @carries, rows, added)
  for plane in 3..@top {
    spec before = @planes
    spec carried = @carries
    add_carries(edit @planes[plane * width..plane * width + width], edit @carries[..width])
    proof carry_goes_up(old @planes, before, @planes, width, plane, carried, @carries, added)
  }

  spec before = @planes
  keep_carries(edit @planes[@top * width..@top * width + width], @carries[..width])
  proof carry_is_kept(old @planes, before, @planes, width, @top, @carries, added)
}

inline fn add_carries(edit plane: [u64], edit carries: [u64]) {
  require carries.size == plane.size
  claim every at, word in old plane {
    plane[at] == word ^ (old carries)[at] and carries[at] == word & (old carries)[at]
  }

  for at, edit word in plane {
    (word, carries[at]) = (word ^ carries[at], word & carries[at])
  }
}

inline fn keep_carries(edit plane: [u64], carries: [u64]) {
  require carries.size == plane.size
  claim every at, word in old plane { plane[at] == word | carries[at] }

  for at, edit word in plane { word |= carries[at] }
}

// Harley and Seal's tree of adders, which leaves just one bit to carry for the eight rows.
inline fn add_low_planes(
  rows: [[u64]],
  edit ones: [u64],
  edit twos: [u64],
  edit fours: [u64],
  edit eights: [u64],
) {
  require rows.size == 8, twos.size == ones.size, fours.size == ones.size, eights.size == ones.size
  claim every at in 0..ones.size {
    adds_up(
      rows,
      at,
      (old ones)[at],
      (old twos)[at],
      (old fours)[at],
      ones[at],
      twos[at],
      fours[at],
      eights[at],
    )
  }

  width = ones.size
  (a, b, c, d) = (rows[0][..width], rows[1][..width], rows[2][..width], rows[3][..width])
  (e, f, g, h) = (rows[4][..width], rows[5][..width], rows[6][..width], rows[7][..width])
  for at in 0..width {
    var one = ones[at], two = twos[at]
    low = add_bits(edit two, add_bits(edit one, a[at], b[at]), add_bits(edit one, c[at], d[at]))
    high = add_bits(edit two, add_bits(edit one, e[at], f[at]), add_bits(edit one, g[at], h[at]))
    eights[at] = add_bits(edit fours[at], low, high)
    (ones[at], twos[at]) = (one, two)
  }
}

// Adds each bit of `a` and of `b` to the same bit of `sum`, and returns the carries.
inline fn add_bits(edit sum: u64, a: u64, b: u64) -> u64 {
  claim every k in 0..64 {
    digit(sum, k) + 2 * digit(result, k) == digit(old sum, k) + digit(a, k) + digit(b, k)
  }

  either = a ^ b
  carries = (a & b) | (either & sum)
  sum ^= either
  carries
}

// Returns the numbers of the counters that have all they needed, counting from `first`.
inline fn Counters.full(self, first: Size) -> List<u32> {
  claim lists_just(
    result,
    first + 64 * @width,
    number => number >= first and @lacking(number - first) == 0,
  )

  var found = List<u32>()
  for at, word in @planes[@top * @width..] {
    bitmap.push_positions(edit found, word, first + 64 * at)
  }

  found
}
