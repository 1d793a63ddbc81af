// An ascending list of terms, which is stored as numbers or as bits. What the terms have in common
// is up to its owner: they may be a term's neighbors, those that it has met, or part of either.
import ./ascending { ascends, is_in, lists_highest, lists_just, shared, shared_weight }
import ./bitmap { Bitmap, is_set }
import ./intersect
import ./tally { Tally }

// A list is stored as bits if it has one term in this many, and fills a vector. The bits may then
// take four times the room, but they're far quicker to build, search and set bounds by.
const sparsest_bitmap = 128
const smallest_bitmap = 8

// If a bitmap is this many times as long as a list, searching it beats unpacking it.
const lopsided = 2

pub type TermList = sparse(List<u32>) | dense(Bitmap)

pub spec fn TermList.holds(self, term: Int) -> Bool {
  match self {
    :sparse(terms) => is_in(terms, term)
    :dense(bits) => is_set(bits.words, term)
  }
}

// Whether it's well formed for a literature of this many terms.
pub spec fn TermList.fits(self, term_count: Size) -> Bool {
  match self {
    :sparse(terms) => ascends(terms) and every term in terms { term < term_count }
    :dense(bits) => bits.words.size == bitmap.words_for(term_count)
      and every term in term_count..64 * bits.words.size { not is_set(bits.words, term) }
  }
}

pub spec fn TermList.size(self) -> Int {
  match self {
    :sparse(terms) => terms.size
    :dense(bits) => bits.size
  }
}

pub proof fn size_is_counted(list: TermList, term_count: Size) {
  require list.fits(term_count)
  claim list.size() == range_list(0, term_count).sum(term => Int(list.holds(term)))

  if list is :sparse(terms) {
    ascending.sum_over_range(terms, term_count, _ => 1, term => Int(list.holds(term)))
  }

  if list is :dense(bits) {
    ascending.sum_ends_early(
      term_count,
      64 * bits.words.size,
      term => Int(is_set(bits.words, term)),
    )
  }
}

pub spec fn TermList.is_in_order(self) -> Bool {
  if self is :sparse(terms) { ascends(terms) }
}

pub fn TermList.of(take terms: List<u32>, term_count: Size) -> TermList {
  proved require ascends(terms) and every term in terms { term < term_count }
  claim result.fits(term_count)
    and every term in 0..term_count { result.holds(term) == is_in(old terms, term) }

  if is_dense(terms.size, term_count) {
    :dense(Bitmap.of(terms, term_count))
  } else {
    :sparse(terms)
  }
}

pub fn TermList.of_bitmap(take bits: Bitmap, term_count: Size) -> TermList {
  proved require TermList.dense(bits).fits(term_count)
  claim result.fits(term_count)
    and every term in 0..term_count { result.holds(term) == is_set((old bits).words, term) }

  if is_dense(bits.size, term_count) { :dense(bits) } else { :sparse(bits.list()) }
}

fn is_dense(size: Size, term_count: Size) -> Bool {
  size >= smallest_bitmap and size >= term_count / sparsest_bitmap
}

pub fn TermList.count(self) -> Size {
  claim result == @size()

  match self {
    :sparse(terms) => terms.size
    :dense(bits) => bits.size
  }
}

pub fn TermList.list(self) -> List<u32> {
  claim every term_count: Size {
    if @fits(term_count) { lists_just(result, term_count, term => @holds(term)) }
  }

  claim if self is :sparse(terms) { result == terms }

  match self {
    :sparse(terms) => terms
    :dense(bits) => bits.list()
  }
}

pub fn TermList.has(self, term: u32) -> Bool {
  claim if @is_in_order() { result == @holds(term) }

  match self {
    :sparse(terms) => terms.get(terms.partition_point(other => other < term)) == term
    :dense(bits) => bits.has(term)
  }
}

// Counts the ascending `terms` that are among these, and adds up their `weights`.
pub fn TermList.weigh(self, terms: [u32], weights: [u16]) -> Tally {
  require weights.size == terms.size
  proved require ascends(terms) and @is_in_order()
  claim result.count == terms.count(term => @holds(term))
  claim result.weight
    == range_list(0, terms.size).sum(at => if @holds(terms[at]) { Int(weights[at]) } else { 0 })

  match self {
    :sparse(ours) => intersect.weigh(terms, weights, ours)
    :dense(bits) if bits.size < lopsided * terms.size => {
      ours = bits.list()
      prove every term in terms { ours.has(term) == @holds(term) }
      intersect.weigh(terms, weights, ours)
    }
    :dense(bits) => weigh_by_search(terms, weights, bits)
  }
}

simd fn weigh_by_search(terms: [u32], weights: [u16], bits: Bitmap) -> Tally {
  require weights.size == terms.size
  claim result.count == terms.count(term => is_set(bits.words, term))
  claim result.weight == range_list(0, terms.size)
    .sum(at => if is_set(bits.words, terms[at]) { Int(weights[at]) } else { 0 })

  var count = 0, weight = 0
  for at, term in terms {
    found = Int(bits.has(term))
    count += found
    weight += found * weights[at]
  }

  Tally { count, weight }
}

// Returns up to `limit` of the terms that both have, from the highest down.
pub fn TermList.last_common(self, other: TermList, limit: Size) -> List<u32> {
  proved require @is_in_order() and other.is_in_order()
  claim lists_highest(result, limit, 1 << 32, term => @holds(term) and other.holds(term))

  both = match (self, other) {
    (:dense(ours), :dense(theirs)) => return ours.last_common(theirs, limit)
    (:sparse(ours), :sparse(theirs)) => intersect.common(ours, theirs)
    (:sparse(terms), :dense(bits)) | (:dense(bits), :sparse(terms)) => {
      terms.filter(term => bits.has(term))
    }
  }

  prove lists_just(both, 1 << 32, term => @holds(term) and other.holds(term))
  both.last_items(limit).reversed()
}
