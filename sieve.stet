// A quick test of whether a paper might have both terms of one of some pairs. It never wrongly says
// no.
import ./prefetch { prefetch_lists, prefetch_names }

const place_bits = 11

pub type Sieve {
  // The first term of all the pairs, if that's the same. Most other names differ from it in size,
  // and then their bytes needn't be read.
  only_first: Str?,

  // Pair n sets bit n % 32 at its first term's place, and the bit 32 above that at its second's.
  places: List<u64>,
}
  claim @places.size == 1 << place_bits

// Whether a paper with both of these terms is sure to pass.
pub spec fn Sieve.admits(self, first: Str, second: Str) -> Bool {
  (@only_first is none or @only_first == first)
    and any bit in 0..32 { is_marked(@places, first, second, bit) }
}

spec fn is_marked(places: [u64], first: Str, second: Str, bit: Int) -> Bool {
  places.size == 1 << place_bits
    and has_bit(places[place_of(first.bytes)], bit)
    and has_bit(places[place_of(second.bytes)], 32 + bit)
}

pub fn Sieve.new(pairs: [(Str, Str)]) -> Sieve {
  claim every pair in pairs { result.admits(pair.0, pair.1) }

  var places = List.filled(1 << place_bits, u64(0))
  for n, (first, second) in pairs {
    invariant every k in 0..n { is_marked(places, pairs[k].0, pairs[k].1, k % 32) }

    places[place_of(first.bytes)] |= u64(1) << (n % 32)
    places[place_of(second.bytes)] |= u64(1) << (32 + n % 32)
  }

  only_first = if pairs.first() is some((first, _)) and pairs.all(pair => pair.0 == first) {
    first
  } else {
    none
  }

  Sieve { only_first, places }
}

pub spec fn Sieve.admits_some(self, terms: [Text]) -> Bool {
  any first in terms {
    any second in terms { @admits(first, second) }
  }
}

// Returns the positions of the lists of terms that might have a pair.
pub simd fn Sieve.sift(self, lists: [[Text]]) -> List<Size> {
  claim every at, terms in lists {
    if @admits_some(terms) { result.has(at) }
  }

  var passed = List<Size>()
  for at, terms in lists {
    prefetch_lists(lists, at)
    if @only_first is some(first) {
      if not terms.has(first) { continue }
    } else {
      prefetch_names(lists, at)
    }

    var seen: u64 = 0
    for done, name in terms {
      invariant every k in 0..done {
        every bit in 0..64 {
          if has_bit(@places[place_of(terms[k].bytes)], bit) { has_bit(seen, bit) }
        }
      }

      seen |= @places[place_of(name.bytes)]
    }

    if seen & (seen >> 32) != 0 { passed.push(at) }
  }

  passed
}

inline fn place_of(name: [u8]) -> Size {
  claim result < 1 << place_bits

  ends = if name.size < 4 {
    name.load_le64_padded()
  } else {
    u64(name.load_le32(0)) | (u64(name.load_le32(name.size - 4)) << 32)
  }

  Int(((ends +% u64(name.size)) *% 0x9e37_79b9_7f4a_7c15) >> (64 - place_bits))
}
