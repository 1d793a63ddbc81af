// What an intersection does with the matches that it finds: count them, list them or weigh them.

part proofs/matches

// Eight u32s fill an AVX2 vector.
pub const lanes = 8
const lane_bits: [u32; lanes] = [1, 2, 4, 8, 16, 32, 64, 128]

// A match is known by its position in the left list.
pub trait Matches {
  spec positions(self) -> List<Int>

  // Bit k of the mask is set if `at + k` is a match. A block that doesn't fit has just bit 0.
  add(edit self, left: [u32], at: Size, mask: u32)
    proved require mask < 1 << lanes and (mask == 1 or at + lanes <= left.size)
    proved require @is_for(left)
    claim @positions() == (old self).positions() + positions_in(at, mask, lanes)
    claim @is_for(left)

  // Whether what's been worked out is right for the positions in this list.
  spec is_for(self, left: [u32]) -> Bool
}

// The positions of the mask's first `count` bits that are set, counting from `at`.
pub spec fn positions_in(at: Int, mask: u32, count: Int) -> List<Int> {
  decreases count
  claim every p in result { at <= p < at + count and has_bit32(mask, p - at) }
  claim every p in at..at + count {
    if has_bit32(mask, p - at) { result.has(p) }
  }

  claim every later in 0..result.size {
    every k in 0..later { result[k] < result[later] }
  }

  if count <= 0 { return [] }
  before = positions_in(at, mask, count - 1)
  if has_bit32(mask, count - 1) { before + [at + count - 1] } else { before }
}

pub data Counter { total: Int = 0, added: ProofOnly<List<Int>> = proof_only([]) }

pub Counter is Matches {
  spec fn positions(self) -> List<Int> { @added }
  spec fn is_for(self, _left: [u32]) -> Bool { @total == @added.size }

  inline fn add(edit self, _left: [u32], at: Size, mask: u32) {
    @total += mask.count_ones()
    @added = proof_only(@added + positions_in(at, mask, lanes))
  }
}

pub data Lister { found: List<u32> = [], added: ProofOnly<List<Int>> = proof_only([]) }

pub Lister is Matches {
  spec fn positions(self) -> List<Int> { @added }

  spec fn is_for(self, left: [u32]) -> Bool {
    @found.size == @added.size
      and every k, at in @added { 0 <= at < left.size and @found[k] == left[at] }
  }

  inline fn add(edit self, left: [u32], at: Size, mask: u32) {
    var rest = mask
    spec var done = 0
    while rest != 0 {
      invariant 0 <= done <= lanes and @is_for(left)
      invariant @added == old @added + positions_in(at, mask, done)
      invariant every k in 0..32 { has_bit32(rest, k) == (k >= done and has_bit32(mask, k)) }

      lane = rest.trailing_zeros()
      prove every k in done..lane + 1 { positions_in(at, mask, k) == positions_in(at, mask, done) }
      @found.push(left[at + lane])
      @added = proof_only(@added + [at + lane])
      rest &= rest - 1
      spec done = lane + 1
    }

    prove every k in done..lanes + 1 { positions_in(at, mask, k) == positions_in(at, mask, done) }
  }
}

// `weights` has one for each number in the left list.
pub data Weigher {
  weights: [u16],
  count: Int = 0,
  sums: [u64; lanes] = [0; lanes],
  lone_sum: Size = 0,
  added: ProofOnly<List<Int>> = proof_only([]),
}

pub spec fn weight_at(weights: [u16], at: Int) -> Int { weights.get(at) else 0 }

pub spec fn sum_of_lanes(sums: [u64; lanes]) -> Int {
  sums[0] + sums[1] + sums[2] + sums[3] + sums[4] + sums[5] + sums[6] + sums[7]
}

pub Weigher is Matches {
  spec fn positions(self) -> List<Int> { @added }

  // No list has more than 2^48 numbers, and each weighs less than 2^16, so no lane wraps.
  spec fn is_for(self, left: [u32]) -> Bool {
    @weights.size == left.size
      and @count == @added.size
      and if @added.size <= 1 << 48 {
        sum_of_lanes(@sums) + @lone_sum == @added.sum(at => weight_at(@weights, at))
      }
  }

  inline fn add(edit self, _left: [u32], at: Size, mask: u32) {
    claim @weights == old @weights

    spec more = positions_in(at, mask, lanes)
    spec weights = @weights
    proof a_position_for_each_bit(at, mask)
    proof sum_of_block(weights, at, mask)
    prove (@added + more).sum(p => weight_at(weights, p)) <= 65_535 * (@added + more).size

    @count += mask.count_ones()
    if at + lanes <= @weights.size {
      picked = pick(@weights[at..at + lanes], mask)
      for k in 0..lanes { @sums[k] = @sums[k] +% u64(picked[k]) }
    } else {
      @lone_sum += @weights[at]  // There's no room for a block here, so this is a lone match.
    }

    @added = proof_only(@added + more)
  }
}

// Returns the weights whose bits are set, and 0 for the others.
inline fn pick(weights: [u16], mask: u32) -> [u32; lanes] {
  require weights.size == lanes
  claim every k in 0..lanes {
    result[k] == if has_bit32(mask, k) { weights[k] } else { 0 }
  }

  var picked = [u32(0); lanes]
  for k in 0..lanes { picked[k] = u32(weights[k]) }
  for k in 0..lanes {
    picked[k] = if mask & lane_bits[k] != 0 { picked[k] } else { 0 }
  }

  picked
}
