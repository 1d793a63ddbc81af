part of matches

proof fn a_position_for_each_bit(at: Int, mask: u32) {
  require mask < 1 << lanes
  claim positions_in(at, mask, lanes).size == mask.count_ones()
}

spec fn picked_at(weights: [u16], at: Int, mask: u32, k: Int) -> Int {
  if has_bit32(mask, k) { weight_at(weights, at + k) } else { 0 }
}

proof fn sum_of_block(weights: [u16], at: Int, mask: u32) {
  claim positions_in(at, mask, lanes).sum(p => weight_at(weights, p))
    == picked_at(weights, at, mask, 0)
      + picked_at(weights, at, mask, 1)
      + picked_at(weights, at, mask, 2)
      + picked_at(weights, at, mask, 3)
      + picked_at(weights, at, mask, 4)
      + picked_at(weights, at, mask, 5)
      + picked_at(weights, at, mask, 6)
      + picked_at(weights, at, mask, 7)

  prove every n in 0..lanes + 1 {
    positions_in(at, mask, n).sum(p => weight_at(weights, p))
      == range_list(0, n).sum(k => picked_at(weights, at, mask, k))
  }
}
