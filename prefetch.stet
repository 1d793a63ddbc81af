// Asks for papers' terms before a loop needs them.
//
// A paper's list of terms is a block of memory, and so is each name in it. A loop that has reached
// `at` calls these to ask for the lists well ahead, and for the names in those that have arrived.

pub inline fn prefetch_lists(lists: [[Text]], at: Size) {
  terms = lists.get(at + 10) else return
  for eighth in 0..8 { terms.prefetch(terms.size * eighth / 8) }
}

pub inline fn prefetch_names(lists: [[Text]], at: Size) {
  terms = lists.get(at + 3) else return
  for name in terms { name.bytes.prefetch(0) }
}
