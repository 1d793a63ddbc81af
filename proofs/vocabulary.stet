part of vocabulary

spec fn Entry.matches(self, name: [u8]) -> Bool {
  opaque
  @size == name.size <= longest_name
    and @key == key_of(name)
    and (name.size <= short_name or @middle == middle_of(name))
}

// The words of a key and a middle cover every byte of a name.
proof fn entry_matches_one_name(entry: Entry, one: [u8], other: [u8]) {
  require entry.matches(one), entry.matches(other)
  claim one == other

  size = one.size

  // Kept for a caller's release.
  if size < 8 {
    prove every k in 0..size { one[k] == other[k] }
  } else {
    step = min(8, size - 8)
    loads_same(one, 0, other, 0)
    loads_same(one, step, other, step)
    loads_same(one, size - 8 - step, other, size - 8 - step)
    loads_same(one, size - 8, other, size - 8)
    if size > short_name {
      loads_same(one, 16, other, 16)
      loads_same(one, 24, other, 24)
      loads_same(one, min(32, size - 8), other, min(32, size - 8))
    }

    prove every k in 0..size { one[k] == other[k] }
  }
}

proof fn hit_is_right(entry: Entry, slots: Map<Text, u32>, name: Str) {
  require entry.is_right(slots)
  require every slot, each in slots.entry_list() { each.value == slot }
  claim if entry.matches(name.bytes) { slots.get(name) == entry.slot }

  if entry.matches(name.bytes) {
    entry_matches_one_name(entry, name.bytes, slots.key_at(entry.slot).bytes)
  }
}
