fn expect_numbered_in_order(names: [Text]) {
  var vocabulary = Vocabulary(), plain = Map<Text, u32>()
  for name in names {
    expect vocabulary.find(name) == plain.get(name)
    expect vocabulary.intern(name) == plain.get_or_insert(name, u32(plain.size))
  }

  expect vocabulary.slots.size == plain.size
  for name, slot in plain {
    expect vocabulary.find(name) == slot and vocabulary.slots.key_at(slot) == name
  }
}

test "any names" (names: List<Text>) { expect_numbered_in_order(names + names) }

test "names that differ in any one byte, or only in size, are told apart" {
  for size in 0..70 {
    variants = List.filled_by(size, at => "{"a".repeat(at)}b{"a".repeat(size - at - 1)}")
    expect_numbered_in_order(["a".repeat(size), "a".repeat(size + 1)] + variants)
  }

  expect_numbered_in_order(List.filled_by(10, size => "\u{0}".repeat(size)))
}

test "an entry is only for its own name, whichever place another is looked for in" {
  for size in 0..=longest_name {
    var cache = [free; 2]
    enter(edit cache, "a".repeat(size).bytes, 7)
    others = List.filled_by(size, at => "{"a".repeat(at)}b{"a".repeat(size - at - 1)}")
    for name in others + ["a".repeat(size), "a".repeat(size + 1), "a".repeat(size) + "\u{0}"] {
      is_found = cache.any(entry => entry.is_for(name.bytes, key_of(name.bytes)))
      expect is_found == (name == "a".repeat(size))
    }
  }
}
