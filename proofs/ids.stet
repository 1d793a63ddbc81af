part of ids

proof fn has_no_separator(id: Str) {
  claim not id.bytes.has(separator)

  prove id.bytes.utf8() is not none
}

spec fn are_grouped(buckets: [Bucket], ids: [Text]) -> Bool {
  buckets.size == 1 << group_bits and every id: Text {
    id.is_empty() or buckets[group_of(hash_of(id))].holds(id.bytes) == ids.has(id)
  }
}

proof fn batches_have_all(batches: [List<Bucket>], all: [Text], id: Text) {
  // Only a caller's release asks for the limit on the id's size.
  require batches.size == all.size.ceil_div(batch_size), id.size <= Size.max_items()
  require every batch, buckets in batches {
    are_grouped(buckets, all[batch * batch_size..min((batch + 1) * batch_size, all.size)])
  }

  claim id.is_empty()
    or all.has(id) == any buckets in batches { buckets[group_of(hash_of(id))].holds(id.bytes) }

  if all.find(id) is some(at) {
    batch = at / batch_size
    prove id.is_empty() or batches[batch][group_of(hash_of(id))].holds(id.bytes)
  }
}
