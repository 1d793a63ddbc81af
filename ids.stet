// The ids of an index's papers, for a replay to look later ones up in. A Set<Text> would take an
// allocation for each, so they're packed in buckets, and a lookup reads through one of those.
import parallel
import ./citing { Citations }
import ./hashing { group_bits, group_of, hash_of }
import ./papers { Citation }

part proofs/ids

// No text has this among its bytes.
const separator: u8 = 0xff

// A bucket holds about this many bytes.
const bucket_size = 256

// How many papers a core takes at a time.
const batch_size = 1 << 15

// An id's hash picks a group, and then one of its buckets. Each group is filled by one core.
pub type Ids { groups: List<Group> }
  claim @groups.size == 1 << group_bits

type Group { buckets: List<Bucket> }
  claim @buckets.size >= 1

// Each id comes after a separator.
type Bucket { bytes: List<u8> = [] }

pub spec fn Ids.lacks(self, id: Text) -> Bool {
  not id.is_blank() and not @groups[group_of(hash_of(id))].holds(id.bytes)
}

pub spec fn Ids.are_of(self, all: [Citation]) -> Bool {
  every id: Text {
    @lacks(id) == (not id.is_blank() and every citation in all { citation.id != id })
  }
}

pub fn Ids.of(citations: any Citations) -> Ids {
  claim result.are_of(citations.all())

  spec all = citations.all().map(citation => citation.id)
  batches = parallel.filled_by(citations.count().ceil_div(batch_size), batch => {
    first = batch * batch_size
    size = min(batch_size, citations.count() - first)
    ours = List.filled_by(size, at => citations.id(u32(first + at)))
    prove ours.map(id => copy id) == all[first..first + size]
    by_group(ours)
  })

  prove every batch, buckets in batches {
    are_grouped(buckets, all[batch * batch_size..min((batch + 1) * batch_size, all.size)])
  }

  ids = Ids { groups: parallel.filled_by(1 << group_bits, group => Group.of(batches, group)) }

  // This fact is in two steps for a caller's release.
  prove every id: Text { ids.lacks(id) == (not id.is_blank() and not all.has(id)) } by {
    batches_have_all(batches, all, id)
  }

  prove every id: Text {
    ids.lacks(id) == (not id.is_blank() and every citation in citations.all() { citation.id != id })
  }

  ids
}

// Whether an id is neither blank nor one of these.
pub fn Ids.is_new(self, id: Str) -> Bool {
  claim result == @lacks(id)

  not id.is_blank() and not @groups[group_of(hash_of(id))].has(id.bytes)
}

// Returns a bucket for each group.
fn by_group(ids: [Str]) -> List<Bucket> {
  claim are_grouped(result, ids.map(id => copy id))

  var buckets = List.filled(1 << group_bits, Bucket {})
  for at, id in ids {
    invariant are_grouped(buckets, ids[..at].map(each => copy each))

    if ids.get(at + 16) is some(ahead) { ahead.bytes.prefetch(0) }
    proof has_no_separator(id)
    buckets[group_of(hash_of(id))].add(id.bytes)
  }

  buckets
}

// Spreads out what the batches have for one group.
fn Group.of(batches: [List<Bucket>], group: Size) -> Group {
  proved require every batch in batches { group < batch.size }
  claim every id: List<u8> {
    result.holds(id) == any batch in batches { batch[group].holds(id) }
  }

  count = 1 + batches.sum(batch => batch[group].bytes.size) / bucket_size
  var buckets = List.filled(count, Bucket {})
  for done, batch in batches {
    invariant buckets.size == count and every id: List<u8> {
      Group { buckets }.holds(id) == any each in batches[..done] { each[group].holds(id) }
    }

    spread(batch[group], edit buckets)
  }

  Group { buckets }
}

fn spread(bucket: Bucket, edit buckets: [Bucket]) {
  proved require buckets.size >= 1
  claim every id: List<u8> {
    buckets[bucket_of(id, buckets.size)].holds(id)
      == ((old buckets)[bucket_of(id, buckets.size)].holds(id) or bucket.holds(id))
  }

  for id in bucket.bytes.split(separator) {
    if not id.is_empty() { buckets[bucket_of(id, buckets.size)].add(id) }
  }
}

spec fn Group.holds(self, id: [u8]) -> Bool { @buckets[bucket_of(id, @buckets.size)].holds(id) }

fn Group.has(self, id: [u8]) -> Bool { @buckets[bucket_of(id, @buckets.size)].has(id) }

inline fn bucket_of(id: [u8], count: Size) -> Size {
  proved require count >= 1
  claim never panics

  Int(hash_of(id) >> 24) % count
}

spec fn Bucket.holds(self, id: [u8]) -> Bool { id.size > 0 and @bytes.parts(separator).has(id) }

fn Bucket.add(edit self, id: [u8]) {
  proved require not id.has(separator)
  claim every other: List<u8> {
    @holds(other) == ((old self).holds(other) or (other == id and id.size > 0))
  }

  @bytes.push(separator)
  @bytes.extend(id)
}

fn Bucket.has(self, id: [u8]) -> Bool {
  claim id.is_empty() or result == @holds(id)

  @bytes.split(separator).has(id)
}
