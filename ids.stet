// The ids of an index's papers, for a replay to look later ones up in. A Set<Text> would take an
// allocation for each, so they're packed in buckets, and a lookup reads through one of those.
import parallel
import ./intake { group_bits, group_of, hash_of }
import ./papers { Citation, Citations }

// No text has this among its bytes.
const separator: u8 = 0xff

// A bucket holds about this many bytes.
const bucket_size = 256

// How many papers a core takes at a time.
const batch_size = 1 << 15

// An id's hash picks a group, and then one of its buckets. Each group is filled by one core.
pub type Ids { groups: List<Group> }
  claim @groups.size == 1 << group_bits

type Group { buckets: List<Bucket> }
  claim @buckets.size >= 1

// Each id comes after a separator.
type Bucket { bytes: List<u8> = [] }

pub fn Ids.of(citations: any Citations) -> Ids {
  batches = parallel.filled_by(citations.count().ceil_div(batch_size), batch => {
    by_group(citations, batch * batch_size, min((batch + 1) * batch_size, citations.count()))
  })

  Ids { groups: parallel.filled_by(1 << group_bits, group => Group.of(batches, group)) }
}

// Whether an id is neither blank nor one of these.
pub fn Ids.is_new(self, id: Str) -> Bool {
  not id.is_blank() and not @groups[group_of(hash_of(id))].has(id.bytes)
}

// Returns a bucket for each group, with the ids of the papers in `first..end`.
fn by_group(citations: any Citations, first: Size, end: Size) -> List<Bucket> {
  var buckets = List.filled(1 << group_bits, Bucket {})
  for paper in first..end {
    id = citations.id(u32(paper))
    buckets[group_of(hash_of(id))].add(id.bytes)
  }

  buckets
}

// Spreads out what the batches have for one group.
fn Group.of(batches: [List<Bucket>], group: Size) -> Group {
  count = 1 + batches.sum(batch => batch[group].bytes.size) / bucket_size
  var buckets = List.filled(count, Bucket {})
  for batch in batches {
    for id in batch[group].bytes.split(separator) {
      if not id.is_empty() { buckets[bucket_of(id, count)].add(id) }
    }
  }

  Group { buckets }
}

fn Group.has(self, id: [u8]) -> Bool { @buckets[bucket_of(id, @buckets.size)].has(id) }

inline fn bucket_of(id: [u8], count: Size) -> Size { Int(hash_of(id) >> 24) % count }

fn Bucket.add(edit self, id: [u8]) {
  @bytes.push(separator)
  @bytes.extend(id)
}

fn Bucket.has(self, id: [u8]) -> Bool { @bytes.split(separator).has(id) }
