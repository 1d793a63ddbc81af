// Takes in a whole list of papers on all cores, where Records takes them one at a time.
import fnv
import parallel
import time { Date }
import sorted/numbers
import ./papers { Paper, starts_of }
import ./records { max_count }
import ./tagging { Tagging }

// How many papers a core takes at a time.
const batch_size = 1 << 15

// Ids are compared within groups that have the same top bits in their hashes.
const group_bits = 6

// Returns the papers that are dated on or before the cutoff, in order. An index is built from these
// alone, so this is what keeps later papers out.
pub fn up_to(papers: [Paper], cutoff: Date) -> List<read Paper> {
  parallel
    .filled_by(papers.size.ceil_div(batch_size), batch => {
      var past = List<read Paper>()
      for paper in papers.chunk_up_to(batch, batch_size) {
        if paper.date <= cutoff { past.push(paper) }
      }

      past
    })
    .flatten()
}

// Returns none if Records might refuse one of the papers. Only it can say which, and why.
pub fn tag_if_sound(papers: [read Paper]) -> Tagging? {
  starts = starts_of(papers, paper => paper.terms.size)
  if papers.size > max_count or starts[papers.size] > max_count { return none }
  if not are_ids_sound(papers) { return none }

  tagged = Tagging.of(papers, starts)
  if tagged.vocabulary.has_blank() { none } else { tagged }
}

// Whether no id is blank, and no two have the same hash.
fn are_ids_sound(papers: [read Paper]) -> Bool {
  batches = parallel.filled_by(papers.size.ceil_div(batch_size), batch => {
    hashes_by_group(papers.chunk_up_to(batch, batch_size))
  })

  if batches.any(groups => groups is none) { return false }
  parallel
    .filled_by(1 << group_bits, group => {
      are_distinct(batches.flat_map(groups => (groups else panic("none is blank"))[group]))
    })
    .all(is_sound => is_sound)
}

// Returns none if an id is blank.
fn hashes_by_group(papers: [read Paper]) -> List<List<u64>>? {
  var groups = List.filled(1 << group_bits, List<u64>())
  for at, paper in papers {
    if papers.get(at + 16) is some(ahead) { ahead.id.bytes.prefetch(0) }
    if paper.id.is_blank() { return none }

    hash = fnv.hash_64(paper.id) *% 0x9e37_79b9_7f4a_7c15
    groups[hash >> (64 - group_bits)].push(hash)
  }

  groups
}

fn are_distinct(take hashes: List<u64>) -> Bool {
  numbers.sort_u64s(edit hashes)
  count = hashes.size
  hashes.dedup()
  hashes.size == count
}
