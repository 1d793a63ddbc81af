// Takes in a whole list of papers on all cores, where Records takes them one at a time.
import fnv
import parallel
import time { Date }
import sorted/numbers
import ./papers { Citation, Citations, Paper, date_code, dated, starts_of }
import ./records { BadPaper, Records, max_count }
import ./tagging { Tagging }

// How many papers a core takes at a time.
const batch_size = 1 << 15

// Ids are compared within groups that have the same top bits in their hashes.
const group_bits = 6

// Returns the papers that are dated on or before the cutoff, in order. An index is built from these
// alone, so this is what keeps later papers out.
pub fn up_to(papers: [Paper], cutoff: Date) -> List<read Paper> {
  claim identical(result, papers.filter(paper => paper.date <= cutoff))

  batches = parallel.filled_by(papers.size.ceil_div(batch_size), batch => {
    dated(papers.chunk_up_to(batch, batch_size), date => date <= cutoff)
  })

  prove every n in 0..batches.size + 1 {
    identical(
      batches[..n].flat_map(batch => batch),
      papers[..min(n * batch_size, papers.size)].filter(paper => paper.date <= cutoff),
    )
  }

  batches.flatten()
}

// The caller's own papers can be cited for as long as they're borrowed, with nothing copied.
pub data Borrowed { papers: [read Paper] }

pub Borrowed is Citations {
  spec fn all(self) -> List<Citation> { @papers.map(paper => paper.citation()) }
  fn count(self) -> Size { @papers.size }
  fn date_code(self, paper: u32) -> u32 { date_code(@papers[paper].date) }
  fn id(self, paper: u32) -> Str { @papers[paper].id }
  fn citation(self, paper: u32) -> Citation { @papers[paper].citation() }
  fn prefetch(self, paper: u32) { @papers.prefetch(paper) }
}

// Numbers the papers' terms, or refuses the first paper that Records would.
pub fn tag(papers: [read Paper], cutoff: Date) -> Tagging fails BadPaper {
  proved require every paper in papers { paper.date <= cutoff }
  claim if succeeds { result.all() == papers.map(paper => paper.terms) }

  if tag_if_sound(papers) is some(tagged) { return tagged }

  var plain = Records(cutoff)
  for done, paper in papers {
    invariant plain.cutoff == cutoff
      and plain.tagging.all() == papers[..done].map(each => each.terms)

    plain.add(paper)
  }

  plain.into_parts().1
}

// Returns none if Records might refuse one of the papers.
fn tag_if_sound(papers: [read Paper]) -> Tagging? {
  claim if result is some(tagged) { tagged.all() == papers.map(paper => paper.terms) }

  starts = starts_of(papers, paper => paper.terms.size)
  if papers.size > max_count or starts[papers.size] > max_count { return none }
  if not are_ids_sound(papers) { return none }

  tagged = Tagging.of(papers, starts)
  if tagged.vocabulary.slots.any((name, _) => name.is_blank()) { none } else { tagged }
}

// Whether no id is blank, and no two have the same hash.
fn are_ids_sound(papers: [read Paper]) -> Bool {
  batches = parallel.filled_by(papers.size.ceil_div(batch_size), batch => {
    hashes_by_group(papers.chunk_up_to(batch, batch_size))
  })

  if batches.any(groups => groups is none) { return false }

  verdicts = parallel.filled_by(1 << group_bits, group => {
    are_distinct(batches.flat_map(groups => (groups else panic("no id is blank"))[group]))
  })

  not verdicts.has(false)
}

// Returns none if an id is blank.
fn hashes_by_group(papers: [read Paper]) -> List<List<u64>>? {
  var groups = List.filled(1 << group_bits, List<u64>())
  for at, paper in papers {
    if papers.get(at + 16) is some(ahead) { ahead.id.bytes.prefetch(0) }
    if paper.id.is_blank() { return none }

    hash = fnv.hash_64(paper.id) *% 0x9e37_79b9_7f4a_7c15
    groups[hash >> (64 - group_bits)].push(hash)
  }

  groups
}

fn are_distinct(take hashes: List<u64>) -> Bool {
  numbers.sort_u64s(edit hashes)
  count = hashes.size
  hashes.dedup()
  hashes.size == count
}
