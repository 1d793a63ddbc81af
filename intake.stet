// Takes in a whole list of papers on all cores, where Records takes them one at a time.
import parallel
import time { Date }
import sorted/numbers
import ./hashing { group_bits, group_of, hash_of }
import ./literature { are_few_enough, are_flawless, is_flawed }
import ./papers { Paper }
import ./pieces { starts_of }
import ./records { BadPaper, Records, max_count }
import ./tagging { Tagging }

part proofs/intake

// How many papers a core takes at a time.
const batch_size = 1 << 15

// Returns the papers that are dated on or before the cutoff, in order. An index is built from these
// alone, so this is what keeps later papers out.
pub fn up_to(papers: [Paper], cutoff: Date) -> List<read Paper> {
  claim identical(result, papers.filter(paper => paper.date <= cutoff))

  batches = parallel.filled_by(papers.size.ceil_div(batch_size), batch => {
    dated(papers.chunk_up_to(batch, batch_size), date => date <= cutoff)
  })

  prove every n in 0..batches.size + 1 {
    identical(
      batches[..n].flat_map(batch => batch),
      papers[..min(n * batch_size, papers.size)].filter(paper => paper.date <= cutoff),
    )
  } by {
    // Kept for a caller's release, whose search may not find this.
    if n > 0 {
      prove identical(
        papers[..min(n * batch_size, papers.size)],
        papers[..(n - 1) * batch_size] + papers.chunk_up_to(n - 1, batch_size),
      )
    }
  }

  batches.flatten()
}

// Returns the papers whose dates are wanted, in order.
pub inline fn dated(all: [Paper], is_wanted: fn(Date) -> Bool) -> List<read Paper> {
  from all
  claim identical(result, all.filter(paper => is_wanted(paper.date)))

  var chosen = List<read Paper>()
  chosen.reserve(all.size)
  for at, paper in all {
    all.prefetch(at + 24)
    if is_wanted(paper.date) { chosen.push(paper) }
  }

  chosen
}

// Numbers the papers' terms, or refuses the first paper that Records would.
pub fn tag(papers: [read Paper], cutoff: Date) -> Tagging fails BadPaper {
  proved require every paper in papers { paper.date <= cutoff }
  claim if succeeds { result.all() == papers.map(paper => paper.terms) }
  claim if are_few_enough(papers) { succeeds == are_flawless(papers) }

  if tag_if_sound(papers) is some(tagged) { return tagged }

  var plain = Records(cutoff)
  for done, paper in papers {
    invariant plain.cutoff == cutoff
      and plain.tagging.all() == papers[..done].map(each => each.terms)
    invariant plain.shelf.all() == papers[..done].map(each => each.citation())
      and are_flawless(papers[..done])
    invariant plain.tagging.vocabulary.slots.size <= papers[..done].sum(each => each.terms.size)

    prove plain.has_flaw(paper) == is_flawed(paper, papers[..done]) by {
      prove every k in 0..done { plain.shelf.all()[k].id == papers[k].id }
    }

    prove papers[..done + 1].sum(each => each.terms.size) <= papers.sum(each => each.terms.size)
    plain.add(paper)
  }

  plain.into_parts().1
}

// Returns none if Records might refuse one of the papers.
fn tag_if_sound(papers: [read Paper]) -> Tagging? {
  claim if result is some(tagged) { tagged.all() == papers.map(paper => paper.terms) }
  claim result is none or are_flawless(papers)

  starts = starts_of(papers, paper => paper.terms.size)
  if papers.size > max_count or starts[papers.size] > max_count { return none }
  if not are_ids_sound(papers) { return none }

  tagged = Tagging.of(papers, starts)
  prove every at, paper in papers {
    every k, term in paper.terms { tagged.vocabulary.slots.has(term) }
  } by {
    prove tagged.all()[at][k] == term
  }

  if tagged.vocabulary.slots.any((name, _) => name.is_blank()) { none } else { tagged }
}

// Whether no id is blank, and no two have the same hash.
fn are_ids_sound(papers: [read Paper]) -> Bool {
  claim if result {
    every later, paper in papers {
      not paper.id.is_blank() and every at in 0..later { papers[at].id != paper.id }
    }
  }

  batches = parallel.filled_by(papers.size.ceil_div(batch_size), batch => {
    hashes_by_group(papers.chunk_up_to(batch, batch_size))
  })

  if batches.any(groups => groups is none) { return false }

  prove every at, paper in papers { not paper.id.is_blank() } by {
    prove batches[at / batch_size] is not none
  }

  verdicts = parallel.filled_by(1 << group_bits, group => are_distinct(hashes_in(batches, group)))
  if verdicts.has(false) { return false }

  prove every hash: u64 { count_with(papers, hash) <= 1 } by {
    prove verdicts[group_of(hash)]
    batches_add_up(papers, batches, hash)
  }

  prove every later, paper in papers {
    every at in 0..later { papers[at].id != paper.id }
  } by {
    twice_is_too_often(papers, at, later)
  }

  true
}

fn hashes_in(batches: [List<List<u64>>?], group: Size) -> List<u64> {
  claim every hash: u64 {
    result.count_of(hash) == batches.sum(groups => count_in(groups, group, hash))
  }

  var hashes = List<u64>()
  for groups in batches { hashes.extend((groups else panic("no id is blank"))[group]) }

  hashes
}

// Returns none if an id is blank.
fn hashes_by_group(papers: [read Paper]) -> List<List<u64>>? {
  claim result is none or every paper in papers { not paper.id.is_blank() }
  claim result is none or every hash: u64 {
    count_in(result, group_of(hash), hash) == count_with(papers, hash)
  }

  var groups = List.filled(1 << group_bits, List<u64>())
  for at, paper in papers {
    if papers.get(at + 16) is some(ahead) { ahead.id.bytes.prefetch(0) }
    if paper.id.is_blank() { return none }

    hash = hash_of(paper.id)
    groups[group_of(hash)].push(hash)
  }

  groups
}

fn are_distinct(take hashes: List<u64>) -> Bool {
  claim if result {
    every hash: u64 { (old hashes).count_of(hash) <= 1 }
  }

  numbers.sort_u64s(edit hashes)
  for at in 1..hashes.size {
    invariant every hash: u64 { hashes[..min(at, hashes.size)].count_of(hash) <= 1 }

    if hashes[at - 1] == hashes[at] { return false }
    prove not hashes[..at].has(hashes[at])
  }

  true
}
