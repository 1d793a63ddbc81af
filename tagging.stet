// Each paper's terms as slots in a vocabulary. Papers are numbered in the order that they arrived.
import parallel
import ./papers { Paper }
import ./pieces { are_starts }
import ./prefetch { prefetch_lists, prefetch_names }
import ./vocabulary { Vocabulary }

part proofs/tagging

// How many papers a core takes at a time.
const batch_size = 256

// The most papers that are looked up before their new names are learned.
const largest_wave = 1 << 18

pub type Tagging {
  pub readonly vocabulary: Vocabulary = Vocabulary(),

  // Paper p's slots are tags[starts[p]..starts[p + 1]], with any repeats that it had.
  pub readonly tags: List<u32> = [],
  pub readonly starts: List<Size> = [0],
}
  claim are_starts(@starts, @tags.size)
  claim every slot in @tags { slot < @vocabulary.slots.size }

// Each paper's terms, as they were supplied.
pub spec fn Tagging.all(self) -> List<List<Text>> {
  claim result.size == @starts.size - 1

  range_list(0, @starts.size - 1)
    .map(p => @tags[@starts[p]..@starts[p + 1]].map(slot => @vocabulary.names()[slot]))
}

pub fn Tagging.new() -> Tagging {
  claim result.all().size == 0 and result.vocabulary.slots.size == 0

  Tagging {}
}

pub fn Tagging.add(edit self, terms: [Text]) {
  claim @all() == (old self).all() + [terms]
  claim @vocabulary.slots.size <= old @vocabulary.slots.size + terms.size

  spec names = @tags.map(slot => @vocabulary.names()[slot]) + terms
  for done, name in terms {
    invariant @tags.size == old @tags.size + done
      and spell(@tags, @vocabulary.names(), names, @tags.size)

    invariant @vocabulary.slots.size <= old @vocabulary.slots.size + done

    @tags.push(@vocabulary.intern(name))
  }

  @starts.push(@tags.size)
  prove every p in 0..@starts.size - 1 { @all()[p] == names[@starts[p]..@starts[p + 1]] }
}

// Does what adding each paper would, on all cores. `starts` has to be what that would make.
//
// The cores only read the vocabulary. So the papers go in waves, each as large as all before it,
// and the few names that a wave didn't know are learned before the next.
pub fn Tagging.of(papers: [read Paper], take starts: List<Size>) -> Tagging {
  proved require are_starts_of(papers, starts)
  claim result.all() == papers.map(paper => paper.terms)

  spec names = names_in(papers)
  var vocabulary = Vocabulary(), tags = List.filled(starts[papers.size], u32(0)), done: Size = 0
  while done < papers.size {
    invariant done <= papers.size and tags.size == names.size
    invariant spell(tags, vocabulary.names(), names, starts[done])

    wave = papers[done..].first_items(done.clamp(batch_size, largest_wave))
    bounds: List<Int> = List.filled_by(wave.size.ceil_div(batch_size) + 1, batch => {
      starts[done + min(batch * batch_size, wave.size)]
    })

    unknown = parallel.map_parts(edit tags, bounds, (batch, edit part) => {
      invariant every at in starts[done]..bounds[batch] {
        is_looked_up(vocabulary, tags[at], names[at])
      }

      proof names_of_a_run(
        papers,
        starts,
        done + batch * batch_size,
        done + min((batch + 1) * batch_size, wave.size),
      )
      look_up(vocabulary, wave.chunk_up_to(batch, batch_size), edit part)
    })

    spec known = vocabulary
    prove every batch, misses in unknown {
      are_misses(misses, known, names[bounds[batch]..bounds[batch + 1]])
    }

    for batch, misses in unknown {
      invariant spell(tags, vocabulary.names(), names, bounds[batch])
      invariant every at in bounds[batch]..starts[done + wave.size] {
        is_looked_up(known, tags[at], names[at])
      }

      learn(
        misses,
        proof_only(known),
        proof_only(names[bounds[batch]..bounds[batch + 1]]),
        edit vocabulary,
        edit tags[bounds[batch]..bounds[batch + 1]],
      )
    }

    done += wave.size
  }

  prove every p, paper in papers { paper.terms == names[starts[p]..starts[p + 1]] } by {
    names_of_a_run(papers, starts, p, p + 1)
  }

  Tagging { vocabulary, tags, starts }
}

pub spec fn are_starts_of(papers: [Paper], starts: [Size]) -> Bool {
  starts.size == papers.size + 1
    and are_starts(starts, starts[papers.size])
    and every p, paper in papers { starts[p + 1] == starts[p] + paper.terms.size }
}

// Fills in the tags that a batch missed, when the vocabulary was `known`.
inline fn learn(
  misses: [Miss],
  known: ProofOnly<Vocabulary>,
  names: ProofOnly<List<Text>>,
  edit vocabulary: Vocabulary,
  edit tags: [u32],
) {
  proved require tags.size == names.size
    and are_misses(misses, known, names)
    and known.names().is_prefix_of(vocabulary.names())
  proved require every at, tag in tags { is_looked_up(known, tag, names[at]) }
  claim (old vocabulary).names().is_prefix_of(vocabulary.names())
    and spell(tags, vocabulary.names(), names, names.size)

  for at, miss in misses {
    invariant every k, tag in tags {
      if known.slots.has(names[k]) or (any n in 0..at { misses[n].tag == k }) {
        tag < vocabulary.slots.size and vocabulary.names()[tag] == names[k]
      }
    }

    if misses.get(at + 8) is some(ahead) { vocabulary.prefetch(ahead.name) }
    tags[miss.tag] = vocabulary.intern(miss.name)
  }
}

// A name that the vocabulary lacks, and which of the batch's tags it's for.
type Miss { name: Text, tag: Size }

simd fn look_up(vocabulary: Vocabulary, papers: [read Paper], edit tags: [u32]) -> List<Miss> {
  spec names = names_in(papers)
  claim are_misses(result, vocabulary, names)
  claim names.size <= tags.size
    and every at, name in names { is_looked_up(vocabulary, tags[at], name) }

  var misses = List<Miss>(), done: Size = 0
  lists = papers.map(paper => paper.terms[..])
  for at, terms in lists {
    spec before = names_in(papers[..at])

    invariant done == before.size <= tags.size and are_misses(misses, vocabulary, before)

    prove names_in(papers[..at + 1]) == before + terms
    prefetch_lists(lists, at)
    prefetch_names(lists, at)
    for term, edit tag in tags[done..done + terms.size] {
      invariant are_misses(misses, vocabulary, before + terms[..term])
      invariant every k, name in before + terms[..term] { is_looked_up(vocabulary, tags[k], name) }

      if vocabulary.find(terms[term]) is some(slot) {
        tag = slot
      } else {
        misses.push(Miss { name: terms[term], tag: done + term })
      }
    }

    done += terms.size
  }

  misses
}

pub fn Tagging.paper_count(self) -> Size { @starts.size - 1 }

// How many tags a paper has, with any repeats.
pub fn Tagging.size_of(self, paper: Size) -> Size { @starts[paper + 1] - @starts[paper] }

pub fn Tagging.largest_size(self) -> Size {
  var most: Size = 0
  for paper in 0..@paper_count() { most = max(most, @size_of(paper)) }
  most
}

pub fn Tagging.slots_of(self, paper: Size) -> [u32] {
  claim paper < @paper_count() and result == @tags[@starts[paper]..@starts[paper + 1]]

  @tags[@starts[paper]..@starts[paper + 1]]
}
