// Each paper's terms as slots in a vocabulary. Papers are numbered in the order that they arrived.
import parallel
import ./papers { Paper, prefetch_lists, prefetch_names }
import ./vocabulary { Vocabulary }

// How many papers a core takes at a time.
const batch_size = 256

// The most papers that are looked up before their new names are learned.
const largest_wave = 1 << 18

pub type Tagging {
  pub readonly vocabulary: Vocabulary = Vocabulary(),

  // Paper p's slots are tags[starts[p]..starts[p + 1]], with any repeats that it had.
  pub readonly tags: List<u32> = [],
  pub readonly starts: List<Size> = [0],
}

pub fn Tagging.new() -> Tagging { Tagging {} }

pub fn Tagging.add(edit self, terms: [Text]) {
  for name in terms { @tags.push(@vocabulary.intern(name)) }
  @starts.push(@tags.size)
}

// Does what adding each paper would, on all cores. `starts` has to be what that would make.
//
// The cores only read the vocabulary. So the papers go in waves, each as large as all before it,
// and the few names that a wave didn't know are learned before the next.
pub fn Tagging.of(papers: [read Paper], take starts: List<Size>) -> Tagging {
  var vocabulary = Vocabulary(), tags = List.filled(starts[papers.size], u32(0)), done: Size = 0
  while done < papers.size {
    wave = papers[done..].first_items(done.clamp(batch_size, largest_wave))
    bounds: List<Int> = List.filled_by(wave.size.ceil_div(batch_size) + 1, batch => {
      starts[done + min(batch * batch_size, wave.size)]
    })

    unknown = parallel.map_parts(edit tags, bounds, (batch, edit part) => {
      look_up(vocabulary, wave.chunk_up_to(batch, batch_size), edit part)
    })

    for batch, misses in unknown {
      for at, miss in misses {
        if misses.get(at + 8) is some(ahead) { vocabulary.prefetch(ahead.name) }
        tags[bounds[batch] + miss.tag] = vocabulary.intern(miss.name)
      }
    }

    done += wave.size
  }

  Tagging { vocabulary, tags, starts }
}

// A name that the vocabulary lacks, and which of the batch's tags it's for.
type Miss { name: Text, tag: Size }

simd fn look_up(vocabulary: Vocabulary, papers: [read Paper], edit tags: [u32]) -> List<Miss> {
  var misses = List<Miss>(), done: Size = 0
  lists = papers.map(paper => paper.terms[..])
  for at, terms in lists {
    prefetch_lists(lists, at)
    prefetch_names(lists, at)
    for term, edit tag in tags[done..done + terms.size] {
      if vocabulary.find(terms[term]) is some(slot) {
        tag = slot
      } else {
        misses.push(Miss { name: terms[term], tag: done + term })
      }
    }

    done += terms.size
  }

  misses
}

pub fn Tagging.paper_count(self) -> Size { @starts.size - 1 }
