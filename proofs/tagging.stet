part of tagging

// Whether the first `count` tags stand for the first `count` of these names.
spec fn spell(tags: [u32], slot_names: [Text], names: [Text], count: Int) -> Bool {
  count <= tags.size and count <= names.size and every at in 0..count {
    tags[at] < slot_names.size and slot_names[tags[at]] == names[at]
  }
}

spec fn names_in(papers: [Paper]) -> List<Text> { papers.flat_map(paper => paper.terms) }

proof fn names_of_a_run(papers: [Paper], starts: [Size], first: Int, end: Int) {
  require are_starts_of(papers, starts), 0 <= first <= end <= papers.size
  claim names_in(papers).size == starts[papers.size]
  claim names_in(papers[first..end]) == names_in(papers)[starts[first]..starts[end]]

  prove every n in 0..papers.size + 1 { names_in(papers[..n]).size == starts[n] }
}

// A tag is right if the vocabulary has its name.
spec fn is_looked_up(vocabulary: Vocabulary, tag: u32, name: Text) -> Bool {
  if vocabulary.slots.has(name) {
    tag < vocabulary.slots.size and vocabulary.names()[tag] == name
  }
}

// Whether these are the misses of a batch that has these names.
spec fn are_misses(misses: [Miss], vocabulary: Vocabulary, names: [Text]) -> Bool {
  (every miss in misses { miss.tag < names.size and miss.name == names[miss.tag] })
    and every at, name in names {
      vocabulary.slots.has(name) or any miss in misses { miss.tag == at }
    }
}
