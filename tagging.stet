// Each paper's terms as numbers. Papers are numbered in the order that they arrived, and so are
// terms, whose numbers here are called slots.

pub type Tagging {
  pub readonly slots: Map<Text, u32> = Map(),

  // Paper p's slots are tags[starts[p]..starts[p + 1]], with any repeats that it had.
  pub readonly tags: List<u32> = [],
  pub readonly starts: List<Size> = [0],
}

pub fn Tagging.new() -> Tagging { Tagging {} }

pub fn Tagging.add(edit self, terms: [Text]) {
  for name in terms { @tags.push(@slots.get_or_insert(name, u32(@slots.size))) }
  @starts.push(@tags.size)
}

pub fn Tagging.into_parts(take self) -> (Map<Text, u32>, List<u32>, List<Size>) {
  (take @slots, take @tags, take @starts)
}
