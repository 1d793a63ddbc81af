part of catalog

proof fn inverting_describes(catalog: Catalog, tagging: Tagging) {
  require catalog.inverts(tagging)
  require every slot, term in catalog.term_of_slot {
    catalog.names()[term] == tagging.vocabulary.names()[slot]
  }

  claim catalog.describes(tagging.all())

  names = tagging.vocabulary.names()
  prove every paper, terms in tagging.all() {
    every slot, name in names {
      terms.has(name) == has_tag(tagging.tags, tagging.starts, paper, slot)
    }
  } by {
    prove every at in tagging.starts[paper]..tagging.starts[paper + 1] {
      terms[at - tagging.starts[paper]] == names[tagging.tags[at]]
    }
  }
}
