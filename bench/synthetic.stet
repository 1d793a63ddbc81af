// A made-up literature with roughly the shape of MEDLINE: a few terms on most papers, a long tail
// of rare ones, and fields that mostly keep to their own terms.
import random
import time { Date }
import ../bridges { Paper }
import ./zipf { zipf }

const terms_per_field = 100
const field_tags = 7
const general_tags = 4

// The same number always gives the same paper. Dates run from 1960 to 1999.
pub fn paper(number: Size, term_count: Size) -> Paper {
  require term_count >= terms_per_field

  var rng = random.new(u64(number))
  field_count = term_count / terms_per_field
  field = rng.below(1 + rng.below(field_count))
  var terms = List<Text>()
  if rng.below(3) > 0 { terms.push("Humans") }
  for _ in 0..field_tags {
    terms.push(name(field + field_count * zipf(edit rng, terms_per_field)))
  }

  for _ in 0..general_tags { terms.push(name(zipf(edit rng, term_count))) }

  date = Date { year: 1960 + rng.below(40), month: 1 + rng.below(12), day: 1 + rng.below(28) }
  Paper { id: "PMID{number}", title: "Study {number}", date, terms }
}

// Lower numbers tend to be more common.
pub fn name(number: Int) -> Text { "Term {number}" }
