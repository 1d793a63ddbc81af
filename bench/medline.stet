// A made-up literature with the shape of MEDLINE: 8-digit ids, titles of about 80 characters, dates
// from 1960 to 2019 in no order, and 5 to 20 of 30,000 subject terms on each paper.
import random
import time { Date }
import ../bridges { Paper }
import ./zipf { zipf }

const term_count = 30_000
const terms_per_field = 200
const field_count = term_count / terms_per_field

// The terms that are on papers of every field, with the share of papers that has each.
const check_tags: List<(Text, F64)> = [
  ("Humans", 0.65),
  ("Female", 0.35),
  ("Male", 0.33),
  ("Animals", 0.25),
  ("Adult", 0.2),
  ("Middle Aged", 0.15),
]

const syllables = ["car", "di", "o", "neu", "ro", "lip", "ase", "gen", "my", "tox", "in", "pha"]

pub fn literature(paper_count: Size) -> List<Paper> {
  var rng = random.new(1)
  names = List.filled_by(term_count, number => term_name(edit rng, number))
  prose = List.filled_by(2000, _ => word(edit rng)).join(" ")
  List.filled_by(paper_count, number => {
    start = rng.below(prose.size - 100)
    Paper {
      id: "{10_000_000 + number * 48_271 % 90_000_000}",
      title: prose[start..start + 60 + rng.below(41)],
      date: any_date(edit rng),
      terms: any_terms(edit rng, names),
    }
  })
}

// Notices for papers from all through the list. Each has its paper's terms and date.
pub fn notices(papers: [Paper], count: Size) -> List<Paper> {
  List.filled_by(count, number => {
    paper = papers[number * papers.size / count]
    Paper { ..paper, id: "R{number}", retracts: paper.id }
  })
}

// Each year has more papers than the last.
fn any_date(edit rng: random.Rng) -> Date {
  year = 1960 + max(rng.below(60), rng.below(60) * rng.below(2))
  Date { year, month: 1 + rng.below(12), day: 1 + rng.below(28) }
}

fn any_terms(edit rng: random.Rng, names: [Text]) -> List<Text> {
  wanted = 5 + rng.below(16)
  var terms = List<Text>()
  terms.reserve_exact(wanted)
  for (name, share) in check_tags {
    if terms.size < wanted - 2 and rng.float() < share { terms.push(name) }
  }

  field = rng.below(1 + rng.below(field_count))
  while terms.size < wanted {
    number = if rng.below(10) < 7 {
      field + field_count * zipf(edit rng, terms_per_field)
    } else {
      zipf(edit rng, term_count)
    }

    if not terms.has(names[number]) { terms.push(names[number]) }
  }

  terms
}

// Names have one to three words, and a number that makes them distinct.
fn term_name(edit rng: random.Rng, number: Int) -> Text {
  "{List.filled_by(1 + rng.below(3), _ => word(edit rng)).join(" ")} {number}"
}

fn word(edit rng: random.Rng) -> Text {
  var letters = ""
  for _ in 0..2 + rng.below(3) { letters.add(syllables[rng.below(syllables.size)]) }
  letters
}
