// Papers for the other tests.
import random
import time { Date }
import ./barred { Barred, Notices }
import ./bridges { BadPaper, Builder, Index }
import ./catalog { Catalog }
import ./citing { Borrowed }
import ./focus { Focus }
import ./graph { Graph }
import ./intake { dated }
import ./papers { Paper }
import ./tagging { Tagging }

// A limit for a test to draw, which a small literature can reach.
pub type Small = Size where 1 <= it <= 4

pub fn day(text: Str) -> Date { Date.parse(text) else panic("not a date: {text}") }

// The terms are separated by spaces.
pub fn paper(id: Str, date: Str, terms: Str) -> Paper {
  Paper { id, title: "On {terms}", date: day(date), terms: terms.words().map(word => copy word) }
}

// It has no terms.
pub fn notice(id: Str, date: Str, retracts: Str) -> Paper {
  Paper { id, date: day(date), terms: [], retracts }
}

// A paper of 1 June.
pub fn of_year(id: Str, year: Int, terms: Str) -> Paper { paper(id, "{year}-06-01", terms) }

// In 1980, m and n join x to y.
pub fn a_and_b() -> List<Paper> { [of_year("a", 1980, "x m n"), of_year("b", 1980, "y m n")] }

// Terms for `paper`, such as "g1 g2 g3".
pub fn genes(start: Int, end: Int) -> Text {
  List.filled_by(end - start, k => "g{start + k}").join(" ")
}

// Up to `max_papers` papers from 1980 to 1989, in no order. Some terms are far more common than
// others, and there are few dates, so ties are frequent.
pub fn random_papers(seed: u64, max_papers: Int, max_terms: Int) -> List<Paper> {
  var rng = random.new(seed)
  vocabulary = 1 + rng.below(max_terms)
  most_tags = 2 + rng.below(5)
  var papers = List.filled_by(rng.below(max_papers + 1), number => {
    terms =
      List.filled_by(rng.below(most_tags + 1), _ => { "t{rng.below(1 + rng.below(vocabulary))}" })

    date = day("{1980 + rng.below(10)}-{if rng.below(2) == 0 { "01-01" } else { "12-31" }}")
    Paper { id: "p{number}", title: "Paper {number}", date, terms }
  })

  rng.shuffle(edit papers)
  papers
}

// Makes notices of some of those papers. They keep their terms and dates, and each names any paper,
// itself included, or one that's missing, misspelled or blank.
pub fn with_notices(seed: u64, take papers: List<Paper>) -> List<Paper> {
  var rng = random.new(seed ^ 0xff)
  (rarity, count) = (2 + rng.below(12), papers.size)
  for edit each in papers {
    if rng.below(rarity) > 0 { continue }
    number = rng.below(count + 2)
    each.retracts = match rng.below(10) {
      0 => " "
      1 => "P{number}"
      else => "p{number}"
    }
  }

  papers
}

// Dates the later papers 1 January 1986, and shuffles them in among the earlier ones.
pub fn mixed_with_1986(seed: u64, earlier: [Paper], later: [Paper]) -> List<Paper> {
  var mixed = earlier + later.map(each => Paper { ..each, date: day("1986-01-01") })
  var rng = random.new(seed)
  rng.shuffle(edit mixed)
  mixed
}

// Its lists have repeats, and terms that no paper has.
pub fn any_focus(seed: u64, max_terms: Int) -> Focus {
  var rng = random.new(~seed)
  wanted = List.filled_by(rng.below(2 * max_terms), _ => "t{rng.below(max_terms)}")
  ignored = List.filled_by(rng.below(4), _ => "t{rng.below(max_terms)}")
  Focus {
    min_papers: 1 + rng.below(1 + rng.below(4)),
    min_strength: 25 * rng.below(1 + rng.below(10)),
    ignored,
    wanted: if rng.below(2) == 0 { none } else { wanted },
  }
}

// Indexes the papers with a Builder.
pub fn one_at_a_time(papers: [Paper], cutoff: Date) -> Index fails BadPaper {
  var builder = Builder(cutoff)
  for each in papers { builder.add(each) }
  builder.finish()
}

pub fn tagging_of(papers: [Paper]) -> Tagging {
  var tagging = Tagging()
  for each in papers { tagging.add(each.terms) }
  tagging
}

pub fn catalog_of(papers: [Paper]) -> Catalog {
  all = dated(papers, _ => true)
  Catalog(tagging_of(papers), Barred(Notices.of(all), Borrowed { papers: all }))
}

pub fn graph_of(papers: [Paper]) -> Graph { Graph(catalog_of(papers), tagging_of(papers)) }
