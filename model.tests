// What the package should answer, worked out slowly from the papers themselves. It uses the
// package's result types, but none of its code.
import time { Date }
import ./bridges { Bridge, Citation, Evidence, Focus, Options, Paper, Suggestion }

// `standing` has the papers that are neither retracted nor notices.
pub type Model { papers: List<Paper>, standing: List<Paper>, cutoff: Date, focus: Focus }

pub fn Model.new(papers: [Paper], cutoff: Date, focus: Focus = Focus {}) -> Model {
  past = papers.filter(paper => paper.date <= cutoff)
  standing = past.filter(paper => {
    paper.retracts.is_blank() and past.all(other => other.retracts != paper.id)
  })

  Model { papers: past, standing, cutoff, focus }
}

pub fn Model.terms(self) -> List<Text> {
  names = Set.of(@papers.flat_map(paper => paper.terms)).keys()
  names.sorted().sorted_by(name => -@count(name, name))
}

pub fn Model.count(self, one: Str, other: Str) -> Int {
  @papers.count(paper => paper.terms.has(one) and paper.terms.has(other))
}

pub fn Model.bridges(self, first: Str, second: Str, options: Options) -> List<Bridge> {
  between = @terms().reversed().filter(term => {
    term != first
      and term != second
      and not @focus.ignored.has(term)
      and @is_firm(first, term)
      and @is_firm(second, term)
  })

  between.first_items(options.max_bridges).map(term => Bridge {
    term,
    weight: @weight(term),
    with_first: @evidence(first, term, options),
    with_second: @evidence(second, term, options),
  })
}

pub fn Model.suggest(self, first: Str, options: Options) -> List<Suggestion> {
  best_of(@allowed_terms().filter_map(second => @suggestion(first, second, options)), options)
}

pub fn Model.suggest_pairs(self, options: Options) -> List<Suggestion> {
  terms = @allowed_terms()
  var all = List<Suggestion>()
  for at, first in terms {
    all.append(terms[..at].filter_map(second => @suggestion(first, second, options)))
  }

  best_of(all, options)
}

// The first of all the supplied papers that confirms a pair.
pub fn Model.confirmation(self, pair: Suggestion, supplied: [Paper]) -> Citation? {
  real = supplied.filter(paper => {
    paper.date > @cutoff and not paper.id.is_blank() and @papers.all(past => past.id != paper.id)
  })

  both = real.filter(paper => paper.terms.has(pair.first) and paper.terms.has(pair.second))
  first = try both.min_by(paper => (paper.date, paper.id[..], paper.title[..]))
  Citation { id: first.id, title: first.title, date: first.date }
}

// The sort is stable, so ties stay in the order of their terms.
fn best_of(all: [Suggestion], options: Options) -> List<Suggestion> {
  copy all.sorted_by(each => -each.score).first_items(options.max_suggestions)
}

// This divides where the package multiplies. Rounding down can't change how the strength compares
// with a whole number.
fn Model.is_firm(self, one: Str, other: Str) -> Bool {
  together = @side(one, other).size
  together >= @focus.min_papers
    and 100 * together * @papers.size / (@count(one, one) * @count(other, other))
      >= @focus.min_strength
}

fn Model.allowed_terms(self) -> List<Text> {
  kept = @terms().filter(term => not @focus.ignored.has(term))
  wanted = @focus.wanted else return kept
  kept.filter(term => wanted.has(term))
}

fn Model.suggestion(self, first: Str, second: Str, options: Options) -> Suggestion? {
  if @count(first, second) > 0 { return none }
  all = @bridges(first, second, Options { ..options, max_bridges: 1 << 40 })
  if all.size < options.min_bridges { return none }

  score = all.sum(bridge => bridge.weight)
  Suggestion {
    first,
    second,
    cutoff: @cutoff,
    score,
    bridge_count: all.size,
    bridges: all.first_items(options.max_bridges),
  }
}

fn Model.weight(self, term: Str) -> Int {
  bits = (F64(@papers.size + 1) / F64(@count(term, term))).log2()
  (bits * 1000.0).ceil().to_int() else panic("the term has a paper")
}

fn Model.side(self, one: Str, other: Str) -> List<Paper> {
  @standing.filter(paper => paper.terms.has(one) and paper.terms.has(other))
}

fn Model.evidence(self, one: Str, other: Str, options: Options) -> Evidence {
  both = @side(one, other)
  in_order = both.sorted_by(paper => (paper.date, paper.id[..]))
  citations = in_order.first_items(options.max_citations).map(paper => {
    Citation { id: paper.id, title: paper.title, date: paper.date }
  })

  Evidence { paper_count: both.size, citations }
}
