// Compares all of an index's answers with those that are found another way.
import ./bridges { Focus, Index, Options, Paper }
import ./model { Model }

// Asks about the whole literature, each term and each pair of terms.
pub fn expect_model_answers(index: Index, plain: Model, options: Options) {
  expect index.terms() == plain.terms()
  expect index.suggest_pairs(options) == plain.suggest_pairs(options)
  for first in index.terms() {
    expect index.suggest(first, options) == plain.suggest(first, options)
    for second in index.terms() {
      expect index.papers_together(first, second) == plain.count(first, second)
      expect index.bridges_between(first, second, options) == plain.bridges(first, second, options)
    }
  }
}

// `earlier` is an index of just those of the papers up to the end of some year. Each replay of all
// the papers has to suggest what it does, and have the model's confirmations.
pub fn expect_later_papers_only_confirm(
  earlier: Index,
  papers: [Paper],
  options: Options = Options {},
  focus: Focus = Focus {},
) {
  year = earlier.cutoff().year
  alone = earlier.with_focus(focus)
  var replayed = bridges.replay_pairs(papers, year, options, focus).outcomes
  var expected = alone.suggest_pairs(options)
  for term in alone.terms() {
    replayed += bridges.replay_term(papers, year, term, options, focus).outcomes
    expected += alone.suggest(term, options)
  }

  plain = Model(papers, earlier.cutoff())
  expect replayed.map(each => each.suggestion) == expected
  expect replayed.map(each => each.confirmed_by)
    == expected.map(pair => plain.confirmation(pair, papers))
}
