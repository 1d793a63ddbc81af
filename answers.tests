// Puts the package's answers into words, for the other tests to compare.
import ./bridges { Evidence, Replay, Suggestion }

// The ids that a side cites, as in "p1 p2".
pub fn ids(side: Evidence) -> Text { side.citations.map(citation => citation.id).join(" ") }

// The second term, the score and every bridge, as in "y 1170 via n m".
pub fn summary(pair: Suggestion) -> Text {
  expect pair.bridge_count == pair.bridges.size
  "{pair.second} {pair.score} via {pair.bridges.map(bridge => bridge.term).join(" ")}"
}

// Each pair with the paper that confirmed it, as in "x y 1170 via n m: c", or else "open".
pub fn verdicts(trial: Replay) -> List<Text> {
  trial.outcomes.map(each => {
    "{each.suggestion.first} {summary(each.suggestion)}: {each.confirmed_by?.id else "open"}"
  })
}
