// Shares out some work on every term among the cores, as runs of terms.

// Each run needs a table of every term, so there are only enough to keep the cores busy.
const most_runs = 64
const smallest_run = 1 << 14

// Cuts the terms into runs that take about the same time, given each term's cost in papers.
pub fn even_bounds(costs: [Int]) -> List<Int> {
  claim result.size >= 1 and result[0] == 0 and result[result.size - 1] == costs.size

  share = max(smallest_run, costs.sum().ceil_div(most_runs))
  var bounds: List<Int> = [0], filled = 0
  for term, cost in costs {
    filled += cost
    if filled >= share or term == costs.size - 1 {
      bounds.push(term + 1)
      filled = 0
    }
  }

  bounds
}
