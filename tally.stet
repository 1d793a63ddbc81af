// How many terms there are of some kind, such as a pair's bridges, and their total weight.
pub data Tally { count: Int, weight: Int }
