import time { Date }
import ./citing { Borrowed }
import ./intake
import ./papers { Paper }
import ./shelf { Shelf }

const date = Date { year: 1980, month: 1, day: 1 }

fn ids_of(names: [Text]) -> Ids {
  all = names.map(id => Paper { id, date, terms: [] })
  past = intake.up_to(all, date)
  ids = Ids.of(Borrowed { papers: past })
  expect Ids.of(Shelf.of(past)) == ids
  ids
}

test "an id is new unless it's blank or listed" (listed: List<Text>, others: List<Text>) {
  ids = ids_of(listed)
  for id in listed + others + ["", " "] {
    expect ids.is_new(id) == (not id.is_blank() and not listed.has(id))
  }
}

// Reading through all the ids for each lookup would pass the limit on a test's steps.
test "several cores' ids are all found, and no part of one is" {
  count = 2 * batch_size + 1
  ids = ids_of(List.filled_by(count, n => "ÿ{n}."))
  for n in 0..count {
    expect not ids.is_new("ÿ{n}.") and ids.is_new("ÿ{n}") and ids.is_new("{n}.")
  }
}
