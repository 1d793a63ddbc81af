import ./intake

const last_day = Date { year: 9999, month: 12, day: 31 }

test "a shelf gives back the citations that were put on it" (supplied: List<Paper>, copies: u8) {
  all = supplied.repeat(1 + copies % 4)
  var shelf = Shelf()
  for paper in all { shelf.add(paper) }
  expect shelf.count() == all.size
  for at, paper in all {
    expect shelf.citation(u32(at)) == paper.citation() and shelf.id(u32(at)) == paper.id
  }

  expect Shelf.of(intake.up_to(all, last_day)) == shelf
}

test "several cores fill one shelf" {
  all = List.filled_by(2 * batch_size + 1, n => Paper {
    id: "{n}",
    title: "é{n % 11}",
    date: last_day,
    terms: [],
  })

  shelf = Shelf.of(intake.up_to(all, last_day))
  for at, paper in all { expect shelf.citation(u32(at)) == paper.citation() }
}

test "the codes of dates are in the dates' order" (a: Date, b: Date) {
  expect (citing.date_code(a) < citing.date_code(b)) == (a < b)
}
