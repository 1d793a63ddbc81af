import ./barred { Barred }
import ./catalog { Catalog }
import ./samples { day, notice, paper }

fn one_paper() -> Records {
  var records = Records(day("1985-06-30"))
  records.add(paper("p1", "1980-01-01", "oil blood"))
  records
}

test "a paper is listed under each of its terms, once" {
  var records = one_paper()
  records.add(paper("p2", "1979-01-01", "cold blood cold"))
  records.add(paper("p3", "1979-01-01", ""))
  catalog = Catalog(records.tagging, Barred(records.notices, records.shelf))
  expect ["blood", "cold", "oil"].map(name => catalog.find(name)) == [0, 1, 2]
  expect catalog.papers == [[0, 1], [1], [0]]
  expect records.tagging.tags == [0, 1, 2, 1, 2] and records.tagging.starts == [0, 2, 5, 5]
  expect "{records.shelf.citation(0)}" == "p1 (1980-01-01) On oil blood"
}

test "the cutoff day is included, and the next day isn't" {
  var records = one_paper()
  records.add(paper("p2", "1985-06-30", "oil"))
  records.add(paper("p3", "1985-07-01", "oil"))
  expect List.filled_by(records.shelf.count(), at => copy records.shelf.id(u32(at))) == ["p1", "p2"]
}

test "a refused paper changes nothing" {
  var records = one_paper()
  expect records.add(paper(" ", "1980-01-01", "new")) fails :blank_id
  expect records.add(paper("p1", "1981-01-01", "new")) fails :repeated_id("p1")
  blank = Paper { id: "p2", date: day("1980-01-01"), terms: ["new", ""] }
  expect records.add(blank) fails :blank_term("p2")
  expect records == one_paper()
}

test "a refused notice retracts nothing" {
  var records = one_paper()
  expect records.add(notice(" ", "1984-01-01", "p1")) fails :blank_id
  expect records.add(notice("p1", "1984-01-01", "p2")) fails :repeated_id("p1")
  expect records.add(Paper { ..notice("r", "1984-01-01", "p1"), terms: [""] }) fails :blank_term(
    "r"
  )
  expect records == one_paper()
}

test "a later paper isn't refused, and doesn't use up its id" {
  var records = one_paper()
  records.add(paper("p1", "1990-01-01", "oil"))
  records.add(Paper { id: "", date: day("9999-12-31"), terms: [""] })
  records.add(paper("p2", "1990-01-01", "oil"))
  expect records == one_paper()
  expect records.add(paper("p2", "1980-01-01", "oil")) succeeds
}
