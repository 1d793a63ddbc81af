import ./citing { Borrowed }
import ./intake
import ./records { Records }
import ./samples { day, notice, paper }

// The ids of the barred papers, which have to be the same from a list as from a paper at a time.
fn barred_among(supplied: [Paper]) -> List<Text> {
  cutoff = day("1985-12-31")
  var records = Records(cutoff)
  for each in supplied { records.add(each) }

  past = intake.up_to(supplied, cutoff)
  found = Barred(Notices.of(past), Borrowed { papers: past })
  expect found == Barred(records.notices, records.shelf)
  List.filled_by(past.size, at => at).filter(at => found.has(at)).map(at => copy past[at].id)
}

fn a_and_b() -> List<Paper> {
  [paper("a", "1980-01-01", "x"), paper("b", "1980-01-01", "x")]
}

test "a notice bars itself and its paper, whichever comes first" {
  retraction = notice("r", each("1970-01-01", "1985-12-31"), "b")
  expect barred_among(a_and_b() + [retraction]) == ["b", "r"]
  expect barred_among([retraction] + a_and_b()) == ["r", "b"]
}

test "a blank id makes no notice" {
  expect barred_among(a_and_b() + [notice("r", "1984-01-01", each("", " ", "\t\n"))]).is_empty()
}

test "a notice that names no other paper only bars itself" {
  expect barred_among(a_and_b() + [notice("r", "1984-01-01", each("c", "B", "b ", "r"))]) == ["r"]
}

test "retracting a notice, or its paper again, undoes nothing" {
  notices = [notice("r", "1984-01-01", "b"), notice("s", "1985-01-01", each("r", "b"))]
  expect barred_among(a_and_b() + notices) == ["b", "r", "s"]
}

test "a notice after the cutoff bars nothing" {
  expect barred_among(a_and_b() + [notice(each("r", "a"), "1986-01-01", "b")]).is_empty()
}
