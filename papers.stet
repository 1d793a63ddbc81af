// What a literature database supplies, and how a result points back to it.
import time { Date }

// The id is the database's own, such as a PMID or a DOI. Terms are compared exactly as they're
// spelled, and one that's listed twice counts once.
pub data Paper {
  id: Text,
  title: Text = "",
  date: Date,
  terms: List<Text>,

  // The id of a paper that this one retracts. Unless it's blank, this one is a notice, and neither
  // of the two supports a bridge.
  retracts: Text = "",
}

pub fn Paper.is_notice(self) -> Bool { not @retracts.is_blank() }

pub data Citation { id: Text, title: Text, date: Date }

Citation is Shown {
  fn text(self) -> Text {
    if @title.is_empty() { "{@id} ({@date})" } else { "{@id} ({@date}) {@title}" }
  }
}

pub fn Paper.citation(self) -> Citation {
  claim result.id == @id and result.title == @title and result.date == @date

  Citation { id: @id, title: @title, date: @date }
}

// No two citations tie, so the order in which papers arrive never shows in a result.
pub fn Citation.is_before(self, other: Citation) -> Bool {
  claim result == sorts_before(self, other)

  (@date, @id[..], @title[..]) < (other.date, other.id[..], other.title[..])
}

// Papers after a cutoff aren't checked, so two can have the same id and date.
pub spec fn sorts_before(one: Citation, other: Citation) -> Bool {
  comes_before(one, other)
    or (one.date == other.date and one.id == other.id and one.title < other.title)
}

// This is enough for the papers of an index, whose ids all differ.
pub spec fn comes_before(one: Citation, other: Citation) -> Bool {
  if one.date == other.date { one.id < other.id } else { one.date < other.date }
}

// Where the citations of numbered papers are kept.
pub trait Citations {
  // The citation of each paper, in the order of their numbers.
  spec all(self) -> List<Citation>

  count(self) -> Size
    claim never panics
    claim terminates
    claim result == @all().size

  date_code(self, paper: u32) -> u32
    proved require paper < @all().size
    claim never panics
    claim terminates
    claim result == date_code(@all()[paper].date)

  id(self, paper: u32) -> Str
    proved require paper < @all().size
    claim never panics
    claim terminates
    claim result == @all()[paper].id

  citation(self, paper: u32) -> Citation
    claim paper < @all().size and result == @all()[paper]

  // Says that the paper will soon be asked about.
  prefetch(self, paper: u32)
}

// A date in four bytes. A later date has a higher code.
pub fn date_code(date: Date) -> u32 { u32((date.year * 16 + date.month) * 32 + date.day) }

pub fn date_of_code(code: u32) -> Date {
  Date { year: code / 32 / 16, month: code / 32 % 16, day: code % 32 }
}

// Whether these cut a list of this size into pieces, where piece p is starts[p]..starts[p + 1].
pub spec fn are_starts(starts: [Size], size: Int) -> Bool {
  starts.size >= 1
    and starts[0] == 0
    and starts[starts.size - 1] == size
    and every later in 0..starts.size {
      every p in 0..later + 1 { starts[p] <= starts[later] }
    }
}

// If each paper takes this much of a list, returns where each starts, and where the last one ends.
pub fn starts_of(chosen: [read Paper], size_of: pure fn(Paper) -> Size) -> List<Size> {
  claim result.size == chosen.size + 1 and are_starts(result, result[chosen.size])
  claim every p, paper in chosen { result[p + 1] == result[p] + size_of(paper) }

  var starts: List<Size> = List.filled(chosen.size + 1, 0)
  starts[1..].parallel_chunks(4096, (first, edit sizes) => {
    for at, edit size in sizes { size = size_of(chosen[first + at]) }
  })

  prove every p, paper in chosen { starts[p + 1] == size_of(paper) }
  spec sizes = starts
  var total: Size = 0
  for at, edit start in starts {
    invariant total == if at == 0 { 0 } else { starts[at - 1] }
    invariant every p in 1..at { starts[p] == starts[p - 1] + sizes[p] }

    total += start
    start = total
  }

  starts
}

// A paper's list of terms is a block of memory, and so is each name in it. A loop that has reached
// `at` calls these to ask for the lists well ahead, and for the names in those that have arrived.
pub inline fn prefetch_lists(lists: [[Text]], at: Size) {
  terms = lists.get(at + 10) else return
  for eighth in 0..8 { terms.prefetch(terms.size * eighth / 8) }
}

pub inline fn prefetch_names(lists: [[Text]], at: Size) {
  terms = lists.get(at + 3) else return
  for name in terms { name.bytes.prefetch(0) }
}

// Returns the papers whose dates are wanted, in order.
pub inline fn dated(all: [Paper], is_wanted: fn(Date) -> Bool) -> List<read Paper> {
  from all
  claim identical(result, all.filter(paper => is_wanted(paper.date)))

  var chosen = List<read Paper>()
  chosen.reserve(all.size)
  for at, paper in all {
    all.prefetch(at + 24)
    if is_wanted(paper.date) { chosen.push(paper) }
  }

  chosen
}
