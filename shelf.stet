// The ids, titles and dates of an index's papers, packed end to end.
import parallel
import time { Date }
import ./citing { Citations }
import ./papers { Citation, Paper }
import ./pieces { are_starts, starts_of }

// A record is a date, an id, a separator and a title. No text has the separator among its bytes.
const date_size = 4
const separator: u8 = 0xff

// How many papers a core takes at a time.
const batch_size = 4096

// Paper p's record is bytes[starts[p]..starts[p + 1]].
pub type Shelf { bytes: List<u8> = [], starts: List<Size> = [0] }
  claim are_starts(@starts, @bytes.size)
  claim every p in 0..@starts.size - 1 {
    citation_in(@bytes[@starts[p]..@starts[p + 1]]) is not none
  }

// What a record says, or none if it isn't one.
spec fn citation_in(record: [u8]) -> Citation? {
  opaque
  if not (date_size < record.size <= 1 << 48) { return none }
  code = record.load_le32(0)
  both = record[date_size..]
  id_size = both.find_or_end(separator)
  if id_size == both.size { return none }

  date = try Date.of(code / 32 / 16, code / 32 % 16, code % 32)
  Citation { id: try both[..id_size].utf8(), title: try both[id_size + 1..].utf8(), date }
}

pub fn Shelf.new() -> Shelf {
  claim result.all().size == 0

  Shelf {}
}

pub fn Shelf.add(edit self, paper: Paper) {
  claim @all() == (old self).all() + [paper.citation()]

  start = @bytes.size
  @bytes.grow_by(record_size(paper), 0)
  write(paper, edit @bytes[start..])
  @starts.push(@bytes.size)
  prove every p in 0..@starts.size - 2 {
    @bytes[@starts[p]..@starts[p + 1]] == (old @bytes)[(old @starts)[p]..(old @starts)[p + 1]]
  }
}

// Does what adding each paper would, on all cores.
pub fn Shelf.of(chosen: [read Paper]) -> Shelf {
  claim result.all() == chosen.map(paper => paper.citation())

  starts = starts_of(chosen, record_size)
  bounds: List<Int> = List.filled_by(chosen.size.ceil_div(batch_size) + 1, batch => {
    starts[min(batch * batch_size, chosen.size)]
  })

  var bytes = List.filled(starts[chosen.size], u8(0))
  parallel.parts(edit bytes, bounds, (batch, edit part) => {
    invariant every p in 0..min(batch * batch_size, chosen.size) {
      citation_in(bytes[starts[p]..starts[p + 1]]) == chosen[p].citation()
    }

    first = batch * batch_size
    write_all(chosen, starts, first, min(first + batch_size, chosen.size), edit part)
  })

  Shelf { bytes, starts }
}

// Writes the papers in `first..end`, whose records these are.
fn write_all(chosen: [read Paper], starts: [Size], first: Size, end: Size, edit records: [u8]) {
  proved require first <= end <= chosen.size and starts.size == chosen.size + 1
  proved require are_starts(starts, starts[chosen.size])
    and records.size == starts[end] - starts[first]
  claim every p in first..end {
    citation_in(records[starts[p] - starts[first]..starts[p + 1] - starts[first]])
      == chosen[p].citation()
  }

  base = starts[first]
  for at in first..end {
    if chosen.get(at + 8) is some(ahead) {
      ahead.id.bytes.prefetch(0)
      ahead.title.bytes.prefetch(0)
      ahead.title.bytes.prefetch(ahead.title.size - 1)
    }

    write(chosen[at], edit records[starts[at] - base..starts[at + 1] - base])
  }
}

fn record_size(paper: Paper) -> Size { date_size + paper.id.size + 1 + paper.title.size }

fn write(paper: Paper, edit record: [u8]) {
  claim citation_in(record) == paper.citation()

  id_end = date_size + paper.id.size
  record.store_le32(0, citing.date_code(paper.date))
  record[date_size..id_end].copy_from(paper.id.bytes)
  record[id_end] = separator
  record[id_end + 1..].copy_from(paper.title.bytes)
  prove record.load_le32(0) == citing.date_code(paper.date)
}

pub Shelf is Citations {
  spec fn all(self) -> List<Citation> {
    range_list(0, @starts.size - 1)
      .map(p => citation_in(@bytes[@starts[p]..@starts[p + 1]]) else never)
  }

  fn count(self) -> Size { @starts.size - 1 }

  fn date_code(self, paper: u32) -> u32 { @bytes.load_le32(@starts[paper]) }

  fn id(self, paper: u32) -> Str { text_of(@id_and_title(paper).0) }

  fn citation(self, paper: u32) -> Citation {
    (id, title) = @id_and_title(paper)
    date = citing.date_of_code(@date_code(paper))
    Citation { id: text_of(id), title: text_of(title), date }
  }

  fn prefetch(self, paper: u32) {
    @bytes.prefetch(@starts[paper])
    @bytes.prefetch(@starts[Int(paper) + 1] - 1)
  }
}

fn Shelf.id_and_title(self, paper: u32) -> ([u8], [u8]) {
  both = @bytes[@starts[paper] + date_size..@starts[Int(paper) + 1]]
  id_size = both.find_or_end(separator)
  (both[..id_size], both[id_size + 1..])
}

fn text_of(bytes: [u8]) -> Str { bytes.utf8() else panic("a record was written from text") }
