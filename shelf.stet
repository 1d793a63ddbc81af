// The ids, titles and dates of an index's papers, packed end to end.
import parallel
import time { Date }
import ./papers { Citation, Citations, Paper }

// A record is a date, an id, a separator and a title. No text has the separator among its bytes.
const date_size = 4
const separator: u8 = 0xff

// How many papers a core takes at a time.
const batch_size = 4096

// Paper p's record is bytes[starts[p]..starts[p + 1]].
pub type Shelf { bytes: List<u8> = [], starts: List<Size> = [0] }
  claim @starts.last() == @bytes.size

pub fn Shelf.new() -> Shelf { Shelf {} }

pub fn Shelf.count(self) -> Size { @starts.size - 1 }

pub fn Shelf.add(edit self, paper: Paper) {
  start = @bytes.size
  @bytes.grow_by(record_size(paper), 0)
  write(paper, edit @bytes[start..])
  @starts.push(@bytes.size)
}

// Does what adding each paper would, on all cores.
pub fn Shelf.of(chosen: [read Paper]) -> Shelf {
  starts = papers.starts_of(chosen, record_size)
  bounds: List<Int> = List.filled_by(chosen.size.ceil_div(batch_size) + 1, batch => {
    starts[min(batch * batch_size, chosen.size)]
  })

  var bytes = List.filled(starts[chosen.size], u8(0))
  parallel.parts(edit bytes, bounds, (batch, edit part) => {
    write_all(chosen.chunk_up_to(batch, batch_size), edit part)
  })

  Shelf { bytes, starts }
}

fn write_all(chosen: [read Paper], edit records: [u8]) {
  var done: Size = 0
  for at, paper in chosen {
    if chosen.get(at + 8) is some(ahead) {
      ahead.id.bytes.prefetch(0)
      ahead.title.bytes.prefetch(0)
      ahead.title.bytes.prefetch(ahead.title.size - 1)
    }

    write(paper, edit records[done..done + record_size(paper)])
    done += record_size(paper)
  }
}

fn record_size(paper: Paper) -> Size { date_size + paper.id.size + 1 + paper.title.size }

fn write(paper: Paper, edit record: [u8]) {
  id_end = date_size + paper.id.size
  record.store_le32(0, papers.date_code(paper.date))
  record[date_size..id_end].copy_from(paper.id.bytes)
  record[id_end] = separator
  record[id_end + 1..].copy_from(paper.title.bytes)
}

pub Shelf is Citations {
  fn date_code(self, paper: u32) -> u32 { @bytes.load_le32(@starts[paper]) }

  fn id(self, paper: u32) -> Str { text_of(@id_and_title(paper).0) }

  fn citation(self, paper: u32) -> Citation {
    (id, title) = @id_and_title(paper)
    date = papers.date_of_code(@date_code(paper))
    Citation { id: text_of(id), title: text_of(title), date }
  }

  fn prefetch(self, paper: u32) {
    @bytes.prefetch(@starts[paper])
    @bytes.prefetch(@starts[Int(paper) + 1] - 1)
  }
}

fn Shelf.id_and_title(self, paper: u32) -> ([u8], [u8]) {
  both = @bytes[@starts[paper] + date_size..@starts[Int(paper) + 1]]
  id_size = both.find_or_end(separator)
  (both[..id_size], both[id_size + 1..])
}

fn text_of(bytes: [u8]) -> Str { bytes.utf8() else panic("a record was written from text") }
