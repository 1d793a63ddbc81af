// Gives the citation of a paper by its number. An index has them on a Shelf, and a replay of a list
// takes them from the caller's papers.
import time { Date }
import ./papers { Citation, Paper }

// Where the citations of numbered papers are kept.
pub trait Citations {
  // The citation of each paper, in the order of their numbers.
  spec all(self) -> List<Citation>

  count(self) -> Size
    claim never panics
    claim terminates
    claim result == @all().size

  date_code(self, paper: u32) -> u32
    proved require paper < @all().size
    claim never panics
    claim terminates
    claim result == date_code(@all()[paper].date)

  id(self, paper: u32) -> Str
    proved require paper < @all().size
    claim never panics
    claim terminates
    claim result == @all()[paper].id

  citation(self, paper: u32) -> Citation
    claim paper < @all().size and result == @all()[paper]

  // Says that the paper will soon be asked about.
  prefetch(self, paper: u32)
}

// A date in four bytes. A later date has a higher code.
pub fn date_code(date: Date) -> u32 { u32((date.year * 16 + date.month) * 32 + date.day) }

pub fn date_of_code(code: u32) -> Date {
  Date { year: code / 32 / 16, month: code / 32 % 16, day: code % 32 }
}

// The caller's own papers can be cited for as long as they're borrowed, with nothing copied.
pub data Borrowed { papers: [read Paper] }

pub Borrowed is Citations {
  spec fn all(self) -> List<Citation> { @papers.map(paper => paper.citation()) }
  fn count(self) -> Size { @papers.size }
  fn date_code(self, paper: u32) -> u32 { date_code(@papers[paper].date) }
  fn id(self, paper: u32) -> Str { @papers[paper].id }
  fn citation(self, paper: u32) -> Citation { @papers[paper].citation() }
  fn prefetch(self, paper: u32) { @papers.prefetch(paper) }
}
