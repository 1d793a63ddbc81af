// What a literature database supplies, and how a result points back to it.
import time { Date }

// The id is the database's own, such as a PMID or a DOI. Terms are compared exactly as they're
// spelled, and one that's listed twice counts once.
pub data Paper {
  id: Text,
  title: Text = "",
  date: Date,
  terms: List<Text>,

  // The id of a paper that this one retracts. Unless it's blank, this one is a notice, and neither
  // of the two supports a bridge.
  retracts: Text = "",
}

pub fn Paper.is_notice(self) -> Bool { not @retracts.is_blank() }

pub data Citation { id: Text, title: Text, date: Date }

Citation is Shown {
  fn text(self) -> Text {
    if @title.is_empty() { "{@id} ({@date})" } else { "{@id} ({@date}) {@title}" }
  }
}

pub fn Paper.citation(self) -> Citation {
  claim result.id == @id and result.title == @title and result.date == @date

  Citation { id: @id, title: @title, date: @date }
}

// No two citations tie, so the order in which papers arrive never shows in a result.
pub fn Citation.is_before(self, other: Citation) -> Bool {
  claim result == sorts_before(self, other)

  (@date, @id[..], @title[..]) < (other.date, other.id[..], other.title[..])
}

// Papers after a cutoff aren't checked, so two can have the same id and date.
pub spec fn sorts_before(one: Citation, other: Citation) -> Bool {
  comes_before(one, other)
    or (one.date == other.date and one.id == other.id and one.title < other.title)
}

// This is enough for the papers of an index, whose ids all differ.
pub spec fn comes_before(one: Citation, other: Citation) -> Bool {
  if one.date == other.date { one.id < other.id } else { one.date < other.date }
}
