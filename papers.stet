// What a literature database supplies, and how a result points back to it.
import time { Date }

// The id is the database's own, such as a PMID or a DOI. Terms are compared exactly as they're
// spelled, and one that's listed twice counts once.
pub data Paper { id: Text, title: Text = "", date: Date, terms: List<Text> }

pub data Citation { id: Text, title: Text, date: Date }

Citation is Shown {
  fn text(self) -> Text {
    if @title.is_empty() { "{@id} ({@date})" } else { "{@id} ({@date}) {@title}" }
  }
}

pub fn Paper.citation(self) -> Citation { Citation { id: @id, title: @title, date: @date } }

// Ids settle ties, so that the order in which papers arrive never shows in a result.
pub fn Citation.is_before(self, other: Citation) -> Bool {
  @date < other.date or (@date == other.date and @id < other.id)
}
