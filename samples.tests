// Papers for the other tests.
import time { Date }
import ./papers { Paper }

pub fn day(text: Str) -> Date { Date.parse(text) else panic("not a date: {text}") }

// The terms are separated by spaces.
pub fn paper(id: Str, date: Str, terms: Str) -> Paper {
  Paper { id, title: "On {terms}", date: day(date), terms: terms.words().map(word => copy word) }
}
