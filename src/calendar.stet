// Reads the terms, and puts them in order.
import csv
import time { Date }
import unicode { name_key }
import ./sheets { Name, Place, Sheet }

pub data Term { name: Name, starts: Date, ends: Date }
  where starts <= ends, "a term can't end before it starts"

Term is csv.Csv { name as "term" }

pub type Calendar { pub readonly terms: List<Term> }
  // Every term draws on the same copies, so no two may share a day.
  claim every later in 0..@terms.size {
    every earlier in 0..later { @terms[earlier].ends < @terms[later].starts }
  }

pub fn Calendar.read(sheet: Sheet) -> Calendar {
  var calendar = Calendar { terms: [] }
  for (place, term) in sheet.rows<Term>().sorted_by(row => row.1.starts) {
    calendar.add(place, term)
  }

  calendar
}

fn Calendar.add(edit self, place: Place, term: Term) {
  if @find(term.name) is not none { fail place.mistake("{term.name} is listed twice") }
  if @terms.last() is some(previous) and term.starts <= previous.ends {
    fail place.mistake(
      "{term.name} overlaps {previous.name}. For a class that spans terms, use the column through in enrollment.csv"
    )
  }

  @terms.push(term)
}

pub fn Calendar.find(self, name: Str) -> Size? {
  key = name_key(name)
  @terms.find_where(term => name_key(term.name) == key)
}
