// Reads what the school owns, has lent out and knows to be damaged.
import csv
import time { Date }
import unicode { name_key }
import ./sheets { Name, Place, Sheet }
import ./stock { Edition, ListedCopy }

data BookRow { title: Name, edition: Name, copies: u32, replaced_by: Text }
data LoanRow { title: Name, edition: Name, number: Name, due: Date }
data DamagedRow { title: Name, edition: Name, number: Name }

BookRow is csv.Csv
LoanRow is csv.Csv { number as "copy" }
DamagedRow is csv.Csv { number as "copy" }

pub data Title { name: Text, editions: List<Edition> = [] }

// Positions in `Inventory.titles`, and in that title's `editions`.
pub data BookId { title: Size, edition: Size }

// The maps' keys are names as `name_key` gives them, and copy numbers as `copy_key` does.
pub type Inventory {
  pub readonly titles: List<Title> = [],
  title_positions: Map<Text, Size> = Map(),
  books: Map<(Text, Text), BookId> = Map(),
  copy_positions: Map<(BookId, Text), Size> = Map(),
}

spec fn damaged_count(titles: [Title]) -> Int {
  titles.sum(title => title.editions.sum(edition => edition.listed.count(each => each.is_damaged)))
}

pub fn Inventory.read(books: Sheet, loans: Sheet, damaged: Sheet) -> Inventory {
  // Each row of damaged.csv counts as exactly one damaged copy.
  claim if succeeds {
    damaged_count(result.titles) == damaged.rows<DamagedRow>().size
  }

  var inventory = Inventory.read_books(books)
  for (place, row) in loans.rows<LoanRow>() {
    invariant damaged_count(inventory.titles) == 0

    edit listed = inventory.list_copy(place, row.title, row.edition, row.number)
    if listed.due is not none {
      fail place.mistake("copy {row.number} of {describe(row.title, row.edition)} is on loan twice")
    }

    listed.due = row.due
  }

  for at, (place, row) in damaged.rows<DamagedRow>() {
    invariant damaged_count(inventory.titles) == at

    edit listed = inventory.list_copy(place, row.title, row.edition, row.number)
    if listed.is_damaged {
      fail place.mistake(
        "copy {row.number} of {describe(row.title, row.edition)} is listed twice. List each copy once, with a number of its own"
      )
    }

    listed.is_damaged = true
    prove damaged_count(inventory.titles) == at + 1  // Without this, the proof needs a long search.
  }

  inventory
}

// A book that isn't listed is likelier a misspelling than one that the school has none of.
pub fn Inventory.find(self, place: Place, title: Str, edition: Str) -> BookId {
  @books.get((name_key(title), name_key(edition))) else fail place.mistake(
    "{describe(title, edition)} isn't in books.csv. If the school has none, list it with 0 copies"
  )
}

pub fn describe(title: Str, edition: Str) -> Text { "{title} ({edition})" }

fn Inventory.read_books(books: Sheet) -> Inventory {
  claim if succeeds { damaged_count(result.titles) == 0 }

  var inventory = Inventory {}
  rows = books.rows<BookRow>(optional: ["replaced_by"])
  for (place, row) in rows {
    invariant damaged_count(inventory.titles) == 0

    inventory.add_edition(place, row)
  }

  for (book, replacement) in inventory.find_replacements(rows) {
    inventory.titles[book.title].editions[book.edition].replaced_by = replacement.edition
  }

  inventory
}

pub fn Inventory.replacement(self, book: BookId) -> BookId? {
  BookId { ..book, edition: try @titles[book.title].editions[book.edition].replaced_by }
}

// Pairs each replaced book with its replacement, which may be listed on a later line.
fn Inventory.find_replacements(self, rows: [(Place, BookRow)]) -> List<(BookId, BookId)> {
  marked = rows.filter(((_, row)) => not unicode.trim(row.replaced_by).is_empty())
  replaced = Set.of(marked.map(((place, row)) => @find(place, row.title, row.edition)))
  marked.map(((place, row)) => {
    replacement = @find(place, row.title, row.replaced_by)
    if replaced.has(replacement) {
      fail place.mistake(
        "{describe(row.title, row.replaced_by)} is itself replaced. Name the edition that's in print"
      )
    }

    (@find(place, row.title, row.edition), replacement)
  })
}

fn Inventory.add_edition(edit self, place: Place, row: BookRow) {
  key = (name_key(row.title), name_key(row.edition))
  if @books.has(key) {
    fail place.mistake("{describe(row.title, row.edition)} is listed twice")
  }

  title = @title_positions.get_or_insert(key.0, @titles.size)
  if title == @titles.size { @titles.push(Title { name: row.title }) }
  @books[key] = BookId { title, edition: @titles[title].editions.size }
  @titles[title].editions.push(Edition { name: row.edition, owned: row.copies })
}

// Returns the copy's one record, which is new if no earlier row named it.
fn Inventory.list_copy(
  edit self,
  place: Place,
  title: Str,
  edition: Str,
  number: Str,
) -> edit ListedCopy fails sheets.Mistake {
  book = @find(place, title, edition)
  edit owner = @titles[book.title].editions[book.edition]
  position = @copy_positions.get_or_insert((book, copy_key(number)), owner.listed.size)
  if position == owner.listed.size {
    if position == owner.owned {
      fail place.mistake(
        "more copies of {describe(title, edition)} are on loan or damaged than the {owner.owned} owned"
      )
    }

    owner.listed.push(ListedCopy {})
  }

  owner.listed[position]
}

// A spreadsheet saves 007 as 7. The digits stay text, since a barcode can be too long for an Int.
fn copy_key(number: Str) -> Text {
  key = name_key(number)
  if not key.bytes.all(byte => byte.is_digit()) { return key }
  digits = key.trim_start_chars("0")
  if digits.is_empty() { "0" } else { digits }
}
