import random { Rng }
import ./random_school { number_count, written_number }
import ./samples

fn read(books: Str, loans: Str = "", damaged: Str = "") -> Inventory {
  files = samples.files(books, courses: "", enrollment: "", loans: loans, damaged: damaged)
  Inventory.read(files.books, files.loans, files.damaged)
}

fn complaint(books: Str, loans: Str = "", damaged: Str = "") -> Text {
  _ = read(books, loans, damaged) catch e { return "{e.place.file}:{e.place.line}: {e.message}" }
  "none"
}

test "editions are gathered under their title, whatever its case" {
  titles = read("Art,1st,5\nMath,1st,6\nART,2nd,7").titles
  expect titles.map(title => (title.name, title.editions.map(edition => edition.owned)))
    == [("Art", [5, 7]), ("Math", [6])]
}

test "a copy has one record, even if it's both on loan and damaged" {
  inventory =
    read("Art,1st,2\nArt,2nd,1", "Art,1st,a1,2027-06-30", "art,1ST,A1\nArt,1st,a2\nArt,2nd,a1")
  expect inventory.titles[0].editions.map(edition => edition.listed) == [
    [ListedCopy { is_damaged: true, due: Date.of(2027, 6, 30) }, ListedCopy { is_damaged: true }],
    [ListedCopy { is_damaged: true }],
  ]
}

test "records that contradict each other are refused" {
  expect complaint("Art,1st,5\nart,1st,6") == "books.csv:3: art (1st) is listed twice"
  expect complaint("Art,1st,5", "Art,1st,7,2027-06-30\nArt,1st,7,2027-07-30")
    == "loans.csv:3: copy 7 of Art (1st) is on loan twice"
  expect complaint("Art,1st,2", "Art,1st,a1,2027-06-30", "Art,1st,a1\nArt,1st,a2\nart,1ST,A1")
    == "damaged.csv:4: copy A1 of art (1ST) is listed twice. List each copy once, with a number of its own"
  expect complaint("Art,1st,1", "Art,1st,7,2027-06-30", "Art,1st,8")
    == "damaged.csv:2: more copies of Art (1st) are on loan or damaged than the 1 owned"
  expect complaint("Art,1st,1", "Art,2nd,7,2027-06-30")
    == "loans.csv:2: Art (2nd) isn't in books.csv. If the school has none, list it with 0 copies"
}

// A copy itself, apart from how its number is written.
data DrawnCopy { edition: Int, number: Int }

fn DrawnCopy.cells(self, edit rng: Rng) -> Text {
  "Art,{@edition},{written_number(edit rng, @number)}"
}

// There are only eight to draw from, so the same one often comes twice.
fn draw_copies(edit rng: Rng, first_number: Int) -> List<DrawnCopy> {
  List.filled_by(rng.below(5), _ => DrawnCopy {
    edition: rng.below(2),
    number: (first_number + rng.below(4)) % number_count,
  })
}

// The line of a file's first repeat, or of the first copy that's one more than are owned.
fn first_mistake(rows: [DrawnCopy], earlier: [DrawnCopy], owned: Int) -> Int? {
  for at, each in rows {
    named = Set.of(earlier + rows[..at + 1]).count(other => other.edition == each.edition)
    if rows[..at].has(each) or named > owned { return at + 2 }
  }

  none
}

test "which copies the rows name decides the outcome, however they're written" (seed: u64) {
  var rng = random.new(seed)
  owned = 2 + rng.below(4)
  first_number = rng.below(number_count)
  lent = draw_copies(edit rng, first_number)
  ruined = draw_copies(edit rng, first_number)

  books = "Art,0,{owned}\nArt,1,{owned}"
  loans = lent.map(each => "{each.cells(edit rng)},2027-06-30").join("\n")
  damaged = ruined.map(each => each.cells(edit rng)).join("\n")
  if first_mistake(lent, [], owned) is some(line) {
    expect complaint(books, loans, damaged).starts_with("loans.csv:{line}: ")
  } else if first_mistake(ruined, lent, owned) is some(line) {
    expect complaint(books, loans, damaged).starts_with("damaged.csv:{line}: ")
  } else {
    copies = Set.of(lent + ruined).keys()
    for at, edition in read(books, loans, damaged).titles[0].editions {
      expect edition.listed == copies.filter(each => each.edition == at).map(each => ListedCopy {
        is_damaged: ruined.has(each),
        due: if lent.has(each) { Date.of(2027, 6, 30) } else { none },
      })
    }
  }
}

fn read_replacements(rows: Str, column: Str = "replaced_by") -> List<List<Size?>> {
  books = Sheet { name: "books.csv", text: "title,edition,copies,{column}\n{rows}" }
  Inventory.read_books(books).titles.map(title => title.editions.map(each => each.replaced_by))
}

test "a replacement is an edition of the same title, on any line and in any case" {
  rows = "Math,3rd,1,\nArt,1st,5, 3RD \nArt,3rd,0,\u{a0}\nART,2nd,5,3rd"
  expect read_replacements(rows, each("replaced_by", "Replaced By")) == [[none], [1, none, 1]]
  expect read_replacements(rows, "replacd_by") == [[none], [none, none, none]]
}
