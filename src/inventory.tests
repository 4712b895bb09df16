fn read(books: Str, loans: Str = "", damaged: Str = "") -> Inventory {
  Inventory.read(
    Sheet { name: "books.csv", text: "title,edition,copies\n{books}" },
    Sheet { name: "loans.csv", text: "title,edition,copy,due\n{loans}" },
    Sheet { name: "damaged.csv", text: "title,edition,copy\n{damaged}" },
  )
}

fn complaint(books: Str, loans: Str = "", damaged: Str = "") -> Text {
  _ = read(books, loans, damaged) catch e { return "{e.place.file}:{e.place.line}: {e.message}" }
  "none"
}

test "editions are gathered under their title, whatever its case" {
  titles = read("Art,1st,5\nMath,1st,6\nART,2nd,7").titles
  expect titles.map(title => (title.name, title.editions.map(edition => edition.owned)))
    == [("Art", [5, 7]), ("Math", [6])]
}

test "a copy has one record, even if it's both on loan and damaged" {
  inventory =
    read("Art,1st,2\nArt,2nd,1", "Art,1st,a1,2027-06-30", "art,1ST,A1\nArt,1st,a2\nArt,2nd,a1")
  expect inventory.titles[0].editions.map(edition => edition.listed) == [
    [ListedCopy { is_damaged: true, due: Date.of(2027, 6, 30) }, ListedCopy { is_damaged: true }],
    [ListedCopy { is_damaged: true }],
  ]
}

test "records that contradict each other are refused" {
  expect complaint("Art,1st,5\nart,1st,6") == "books.csv:3: art (1st) is listed twice"
  expect complaint("Art,1st,5", "Art,1st,7,2027-06-30\nArt,1st,7,2027-07-30")
    == "loans.csv:3: copy 7 of Art (1st) is on loan twice"
  expect complaint("Art,1st,2", "Art,1st,a1,2027-06-30", "Art,1st,a1\nArt,1st,a2\nart,1ST,A1")
    == "damaged.csv:4: copy A1 of art (1ST) is listed twice. List each copy once, with a number of its own"
  expect complaint("Art,1st,1", "Art,1st,7,2027-06-30", "Art,1st,8")
    == "damaged.csv:2: more copies of Art (1st) are on loan or damaged than the 1 owned"
  expect complaint("Art,1st,1", "Art,2nd,7,2027-06-30")
    == "loans.csv:2: Art (2nd) isn't in books.csv. If the school has none, list it with 0 copies"
}
