import random
import ./random_sheet { RandomSheet, Row }

const extra_headings: List<Text> = ["notes", "notes", "Notes", "shelf", "", "", " ", " "]

fn read(text: Str) -> List<(Place, Row)> { Sheet { name: "a.csv", text }.rows<Row>() }

fn complaint(text: Str) -> Text {
  _ = read(text) catch e { return "{e.place.line}: {e.message}" }
  "none"
}

test "a spreadsheet's export is read as it is" {
  rows = read("\u{feff}Due, Shelf,Copies,Full Name\r\n,,,\r\n,B4, 7 ,\"Art, Volume 1\"\r\n")
  expect rows == [
    (Place { file: "a.csv", line: 3 }, Row { full_name: "Art, Volume 1", copies: 7, due: none }),
  ]
}

test "the records and their lines are the same in any layout" (seed: u64) {
  var rng = random.new(seed)
  sheet = RandomSheet(edit rng, extra_headings)
  file = sheet.write(edit rng)
  rows = read(file.text)
  expect rows.map(row => row.1) == sheet.records
  expect rows.map(row => row.0.line) == file.lines[1..]
}

test "a blank row is ignored, wherever it is and however many cells it has" {
  blank = each("", " ", "\t\r", ",", ",,", " , ,,,")
  rows = read("{each("", "\u{feff}")}{blank}\nfull_name,copies,due\n{blank}\nArt,7,\n{blank}")
  expect rows
    == [(Place { file: "a.csv", line: 4 }, Row { full_name: "Art", copies: 7, due: none })]
}

test "a blank row is ignored if its cells are quoted" {
  rows = read("\"\",\"\",\"\"\nfull_name,copies,due\n\"\"\nArt,7,\n")
  expect rows
    == [(Place { file: "a.csv", line: 4 }, Row { full_name: "Art", copies: 7, due: none })]
}

test "extra columns are ignored if they have the same name" {
  rows = read("full_name,copies,due,{each("notes,notes", "Notes,notes", " , ")}\nArt,7,,,\n")
  expect rows
    == [(Place { file: "a.csv", line: 2 }, Row { full_name: "Art", copies: 7, due: none })]
}

test "the rows may be numbered in a first column with no name" {
  expect read(",full_name,copies,due\n1,Art,7,\n").map(row => row.1)
    == [Row { full_name: "Art", copies: 7, due: none }]
}

test "a column that's named twice is refused, and neither is picked" {
  expect complaint("full_name,copies,due,{each("copies", " Copies")}\nArt,1,,2\n")
    == "1: two columns have the same name"
}

test "the columns are needed even if there are no rows" {
  expect complaint(each("", "full_name,copies\n", "Art,1,\n"))
    == "1: the header has to name the columns full_name, copies, due"
  expect read("full_name,copies,due\n").is_empty()
}

test "an optional column may be missing, but not named twice" {
  read_lax = Sheet { name: "a.csv", text: "copies,full_name\n7,Art" }.rows<Row>(["due"])
  expect read_lax.map(row => row.1) == [Row { full_name: "Art", copies: 7, due: none }]

  (text, message) = each(
    ("full_name,due", "the header has to name the columns full_name, copies"),
    ("full_name,copies,due,Due", "two columns have the same name"),
  )
  sheet = Sheet { name: "a.csv", text }
  _ = sheet.rows<Row>(["due"]) catch e {
    expect e.message == message
    return
  }

  panic("the header was accepted")
}

test "a missing column is reported at the header's line" {
  expect complaint(",,\n\nfull_name,copies\n")
    == "3: the header has to name the columns full_name, copies, due"
}

test "a mistake in any row is reported at that row's line, in any layout" (seed: u64) {
  var rng = random.new(seed)
  var sheet = RandomSheet(edit rng, extra_headings)
  column = sheet.grid[0].find("due") else panic("every sheet has that column")
  at = rng.below(sheet.grid.size)
  sheet.grid[at][column] = if rng.below(2) == 0 { "soon" } else { "copies" }

  file = sheet.write(edit rng)
  expect complaint(file.text).starts_with("{file.lines[at]}: ")
}

test "a row with nothing but a note is refused" {
  expect complaint("full_name,copies,due,notes\n,,,see above\n")
    == "2: column full_name: can't be blank"
}

test "a row that has lost any of its cells is read, refused or blank" (seed: u64) {
  var rng = random.new(seed)
  var sheet = RandomSheet(edit rng, extra_headings)
  at = 1 + rng.below(sheet.records.size)
  var lacks_needed_cell = false
  for column in 0..sheet.grid[0].size {
    if rng.below(3) == 0 { continue }
    sheet.grid[at][column] = ""
    if sheet.grid[0][column] is "Full Name" | " COPIES " { lacks_needed_cell = true }
  }

  file = sheet.write(edit rng)
  if sheet.grid[at].all(cell => cell.is_empty()) {
    expect read(file.text).size == sheet.records.size - 1
  } else if lacks_needed_cell {
    expect complaint(file.text).starts_with("{file.lines[at]}: ")
  } else {
    expect read(file.text).size == sheet.records.size
  }
}

test "a bad cell or row is refused with its line" {
  (row, message) = each(
    (" ,1,", "column full_name: can't be blank"),
    ("Art,-1,", "column copies: must be from 0 to 4294967295"),
    ("Art,9780131103627,", "column copies: must be from 0 to 4294967295"),
    ("Art,2.5,", "column copies: must be a whole number"),
    ("Art,,", "column copies: is empty, but must be a whole number"),
    ("Art,1,2027-02-30", "column due: must be a date, such as 2026-01-02"),
    ("Art,1,9/1/27", "column due: must be a date, such as 2026-01-02"),
    ("Art,1,600,", "a row has a different number of cells than the header"),
    ("Art,1", "a row has a different number of cells than the header"),
    ("\"Art,1,", "a quote isn't closed"),
  )
  expect complaint("full_name,copies,due\n{row}\n") == "2: {message}"
}

// A person who types a row may leave off an empty last cell, so the row can still be the right
// size. Here no extra column has a name, since one that has could well hold the rest of the cell.
test "a cell that's split by a comma is never read as its first part" (seed: u64) {
  var rng = random.new(seed)
  var sheet = RandomSheet(edit rng, ["", "", " "])
  at = 1 + rng.below(sheet.records.size)
  edit cells = sheet.grid[at]
  cell = rng.choice(cells.filter(each => each.size > 1)) else panic("a name is longer than that")
  column = cells.find(cell) else panic("it came from there")
  cells[column] = cell[..1]
  cells.insert(column + 1, cell[1..])
  if cells.last() == "" { _ = cells.pop() }

  file = sheet.write(edit rng)
  expect complaint(file.text).starts_with("{file.lines[at]}: ")
}

test "no row is lost between two stray quotes" (seed: u64) {
  var rng = random.new(seed)
  var grid = RandomSheet(edit rng, extra_headings).grid
    .map(cells => cells.map(cell => cell.replace(",", "").replace("\"", "").replace("\n", "")))
  first = rng.below(grid.size - 1)
  last = first + 1 + rng.below(grid.size - first - 1)
  opening = rng.below(grid[0].size)
  closing = if first == 0 or rng.below(2) == 0 { opening } else { rng.below(grid[0].size) }
  grid[first][opening].insert(0, "\"")
  grid[last][closing].add("\"")

  expect complaint(grid.map(cells => cells.join(",")).join("\n")).starts_with("{first + 1}: ")
}
