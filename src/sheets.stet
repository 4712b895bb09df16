// Reads the clerk's CSV files into rows that remember where they came from.
import csv
import unicode

pub data Sheet { name: Text, text: Text }
pub data Place { file: Text, line: Int }
pub data Mistake { place: Place, message: Text }

pub type Name = Text where not unicode.trim(it).is_empty(), "can't be blank"

pub fn Place.mistake(self, take message: Text) -> Mistake { Mistake { place: self, message } }

// A row's cells as they're written, in all of the file's columns.
data RawRow { place: Place, cells: List<Text> }

// Columns are found by name, in any case and order. Other columns and blank rows are ignored.
// An `optional` column that's missing reads as empty cells.
pub fn Sheet.rows<T: csv.Csv + Owned>(self, optional: [Str] = []) -> List<(Place, T)> {
  // The reader would refuse a blank last line that ends with a lone CR.
  var reader = csv.reader(@text.trim_end(), ',')
  header = @next_row(edit reader) else RawRow { place: @at(1), cells: [] }
  positions = header.find_columns(csv.column_names<T>(), optional)

  var rows = List<(Place, T)>()
  while @next_row(edit reader) is some(row) {
    row.check_fit(header)
    rows.push((row.place, row.decode<T>(positions)))
  }

  rows
}

fn Sheet.at(self, line: Int) -> Place { Place { file: @name, line } }

// Skips the rows that are blank.
fn Sheet.next_row(self, edit reader: csv.Reader) -> RawRow? {
  loop {
    has_row = reader.next() catch bad { fail @at(bad.line).mistake("{bad.kind.message()}") }
    if not has_row { return none }
    if reader.row.all(cell => cell.is_blank()) { continue }

    place = @at(reader.line)
    if has_hidden_row(reader.row) {
      fail place.mistake(
        "a quote here takes in the next row. Remove it, or put the cell on one line"
      )
    }

    return RawRow { place, cells: reader.row }
  }
}

// Two stray quotes, such as ditto marks, make one cell of all that's between them. That cell begins
// with the rest of one row, and ends with the start of another.
fn has_hidden_row(cells: [Text]) -> Bool {
  for at, cell in cells {
    (_, some(last_line)) = cell.cut_last('\n') else continue
    (first_line, _) = cell.cut('\n')
    if first_line.count(",") >= cells.size - 1 - at and last_line.count(",") >= at { return true }
  }

  false
}

// Returns the position of each of these columns in a header, or none for a missing optional one.
fn RawRow.find_columns(self, columns: [Text], optional: [Str]) -> List<Size?> {
  needed = columns.filter(column => not optional.has(column))
  names = @cells.map(name => unicode.name_key(name).replace(" ", "_"))
  columns.map(column => {
    if names.count(name => name == column) > 1 {
      fail @place.mistake("two columns have the same name")
    }

    if needed.has(column) and not names.has(column) {
      fail @place.mistake("the header has to name the columns {needed.join(", ")}")
    }

    names.find(column)
  })
}

fn RawRow.check_fit(self, header: RawRow) {
  if @cells.size != header.cells.size {
    fail @place.mistake("a row has a different number of cells than the header")
  }

  // A stray comma, as in 1,600, pushes cells to the right. So nothing gets into the columns before
  // the first named one, where an export may number its rows.
  var is_past_name = false
  for at, name in header.cells {
    if not name.is_blank() {
      is_past_name = true
    } else if is_past_name and not @cells[at].is_blank() {
      fail @place.mistake(
        "a cell is in a column with no name. Look for a stray comma, or name the column"
      )
    }
  }
}

// Only a reader can decode a row, so one is given a file with just this row and T's columns.
fn RawRow.decode<T: csv.Csv + Owned>(self, positions: [Size?]) -> T {
  var text = ""
  csv.add_exact_row(edit text, csv.column_names<T>(), ',')
  cells: List<Text> = positions.map(position => position.map(at => copy @cells[at]) else "")
  csv.add_exact_row(edit text, cells, ',')
  var reader = csv.named_reader(text, ',') catch _ { panic("T's columns make a valid header") }
  _ = reader.next() catch _ { panic("the csv module can read what it wrote") }

  reader.decode<T>(csv.RecordOptions { trim_cells: true }) catch bad {
    column = if bad.column.is_empty() { "" } else { "column {bad.column}: " }
    fail @place.mistake("{column}{bad.message}")
  }
}
