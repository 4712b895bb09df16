// Reads the clerk's CSV files into rows that remember where they came from.
import csv
import unicode

pub data Sheet { name: Text, text: Text }
pub data Place { file: Text, line: Int }
pub data Mistake { place: Place, message: Text }

pub type Name = Text where not unicode.trim(it).is_empty(), "can't be blank"

pub fn Place.mistake(self, take message: Text) -> Mistake { Mistake { place: self, message } }

// Columns are found by name, in any case and order. Other columns and blank rows are ignored.
pub fn Sheet.rows<T: csv.Csv + Owned>(self) -> List<(Place, T)> {
  decode<T>(self) catch e {
    fail match e {
      Mistake(mistake) => mistake
      csv.ParseError(bad) => @at(bad.line).mistake("{bad.kind.message()}")
      csv.RecordError(bad) if bad.column.is_empty() => @at(bad.line).mistake("{bad.message}")
      csv.RecordError(bad) => @at(bad.line).mistake("column {bad.column}: {bad.message}")
    }
  }
}

fn Sheet.at(self, line: Int) -> Place { Place { file: @name, line } }

fn decode<T: csv.Csv + Owned>(sheet: Sheet) -> List<(Place, T)> {
  text = with_blank_lines_emptied(sheet.text)
  var reader = csv.named_reader(text, ',')
  reader.rename_columns(name => unicode.name_key(name).replace(" ", "_"))
  columns = csv.column_names<T>()
  if not columns.all(column => reader.names.has(column)) {
    fail sheet.at(1).mistake("the first line has to name the columns {columns.join(", ")}")
  }

  var rows = List<(Place, T)>()
  while reader.next() {
    if reader.row.all(cell => cell.is_blank()) { continue }
    rows.push((sheet.at(reader.line), reader.decode<T>(csv.RecordOptions { trim_cells: true })))
  }

  rows
}

// The reader skips an empty line, but refuses a blank one that has too few or too many commas.
fn with_blank_lines_emptied(text: Str) -> Text {
  lines = text.trim_prefix("\u{feff}").split('\n')
  lines
    .map(line => if line.bytes.all(byte => byte == ',' or byte.is_space()) { "" } else { line })
    .join("\n")
}
