// Random records, and a CSV file of them in any of the layouts that the clerk may use.
import csv
import random { Rng }
import time { Date }
import ./sheets { Name }

pub data Row { full_name: Name, copies: u32, due: Date? }
pub Row is csv.Csv

// `grid` has the cells of the headings, and then those of each record.
pub data RandomSheet { records: List<Row>, grid: List<List<Text>> }

// `lines` has the line that each row of the grid starts on.
pub data Written { text: Text, lines: List<Int> }

const names: List<Text> = ["Art", "Art, Volume 1", "The \"New\" Math", "Art\n,\nand Craft"]
const notes: List<Text> = ["", "wet", "600", "torn, taped", "wet\n\nand torn"]

pub fn RandomSheet.new(edit rng: Rng, extra_headings: [Text]) -> RandomSheet {
  records = List.filled_by(2 + rng.below(3), _ => Row {
    full_name: names[rng.below(names.size)],
    copies: u32(rng.below(2000)),
    due: if rng.below(2) == 0 { Date.of(2027, 9, 1 + rng.below(30)) } else { none },
  })

  var columns: List<List<Text>> = [
    column_of("Full Name", records.map(row => "{row.full_name}")),
    column_of(" COPIES ", records.map(row => "{row.copies}")),
    column_of("due", records.map(row => row.due.map(day => "{day}") else "")),
  ]
  for heading in extra_headings {
    if rng.below(2) == 0 { continue }
    cells = records.map(_ => if heading.is_blank() { "" } else { notes[rng.below(notes.size)] })
    columns.push(column_of(heading, cells.map(cell => "{cell}")))
  }

  rng.shuffle(edit columns)
  grid = List.filled_by(records.size + 1, at => columns.map(column => copy column[at]))
  RandomSheet { records, grid }
}

fn column_of(take heading: Text, take cells: List<Text>) -> List<Text> {
  cells.insert(0, heading)
  cells
}

// Blank rows of any width go anywhere, and a cell may have quotes that it doesn't need.
pub fn RandomSheet.write(self, edit rng: Rng) -> Written {
  ending = if rng.below(2) == 0 { "\n" } else { "\r\n" }
  var text: Text = if rng.below(2) == 0 { "\u{feff}" } else { "" }
  var lines = List<Int>()
  for cells in @grid {
    while rng.below(3) == 0 {
      blanks: List<Text> = List.filled_by(rng.below(6), _ => " ".repeat(rng.below(2)))
      text.add(row_text(edit rng, blanks) + ending)
    }

    lines.push(text.count("\n") + 1)
    text.add(row_text(edit rng, cells) + ending)
  }

  Written { text, lines }
}

fn row_text(edit rng: Rng, cells: [Text]) -> Text {
  cells
    .map(cell => if cell.has(',') or cell.has('"') or cell.has('\n') or rng.below(3) == 0 {
      "\"{cell.replace("\"", "\"\"")}\""
    } else {
      "{cell}"
    })
    .join(",")
}
