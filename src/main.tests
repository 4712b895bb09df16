// These tests run the real main on a simulated machine.
import random
import tasks
import server/scenarios { CommandResult, run_command, start_command, write_file }
import ./audit
import ./random_school { RandomSchool }
import ./samples

const example = embed "../example/"

fn with_example(scene: fn()) {
  scenarios.run(main, autostart: false, () => {
    for (name, bytes) in example { write_file("school/{name}", bytes) }
    scene()
  })
}

fn write_school(files: [Sheet]) {
  for sheet in files { write_file("school/{sheet.name}", sheet.text) }
}

// Whole reports.

test "the example school has its shortages and its order" with scenarios {
  with_example(() => {
    result = run_command("school --today 2027-06-15")
    expect result.exit_code == 0 and result.stderr == ""
    expect result.stdout.contains("Students without a book: 14 of 145\n")
    expect result.stdout.contains("Students without a book: 22 of 170\n")
    expect result.stdout.contains("Order 22 copies in all:\n")
  })
}

test "a spreadsheet's export is read with its own columns, case and line endings" with scenarios {
  var files = samples.files("", "", "", terms: samples.one_term)
  files.books.text = "\u{feff}Copies,Title,Edition,Shelf\r\n400,\"Art, Volume 1\",2nd,B4\r\n,,,\r\n"
  files.courses.text =
    ",Course,Title,Edition,Also Accepts\r\n1,Drawing,\"ART, VOLUME 1\", 2nd ,\r\n"
  files.enrollment.text = "students,course,term\r\n\r\n1600,drawing,FALL\r\n"
  scenarios.run(main, autostart: false, () => {
    write_school(samples.sheets_of(files))
    result = run_command("school --today 2027-06-15")
    expect result.exit_code == 0
    expect result.stdout == """
      Textbook forecast as of 2027-06-15
      Shortages are what would happen if nothing were ordered.

      == Fall: 2027-09-01 to 2027-12-17 ==

      Students without a book: 1,200 of 1,600
        Course   Requires             Students  Without a book
        Drawing  Art, Volume 1 (2nd)     1,600           1,200

      Stock of the titles that are short:
        Book                 Owned  Damaged  Overdue  Due too late  Available
        Art, Volume 1 (2nd)    400        0        0             0        400

      Order 1,200 copies, to arrive before 2027-09-01:
        Book                 Copies
        Art, Volume 1 (2nd)   1,200

      == All terms ==

      Order 1,200 copies in all:
        Book                 Copies
        Art, Volume 1 (2nd)   1,200

      """
  })
}

test "every line of a random school's report is right" (seed: u64) with scenarios {
  var rng = random.new(seed)
  var school = RandomSchool(edit rng, may_continue: each(false, true))
  if each(false, true) { school = school.marked(edit rng) }
  files = school.files(edit rng)
  scenarios.run(main, autostart: false, () => {
    write_school(files)
    result = run_command("school --today {random_school.date(school.today)}")
    if school.terms.all(term => term.starts < school.today) {
      expect result.exit_code == 1 and result.stdout == ""
    } else {
      expect result.exit_code == 0 and result.stderr == ""
      audit.expect_right_report(school, result.stdout)
    }
  })
}

// README.md's examples.

const readme: Str = embed "../README.md"

// The fenced block that begins with these words.
fn readme_block(start: Str) -> Text {
  blocks = readme.split_text("```\n").list()
  blocks.first_where(block => block.starts_with(start)) else panic("README.md has no such block")
}

test "the example's report begins and ends as README.md shows" with scenarios {
  with_example(() => {
    result = run_command("school --today 2027-06-15")
    expect result.stdout.starts_with(readme_block("Textbook forecast as of"))
    expect result.stdout.ends_with(readme_block("== All terms =="))
  })
}

test "README.md's continuing class gets the hand-out that's shown" with scenarios {
  with_example(() => {
    write_file("school/enrollment.csv", readme_block("term,course,students,through"))
    result = run_command("school --today 2027-06-15")
    expect result.stdout.contains(readme_block("Hand out to continuing classes"))
  })
}

test "README.md's replaced edition gets the order that's shown" {
  var files = samples.files(books: "", courses: "", enrollment: "Fall,Chemistry,96")
  files.books.text = readme_block("title,edition,copies,replaced_by")
  files.courses.text = readme_block("course,title,edition,also_accepts")
  expect samples.report_on("2027-06-15", files).ends_with(readme_block("Order 19 copies in all"))
}

// The date.

test "without --today, the date is the clock's" with scenarios {
  with_example(() => {
    write_file(
      "school/terms.csv",
      "term,starts,ends\nFall 2027,9000-01-01,9000-01-02\nSpring 2028,9001-01-01,9001-01-02",
    )
    expect run_command("school").stdout
      .starts_with("Textbook forecast as of {time.date(Clock.now())}\n")
  })
}

// The simulated clock starts just after 09:00 UTC on 2027-03-01.
test "today's date is the local one" with scenarios {
  (zone_rule, today) = each(("WEST9", "03-01"), ("WEST10", "02-28"), ("EAST-14", "03-01"))
  with_example(() => {
    expect run_command("TZ={zone_rule} school").stdout
      .starts_with("Textbook forecast as of 2027-{today}\n")
  })
}

test "it's an error if every term has begun" with scenarios {
  with_example(() => {
    expect run_command("school --today 2028-01-11") == CommandResult {
      exit_code: 1,
      stderr: "textbooks: terms.csv has no term that starts on or after 2028-01-11. Add one, or use --today\n",
    }
  })
}

// Copy numbers.

// A fall course of 29 needs Biology, of which the school owns 30. This runs inside a scenario.
fn run_biology(
  loans: Str = "",
  damaged: Str = "",
  books: Str = "Biology,5th,30",
  course: Str = "Biology,Biology,5th,",
) -> CommandResult {
  files = samples.files(books, course, "Fall,Biology,29", loans, damaged, samples.one_term)
  write_school(samples.sheets_of(files))
  run_command("school --today 2027-06-15")
}

test "damaged copies that share a number are refused" with scenarios {
  scenarios.run(main, autostart: false, () => {
    expect run_biology(damaged: "Biology,5th,n/a\nBiology,5th,n/a\nBiology,5th,n/a")
      == CommandResult {
        exit_code: 1,
        stderr: "textbooks: damaged.csv, line 3: copy n/a of Biology (5th) is listed twice. List each copy once, with a number of its own\n",
      }
  })
}

test "damaged copies with made-up numbers all count" with scenarios {
  scenarios.run(main, autostart: false, () => {
    result = run_biology(damaged: "Biology,5th,x1\nBiology,5th,x2\nBiology,5th,x3")
    expect result.exit_code == 0
    expect result.stdout.contains("Students without a book: 2 of 29\n")
    expect result.stdout.contains(
      "Biology (5th)     30        3        0             0         27\n"
    )
    expect result.stdout.contains("Order 2 copies in all:\n")
  })
}

test "a copy that's 007 on loan and 7 when damaged is taken off once" with scenarios {
  scenarios.run(main, autostart: false, () => {
    result = run_biology("Biology,5th,007,2027-10-01", "Biology,5th,7")
    expect result.exit_code == 0
    expect result.stdout.contains("Students without a book: 0 of 29\n")
    expect result.stdout.ends_with("== All terms ==\n\nNothing to order.\n")
  })
}

test "leading zeros don't hide a repeat, which is named as it's written" with scenarios {
  scenarios.run(main, autostart: false, () => {
    loans = "Biology,5th,7,2027-10-01\nBiology,5th,70,2027-10-01\nBiology,5th,007,2027-10-01"
    expect run_biology(loans) == CommandResult {
      exit_code: 1,
      stderr: "textbooks: loans.csv, line 4: copy 007 of Biology (5th) is on loan twice\n",
    }

    expect run_biology(damaged: "Biology,5th,0\nBiology,5th,10\nBiology,5th,000") == CommandResult {
      exit_code: 1,
      stderr: "textbooks: damaged.csv, line 4: copy 000 of Biology (5th) is listed twice. List each copy once, with a number of its own\n",
    }
  })
}

test "leading zeros are ignored in a number of any length, unless it has a letter" with scenarios {
  lent: List<Text> = ["0003141592653589793238462643", "3141592653589793238462644", "A007", "07b"]
  scenarios.run(main, autostart: false, () => {
    result = run_biology(
      lent.map(number => "Biology,5th,{number},2027-10-01").join("\n"),
      "Biology,5th,3141592653589793238462643\nBiology,5th,A7\nBiology,5th,7b",
    )
    expect result.exit_code == 0
    expect result.stdout.contains(
      "Biology (5th)     30        3        0             3         24\n"
    )
    expect result.stdout.contains("Order 5 copies in all:\n")
  })
}

test "an edition's leading zeros still count" with scenarios {
  scenarios.run(main, autostart: false, () => {
    result = run_biology(
      damaged: "Biology,5,7\nBiology,05,007",
      books: "Biology,5,20\nBiology,05,10",
      course: "Biology,Biology,5,05",
    )
    expect result.exit_code == 0
    expect result.stdout.contains(
      "Biology (5)      20        1        0             0         19\n"
    )
    expect result.stdout.contains(
      "Biology (05)     10        1        0             0          9\n"
    )
    expect result.stdout.contains(
      "Biology  Biology (5)       20\n  Biology  Biology (05)       9\n"
    )
    expect result.stdout.contains("Order 1 copy in all:\n")
  })
}

test "a range is one copy, and a rounded barcode isn't the one that it came from" with scenarios {
  scenarios.run(main, autostart: false, () => {
    result = run_biology(
      loans: "Biology,5th,31234500012345,2027-10-01",
      damaged: "Biology,5th,1-10\nBiology,5th,3.12345E+13",
    )
    expect result.exit_code == 0
    expect result.stdout == """
      Textbook forecast as of 2027-06-15
      Shortages are what would happen if nothing were ordered.

      == Fall: 2027-09-01 to 2027-12-17 ==

      Students without a book: 2 of 29
        Course   Requires       Students  Without a book
        Biology  Biology (5th)        29               2

      Stock of the titles that are short:
        Book           Owned  Damaged  Overdue  Due too late  Available
        Biology (5th)     30        2        0             1         27

      Order 2 copies, to arrive before 2027-09-01:
        Book           Copies
        Biology (5th)       2

      == All terms ==

      Order 2 copies in all:
        Book           Copies
        Biology (5th)       2

      """
  })
}

// Mistakes in the files.

test "a mistake in a file is all that's printed" with scenarios {
  with_example(() => {
    write_file("school/enrollment.csv", "term,course,students\nFall 2027,Latin,5")
    expect run_command("school --today 2027-06-15") == CommandResult {
      exit_code: 1,
      stderr: "textbooks: enrollment.csv, line 2: Latin isn't in courses.csv\n",
    }
  })
}

test "terms that share a day stop the forecast at the later one's line" with scenarios {
  with_example(() => {
    write_file(
      "school/terms.csv",
      "term,starts,ends\nFall,2027-09-01,2027-12-17\nWinter,2027-12-17,2028-03-10\n",
    )
    result = run_command("school --today 2027-06-15")
    expect result.exit_code == 1 and result.stdout == ""
    expect result.stderr.starts_with("textbooks: terms.csv, line 3: Winter overlaps Fall")
  })
}

test "a mistake in the column through stops the forecast at its line" with scenarios {
  (rows, message) = each(
    ("Fall,Biology,30,Sprng", "line 2: Sprng isn't in terms.csv"),
    ("Spring,Biology,30,Fall", "line 2: a class can't start in Spring and end in Fall"),
    ("Winter,Biology,28,\nFall,Biology,30,Spring", "line 3: Biology is listed twice for Winter"),
  )
  with_example(() => {
    write_file("school/terms.csv", "term,starts,ends\n{samples.three_terms}")
    write_file("school/enrollment.csv", "term,course,students,through\n{rows}")
    expect run_command("school --today 2027-06-15")
      == CommandResult { exit_code: 1, stderr: "textbooks: enrollment.csv, {message}\n" }
  })
}

test "a mistake in the column replaced_by stops the forecast at its line" with scenarios {
  unlisted = "isn't in books.csv. If the school has none, list it with 0 copies"
  replaced = "is itself replaced. Name the edition that's in print"
  (rows, message) = each(
    ("Chemistry,8th,77,10th\nChemistry,9th,0,", "line 2: Chemistry (10th) {unlisted}"),
    ("Physics,9th,0,\nChemistry,8th,77,9th", "line 3: Chemistry (9th) {unlisted}"),
    (
      "Chemistry,8th,77,9th\nChemistry,9th,0,10th\nChemistry,10th,0,",
      "line 2: Chemistry (9th) {replaced}",
    ),
    (
      "Chemistry,10th,0,\nChemistry,9th,0,10th\nChemistry,8th,77,9TH",
      "line 4: Chemistry (9TH) {replaced}",
    ),
    ("Chemistry,8th,77,9th\nChemistry,9th,0,8th", "line 2: Chemistry (9th) {replaced}"),
    ("Chemistry,8th,77,8th", "line 2: Chemistry (8th) {replaced}"),
  )
  with_example(() => {
    write_file("school/books.csv", "title,edition,copies,replaced_by\n{rows}")
    expect run_command("school --today 2027-06-15")
      == CommandResult { exit_code: 1, stderr: "textbooks: books.csv, {message}\n" }
  })
}

test "a comma in a cell isn't hidden by a spare last column" with scenarios {
  (name, text) = each(
    ("enrollment.csv", "term,course,students,\nFall 2027,Biology,1,600"),
    ("courses.csv", "course,title,edition,also_accepts,\nBiology,Biology,5th,5th,4th"),
  )
  with_example(() => {
    write_file("school/{name}", text)
    expect run_command("school --today 2027-06-15") == CommandResult {
      exit_code: 1,
      stderr: "textbooks: {name}, line 2: a cell is in a column with no name. Look for a stray comma, or name the column\n",
    }
  })
}

test "under a named extra column, 1,600 is 1 student in room 600" with scenarios {
  with_example(() => {
    write_file("school/enrollment.csv", "term,course,students,room\nFall 2027,Biology,1,600")
    result = run_command("school --today 2027-06-15")
    expect result.exit_code == 0 and result.stdout.contains("Students without a book: 0 of 1\n")
  })
}

test "ditto marks in a column of notes don't hide a damaged copy" with scenarios {
  with_example(() => {
    write_file(
      "school/damaged.csv",
      "title,edition,copy,notes\nBiology,5th,B-1,wet\nBiology,5th,B-2,\"\nBiology,5th,B-3,\"\n",
    )
    expect run_command("school --today 2027-06-15") == CommandResult {
      exit_code: 1,
      stderr: "textbooks: damaged.csv, line 3: a quote here takes in the next row. Remove it, or put the cell on one line\n",
    }
  })
}

// Each row is a mistake in any random school, wherever it's put.
const bad_rows: List<(Text, Text)> = [
  ("books.csv", "Math,2nd,many"),
  ("books.csv", " ,2nd,5"),
  ("loans.csv", "Latin,9th,x,2028-01-01"),
  ("loans.csv", "Math,9th,x,"),
  ("damaged.csv", "Math,2nd,x"),
  ("damaged.csv", "Math,9th"),
  ("terms.csv", "Summer,2029-06-02,2029-06-01"),
  ("terms.csv", "Summer,2029-02-29,2029-06-01"),
  ("courses.csv", "Sums,Latin,9th,"),
  ("courses.csv", "Sums,Math,9th,9th;2nd"),
  ("enrollment.csv", "Summer,Course 9,5"),
  ("enrollment.csv", "Term 9,Sums,5"),
]

fn expect_refusal(files: [Sheet], file: Str, line: Int) {
  scenarios.run(main, autostart: false, () => {
    write_school(files)
    result = run_command("school --today 2027-06-15")
    expect result.exit_code == 1 and result.stdout == ""
    expect result.stderr.starts_with("textbooks: {file}, line {line}: ")
  })
}

test "a bad row anywhere stops the forecast, and its line is named" (seed: u64) with scenarios {
  var rng = random.new(seed)
  var files = RandomSchool(edit rng).files(edit rng)
  (name, row) = bad_rows[rng.below(bad_rows.size)]
  edit sheet = files.first_where(each => each.name == name) else panic("there's no such file")
  var lines = sheet.text.lines().map(line => copy line)
  at = 1 + rng.below(lines.size)
  lines.insert(at, row)
  sheet.text = lines.join("\n")
  expect_refusal(files, name, at + 1)
}

test "any repeated row stops the forecast, and its line is named" (seed: u64) with scenarios {
  var rng = random.new(seed)
  var files = RandomSchool(edit rng, may_continue: each(false, true)).files(edit rng)
  with_rows = files.filter(each => each.text.lines().size > 1)
  chosen = with_rows[rng.below(with_rows.size)]
  lines = chosen.text.lines()
  repeated = lines[1 + rng.below(lines.size - 1)].upper_ascii()
  edit sheet = files.first_where(each => each.name == chosen.name) else panic("it came from there")
  sheet.text = "{lines.join("\n")}\n{repeated}"
  expect_refusal(files, chosen.name, lines.size + 1)
}

// Changes one byte of one file, or cuts the file off there.
test "a damaged file gets a report or a message" (file: u8, position: u16, new_byte: u8?)
    with scenarios {
  (name, original) = example[Int(file) % example.size]
  var bytes = copy original
  index = Int(position) % bytes.size
  if new_byte is some(byte) { bytes[index] = byte } else { bytes.truncate(index) }
  with_example(() => {
    write_file("school/{name}", bytes)
    result = run_command("school --today 2027-06-15")
    if result.exit_code == 0 {
      expect result.stdout.contains("== All terms ==")
    } else {
      expect result.exit_code == if bytes.utf8() is none { 2 } else { 1 }
      expect result.stdout == "" and result.stderr.starts_with("textbooks: ")
    }
  })
}

// Options, missing files and lost output.

test "a missing file or a bad option exits with 2" with scenarios {
  with_example(() => {
    write_file("other/books.csv", "title,edition,copies")
    expect run_command("other") == CommandResult {
      exit_code: 2,
      stderr: "textbooks: \"other/loans.csv\": no such file or folder\n",
    }

    expect run_command("school --today tomorrow").exit_code == 2
    expect run_command("").exit_code == 2
  })
}

test "damaged.csv is needed, even if no copy is damaged" with scenarios {
  scenarios.run(main, autostart: false, () => {
    files = samples.files("Biology,5th,30", "Biology,Biology,5th,", "Fall,Biology,29")
    write_school(samples.sheets_of(files).filter(sheet => sheet.name != "damaged.csv"))
    expect run_command("school --today 2027-06-15") == CommandResult {
      exit_code: 2,
      stderr: "textbooks: \"school/damaged.csv\": no such file or folder\n",
    }
  })
}

test "a reader that goes away ends the tool with 141" with scenarios {
  with_example(() => {
    process = start_command("school --today 2027-06-15")
    process.close_output()
    expect process.wait_for_exit(1m) == 141
  })
}
