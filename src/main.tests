// These tests run the real main on a simulated machine.
import random
import tasks
import server/scenarios { CommandResult, run_command, start_command, write_file }
import ./audit
import ./random_school { RandomSchool }

const example = embed "../example/"

fn with_example(scene: fn()) {
  scenarios.run(main, autostart: false, () => {
    for (name, bytes) in example { write_file("school/{name}", bytes) }
    scene()
  })
}

test "the example school" with scenarios {
  with_example(() => {
    result = run_command("school --today 2027-06-15")
    expect result.exit_code == 0 and result.stderr == ""
    expect result.stdout.contains("Students without a book: 14 of 145\n")
    expect result.stdout.contains("Students without a book: 22 of 170\n")
    expect result.stdout.contains("Order 22 copies in all:\n")
  })
}

test "every line of a random school's report is right" (seed: u64) with scenarios {
  var rng = random.new(seed)
  school = RandomSchool(edit rng)
  files = school.files(edit rng)
  scenarios.run(main, autostart: false, () => {
    for sheet in files { write_file("school/{sheet.name}", sheet.text) }
    result = run_command("school --today {random_school.date(school.today)}")
    if school.terms.all(term => term.starts < school.today) {
      expect result.exit_code == 1 and result.stdout == ""
    } else {
      expect result.exit_code == 0 and result.stderr == ""
      audit.expect_right_report(school, result.stdout)
    }
  })
}

test "without --today, the date is the clock's" with scenarios {
  with_example(() => {
    write_file(
      "school/terms.csv",
      "term,starts,ends\nFall 2027,9000-01-01,9000-01-02\nSpring 2028,9001-01-01,9001-01-02",
    )
    expect run_command("school").stdout
      .starts_with("Textbook forecast as of {time.date(Clock.now())}\n")
  })
}

test "a mistake in a file is all that's printed" with scenarios {
  with_example(() => {
    write_file("school/enrollment.csv", "term,course,students\nFall 2027,Latin,5")
    expect run_command("school --today 2027-06-15") == CommandResult {
      exit_code: 1,
      stderr: "textbooks: enrollment.csv, line 2: Latin isn't in courses.csv\n",
    }
  })
}

test "it's an error if every term has begun" with scenarios {
  with_example(() => {
    expect run_command("school --today 2028-01-11") == CommandResult {
      exit_code: 1,
      stderr: "textbooks: terms.csv has no term that starts on or after 2028-01-11. Add one, or use --today\n",
    }
  })
}

test "a missing file or a bad option exits with 2" with scenarios {
  with_example(() => {
    write_file("other/books.csv", "title,edition,copies")
    expect run_command("other") == CommandResult {
      exit_code: 2,
      stderr: "textbooks: \"other/loans.csv\": no such file or folder\n",
    }

    expect run_command("school --today tomorrow").exit_code == 2
    expect run_command("").exit_code == 2
  })
}

test "a reader that goes away ends the tool with 141" with scenarios {
  with_example(() => {
    process = start_command("school --today 2027-06-15")
    process.close_output()
    expect process.wait_for_exit(1m) == 141
  })
}

// Changes one byte of one file, or cuts the file off there.
test "a damaged file gets a report or a message" (file: u8, position: u16, new_byte: u8?)
    with scenarios {
  (name, original) = example[Int(file) % example.size]
  var bytes = copy original
  index = Int(position) % bytes.size
  if new_byte is some(byte) { bytes[index] = byte } else { bytes.truncate(index) }
  with_example(() => {
    write_file("school/{name}", bytes)
    result = run_command("school --today 2027-06-15")
    if result.exit_code == 0 {
      expect result.stdout.contains("== All terms ==")
    } else {
      expect result.exit_code == if bytes.utf8() is none { 2 } else { 1 }
      expect result.stdout == "" and result.stderr.starts_with("textbooks: ")
    }
  })
}
