import ./samples

fn read(courses: Str, enrollment: Str = "") -> School {
  School.read(samples.files("Math,9th,1\nArt,1st,1\nArt,2nd,1\nArt,3rd,1", courses, enrollment))
}

fn complaint(courses: Str, enrollment: Str = "") -> Text {
  _ = read(courses, enrollment) catch e { return "{e.place.file}:{e.place.line}: {e.message}" }
  "none"
}

test "a course has its editions and each term's students" {
  expect read("Drawing,Art,3rd,2nd; 1ST;3rd;2nd;", "spring,DRAWING,25").courses == [
    Course {
      name: "Drawing",
      requires: BookId { title: 1, edition: 2 },
      also_accepts: [1, 0],
      classes: [Class { first: 1, last: 1, students: 25 }],
    },
  ]
  expect read("Drawing,Art,3rd,").courses[0].also_accepts.is_empty()
}

test "a name that the other files lack is refused" {
  expect complaint(each("Drawing,Art,9th,", "Drawing,Art,1st,9th"))
    == "courses.csv:2: Art (9th) isn't in books.csv. If the school has none, list it with 0 copies"
  expect complaint("Drawing,Art,1st,", "Summer,Drawing,5")
    == "enrollment.csv:2: Summer isn't in terms.csv"
  expect complaint("Drawing,Art,1st,", "Fall,Drawin,5")
    == "enrollment.csv:2: Drawin isn't in courses.csv"
}

test "a repeated course or enrollment is refused" {
  expect complaint("Drawing,Art,1st,\nDrawing,Math,9th,")
    == "courses.csv:3: Drawing is listed twice"
  expect complaint("Drawing,Art,1st,", "Fall,Drawing,5\nFall,Drawing,6")
    == "enrollment.csv:3: Drawing is listed twice for Fall"
}

fn read_classes(rows: Str) -> List<Class> {
  files = samples.files(
    "Art,1st,1",
    "Drawing,Art,1st,",
    rows,
    terms: samples.three_terms,
    has_through: true,
  )
  School.read(files).courses[0].classes
}

fn class_complaint(rows: Str) -> Text {
  _ = read_classes(rows) catch e { return "{e.place.file}:{e.place.line}: {e.message}" }
  "none"
}

test "a class lasts one term unless `through` names a later one" {
  (through, last) = each(("", 0), (" \u{a0}", 0), ("FALL", 0), (" winter", 1), ("Spring", 2))
  expect read_classes("Fall,Drawing,5,{through}") == [Class { first: 0, last, students: 5 }]
}

test "`through` has to be a term, and not an earlier one" {
  expect class_complaint("Fall,Drawing,30,Sprng") == "enrollment.csv:2: Sprng isn't in terms.csv"
  expect class_complaint("Spring,Drawing,30,Fall")
    == "enrollment.csv:2: a class can't start in Spring and end in Fall"
}

test "rows that share terms are refused at the second, which names the earliest" {
  (rows, term) = each(
    ("Winter,Drawing,28,\nFall,Drawing,30,Spring", "Winter"),
    ("Fall,Drawing,30,Spring\nWinter,Drawing,0,Spring", "Winter"),
    ("Fall,Drawing,30,Spring\nspring,Drawing,5,", "spring"),
  )
  expect class_complaint(rows) == "enrollment.csv:3: Drawing is listed twice for {term}"
  expect class_complaint("Spring,Drawing,1,\nWinter,Drawing,1,\nFall,Drawing,1,Spring")
    == "enrollment.csv:4: Drawing is listed twice for Winter"
  expect class_complaint("Spring,Drawing,1,\nFall,Drawing,1,Winter") == "none"
}
