import ./samples

fn read(courses: Str, enrollment: Str = "") -> School {
  School.read(samples.files("Math,9th,1\nArt,1st,1\nArt,2nd,1\nArt,3rd,1", courses, enrollment))
}

fn complaint(courses: Str, enrollment: Str = "") -> Text {
  _ = read(courses, enrollment) catch e { return "{e.place.file}:{e.place.line}: {e.message}" }
  "none"
}

test "a course has its editions and each term's students" {
  expect read("Drawing,Art,3rd,2nd; 1ST;3rd;2nd;", "spring,DRAWING,25").courses == [
    Course {
      name: "Drawing",
      requires: BookId { title: 1, edition: 2 },
      also_accepts: [1, 0],
      students: Map.of_pairs([(1, 25)]),
    },
  ]
  expect read("Drawing,Art,3rd,").courses[0].also_accepts.is_empty()
}

test "a name that the other files lack is refused" {
  expect complaint(each("Drawing,Art,9th,", "Drawing,Art,1st,9th"))
    == "courses.csv:2: Art (9th) isn't in books.csv. If the school has none, list it with 0 copies"
  expect complaint("Drawing,Art,1st,", "Summer,Drawing,5")
    == "enrollment.csv:2: Summer isn't in terms.csv"
  expect complaint("Drawing,Art,1st,", "Fall,Drawin,5")
    == "enrollment.csv:2: Drawin isn't in courses.csv"
}

test "a repeated course or enrollment is refused" {
  expect complaint("Drawing,Art,1st,\nDrawing,Math,9th,")
    == "courses.csv:3: Drawing is listed twice"
  expect complaint("Drawing,Art,1st,", "Fall,Drawing,5\nFall,Drawing,6")
    == "enrollment.csv:3: Drawing is listed twice for Fall"
}
