fn read(rows: Str) -> Calendar {
  Calendar.read(Sheet { name: "terms.csv", text: "term,starts,ends\n{rows}" })
}

fn complaint(rows: Str) -> Text {
  _ = read(rows) catch e { return "{e.place.line}: {e.message}" }
  "none"
}

test "terms are put in order of their dates" {
  calendar = read("Spring,2027-12-18,2028-05-26\nFall,2027-09-01,2027-12-17")
  expect calendar.terms.map(term => term.name).join(" ") == "Fall Spring"
  expect calendar.find("SPRING") == 1
}

test "terms that share even one day are refused" {
  starts = each("2027-09-01", "2027-10-01", "2027-12-17")
  expect complaint("Fall,2027-09-01,2027-12-17\nWinter,{starts},2027-12-17")
    == "3: Winter overlaps Fall. For a class that spans terms, use the column through in enrollment.csv"
}

test "a repeated or backward term is refused" {
  expect complaint("Fall,2027-09-01,2027-12-17\nfall,2028-09-01,2028-12-17")
    == "3: fall is listed twice"
  expect complaint("Fall,2027-12-17,2027-09-01") == "2: a term can't end before it starts"
}
