import ./inventory { BookId }

test "a hand-out is incomplete with a missing copy, a spare one or an edition that isn't permitted" {
  class = Class { first: 0, last: 1, students: 5 }
  requires = BookId { title: 0, edition: 0 }
  courses = [Course { name: "Drawing", requires, also_accepts: [1], classes: [class] }]
  var rows = list(courses, [0], 0, [[3, 2, 0]])
  expect rows.map(row => (row.edition, row.copies)) == [(0, 3), (1, 2)]

  (edition, copies) = each((1, 1), (1, 3), (2, 2))
  rows[1] = ContinuingRow { course: 0, class, edition, copies: u32(copies) }
  expect not is_complete(rows, courses, [0], 0)
}
