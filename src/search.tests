import ./allocation { Demand }
import ./replay { Step }

test "two huge classes trade editions through one idle copy at once" {
  many = u32(4_000_000_000)
  courses: List<Demand> = [
    Demand { students: 0, required: 0, also_accepts: [1] },
    Demand { students: 0, required: 1, also_accepts: [0] },
  ]
  needs = List.filled(2, Need { stock: [many, many + 1], demands: courses })
  classes = List.filled_by(2, course => Continuing { course, first: 0, last: 1, students: many })
  var crossed = resharing.first_plan(needs, classes)
  for term in 0..2 {
    for course in 0..2 {
      replay.apply(edit crossed, [Step { term, course, edition: course, copies: -1 }], many)
      replay.apply(edit crossed, [Step { term, course, edition: 1 - course, copies: 1 }], many)
    }
  }

  settle_fairly(edit crossed)
  expect crossed == resharing.first_plan(needs, classes)
}
