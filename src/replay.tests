import ./samples { plan_beside }

test "steps are repeated until a class would lose a copy that it keeps" {
  var plan = plan_beside(40, [30, 25])
  expect plan.terms[1].given == [[22], [18]]
  repeat(edit plan, [
    Step { term: 1, course: 0, edition: 0, copies: -1 },
    Step { term: 1, course: 1, edition: 0, copies: 1 },
  ])
  expect plan.terms[1].given == [[20], [20]]
}
