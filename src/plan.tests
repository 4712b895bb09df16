import random
import ./year_model { Year }

// The first course's class of 30 lasts through all the terms, beside one-term classes of these
// sizes.
fn plan_beside(stock: Size, others: [u32]) -> Plan {
  needs = others.map(students => Need {
    stock: [stock],
    demands: [Demand { students: 0, required: 0 }, Demand { students, required: 0 }],
  })

  Plan(needs, [Continuing { course: 0, first: 0, last: others.size - 1, students: 30 }])
}

test "a class may gain copies later, and keeps them even if others go short" {
  plan = plan_beside(40, [30, 20, 50])
  expect plan.terms.map(term => term.given) == [[[20], [20]], [[24], [16]], [[24], [16]]]
}

test "the check on kept copies notices a class that loses one" {
  plan = plan_beside(40, [30, 20])
  expect not are_kept(plan.allocations(plan.pinned_needs()).reversed(), plan.classes)
}

test "a first plan spreads each term's shortage, with kept copies counted as served" (seed: u64) {
  var rng = random.new(seed)
  year = Year.random(edit rng)
  given = Plan(year.needs(), year.classes).allocations(year.needs()).map(books => books.given)
  year.expect_right_sharing(given)
  for term, rows in given {
    expect rows.map(row => row.sum()) == year.fair_shares(given, term)
  }
}

test "steps are repeated until a class would lose a copy that it keeps" {
  var plan = plan_beside(40, [30, 25])
  expect plan.terms[1].given == [[22], [18]]
  plan.repeat([
    Step { term: 1, course: 0, edition: 0, copies: -1 },
    Step { term: 1, course: 1, edition: 0, copies: 1 },
  ])
  expect plan.terms[1].given == [[20], [20]]
}

test "continuing students with one edition are counted together, however many they are" {
  many = u32.max_value()
  classes =
    List.filled_by(3, course => Continuing { course, first: 0, last: 1, students: many - 1 })
  demands = List.filled(3, Demand { students: 0, required: 0 })
  plan = Plan(List.filled(2, Need { stock: [3 * Int(many)], demands }), classes)
  expect plan.terms[1].pinned_need().demands.map(each => each.students) == [many, many, many - 3]
}
