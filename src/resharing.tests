import random
import ./samples { plan_beside }
import ./year_model { Year }

test "a class may gain copies later, and keeps them even if others go short" {
  plan = plan_beside(40, [30, 20, 50])
  expect plan.terms.map(term => term.given) == [[[20], [20]], [[24], [16]], [[24], [16]]]
}

test "a first plan spreads each term's shortage, with kept copies counted as served" (seed: u64) {
  var rng = random.new(seed)
  year = Year.random(edit rng)
  given = first_plan(year.needs(), year.classes).allocations(year.needs()).map(books => books.given)
  year.expect_right_sharing(given)
  for term, rows in given {
    expect rows.map(row => row.sum()) == year.fair_shares(given, term)
  }
}
