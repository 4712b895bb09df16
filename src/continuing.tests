import random
import ./year_model { Year }

// The copies that have come by each term, as the forecast works them out.
fn deliveries(year: Year, outlook: Outlook) -> List<List<Size>> {
  var needs = year.needs()
  for at, class in year.classes {
    for required, copies in outlook.hand_out[at] {
      for term in class.first..=class.last {
        needs[term].demands.push(allocation.Demand { students: u32(copies), required })
      }
    }
  }

  copy orders.schedule_within(outlook.order, needs)[1..]
}

test "a random year's plans keep all the rules" (seed: u64) {
  var rng = random.new(seed)
  for _ in 0..10 {
    year = Year.random(edit rng)
    outlook = Outlook.of(year.needs(), year.classes)
    given = outlook.unordered.map(books => books.given)
    year.expect_right_sharing(given)
    year.expect_fair(given)
    year.expect_no_better_edition(given)
    year.expect_right_order(given, outlook.hand_out, deliveries(year, outlook))
  }
}
