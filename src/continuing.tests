import random
import ./year_model { Year }

test "a random year's plans keep all the rules" (seed: u64) {
  var rng = random.new(seed)
  for _ in 0..10 {
    year = Year.random(edit rng)
    outlook = Outlook.of(year.needs(), year.classes)
    given = outlook.unordered.map(books => books.given)
    year.expect_right_sharing(given)
    year.expect_no_better_edition(given)
  }
}
