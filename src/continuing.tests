import random
import ./allocation { Demand }
import ./model { SmallCourse, tiny_or_huge }
import ./year_model { Year }

// The copies that have come by each term, as the forecast works them out.
fn deliveries(year: Year, outlook: Outlook) -> List<List<Size>> {
  var needs = year.needs()
  for at, class in year.classes {
    for required, copies in outlook.continuing_hand_out[at] {
      for term in class.first..=class.last {
        needs[term].demands.push(Demand { students: u32(copies), required })
      }
    }
  }

  copy orders.schedule_within(outlook.order, needs, outlook.order.size)[1..]
}

fn expect_right_plans(year: Year) {
  outlook = Outlook.of(year.needs(), year.classes, year.replaced_by)
  given = outlook.unordered.map(books => books.given)
  year.expect_right_sharing(given)
  year.expect_fair(given)
  year.expect_no_better_edition(given)
  year.expect_right_order(given, outlook.continuing_hand_out, deliveries(year, outlook))
}

test "a random year's plans keep all the rules" (seed: u64) {
  var rng = random.new(seed)
  for _ in 0..10 { expect_right_plans(Year.random(edit rng)) }
}

test "replaced editions break no rule, and change only a year's order and hand-out" (seed: u64) {
  var rng = random.new(seed)
  for _ in 0..10 {
    var year = Year.random(edit rng)
    unmarked = Outlook.of(year.needs(), year.classes, year.replaced_by)
    year.replaced_by = model.random_replacements(edit rng, year.replaced_by.size)
    expect_right_plans(year)
    expect Outlook.of(year.needs(), year.classes, year.replaced_by).unordered == unmarked.unordered
  }
}

fn expect_only_what_strict_courses_lack(year: Year) {
  order = Outlook.of(year.needs(), year.classes, year.replaced_by).order
  for edition, copies in order {
    newer = year.replaced_by[edition] else continue
    if copies == 0 { continue }
    strict = year.without_users_of(newer)
    lacking = Outlook.of(strict.needs(), strict.classes, order.map(_ => none)).order.sum()
    expect copies <= lacking or year.could_order_nothing()
  }
}

// The school owns none of the replaced editions, as that's when most is ordered.
test "a replaced edition is only ordered for what the stricter courses would lack alone" (
  seed: u64,
) {
  var rng = random.new(seed)
  for _ in 0..10 {
    var year = Year.random(edit rng, min_terms: 4)
    year.replaced_by = model.random_replacements(edit rng, year.replaced_by.size)
    for edit stock in year.stock {
      for edition, newer in year.replaced_by {
        if newer is not none { stock[edition] = 0 }
      }
    }

    expect_only_what_strict_courses_lack(year)
  }
}

test "if every course permits the replacements, they're ordered copy for copy, or fewer" (
  seed: u64,
) {
  var rng = random.new(seed)
  for _ in 0..10 {
    var year = Year.random(edit rng)
    replaced_by = model.random_replacements(edit rng, year.replaced_by.size)
    for edit courses in year.courses {
      for edit course in courses {
        for edition, replacement in replaced_by {
          if replacement is some(newer) and course.can_use(edition) { course.accepts[newer] = true }
        }
      }
    }

    unmarked = Outlook.of(year.needs(), year.classes, year.replaced_by)
    by_hand = model.exchanging_all(unmarked.order, replaced_by)
    order = Outlook.of(year.needs(), year.classes, replaced_by).order
    expect every edition, copies in order { copies <= by_hand[edition] }
  }
}

// Each course has its required edition, those that it accepts and its students in each of two
// terms. If the second has none, the first term's class continues.
fn two_terms(stock: [List<Size>], courses: [(Int, List<Int>, Int, Int?)]) -> Year {
  var year = Year {
    stock,
    courses: [[], []],
    classes: [],
    replaced_by: List<Size?>.filled(stock[0].size, none),
  }

  for course, (required, others, students, later) in courses {
    var accepts = [false; 4]
    for edition in others { accepts[edition] = true }
    year.courses[0].push(SmallCourse { students, required, accepts })
    year.courses[1].push(SmallCourse { students: later else students, required, accepts })
    if later is none {
      year.classes.push(Continuing { course, first: 0, last: 1, students: u32(students) })
    }
  }

  year
}

test "one continuing class is set aside, and another still shares fairly" {
  expect_right_plans(
    two_terms(
      [[6, 5, 2], [7, 5, 2]],
      [(2, [0, 1], 4, none), (0, [2], 5, 0), (1, [0], 5, none), (1, [2], 4, 5)],
    )
  )
}

test "switching and spreading that go round in a circle still end within the rules" {
  courses: List<(Int, List<Int>, Int, Int?)> = [
    (0, [1, 2, 3], 3, none),
    (1, [0], 4, 5),
    (3, [2], 5, 1),
    (1, [0, 2, 3], 3, none),
    (2, [0, 1], 5, none),
  ]
  expect_right_plans(two_terms([[7, 1, 5, 5], [7, 1, 5, 5]], courses))
}

// It takes two changes of edition to serve everyone from the stock, and the exchange makes one.
test "a title that's shown as short stays so, and is ordered, even if an exchange would cure it" {
  var year = two_terms(
    [[3, 4, 3, 3], [3, 4, 3, 3]],
    [(1, [0, 2], 5, none), (0, [1, 2, 3], 1, none), (0, [2, 3], 4, none), (2, [], 2, 3)],
  )
  unmarked = Outlook.of(year.needs(), year.classes, year.replaced_by)
  year.replaced_by[2] = 0
  expect unmarked.order == [0, 0, 1, 0]
  expect Outlook.of(year.needs(), year.classes, year.replaced_by) == unmarked
  expect_right_plans(year)
}

test "a continuing class takes the replacement, to leave the owned copies to a stricter course" {
  year = two_terms([[10, 0], [10, 0]], [(0, [1], 10, none), (0, [], 0, 6)])
  outlook = Outlook.of(year.needs(), year.classes, [1, none])
  expect outlook.order == [0, 6] and outlook.continuing_hand_out == [[4, 6]]
}

// The plans are checked as they're made, so this looks for a check that fails or a search that
// crawls.
test "a year with tiny and huge numbers mixed is planned at once" (seed: u64) {
  var rng = random.new(seed)
  for _ in 0..10 {
    year = Year.random(edit rng)
    var needs = year.needs(), classes = copy year.classes
    stock = year.stock[0].map(_ => Size(tiny_or_huge(edit rng)))
    for edit need in needs {
      need.stock = copy stock
      for edit demand in need.demands {
        if demand.students > 0 { demand.students = tiny_or_huge(edit rng) }
      }
    }

    for edit class in classes { class.students = tiny_or_huge(edit rng) }
    for replaced_by in [year.replaced_by, model.random_replacements(edit rng, stock.size)] {
      outlook = Outlook.of(needs, classes, replaced_by)
      expect (outlook.order.sum() > 0) == outlook.unordered.any(books => books.shortage() > 0)
    }
  }
}
