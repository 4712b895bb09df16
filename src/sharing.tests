import random
import ./model { Few, SmallCourses, tiny_or_huge }

fn course(students: u32, required: Size, take also_accepts: List<Size> = []) -> Demand {
  Demand { students, required, also_accepts }
}

test "an edition that isn't permitted stays on the shelf" {
  expect share_out([2, 500], [course(10, 0)]).given == [[2, 0]]
}

test "a permitted edition fills only the gap" {
  expect share_out([500, 7], [course(10, 1, [0])]).given == [[3, 7]]
}

test "a flexible course leaves a strict one its copies, whichever comes first" {
  expect share_out([10, 10], [course(10, 0, [1]), course(10, 0)]).given == [[0, 10], [10, 0]]
  expect share_out([10, 10], [course(10, 0), course(10, 0, [1])]).given == [[10, 0], [0, 10]]
}

test "several courses switch editions to free a copy" {
  books = share_out([5, 5, 5], [course(5, 1, [2]), course(5, 0, [1]), course(5, 0)])
  expect books.given == [[0, 0, 5], [0, 5, 0], [5, 0, 0]]
}

test "the shortage is the least that's possible" (stock: [Few; 4], courses: SmallCourses) {
  demands = courses.map(each => each.demand())
  least = model.unavoidable_shortage(model.sizes(stock), courses)
  expect share_out(model.sizes(stock), demands).shortage() == least
  expect least_shortage(model.sizes(stock), demands) == least
}

test "a shortage is spread in proportion, and the earlier course wins a tie" {
  expect share_out([45], [course(60, 0), course(30, 0)]).given == [[30], [15]]
  expect share_out([3], [course(9, 0), course(9, 0)]).given == [[2], [1]]
}

test "a course that requires an edition gets it before one that only accepts it" {
  expect share_out([20, 0], [course(20, 1, [0]), course(20, 0)]).given == [[0, 0], [20, 0]]
}

test "spare copies of another edition ease a strict course's shortage too" {
  expect share_out([20, 10], [course(20, 0, [1]), course(20, 0)]).given == [[5, 10], [15, 0]]
}

test "the largest numbers are shared at once" {
  most = u32.max_value()
  books = share_out([Size(most), 1], [course(most, 0, [1]), course(most, 0), course(0, 1)])
  expect books.given == [[2_147_483_647, 1], [2_147_483_648, 0], [0, 0]]
}

test "sharing in bulk is the same as handing out one book at a time" (
  stock: [Few; 4],
  courses: SmallCourses,
) {
  books = share_out(model.sizes(stock), courses.map(each => each.demand()))
  expect books.given.map(row => row.sum()) == model.fair_shares(model.sizes(stock), courses)
}

test "kept copies count as served" {
  year_long = Demand { students: 10, required: 0, kept: 20 }
  expect share_out([20], [year_long, course(20, 0)]).given == [[4], [16]]
  expect share_out([20], [year_long, course(50, 0)]).given == [[0], [20]]
}

test "with kept copies, sharing in bulk is the same as one book at a time" (
  stock: [Few; 4],
  courses: SmallCourses,
  kept: [Few; 6],
) {
  demands =
    List.filled_by(courses.size, at => Demand { ..courses[at].demand(), kept: u32(kept[at]) })
  expect share_out(model.sizes(stock), demands).given.map(row => row.sum())
    == model.fair_shares_after(kept.map(count => Int(count)), model.sizes(stock), courses)
}

test "nobody has a substitute while their own edition is idle" (
  stock: [Few; 4],
  courses: SmallCourses,
) {
  books = share_out(model.sizes(stock), courses.map(each => each.demand()))
  for at, each in courses {
    if books.idle(each.required) > 0 { expect books.given[at][each.required] == each.students }
  }
}

test "a course keeps its required edition if another course can take its substitute" {
  books = share_out([12, 17, 5, 0], [course(16, 3, [2, 0]), course(15, 2, [0, 1])])
  expect books.given == [[12, 0, 4, 0], [0, 14, 1, 0]]
}

fn expect_fewest_substitutes(stock: [Size], courses: [model.SmallCourse]) {
  books = share_out(stock, courses.map(each => each.demand()))
  served = books.given.map(row => row.sum())
  var kept = 0
  for at, each in courses { kept += books.given[at][each.required] }
  expect served.sum() - kept == model.fewest_substitutes(stock, courses, served)
}

test "as few students as possible have a substitute" (stock: [Few; 4], courses: SmallCourses) {
  expect_fewest_substitutes(model.sizes(stock), courses)
}

// Generated schools seldom make courses switch, so these have about as many copies as students.
test "as few students as possible have a substitute when copies are tight" (seed: u64) {
  var rng = random.new(seed)
  for _ in 0..10 {
    courses = List.filled_by(5, _ => model.SmallCourse {
      students: 1 + rng.below(4),
      required: rng.below(4),
      accepts: model.random_accepts(edit rng, 4),
    })

    expect_fewest_substitutes(List.filled_by(4, _ => Size(rng.below(7))), courses)
  }
}

// Unless large batches are swapped first, one copy goes back and forth here millions of times.
test "a course with one student doesn't slow the swapping of huge ones" {
  many = u32(1_000_000_000)
  demands = [
    course(many, 8, [2, 6]),
    course(many, 8, [2, 5]),
    course(1, 2, [8, 3]),
    course(2 * many, 3, [8]),
    course(many + 1, 2, [7, 3, 6]),
  ]
  huge = Size(many)
  expect share_out([2 * huge, 1, 1, huge, 1, huge, huge, 1, huge], demands).shortage() == many
}

// `share_out` checks its own answer, so this looks for a check that fails or a search that crawls.
test "many editions, with tiny and huge numbers mixed, are shared at once" (seed: u64) {
  var rng = random.new(seed)
  stock = List.filled_by(8, _ => Size(tiny_or_huge(edit rng)))
  demands = List.filled_by(8, _ => {
    course(tiny_or_huge(edit rng), rng.below(8), List.filled_by(3, _ => Size(rng.below(8))))
  })

  expect share_out(stock, demands).shortage() == least_shortage(stock, demands)
}
