import ./model { Few, SmallCourses }

fn course(students: u32, required: Size, take also_accepts: List<Size> = []) -> Demand {
  Demand { students, required, also_accepts }
}

test "an edition that isn't permitted stays on the shelf" {
  expect share_out([2, 500], [course(10, 0)]).given == [[2, 0]]
}

test "a permitted edition fills only the gap" {
  expect share_out([500, 7], [course(10, 1, [0])]).given == [[3, 7]]
}

test "a flexible course leaves a strict one its copies, whichever comes first" {
  expect share_out([10, 10], [course(10, 0, [1]), course(10, 0)]).given == [[0, 10], [10, 0]]
  expect share_out([10, 10], [course(10, 0), course(10, 0, [1])]).given == [[10, 0], [0, 10]]
}

test "several courses switch editions to free a copy" {
  books = share_out([5, 5, 5], [course(5, 1, [2]), course(5, 0, [1]), course(5, 0)])
  expect books.given == [[0, 0, 5], [0, 5, 0], [5, 0, 0]]
}

test "the shortage is the least that's possible" (stock: [Few; 4], courses: SmallCourses) {
  books = share_out(model.sizes(stock), courses.map(each => each.demand()))
  expect books.shortage() == model.unavoidable_shortage(model.sizes(stock), courses)
}
