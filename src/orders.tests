import ./model { Few, SmallCourses }

fn one_course(students: u32, required: Size, take also_accepts: List<Size> = []) -> Need {
  Need { stock: [10, 0], demands: [Demand { students, required, also_accepts }] }
}

// What has to arrive before each term starts.
fn deliveries_for(terms: [Need], edition_count: Size) -> List<List<Size>> {
  bought = schedule(terms, edition_count)
  List.filled_by(
    terms.size,
    at => List.filled_by(
      edition_count,
      edition => Size(bought[at + 1][edition] - bought[at][edition]),
    ),
  )
}

test "copies that are bought for one term serve the later ones" {
  terms = [one_course(15, 0), one_course(12, 0), one_course(18, 0)]
  expect deliveries_for(terms, 2) == [[5, 0], [0, 0], [3, 0]]
}

test "a gap is filled with the edition that the course requires" {
  expect deliveries_for([one_course(15, 1, [0])], 2) == [[0, 5]]
}

test "an edition that a later term has to buy is bought early, if it will do" {
  expect deliveries_for([one_course(15, 0, [1]), one_course(8, 1)], 2) == [[0, 5], [0, 3]]
  expect deliveries_for([one_course(15, 0), one_course(8, 1)], 2) == [[5, 0], [0, 8]]
}

test "with no terms there's nothing to order" { expect deliveries_for([], 2).is_empty() }

data SmallTerm { stock: [Few; 4], courses: SmallCourses }
type SmallYear = List<SmallTerm> where it.size <= 4

fn SmallTerm.short_with(self, bought: [Size]) -> Int {
  stock = List.filled_by(4, edition => Size(@stock[edition] + bought[edition]))
  model.unavoidable_shortage(stock, @courses)
}

test "the order is enough, comes no sooner than needed and has no spare copy" (year: SmallYear) {
  terms = year.map(term => Need {
    stock: model.sizes(term.stock),
    demands: term.courses.map(each => each.demand()),
  })

  deliveries = deliveries_for(terms, 4)
  var bought = List.filled(4, Size(0))
  for at, term in year {
    expect deliveries[at].sum() == term.short_with(bought)
    for edition, copies in deliveries[at] { bought[edition] += copies }
    expect term.short_with(bought) == 0
  }

  for edition, copies in bought {
    if copies == 0 { continue }
    expect year.any(term => term.courses.any(course => course.required == edition))
    var fewer = copy bought
    fewer[edition] -= 1
    expect year.any(term => term.short_with(fewer) > 0)
  }
}
