import random
import ./model { Few, SmallCourses }

fn one_course(students: u32, required: Size, take also_accepts: List<Size> = []) -> Need {
  Need { stock: [10, 0], demands: [Demand { students, required, also_accepts }] }
}

fn schedule_for(terms: [Need], replaced_by: [Size?]) -> List<List<Size>> {
  unordered = terms.map(term => sharing.share_out(term.stock, term.demands))
  schedule(terms, replaced_by, wanted_in(unordered))
}

// What has to arrive before each term starts.
fn deliveries_for(terms: [Need], edition_count: Size) -> List<List<Size>> {
  bought = schedule_for(terms, List<Size?>.filled(edition_count, none))
  List.filled_by(
    terms.size,
    at => List.filled_by(
      edition_count,
      edition => Size(bought[at + 1][edition] - bought[at][edition]),
    ),
  )
}

test "copies that are bought for one term serve the later ones" {
  terms = [one_course(15, 0), one_course(12, 0), one_course(18, 0)]
  expect deliveries_for(terms, 2) == [[5, 0], [0, 0], [3, 0]]
}

test "a gap is filled with the edition that the course requires" {
  expect deliveries_for([one_course(15, 1, [0])], 2) == [[0, 5]]
}

test "an edition that a later term has to buy is bought early, if it will do" {
  expect deliveries_for([one_course(15, 0, [1]), one_course(8, 1)], 2) == [[0, 5], [0, 3]]
  expect deliveries_for([one_course(15, 0), one_course(8, 1)], 2) == [[5, 0], [0, 8]]
}

test "with no terms there's nothing to order" { expect deliveries_for([], 2).is_empty() }

data SmallTerm { stock: [Few; 4], courses: SmallCourses }
type SmallYear = List<SmallTerm> where it.size <= 4

fn SmallTerm.need(self) -> Need {
  Need { stock: model.sizes(@stock), demands: @courses.map(each => each.demand()) }
}

fn SmallTerm.short_with(self, bought: [Size]) -> Int {
  stock = List.filled_by(4, edition => Size(@stock[edition] + bought[edition]))
  model.unavoidable_shortage(stock, @courses)
}

fn required_by_short_courses(year: [SmallTerm]) -> List<Size> {
  var editions = List<Size>()
  for term in year {
    for at, served in model.fair_shares(model.sizes(term.stock), term.courses) {
      if served < term.courses[at].students { editions.push_unique(term.courses[at].required) }
    }
  }

  editions
}

test "the order is enough, comes no sooner than needed and has no spare copy" (year: SmallYear) {
  deliveries = deliveries_for(year.map(term => term.need()), 4)
  var bought = List.filled(4, Size(0))
  for at, term in year {
    expect deliveries[at].sum() == term.short_with(bought)
    for edition, copies in deliveries[at] { bought[edition] += copies }
    expect term.short_with(bought) == 0
  }

  for edition, copies in bought {
    if copies == 0 { continue }
    expect required_by_short_courses(year).has(edition)
    var fewer = copy bought
    fewer[edition] -= 1
    expect year.any(term => term.short_with(fewer) > 0)
  }
}

fn whole_order(terms: [Need], replaced_by: [Size?]) -> List<Size> {
  schedule_for(terms, replaced_by)[terms.size]
}

test "a replaced edition is ordered only for those who can't use its replacement" {
  (strict, replaced, in_print) = each((8, 0, 13), (10, 0, 15), (14, 4, 15))
  var term = one_course(15, 0, [1])
  term.demands.push(Demand { students: u32(strict), required: 0 })
  expect whole_order([term], [1, none]) == [Size(replaced), Size(in_print)]
  expect whole_order([one_course(15, 0)], [1, none]) == [5, 0]
}

test "replaced copies that one term can't do without serve the others too" {
  expect whole_order([one_course(18, 0, [1]), one_course(15, 0)], [1, none]) == [5, 3]
}

test "each edition is exchanged for its own replacement, though another would do" {
  demands = List.filled_by(2, required => Demand { students: 5, required, also_accepts: [2, 3] })
  expect whole_order([Need { stock: [1, 2, 0, 0], demands }], [2, 3, none, none]) == [0, 0, 4, 3]
}

test "replacements take the place of all the copies that they can" (year: SmallYear, seed: u64) {
  var rng = random.new(seed)
  replaced_by = model.random_replacements(edit rng, 4)
  terms = year.map(term => term.need())
  order = whole_order(terms, replaced_by)
  expect year.all(term => term.short_with(order) == 0)
  for edition, copies in order {
    if copies == 0 { continue }
    for other in model.exchanging_one(
      order,
      edition,
      replaced_by,
      required_by_short_courses(year),
    ) {
      expect year.any(term => term.short_with(other) > 0)
    }
  }

  by_hand = model.exchanging_all(whole_order(terms, [none, none, none, none]), replaced_by)
  if year.all(term => term.short_with(by_hand) == 0) {
    expect every edition, copies in order { copies <= by_hand[edition] }
  }
}

test "a larger order isn't placed to avoid a replaced edition" {
  terms = [(0, 1), (2, 0)].map(((required, accepted)) => Need {
    stock: [0, 0, 0],
    demands: [Demand { students: 20, required, also_accepts: [accepted] }],
  })

  expect whole_order(terms, [1, none, none]) == [20, 0, 0]
}

// Edition 0 is exchanged for its replacement, 1, and for 3, which is all that it takes.
test "the order doesn't grow because an earlier exchange left copies to spare" {
  demands: List<List<Demand>> = [
    [Demand { students: 9, required: 0, also_accepts: [3] }],
    [Demand { students: 9, required: 1, also_accepts: [2] }],
    [Demand { students: 9, required: 4, also_accepts: [2] }],
  ]
  terms = demands.map(each => Need { stock: [0, 0, 0, 0, 0], demands: each })
  order = fewest_replaced([9, 0, 9, 0, 0], [1, none, 3, none, none], [0, 1, 4], terms)
  expect order == [0, 0, 9, 9, 0]
}

// Editions 0 and 1 are replaced. The last two terms have one copy to spare between them, which an
// exchange of 0 for 2 uses up in one, and an exchange of 1 for 3 in the other.
test "two exchanges that take turns at one spare copy end at once" {
  many = u32(1_000_000_000)
  terms = [(0, 2, many), (1, 3, many), (0, 3, many), (1, 2, many - 1)].map(
    ((required, accepted, students)) => Need {
      stock: [0, 0, 0, 0, 0],
      demands: [Demand { students, required, also_accepts: [accepted] }],
    }
  )

  order = fewest_replaced([many, many, 0, 0, 0], [4, 4, none, none, none], [2, 3], terms)
  expect order == [0, 0, many, many, 0]
}
