// Records which course gets which copies of one title in one term. Editions and courses are
// numbered by their positions in `stock` and `demands`.
part proofs/bottleneck, proofs/prices

// `students` need a book. Another `kept` students have one from an earlier term, which isn't part
// of the allocation or its stock.
pub data Demand { students: u32, required: Size, also_accepts: List<Size> = [], kept: u32 = 0 }

pub fn Demand.class_size(self) -> Int { Int(@students) + @kept }

pub fn Demand.permits(self, edition: Int) -> Bool {
  edition == @required or @also_accepts.any(accepted => accepted == edition)
}

// The required edition, and then the others as the course lists them. That order breaks ties.
pub fn Demand.permitted(self) -> Permitted { Permitted { demand: self, count: 0 } }

// The searches go through these in their inner loops, where making a list would be slow.
pub type Permitted { demand: read Demand, count: Size }

pub Permitted is Iterator {
  fn next(edit self) -> Size? {
    edition = if @count == 0 { @demand.required } else { try @demand.also_accepts.get(@count - 1) }
    @count += 1
    edition
  }
}

pub fn Demand.substitutes_per_copy(self, edition: Int) -> Int {
  if edition == @required { 0 } else { 1 }
}

// `given[course][edition]` is a number of copies.
pub type Allocation {
  pub readonly stock: List<Size>,
  pub readonly demands: List<Demand>,
  pub readonly given: List<List<Int>>,
}
  claim is_allowed(@stock, @demands, @given)

spec fn is_allowed(stock: [Size], demands: [Demand], given: [List<Int>]) -> Bool {
  given.size == demands.size
    and (every row in given {
      row.size == stock.size and every copies in row { copies >= 0 }
    })
    // A course has only the editions that it names.
    and (every course, demand in demands {
      every edition, copies in given[course] {
        copies == 0
          or edition == demand.required
          or any other in demand.also_accepts { other == edition }
      }
    })
    // No student has two copies, and no copy has two students.
    and (every course, demand in demands { given[course].sum() <= demand.students })
    and (every edition, copies in stock { handed_out(given, edition) <= copies })
}

spec fn handed_out(given: [List<Int>], edition: Int) -> Int {
  given.sum(row => row.get(edition) else 0)
}

// Starts with every copy on the shelf.
pub fn Allocation.new(take stock: List<Size>, take demands: List<Demand>) -> Allocation {
  given = List.filled(demands.size, List.filled(stock.size, 0))
  Allocation { stock, demands, given }
}

// Panics unless the copies in `given` are permitted, in stock and needed.
pub fn Allocation.of(stock: [Size], demands: [Demand], given: [List<Int>]) -> Allocation {
  claim result.stock == stock

  var books = Allocation(copy stock, copy demands)
  for course, row in given {
    for edition, copies in row {
      // allow(slow-guard): it only adds up one course's copies and one edition's.
      if copies != 0 { books.give(course, edition, copies) }
    }
  }

  books
}

pub fn Allocation.served(self, course: Size) -> Int { @given[course].sum() }

pub fn Allocation.without_book(self, course: Size) -> Int {
  claim result == short_in(self, course) and result >= 0

  @demands[course].students - @served(course)
}

pub spec fn shortage_of(books: Allocation) -> Int {
  range_list(0, books.demands.size).sum(course => short_in(books, course))
}

pub spec fn short_in(books: Allocation, course: Int) -> Int {
  if 0 <= course < books.demands.size {
    books.demands[course].students - books.given[course].sum()
  } else {
    0
  }
}

pub fn Allocation.shortage(self) -> Int {
  claim result == shortage_of(self)

  var total = 0
  for course in 0..@demands.size { total += @without_book(course) }
  total
}

pub fn Allocation.idle(self, edition: Size) -> Int {
  claim result == @stock[edition] - handed_out(@given, edition)

  @stock[edition] - @given.sum(row => row[edition])
}

pub fn Allocation.give(edit self, course: Size, edition: Size, copies: Size) {
  require course < @demands.size, edition < @stock.size
  require @demands[course].permits(edition)
  require copies <= @idle(edition), copies <= @without_book(course)

  @given[course][edition] += copies
}

pub fn Allocation.take_back(edit self, course: Size, edition: Size, copies: Size) {
  require course < @demands.size, edition < @stock.size
  require copies <= @given[course][edition]

  @given[course][edition] -= copies
}

// No other way to hand out the same copies to the same courses leaves fewer students without.
pub spec fn is_best(books: Allocation) -> Bool {
  every other: Allocation {
    if other.stock == books.stock and other.demands == books.demands {
      shortage_of(books) <= shortage_of(other)
    }
  }
}

// How many more students can only use the scarce editions than those editions have copies.
pub spec fn excess(stock: [Size], demands: [Demand], is_scarce: [Bool]) -> Int {
  range_list(0, demands.size).sum(course => students_if_confined(demands, course, is_scarce))
    - scarce_copies(stock, is_scarce)
}

pub spec fn students_if_confined(demands: [Demand], course: Int, is_scarce: [Bool]) -> Int {
  if demands.get(course) is some(demand) and is_confined(demand, is_scarce) {
    demand.students
  } else {
    0
  }
}

pub spec fn scarce_copies(stock: [Size], is_scarce: [Bool]) -> Int {
  range_list(0, is_scarce.size).sum(edition => copies_if_scarce(stock, edition, is_scarce))
}

pub spec fn copies_if_scarce(stock: [Size], edition: Int, is_scarce: [Bool]) -> Int {
  if is_scarce.get(edition) else false { stock.get(edition) else 0 } else { 0 }
}

// Checks that the scarce editions explain the whole shortage. None of their copies is idle, and a
// course that could use any other edition has all its books, none of them scarce.
pub fn Allocation.has_bottleneck(self, is_scarce: [Bool]) -> Bool {
  require is_scarce.size == @stock.size
  claim if result { is_best(self) }
  claim if result { shortage_of(self) == excess(@stock, @demands, is_scarce) }

  for edition, scarce in is_scarce {
    if scarce and @idle(edition) > 0 { return false }
  }

  for course, demand in @demands {
    if is_confined(demand, is_scarce) { continue }
    holds_scarce = any edition, scarce in is_scarce { scarce and @given[course][edition] > 0 }
    if holds_scarce or @without_book(course) > 0 { return false }
  }

  proof bottleneck_is_exact(self, is_scarce)
  prove every other: Allocation {
    if other.stock == @stock and other.demands == @demands {
      shortage_of(self) <= shortage_of(other)
    }
  } by {
    excess_is_unavoidable(other, is_scarce)
  }

  true
}

pub fn is_confined(demand: Demand, is_scarce: [Bool]) -> Bool {
  every edition, scarce in is_scarce { scarce or not demand.permits(edition) }
}

// No other way to give each course as many books has fewer students on a substitute.
pub spec fn has_fewest_substitutes(books: Allocation) -> Bool {
  every other: Allocation {
    if is_rearranged(other, books) { substitutes_of(books) <= substitutes_of(other) }
  }
}

spec fn is_rearranged(other: Allocation, books: Allocation) -> Bool {
  other.stock == books.stock
    and other.demands == books.demands
    and every course, row in books.given { other.given[course].sum() == row.sum() }
}

spec fn substitutes_of(books: Allocation) -> Int {
  range_list(0, books.demands.size).sum(course => substitutes_in(books, course))
}

spec fn substitutes_in(books: Allocation, course: Int) -> Int {
  range_list(0, books.stock.size).sum(edition => substitutes_given(books, course, edition))
}

spec fn substitutes_given(books: Allocation, course: Int, edition: Int) -> Int {
  is_required = books.demands.get(course) is some(demand) and edition == demand.required
  if is_required { 0 } else { copies_given(books, course, edition) }
}

spec fn copies_given(books: Allocation, course: Int, edition: Int) -> Int {
  if 0 <= course < books.given.size { books.given[course].get(edition) else 0 } else { 0 }
}

// Checks that the prices explain every substitute. An edition with idle copies is free, and each
// course has only the editions that are cheapest for it, if a substitute costs one more.
pub fn Allocation.is_cheapest_at(self, prices: [u32]) -> Bool {
  require prices.size == @stock.size
  claim if result { has_fewest_substitutes(self) }

  for edition, price in prices {
    if price > 0 and @idle(edition) > 0 { return false }
  }

  least = @demands.map(demand => least_cost(demand, prices))
  for course, demand in @demands {
    if not holds_cheapest(demand, @given[course], prices, least[course]) { return false }
  }

  prove every other: Allocation {
    if is_rearranged(other, self) { substitutes_of(self) <= substitutes_of(other) }
  } by {
    prices_limit(self, other, prices, least)
  }

  true
}

fn least_cost(demand: Demand, prices: [u32]) -> Int {
  var least = Int(prices[demand.required])
  for edition in demand.also_accepts { least = min(least, Int(prices[edition]) + 1) }
  least
}

fn holds_cheapest(demand: Demand, given: [Int], prices: [u32], least: Int) -> Bool {
  given.size == prices.size and every edition, price in prices {
    cost = Int(price) + demand.substitutes_per_copy(edition)
    (given[edition] == 0 or cost == least) and (cost >= least or not demand.permits(edition))
  }
}

test "a course's permitted editions begin with the one that it requires" {
  expect Demand { students: 1, required: 1, also_accepts: [2, 0] }.permitted().list() == [1, 2, 0]
  expect Demand { students: 1, required: 1 }.permitted().list() == [1]
}

test "no prices explain a substitute that a swap or the shelf would save" {
  first = Demand { students: 1, required: 0, also_accepts: [1] }
  second = Demand { students: each(u32(0), 1), required: 1, also_accepts: [0] }
  var books = Allocation([1, 1], [first, second])
  books.give(0, 1, 1)
  books.give(1, 0, second.students)
  expect not books.is_cheapest_at([u32(each(0..3)), u32(each(0..3))])
}

test "a shortage that a switch would cure has no bottleneck" {
  flexible = Demand { students: 1, required: 0, also_accepts: [1] }
  var books = Allocation([1, 1], [flexible, Demand { students: 1, required: 0 }])
  books.give(0, 0, 1)
  expect not books.has_bottleneck([each(false, true), each(false, true)])
}

test "copies move between the shelf and a course" {
  var books = Allocation([5, 9], [Demand { students: 8, required: 0, also_accepts: [1] }])
  books.give(0, 0, 5)
  books.give(0, 1, 3)
  expect books.shortage() == 0
  books.take_back(0, 0, 2)
  expect (books.without_book(0), books.idle(0), books.idle(1)) == (2, 2, 6)
}
