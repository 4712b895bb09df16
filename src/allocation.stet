// Records which course gets which copies of one title in one term. Editions and courses are
// numbered by their positions in `stock` and `demands`.
part proofs/bottleneck

pub data Demand { students: u32, required: Size, also_accepts: List<Size> = [] }

pub fn Demand.permits(self, edition: Int) -> Bool {
  edition == @required or @also_accepts.any(accepted => accepted == edition)
}

pub fn Demand.substitutes_per_copy(self, edition: Int) -> Int {
  if edition == @required { 0 } else { 1 }
}

// `given[course][edition]` is a number of copies.
pub type Allocation {
  pub readonly stock: List<Size>,
  pub readonly demands: List<Demand>,
  pub readonly given: List<List<Int>>,
}
  claim is_allowed(@stock, @demands, @given)

spec fn is_allowed(stock: [Size], demands: [Demand], given: [List<Int>]) -> Bool {
  given.size == demands.size
    and (every row in given {
      row.size == stock.size and every copies in row { copies >= 0 }
    })
    // A course has only the editions that it names.
    and (every course, demand in demands {
      every edition, copies in given[course] {
        copies == 0
          or edition == demand.required
          or any other in demand.also_accepts { other == edition }
      }
    })
    // No student has two copies, and no copy has two students.
    and (every course, demand in demands { given[course].sum() <= demand.students })
    and (every edition, copies in stock { handed_out(given, edition) <= copies })
}

spec fn handed_out(given: [List<Int>], edition: Int) -> Int {
  given.sum(row => row.get(edition) else 0)
}

// Starts with every copy on the shelf.
pub fn Allocation.new(take stock: List<Size>, take demands: List<Demand>) -> Allocation {
  given = List.filled(demands.size, List.filled(stock.size, 0))
  Allocation { stock, demands, given }
}

pub fn Allocation.served(self, course: Size) -> Int { @given[course].sum() }

pub fn Allocation.without_book(self, course: Size) -> Int {
  claim result == short_in(self, course) and result >= 0

  @demands[course].students - @served(course)
}

pub spec fn shortage_of(books: Allocation) -> Int {
  range_list(0, books.demands.size).sum(course => short_in(books, course))
}

pub spec fn short_in(books: Allocation, course: Int) -> Int {
  if 0 <= course < books.demands.size {
    books.demands[course].students - books.given[course].sum()
  } else {
    0
  }
}

pub fn Allocation.shortage(self) -> Int {
  claim result == shortage_of(self)

  var total = 0
  for course in 0..@demands.size { total += @without_book(course) }
  total
}

pub fn Allocation.idle(self, edition: Size) -> Int {
  claim result == @stock[edition] - handed_out(@given, edition)

  @stock[edition] - @given.sum(row => row[edition])
}

pub fn Allocation.give(edit self, course: Size, edition: Size, copies: Size) {
  require course < @demands.size, edition < @stock.size
  require @demands[course].permits(edition)
  require copies <= @idle(edition), copies <= @without_book(course)

  @given[course][edition] += copies
}

pub fn Allocation.take_back(edit self, course: Size, edition: Size, copies: Size) {
  require course < @demands.size, edition < @stock.size
  require copies <= @given[course][edition]

  @given[course][edition] -= copies
}

// No other way to hand out the same copies to the same courses leaves fewer students without.
pub spec fn is_best(books: Allocation) -> Bool {
  every other: Allocation {
    if other.stock == books.stock and other.demands == books.demands {
      shortage_of(books) <= shortage_of(other)
    }
  }
}

// Checks that the scarce editions explain the whole shortage. None of their copies is idle, and a
// course that could use any other edition has all its books, none of them scarce.
pub fn Allocation.has_bottleneck(self, is_scarce: [Bool]) -> Bool {
  require is_scarce.size == @stock.size
  claim if result { is_best(self) }

  for edition, scarce in is_scarce {
    if scarce and @idle(edition) > 0 { return false }
  }

  for course, demand in @demands {
    invariant every done in 0..course {
      is_confined(@demands[done], is_scarce) or is_clear(self, done, is_scarce)
    }

    if is_confined(demand, is_scarce) { continue }
    holds_scarce = any edition, scarce in is_scarce { scarce and @given[course][edition] > 0 }
    if holds_scarce or @without_book(course) > 0 { return false }
  }

  prove every other: Allocation {
    if other.stock == @stock and other.demands == @demands {
      shortage_of(self) <= shortage_of(other)
    }
  } by {
    bottleneck_limits(self, other, is_scarce)
  }

  true
}

fn is_confined(demand: Demand, is_scarce: [Bool]) -> Bool {
  every edition, scarce in is_scarce { scarce or not demand.permits(edition) }
}

test "a shortage that a switch would cure has no bottleneck" {
  flexible = Demand { students: 1, required: 0, also_accepts: [1] }
  var books = Allocation([1, 1], [flexible, Demand { students: 1, required: 0 }])
  books.give(0, 0, 1)
  expect not books.has_bottleneck([each(false, true), each(false, true)])
}

test "copies move between the shelf and a course" {
  var books = Allocation([5, 9], [Demand { students: 8, required: 0, also_accepts: [1] }])
  books.give(0, 0, 5)
  books.give(0, 1, 3)
  expect books.shortage() == 0
  books.take_back(0, 0, 2)
  expect (books.without_book(0), books.idle(0), books.idle(1)) == (2, 2, 6)
}
