// Records which course gets which copies of one title in one term. Editions and courses are
// numbered by their positions in `stock` and `demands`.

pub data Demand { students: u32, required: Size, also_accepts: List<Size> = [] }

pub fn Demand.permits(self, edition: Int) -> Bool {
  edition == @required or @also_accepts.any(accepted => accepted == edition)
}

// `given[course][edition]` is a number of copies.
pub type Allocation {
  pub readonly stock: List<Size>,
  pub readonly demands: List<Demand>,
  pub readonly given: List<List<Int>>,
}
  claim is_allowed(@stock, @demands, @given)

spec fn is_allowed(stock: [Size], demands: [Demand], given: [List<Int>]) -> Bool {
  given.size == demands.size
    and (every row in given {
      row.size == stock.size and every copies in row { copies >= 0 }
    })
    // A course has only the editions that it names.
    and (every course, demand in demands {
      every edition, copies in given[course] {
        copies == 0
          or edition == demand.required
          or any other in demand.also_accepts { other == edition }
      }
    })
    // No student has two copies, and no copy has two students.
    and (every course, demand in demands { given[course].sum() <= demand.students })
    and (every edition, copies in stock { handed_out(given, edition) <= copies })
}

spec fn handed_out(given: [List<Int>], edition: Int) -> Int {
  given.sum(row => row.get(edition) else 0)
}

// Starts with every copy on the shelf.
pub fn Allocation.new(take stock: List<Size>, take demands: List<Demand>) -> Allocation {
  given = List.filled(demands.size, List.filled(stock.size, 0))
  Allocation { stock, demands, given }
}

pub fn Allocation.served(self, course: Size) -> Int { @given[course].sum() }

pub fn Allocation.without_book(self, course: Size) -> Int {
  claim result >= 0

  @demands[course].students - @served(course)
}

pub fn Allocation.shortage(self) -> Int {
  var total = 0
  for course in 0..@demands.size { total += @without_book(course) }
  total
}

pub fn Allocation.idle(self, edition: Size) -> Int {
  claim result == @stock[edition] - handed_out(@given, edition)

  @stock[edition] - @given.sum(row => row[edition])
}

pub fn Allocation.give(edit self, course: Size, edition: Size, copies: Size) {
  require course < @demands.size, edition < @stock.size
  require @demands[course].permits(edition)
  require copies <= @idle(edition), copies <= @without_book(course)

  @given[course][edition] += copies
}

pub fn Allocation.take_back(edit self, course: Size, edition: Size, copies: Size) {
  require course < @demands.size, edition < @stock.size
  require copies <= @given[course][edition]

  @given[course][edition] -= copies
}

test "copies move between the shelf and a course" {
  var books = Allocation([5, 9], [Demand { students: 8, required: 0, also_accepts: [1] }])
  books.give(0, 0, 5)
  books.give(0, 1, 3)
  expect books.shortage() == 0
  books.take_back(0, 0, 2)
  expect (books.without_book(0), books.idle(0), books.idle(1)) == (2, 2, 6)
}
