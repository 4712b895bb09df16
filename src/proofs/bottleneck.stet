// Why a bottleneck shows that an allocation is the best. Any allocation gives the confined courses
// at most the scarce editions' copies, and this one gives them all of those and serves the rest.
part of allocation

// The course has all its books, and none of them is scarce.
spec fn is_clear(books: Allocation, course: Int, is_scarce: [Bool]) -> Bool {
  short_in(books, course) == 0
    and every edition in 0..is_scarce.size { scarce_cell(books, course, edition, is_scarce) == 0 }
}

spec fn scarce_cell(books: Allocation, course: Int, edition: Int, is_scarce: [Bool]) -> Int {
  if 0 <= course < books.given.size and (is_scarce.get(edition) else false) {
    books.given[course].get(edition) else 0
  } else {
    0
  }
}

spec fn scarce_held(books: Allocation, course: Int, is_scarce: [Bool]) -> Int {
  range_list(0, is_scarce.size).sum(edition => scarce_cell(books, course, edition, is_scarce))
}

spec fn scarce_used(books: Allocation, edition: Int, is_scarce: [Bool]) -> Int {
  range_list(0, books.demands.size).sum(course => scarce_cell(books, course, edition, is_scarce))
}

proof fn confined_holds_scarce(books: Allocation, course: Int, is_scarce: [Bool]) {
  require is_scarce.size == books.stock.size, 0 <= course < books.demands.size
  require is_confined(books.demands[course], is_scarce)
  claim scarce_held(books, course, is_scarce) == books.given[course].sum()
}

proof fn held_is_used(books: Allocation, is_scarce: [Bool]) {
  claim range_list(0, books.demands.size).sum(course => scarce_held(books, course, is_scarce))
    == range_list(0, is_scarce.size).sum(edition => scarce_used(books, edition, is_scarce))

  sum_by_rows_or_columns(
    range_list(0, books.demands.size),
    range_list(0, is_scarce.size),
    (course, edition) => scarce_cell(books, course, edition, is_scarce),
    course => scarce_held(books, course, is_scarce),
    edition => scarce_used(books, edition, is_scarce),
  )
}

// The students of the confined courses, from `first` on, who have no book.
pub spec fn confined_short(books: Allocation, is_scarce: [Bool], first: Int) -> Int {
  range_list(first, books.demands.size).sum(course => short_if_confined(books, course, is_scarce))
}

pub spec fn short_if_confined(books: Allocation, course: Int, is_scarce: [Bool]) -> Int {
  if students_if_confined(books.demands, course, is_scarce) > 0 {
    short_in(books, course)
  } else {
    0
  }
}

// However the copies are handed out, the confined courses are short by at least the excess.
pub proof fn excess_is_unavoidable(books: Allocation, is_scarce: [Bool]) {
  require is_scarce.size == books.stock.size
  claim excess(books.stock, books.demands, is_scarce) <= confined_short(books, is_scarce, 0)
  claim confined_short(books, is_scarce, 0) <= shortage_of(books)

  courses = range_list(0, books.demands.size)
  prove every edition in 0..is_scarce.size {
    scarce_used(books, edition, is_scarce) <= copies_if_scarce(books.stock, edition, is_scarce)
  }

  held_is_used(books, is_scarce)

  prove every course in 0..books.demands.size {
    students_if_confined(books.demands, course, is_scarce)
      <= short_if_confined(books, course, is_scarce) + scarce_held(books, course, is_scarce)
  } by {
    if is_confined(books.demands[course], is_scarce) {
      confined_holds_scarce(books, course, is_scarce)
    }
  }

  sum_le(
    courses,
    course => students_if_confined(books.demands, course, is_scarce),
    course => short_if_confined(books, course, is_scarce) + scarce_held(books, course, is_scarce),
  )
}

proof fn bottleneck_is_exact(books: Allocation, is_scarce: [Bool]) {
  require is_scarce.size == books.stock.size
  require every edition, scarce in is_scarce {
    if scarce { handed_out(books.given, edition) == books.stock[edition] }
  }

  require every course, demand in books.demands {
    is_confined(demand, is_scarce) or is_clear(books, course, is_scarce)
  }

  claim shortage_of(books) == excess(books.stock, books.demands, is_scarce)

  prove every edition in 0..is_scarce.size {
    scarce_used(books, edition, is_scarce) == copies_if_scarce(books.stock, edition, is_scarce)
  }

  sum_same(
    range_list(0, is_scarce.size),
    edition => scarce_used(books, edition, is_scarce),
    edition => copies_if_scarce(books.stock, edition, is_scarce),
  )
  held_is_used(books, is_scarce)

  prove every course in 0..books.demands.size {
    students_if_confined(books.demands, course, is_scarce)
      == short_in(books, course) + scarce_held(books, course, is_scarce)
  }
}
