// Why a bottleneck shows that an allocation is the best. Any allocation gives the confined courses
// at most the scarce editions' copies, and this one gives them all of those and serves the rest.
part of allocation

// The course has all its books, and none of them is scarce.
spec fn is_clear(books: Allocation, course: Int, is_scarce: [Bool]) -> Bool {
  short_in(books, course) == 0
    and every edition in 0..is_scarce.size { scarce_cell(books, course, edition, is_scarce) == 0 }
}

spec fn scarce_cell(books: Allocation, course: Int, edition: Int, is_scarce: [Bool]) -> Int {
  if 0 <= course < books.given.size and (is_scarce.get(edition) else false) {
    books.given[course].get(edition) else 0
  } else {
    0
  }
}

spec fn scarce_held(books: Allocation, course: Int, is_scarce: [Bool]) -> Int {
  range_list(0, is_scarce.size).sum(edition => scarce_cell(books, course, edition, is_scarce))
}

spec fn scarce_used(books: Allocation, edition: Int, is_scarce: [Bool]) -> Int {
  range_list(0, books.demands.size).sum(course => scarce_cell(books, course, edition, is_scarce))
}

proof fn confined_holds_scarce(books: Allocation, course: Int, is_scarce: [Bool]) {
  require is_scarce.size == books.stock.size, 0 <= course < books.demands.size
  require is_confined(books.demands[course], is_scarce)
  claim scarce_held(books, course, is_scarce) == books.given[course].sum()
}

proof fn used_is_handed_out(books: Allocation, edition: Int, is_scarce: [Bool]) {
  require is_scarce.size == books.stock.size, 0 <= edition < is_scarce.size
  claim scarce_used(books, edition, is_scarce)
    == if is_scarce[edition] { handed_out(books.given, edition) } else { 0 }
}

proof fn held_is_used(books: Allocation, is_scarce: [Bool]) {
  claim range_list(0, books.demands.size).sum(course => scarce_held(books, course, is_scarce))
    == range_list(0, is_scarce.size).sum(edition => scarce_used(books, edition, is_scarce))

  sum_by_rows_or_columns(
    range_list(0, books.demands.size),
    range_list(0, is_scarce.size),
    (course, edition) => scarce_cell(books, course, edition, is_scarce),
    course => scarce_held(books, course, is_scarce),
    edition => scarce_used(books, edition, is_scarce),
  )
}

proof fn bottleneck_limits(books: Allocation, other: Allocation, is_scarce: [Bool]) {
  require is_scarce.size == books.stock.size
  require every edition, scarce in is_scarce {
    if scarce { handed_out(books.given, edition) == books.stock[edition] }
  }

  require every course, demand in books.demands {
    is_confined(demand, is_scarce) or is_clear(books, course, is_scarce)
  }

  claim if other.stock == books.stock and other.demands == books.demands {
    shortage_of(books) <= shortage_of(other)
  }

  if other.stock != books.stock or other.demands != books.demands { return }
  courses = range_list(0, books.demands.size)
  editions = range_list(0, is_scarce.size)

  prove every edition in 0..is_scarce.size {
    scarce_used(other, edition, is_scarce) <= scarce_used(books, edition, is_scarce)
  } by {
    used_is_handed_out(books, edition, is_scarce)
    used_is_handed_out(other, edition, is_scarce)
  }

  sum_le(
    editions,
    edition => scarce_used(other, edition, is_scarce),
    edition => scarce_used(books, edition, is_scarce),
  )
  held_is_used(books, is_scarce)
  held_is_used(other, is_scarce)

  prove every course in 0..books.demands.size {
    short_in(books, course) + scarce_held(books, course, is_scarce)
      <= short_in(other, course) + scarce_held(other, course, is_scarce)
  } by {
    if is_confined(books.demands[course], is_scarce) {
      confined_holds_scarce(books, course, is_scarce)
      confined_holds_scarce(other, course, is_scarce)
    }
  }

  sum_le(
    courses,
    course => short_in(books, course) + scarce_held(books, course, is_scarce),
    course => short_in(other, course) + scarce_held(other, course, is_scarce),
  )
}
