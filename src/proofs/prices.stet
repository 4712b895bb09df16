// Why prices show that an allocation has the fewest substitutes. Charge each copy its edition's
// price, and one more if it's a substitute. No course could pay less for as many books, and no
// allocation could pay more in prices alone, so none pays less for its substitutes.
part of allocation

spec fn price_paid(books: Allocation, course: Int, edition: Int, prices: [u32]) -> Int {
  (prices.get(edition) else 0) * copies_given(books, course, edition)
}

spec fn paid_by(books: Allocation, course: Int, prices: [u32]) -> Int {
  range_list(0, prices.size).sum(edition => price_paid(books, course, edition, prices))
}

spec fn paid_for(books: Allocation, edition: Int, prices: [u32]) -> Int {
  range_list(0, books.demands.size).sum(course => price_paid(books, course, edition, prices))
}

spec fn charge(books: Allocation, course: Int, edition: Int, prices: [u32]) -> Int {
  substitutes_given(books, course, edition) + price_paid(books, course, edition, prices)
}

proof fn paid_by_is_paid_for(books: Allocation, prices: [u32]) {
  claim range_list(0, books.demands.size).sum(course => paid_by(books, course, prices))
    == range_list(0, prices.size).sum(edition => paid_for(books, edition, prices))

  sum_by_rows_or_columns(
    range_list(0, books.demands.size),
    range_list(0, prices.size),
    (course, edition) => price_paid(books, course, edition, prices),
    course => paid_by(books, course, prices),
    edition => paid_for(books, edition, prices),
  )
}

proof fn paid_for_handed_out(books: Allocation, edition: Int, prices: [u32]) {
  require prices.size == books.stock.size, 0 <= edition < prices.size
  claim paid_for(books, edition, prices) == prices[edition] * handed_out(books.given, edition)

  sum_scaled(
    range_list(0, books.demands.size),
    prices[edition],
    course => copies_given(books, course, edition),
    course => price_paid(books, course, edition, prices),
  )
}

proof fn course_totals(books: Allocation, course: Int, prices: [u32]) {
  require prices.size == books.stock.size, 0 <= course < books.demands.size
  claim range_list(0, prices.size).sum(edition => copies_given(books, course, edition))
    == books.given[course].sum()
  claim range_list(0, prices.size).sum(edition => charge(books, course, edition, prices))
    == substitutes_in(books, course) + paid_by(books, course, prices)
}

proof fn course_pays_least(
  books: Allocation,
  other: Allocation,
  course: Int,
  prices: [u32],
  least: Int,
) {
  require prices.size == books.stock.size, 0 <= course < books.demands.size
  require is_rearranged(other, books)
  require holds_cheapest(books.demands[course], books.given[course], prices, least)
  claim substitutes_in(books, course) + paid_by(books, course, prices)
    <= substitutes_in(other, course) + paid_by(other, course, prices)

  editions = range_list(0, prices.size)

  // Each of its books costs the course `least` here, and at least that in any other allocation.
  prove every edition in 0..prices.size {
    charge(books, course, edition, prices) == least * copies_given(books, course, edition)
      and charge(other, course, edition, prices) >= least * copies_given(other, course, edition)
  }

  course_totals(books, course, prices)
  course_totals(other, course, prices)
  sum_scaled(
    editions,
    least,
    edition => copies_given(books, course, edition),
    edition => charge(books, course, edition, prices),
  )
  sum_scaled(
    editions,
    least,
    edition => copies_given(other, course, edition),
    edition => least * copies_given(other, course, edition),
  )
  sum_le(
    editions,
    edition => least * copies_given(other, course, edition),
    edition => charge(other, course, edition, prices),
  )
}

proof fn prices_limit(books: Allocation, other: Allocation, prices: [u32], least: [Int]) {
  require prices.size == books.stock.size, least.size == books.demands.size
  require every edition, price in prices {
    price == 0 or handed_out(books.given, edition) == books.stock[edition]
  }

  require every course, demand in books.demands {
    holds_cheapest(demand, books.given[course], prices, least[course])
  }

  claim if is_rearranged(other, books) { substitutes_of(books) <= substitutes_of(other) }

  if not is_rearranged(other, books) { return }
  prove every edition in 0..prices.size {
    paid_for(other, edition, prices) <= paid_for(books, edition, prices)
  } by {
    paid_for_handed_out(books, edition, prices)
  }

  sum_le(
    range_list(0, prices.size),
    edition => paid_for(other, edition, prices),
    edition => paid_for(books, edition, prices),
  )
  paid_by_is_paid_for(books, prices)
  paid_by_is_paid_for(other, prices)

  prove every course in 0..books.demands.size {
    substitutes_in(books, course) + paid_by(books, course, prices)
      <= substitutes_in(other, course) + paid_by(other, course, prices)
  } by {
    course_pays_least(books, other, course, prices, least[course])
  }

  sum_le(
    range_list(0, books.demands.size),
    course => substitutes_in(books, course) + paid_by(books, course, prices),
    course => substitutes_in(other, course) + paid_by(other, course, prices),
  )
}
