// Why trimming leaves an order that's enough, with no spare copy. A term's shortage is its worst
// gap over all sets of editions, and buying a copy narrows the gap of each set that it's in by one.
part of orders

// How many more students can only use these editions than there would be copies of them.
spec fn gap(order: [Size], term: Need, is_scarce: [Bool]) -> Int {
  allocation.excess(term.stock, term.demands, is_scarce)
    - allocation.scarce_copies(order, is_scarce)
}

spec fn gaps_are_at_most(order: [Size], term: Need, limit: Int) -> Bool {
  every is_scarce: List<Bool> {
    if is_scarce.size == order.size { gap(order, term, is_scarce) <= limit }
  }
}

spec fn has_gap(order: [Size], term: Need, size: Int) -> Bool {
  any is_scarce: List<Bool> {
    is_scarce.size == order.size and gap(order, term, is_scarce) == size
  }
}

spec fn covers(order: [Size], term: Need) -> Bool {
  order.size == term.stock.size and gaps_are_at_most(order, term, 0)
}

// No smaller order that covers the terms has fewer copies of the first `count` editions.
spec fn is_least(order: [Size], floor: [Size], terms: [Need], count: Int) -> Bool {
  every fewer: List<Size> {
    if is_within(floor, fewer)
        and is_within(fewer, order)
        and every term in terms { covers(fewer, term) } {
      every edition, copies in order { edition >= count or fewer[edition] == copies }
    }
  }
}

// No gap is more than its confined courses, from `first` on, are short in `books`.
spec fn gap_is_within(order: [Size], term: Need, books: Allocation, first: Int) -> Bool {
  every is_scarce: List<Bool> {
    if is_scarce.size == order.size {
      gap(order, term, is_scarce) <= allocation.confined_short(books, is_scarce, first)
    }
  }
}

proof fn gap_is_excess(stock: [Size], order: [Size], term: Need) {
  require stock.size == order.size, term.stock.size == order.size
  require every edition, copies in stock { copies == term.stock[edition] + order[edition] }
  claim every is_scarce: List<Bool> {
    gap(order, term, is_scarce) == allocation.excess(stock, term.demands, is_scarce)
  }
}

// If `larger` has at least as many of the other editions, a set gains at least this one's change.
proof fn copies_grow(smaller: [Size], larger: [Size], changed: Int, is_scarce: [Bool]) {
  require smaller.size == is_scarce.size, larger.size == is_scarce.size
  require 0 <= changed < is_scarce.size
  require every edition, copies in smaller { edition == changed or copies <= larger[edition] }
  claim allocation.scarce_copies(larger, is_scarce) - allocation.scarce_copies(smaller, is_scarce)
    >= if is_scarce[changed] { larger[changed] - smaller[changed] } else { 0 }

  editions = range_list(0, is_scarce.size)
  sum_differs_at(
    editions,
    changed,
    edition => allocation.copies_if_scarce(smaller, edition, is_scarce),
    edition => if edition == changed {
      0
    } else {
      allocation.copies_if_scarce(smaller, edition, is_scarce)
    },
  )
}

proof fn more_covers(smaller: [Size], larger: [Size], term: Need) {
  require is_within(smaller, larger), covers(smaller, term)
  claim covers(larger, term)

  prove every is_scarce: List<Bool> {
    if is_scarce.size == larger.size {
      gap(larger, term, is_scarce) <= gap(smaller, term, is_scarce)
    }
  }
}

proof fn shortage_bounds_gap(books: Allocation, order: [Size], term: Need) {
  require books.demands == term.demands
  require books.stock.size == order.size, term.stock.size == order.size
  require every edition, copies in books.stock { copies == term.stock[edition] + order[edition] }
  claim gap_is_within(order, term, books, 0)
  claim gaps_are_at_most(order, term, allocation.shortage_of(books))

  gap_is_excess(books.stock, order, term)
  prove every is_scarce: List<Bool> {
    if is_scarce.size == order.size {
      gap(order, term, is_scarce)
        <= allocation.confined_short(books, is_scarce, 0)
        <= allocation.shortage_of(books)
    }
  } by {
    allocation.excess_is_unavoidable(books, is_scarce)
  }
}

// A confined course's required edition is in the set, so what's bought for it narrows the gap.
proof fn gap_is_filled(before: [Size], after: [Size], term: Need, books: Allocation, course: Int) {
  require 0 <= course < books.demands.size, books.demands[course].required < before.size
  require is_within(before, after), gap_is_within(before, term, books, course)
  require after[books.demands[course].required]
    == before[books.demands[course].required] + allocation.short_in(books, course)
  claim gap_is_within(after, term, books, course + 1)

  prove every is_scarce: List<Bool> {
    if is_scarce.size == after.size {
      gap(after, term, is_scarce) <= allocation.confined_short(books, is_scarce, course + 1)
    }
  } by {
    copies_grow(before, after, books.demands[course].required, is_scarce)
  }
}

// An order that covers a term, and has no more of the other editions, makes up the gap with this
// one.
proof fn gap_is_made_up(cut: [Size], other: [Size], changed: Int, size: Int, term: Need) {
  require 0 <= changed < cut.size, other.size == cut.size, size > 0
  require every edition, copies in other { edition == changed or copies <= cut[edition] }
  require has_gap(cut, term, size), covers(other, term)
  claim other[changed] >= cut[changed] + size

  prove every is_scarce: List<Bool> {
    if is_scarce.size == cut.size and gap(cut, term, is_scarce) == size {
      other[changed] >= cut[changed] + size
    }
  } by {
    copies_grow(other, cut, changed, is_scarce)
  }
}

proof fn put_back(
  enough: [Size],
  cut: [Size],
  order: [Size],
  changed: Int,
  worst: Int,
  terms: [Need],
) {
  require 0 <= changed < cut.size, enough.size == cut.size, order.size == cut.size
  require every edition, copies in cut {
    edition == changed or (enough[edition] == copies and order[edition] == copies)
  }

  require worst >= 0, order[changed] == cut[changed] + worst
  require every term in terms { covers(enough, term) and gaps_are_at_most(cut, term, worst) }
  require worst == 0 or any term in terms { has_gap(cut, term, worst) }
  claim every term in terms { covers(order, term) }
  claim worst == 0 or order[changed] <= enough[changed]
  claim every fewer: List<Size> {
    if worst > 0 and is_within(fewer, order) and every term in terms { covers(fewer, term) } {
      fewer[changed] == order[changed]
    }
  }

  prove every term in terms { covers(order, term) } by {
    prove every is_scarce: List<Bool> {
      if is_scarce.size == order.size { gap(order, term, is_scarce) <= 0 }
    } by {
      if is_scarce[changed] {
        copies_grow(cut, order, changed, is_scarce)
      } else {
        copies_grow(enough, order, changed, is_scarce)
      }
    }
  }

  if worst > 0 and terms.first_where(term => has_gap(cut, term, worst)) is some(tightest) {
    gap_is_made_up(cut, enough, changed, worst, tightest)
    prove every fewer: List<Size> {
      if is_within(fewer, order) and covers(fewer, tightest) { fewer[changed] == order[changed] }
    }
  }
}

proof fn enough_covers(order: [Size], term: Need) {
  require is_enough(order, term)
  claim covers(order, term)

  prove every books: Allocation {
    if books.demands == term.demands
        and books.stock.size == term.stock.size
        and (every edition, copies in books.stock {
          copies == term.stock[edition] + order[edition]
        })
        and allocation.shortage_of(books) == 0 {
      covers(order, term)
    }
  } by {
    shortage_bounds_gap(books, order, term)
  }
}

proof fn least_has_no_spare(nothing: [Size], bought: [Size], order: [Size], terms: [Need]) {
  require nothing.size == order.size, every copies in nothing { copies == 0 }
  require is_within(bought, order), is_least(order, nothing, terms, nothing.size)
  claim has_no_spare(bought, terms)

  prove every fewer: List<Size> {
    if is_within(fewer, bought) and every term in terms { is_enough(fewer, term) } {
      is_within(bought, fewer)
    }
  } by {
    prove every term in terms { covers(fewer, term) } by { enough_covers(fewer, term) }
  }
}
