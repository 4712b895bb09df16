// Decides how many copies of one title to order, and for which term. A copy that's bought for one
// term serves the later ones too.
part replacements, proofs/cover, proofs/plenty

import ./allocation { Allocation, Demand }
import ./sharing

// One title in one term: the available copies of each edition, and the courses that use it.
pub data Need { stock: List<Size>, demands: List<Demand> }

// With these copies of each edition on top of its stock, the term can give every student a book.
pub spec fn is_enough(bought: [Int], term: Need) -> Bool {
  any books: Allocation { serves_all(books, bought, term) }
}

pub spec fn serves_all(books: Allocation, bought: [Int], term: Need) -> Bool {
  books.demands == term.demands
    and books.stock.size == term.stock.size
    and bought.size == term.stock.size
    and (every edition, copies in books.stock { copies == term.stock[edition] + bought[edition] })
    and allocation.shortage_of(books) == 0
}

// Whichever copies are left off the order, some student in some term goes without.
pub spec fn has_no_spare(order: [Int], terms: [Need]) -> Bool {
  every fewer: List<Size> {
    if is_within(fewer, order) and every term in terms { is_enough(fewer, term) } {
      is_within(order, fewer)
    }
  }
}

// The term can't do without any of the copies that take the stock from `before` to `after`.
pub spec fn is_needed_by(before: [Int], after: [Int], term: Need) -> Bool {
  every fewer: List<Size> {
    if is_within(before, fewer) and is_within(fewer, after) and is_enough(fewer, term) {
      is_within(after, fewer)
    }
  }
}

pub spec fn is_within(smaller: [Int], larger: [Int]) -> Bool {
  smaller.size == larger.size and every edition, copies in smaller { copies <= larger[edition] }
}

pub spec fn is_schedule(bought: [List<Size>], terms: [Need], edition_count: Int) -> Bool {
  bought.size == terms.size + 1
    and (every row in bought { row.size == edition_count })
    and (every copies in bought[0] { copies == 0 })
    and (every at, term in terms {
      is_within(bought[at], bought[at + 1])
        and is_enough(bought[at + 1], term)
        and is_needed_by(bought[at], bought[at + 1], term)
    })
    and has_no_spare(bought[terms.size], terms)
}

// The editions that are required by the courses that these terms leave short.
pub fn wanted_in(terms: [Allocation]) -> List<Size> {
  var editions = List<Size>()
  for books in terms {
    for course, demand in books.demands {
      if books.without_book(course) > 0 { editions.push_unique(demand.required) }
    }
  }

  editions.sorted()
}

// Returns the copies of each edition that have been bought after 0, 1, 2 and so on of the terms.
// So the last is the whole order, and each term's delivery is the difference between two. It buys
// only the `wanted` editions, which have to be able to serve everyone, and their replacements.
pub fn schedule(terms: [Need], replaced_by: [Size?], wanted: [Size]) -> List<List<Size>> {
  require every term in terms { term.stock.size == replaced_by.size }
  require names_editions_in_print(replaced_by)
  claim is_schedule(result, terms, replaced_by.size)
  claim has_none_to_exchange(result[terms.size], replaced_by, terms)
  claim has_none_to_exchange_for(wanted, result[terms.size], replaced_by, terms)

  bought = trim_and_schedule(fill_every_gap(terms, replaced_by.size), terms)
  order = limited_to(wanted, bought[terms.size], terms)
  if order == bought[terms.size] and replacements_for(order, replaced_by).is_empty() {
    return bought
  }

  schedule_within(fewest_replaced(order, replaced_by, wanted, terms), terms, replaced_by.size)
}

// The same, but it only buys copies that are in `order`, which has to be enough.
pub fn schedule_within(order: [Size], terms: [Need], edition_count: Size) -> List<List<Size>> {
  require order.size == edition_count, every term in terms { term.stock.size == edition_count }
  claim is_schedule(result, terms, edition_count) and is_within(result[terms.size], order)

  if worst_shortage(terms, order) > 0 { panic("the order isn't enough") }
  trim_and_schedule(order, terms)
}

// Shares out a term's stock and the copies that have been bought by then.
pub fn share_out_with(bought: [Size], term: Need) -> Allocation {
  proved require is_enough(bought, term)
  claim serves_all(result, bought, term) and allocation.has_fewest_substitutes(result)

  sharing.share_out(stock_with(term, bought), term.demands)
}

// Adds a copy of each of these editions for every student.
pub fn with_plenty(order: [Size], editions: [Size], terms: [Need]) -> List<Size> {
  claim is_within(order, result)
  claim every edition, copies in result {
    if editions.has(edition) {
      every term in terms { is_plenty(copies, term) }
    } else {
      copies == order[edition]
    }
  }

  students = terms.sum(term => term.demands.sum(demand => Int(demand.students)))
  List.filled_by(order.size, edition => {
    if editions.has(edition) { Size(order[edition] + students) } else { order[edition] }
  })
}

// How many more of a term's students the `larger` order serves.
pub fn extra_served(term: Need, order: [Size], larger: [Size]) -> Int {
  require order.size == term.stock.size, larger.size == term.stock.size

  shortage(term, order) - shortage(term, larger)
}

fn trim_and_schedule(order: [Size], terms: [Need]) -> List<List<Size>> {
  proved require every term in terms { covers(order, term) }
  claim is_schedule(result, terms, order.size) and is_within(result[terms.size], order)

  nothing = List.filled(order.size, Size(0))
  whole_order = trimmed(copy order, nothing, terms)
  var bought: List<List<Size>> = [copy nothing]
  for at, term in terms {
    invariant bought.size == at + 1 and bought[0] == nothing

    needed = trimmed(whole_order, bought[at], terms[at..at + 1])
    short = shortage(term, needed)

    // So the test below never fails. It's there to find the allocation that `is_enough` asks for.
    prove short == 0
    if short > 0 { panic("the order leaves a student without a book") }
    bought.push(needed)
  }

  proof least_has_no_spare(nothing, bought[terms.size], whole_order, terms)
  bought
}

// Goes through the terms, buying each course's required edition for whoever is still without.
fn fill_every_gap(terms: [Need], edition_count: Size) -> List<Size> {
  proved require every term in terms { term.stock.size == edition_count }
  claim result.size == edition_count and every term in terms { covers(result, term) }

  var order = List.filled(edition_count, Size(0))
  for at, term in terms {
    spec before = order
    fill_gaps(edit order, term)
    prove every done in 0..at { covers(order, terms[done]) } by {
      more_covers(before, order, terms[done])
    }
  }

  order
}

fn fill_gaps(edit order: List<Size>, term: Need) {
  proved require term.stock.size == order.size
  claim is_within(old order, order) and covers(order, term)

  books = sharing.fair_shares(stock_with(term, order), term.demands)
  proof shortage_bounds_gap(books, order, term)
  for course, demand in term.demands {
    invariant gap_is_within(order, term, books, course)

    spec before = order
    order[demand.required] += books.without_book(course)
    proof gap_is_filled(before, order, term, books, course)
  }
}

// Once the earlier terms' copies are shared out too, a term's gap can fall on a course that wasn't
// short. This leaves off such a course's edition, and makes up for it with the wanted ones.
fn limited_to(wanted: [Size], order: [Size], terms: [Need]) -> List<Size> {
  proved require every term in terms { term.stock.size == order.size }
  claim result.size == order.size

  kept: List<Size> =
    List.filled_by(order.size, edition => if wanted.has(edition) { order[edition] } else { 0 })
  if kept == order { return kept }
  plenty = with_plenty(kept, wanted, terms)
  if worst_shortage(terms, plenty) > 0 { panic("the wanted editions aren't enough") }
  trimmed(plenty, kept, terms)
}

// Cuts an order that's enough for `terms` until no copy can be left off, keeping at least `floor`.
// That saves an early term's copies if it accepts an edition that a later term has to buy anyway.
fn trimmed(take order: List<Size>, floor: [Size], terms: [Need]) -> List<Size> {
  proved require is_within(floor, order) and every term in terms { covers(order, term) }
  claim is_within(floor, result) and is_within(result, old order)
  claim every term in terms { covers(result, term) }
  claim is_least(result, floor, terms, floor.size)

  for edition, least in floor {
    invariant every term in terms { covers(order, term) }

    // Cutting a later edition can't make an earlier one's copies spare.
    invariant is_least(order, floor, terms, edition)

    if order[edition] == least { continue }

    // The order was enough, so each copy that's put back serves one of those who are now short.
    spec enough = order
    order[edition] = least
    worst = worst_shortage(terms, order)
    spec cut = order
    order[edition] += worst
    proof put_back(enough, cut, order, edition, worst, terms)
  }

  order
}

fn worst_shortage(terms: [Need], order: [Size]) -> Int {
  proved require every term in terms { term.stock.size == order.size }
  claim result >= 0 and every term in terms { gaps_are_at_most(order, term, result) }
  claim result == 0 or any term in terms { has_gap(order, term, result) }

  var worst = 0
  for term in terms { worst = max(worst, shortage(term, order)) }

  worst
}

fn shortage(term: Need, order: [Size]) -> Int {
  proved require term.stock.size == order.size
  claim gaps_are_at_most(order, term, result) and has_gap(order, term, result)
  claim result >= 0 and if result == 0 { is_enough(order, term) }

  stock = stock_with(term, order)
  proof gap_is_excess(stock, order, term)
  sharing.least_shortage(stock, term.demands)
}

fn stock_with(term: Need, order: [Size]) -> List<Size> {
  claim result.size == order.size
  claim every edition, copies in result { copies == term.stock[edition] + order[edition] }

  List.filled_by(order.size, edition => term.stock[edition] + order[edition])
}
