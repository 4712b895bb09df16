// Decides how many copies of one title to order, and for which term. A copy that's bought for one
// term serves the later ones too.
import ./allocation { Demand }
import ./sharing

// One title in one term: the available copies of each edition, and the courses that use it.
pub data Need { stock: List<Size>, demands: List<Demand> }

// Returns, for each term, how many copies of each edition have to arrive before it starts.
pub fn schedule(terms: [Need], edition_count: Size) -> List<List<Size>> {
  require every term in terms { term.stock.size == edition_count }

  var bought = List.filled(edition_count, Size(0)), deliveries = List<List<Size>>()
  whole_order = trimmed(fill_every_gap(terms, edition_count), bought, terms)
  for at, term in terms {
    needed = trimmed(whole_order, bought, terms[at..at + 1])
    if shortage(term, needed) > 0 { panic("the order leaves a student without a book") }
    deliveries.push(List.filled_by(edition_count, edition => needed[edition] - bought[edition]))
    bought = needed
  }

  deliveries
}

// Goes through the terms, buying each course's required edition for whoever is still without.
fn fill_every_gap(terms: [Need], edition_count: Size) -> List<Size> {
  var order = List.filled(edition_count, Size(0))
  for term in terms {
    books = sharing.fair_shares(stock_with(term, order), term.demands)
    for course, demand in term.demands { order[demand.required] += books.without_book(course) }
  }

  order
}

// Cuts an order that's enough for `terms` until no copy can be left off, keeping at least `floor`.
// That saves an early term's copies if it accepts an edition that a later term has to buy anyway.
fn trimmed(take order: List<Size>, floor: [Size], terms: [Need]) -> List<Size> {
  for edition, least in floor {
    if order[edition] == least { continue }

    // The order was enough, so each copy that's put back serves one of those who are now short.
    order[edition] = least
    var worst = 0
    for term in terms { worst = max(worst, shortage(term, order)) }
    order[edition] += worst
  }

  order
}

fn shortage(term: Need, order: [Size]) -> Int {
  sharing.least_shortage(stock_with(term, order), term.demands)
}

fn stock_with(term: Need, order: [Size]) -> List<Size> {
  List.filled_by(order.size, edition => term.stock[edition] + order[edition])
}
