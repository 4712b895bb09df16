// Swaps editions between courses, until as few students as possible have a substitute for the one
// that their course requires. No course gains or loses a book.
import ./allocation { Allocation }
import ./chains { Switch }

// An edition's price is the number of substitutes that one more copy of it would save. Prices only
// settle if no chain of switches saves any.
type Pricing = settled(prices: List<u32>) | can_save(chain: List<Switch>)

pub fn minimize(edit books: Allocation) {
  claim books.stock == old books.stock and books.demands == old books.demands
  claim allocation.has_fewest_substitutes(books)

  prices = switch_until_settled(edit books)
  if not books.is_cheapest_at(prices) { panic("fewer students could have a substitute") }
}

fn switch_until_settled(edit books: Allocation) -> List<u32> {
  // Large batches go first, so that large numbers aren't moved back and forth a copy at a time.
  var batch = max(books.stock.max() else 1, 1)
  loop {
    match price_editions(books, batch) {
      :can_save(chain) => { _ = chains.make(edit books, chain, room_for(books, chain)) }
      :settled(_) if batch > 1 => batch /= 2
      :settled(prices) => return prices
    }
  }
}

// The Bellman-Ford algorithm, over the switches that could move at least `batch` copies.
fn price_editions(books: Allocation, batch: Int) -> Pricing {
  switches = possible_switches(books, batch)
  var prices = List.filled(books.stock.size, u32(0))
  var raised_by = List<Switch?>.filled(books.stock.size, none)
  loop {
    var is_settled = true
    for switch in switches {
      price = Int(prices[switch.gives_up]) - switch.added_substitutes(books.demands[switch.course])
      if price <= prices[switch.takes] { continue }
      prices[switch.takes] = u32(price)
      raised_by[switch.takes] = switch
      is_settled = false

      // A switch saves at most one, so only a circle of them can raise a price to `prices.size`.
      if price >= prices.size or books.idle(switch.takes) >= batch {
        return :can_save(chains.ending_at(switch.takes, raised_by))
      }
    }

    if is_settled { return :settled(prices) }
  }
}

fn possible_switches(books: Allocation, batch: Int) -> List<Switch> {
  var switches = List<Switch>()
  for course, demand in books.demands {
    for gives_up, copies in books.given[course] {
      if copies < batch { continue }
      for takes in demand.permitted() { switches.push(Switch { course, gives_up, takes }) }
    }
  }

  switches
}

// A circle needs no idle copies, but any other chain takes them from the shelf.
fn room_for(books: Allocation, chain: [Switch]) -> Int {
  taken = chain[0].takes
  if chain.any(switch => switch.gives_up == taken) { Int.max_value() } else { books.idle(taken) }
}
