// Decides how one title's copies are handed out in one term.
import ./allocation { Allocation, Demand }
import ./chains { Switch }
import ./substitutes

// The lists are by edition. `taken_by` has the switch by which the search first got to one, unless
// it started there. `found` has idle copies.
data Search { is_reached: List<Bool>, taken_by: List<Switch?>, found: Size? }

// Looks for an idle copy that would give one of `courses` another book. If the editions that they
// accept have run out, a course that holds one may be able to switch to another, and so on.
fn search(books: Allocation, courses: [Size]) -> Search {
  var is_reached = List.filled(books.stock.size, false), queue = Deque<Size>()
  var taken_by = List<Switch?>.filled(books.stock.size, none)
  for course in courses {
    for edition in books.demands[course].permitted() {
      if is_reached[edition] { continue }
      is_reached[edition] = true
      queue.push_back(edition)
    }
  }

  while queue.pop_front() is some(edition) {
    if books.idle(edition) > 0 { return Search { is_reached, taken_by, found: edition } }
    for course, row in books.given {
      if row[edition] == 0 { continue }
      for takes in books.demands[course].permitted() {
        if is_reached[takes] { continue }
        is_reached[takes] = true
        taken_by[takes] = Switch { course, gives_up: edition, takes }
        queue.push_back(takes)
      }
    }
  }

  Search { is_reached, taken_by, found: none }
}

// Finds books for a course until it has `target`, and returns false if they run out first. Other
// courses may switch editions, but none loses a book.
fn top_up(edit books: Allocation, course: Size, target: Int) -> Bool {
  while books.served(course) < target {
    outcome = search(books, [course])
    found = outcome.found else return false
    chain = chains.ending_at(found, outcome.taken_by)
    freed = chain.last()?.gives_up else found
    limit = min(target - books.served(course), books.idle(found))
    copies = chains.make(edit books, chain, limit)

    // allow(slow-guard): it only adds up one course's copies and one edition's.
    books.give(course, freed, copies)
  }

  true
}

// Gives books to as many students as possible, and a substitute to as few of them as possible.
pub fn share_out(stock: [Size], demands: [Demand]) -> Allocation {
  claim result.stock == stock and result.demands == demands
  claim allocation.is_best(result)
  claim allocation.has_fewest_substitutes(result)

  var books = fair_shares(stock, demands)
  substitutes.minimize(edit books)
  if not books.has_bottleneck(scarce_editions(books)) { panic("more students could have a book") }
  books
}

// The number of students that `share_out` leaves without a book. It's quicker to find, as it
// doesn't matter who they are.
pub fn least_shortage(stock: [Size], demands: [Demand]) -> Int {
  claim any books: Allocation {
    books.stock == stock and books.demands == demands and allocation.shortage_of(books) == result
  }

  claim any is_scarce: List<Bool> {
    is_scarce.size == stock.size and allocation.excess(stock, demands, is_scarce) == result
  }

  claim every is_scarce: List<Bool> {
    if is_scarce.size == stock.size { allocation.excess(stock, demands, is_scarce) <= result }
  }

  var books = Allocation(copy stock, copy demands)
  serve_most(edit books)
  prove every is_scarce: List<Bool> {
    if is_scarce.size == stock.size {
      allocation.excess(stock, demands, is_scarce) <= allocation.shortage_of(books)
    }
  } by {
    allocation.excess_is_unavoidable(books, is_scarce)
  }

  books.shortage()
}

// Gives books to as many more students as possible, whoever they are.
pub fn serve_most(edit books: Allocation) {
  claim books.stock == old books.stock and books.demands == old books.demands
  claim allocation.is_best(books)
  claim any is_scarce: List<Bool> {
    is_scarce.size == books.stock.size
      and allocation.excess(books.stock, books.demands, is_scarce) == allocation.shortage_of(books)
  }

  // Once a search through some editions has failed, any other that's confined to them would too.
  var has_run_out = List.filled(books.stock.size, false)
  for course in 0..books.demands.size {
    if allocation.is_confined(books.demands[course], has_run_out) { continue }
    if top_up(edit books, course, books.demands[course].students) { continue }
    for edition, is_reached in search(books, [course]).is_reached {
      if is_reached { has_run_out[edition] = true }
    }
  }

  if not books.has_bottleneck(scarce_editions(books)) { panic("more students could have a book") }
}

// Decides how many books each course gets. Each edition goes first to the courses that require it,
// and only what's left fills other courses' gaps.
pub fn fair_shares(stock: [Size], demands: [Demand]) -> Allocation {
  claim result.stock == stock and result.demands == demands

  var strict = Allocation(copy stock, demands.map(each => Demand { ..each, also_accepts: [] }))
  spread_evenly(edit strict)

  var books = Allocation(copy stock, copy demands)
  for course, demand in demands {
    // allow(slow-guard): it only adds up one course's copies and one edition's.
    books.give(course, demand.required, strict.served(course))
  }

  spread_evenly(edit books)
  books
}

// Gives each course its fair number of books, moving only the copies that it has to.
pub fn respread(edit books: Allocation) {
  fair = fair_shares(books.stock, books.demands)
  for course in 0..fair.demands.size {
    for edition in 0..fair.stock.size {
      excess = min(
        books.served(course) - fair.served(course),
        books.given[course][edition] - fair.given[course][edition],
      )
      if excess > 0 { books.take_back(course, edition, excess) }
    }
  }

  for course in 0..fair.demands.size {
    if not top_up(edit books, course, fair.served(course)) {
      panic("the fair shares fit the stock")
    }
  }
}

// Flags the editions that a course that's short could draw on, directly or by others' switching.
fn scarce_editions(books: Allocation) -> List<Bool> {
  var short = List<Size>()
  for course in 0..books.demands.size {
    if books.without_book(course) > 0 { short.push(course) }
  }

  search(books, short).is_reached
}

// Acts as if each copy went in turn to the course with the smallest share of its students served,
// counting those who kept a book, and to the earlier course in a tie. But it works in bulk, so
// large numbers take no longer.
fn spread_evenly(edit books: Allocation) {
  var waiting = List.filled_by(books.demands.size, course => Size(course))
  loop {
    waiting.retain(
      course => books.without_book(course) > 0 and search(books, [course]).found is not none
    )

    // With this many levels, going up by one gives no course more than one book.
    levels = waiting.map(course => books.demands[course].class_size()).max() else return
    level = raise_together(edit books, waiting, levels)
    if level == levels { return }

    // The next level can't be reached by all, so at least one course stops waiting here.
    var next = waiting.filter(
      course => books.served(course) < quota(books.demands[course], level + 1, levels)
    )
    next.sort_with((a, b) => has_smaller_share(books, a, b))
    for course in next { _ = top_up(edit books, course, books.served(course) + 1) }
  }
}

// Raises the courses to the highest level that they can all reach, and returns it.
fn raise_together(edit books: Allocation, courses: [Size], levels: Int) -> Int {
  var reached = 0, too_high = levels + 1
  while reached + 1 < too_high {
    level = (reached + too_high) / 2
    var trial = copy books
    if try_level(edit trial, courses, level, levels) {
      books = trial
      reached = level
    } else {
      too_high = level
    }
  }

  reached
}

fn try_level(edit books: Allocation, courses: [Size], level: Int, levels: Int) -> Bool {
  for course in courses {
    if not top_up(edit books, course, quota(books.demands[course], level, levels)) { return false }
  }

  true
}

// The fewest books, on top of those that are kept, that serve `level / levels` of a course's
// students.
fn quota(demand: Demand, level: Int, levels: Int) -> Int {
  served =
    demand.class_size().mul_div(level, levels, :ceiling) else panic("a level is at most `levels`")
  served - demand.kept
}

fn has_smaller_share(books: Allocation, a: Size, b: Size) -> Bool {
  i128(books.served(a) + books.demands[a].kept) * books.demands[b].class_size()
    < i128(books.served(b) + books.demands[b].kept) * books.demands[a].class_size()
}
