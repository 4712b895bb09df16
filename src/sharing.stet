// Decides how one title's copies are handed out in one term.
import ./allocation { Allocation, Demand }

// A course takes copies of an edition, in place of another if it `gives_up` one.
data Move { course: Size, takes: Size, gives_up: Size? }

// `moves` has the move by which the search first got to each edition. `found` has idle copies.
data Search { moves: List<Move?>, found: Size? }

// Looks for an idle copy that would give one of `courses` another book. If the editions that they
// accept have run out, a course that holds one may be able to switch to another, and so on.
fn search(books: Allocation, courses: [Size]) -> Search {
  var moves = List<Move?>.filled(books.stock.size, none), queue = Deque<Move>()
  var is_queued = List.filled(books.demands.size, false)
  for course in courses {
    is_queued[course] = true
    add_moves(edit queue, books, course, none)
  }

  while queue.pop_front() is some(move) {
    if moves[move.takes] is not none { continue }
    moves[move.takes] = move
    if books.idle(move.takes) > 0 { return Search { moves, found: move.takes } }
    for holder, row in books.given {
      if row[move.takes] == 0 or is_queued[holder] { continue }
      is_queued[holder] = true
      add_moves(edit queue, books, holder, move.takes)
    }
  }

  Search { moves, found: none }
}

fn add_moves(edit queue: Deque<Move>, books: Allocation, course: Size, gives_up: Size?) {
  demand = books.demands[course]
  queue.push_back(Move { course, takes: demand.required, gives_up })
  for takes in demand.also_accepts { queue.push_back(Move { course, takes, gives_up }) }
}

// Returns the moves that get a course another book, starting with the one that takes an idle copy.
fn find_chain(books: Allocation, course: Size) -> List<Move>? {
  outcome = search(books, [course])
  var chain = List<Move>(), edition = try outcome.found
  loop {
    move = outcome.moves[edition] else panic("the search came through this edition")
    chain.push(move)
    edition = move.gives_up else return chain
  }
}

// Finds books for a course until it has `target`, and returns false if they run out first. Other
// courses may switch editions, but none loses a book.
fn top_up(edit books: Allocation, course: Size, target: Int) -> Bool {
  while books.served(course) < target {
    chain = find_chain(books, course) else return false
    var copies = min(target - books.served(course), books.idle(chain[0].takes))
    for move in chain {
      if move.gives_up is some(edition) { copies = min(copies, books.given[move.course][edition]) }
    }

    for move in chain {
      if move.gives_up is some(edition) { books.take_back(move.course, edition, copies) }
      books.give(move.course, move.takes, copies)
    }
  }

  true
}

// Gives books to as many students as possible.
pub fn share_out(stock: [Size], demands: [Demand]) -> Allocation {
  var books = Allocation(copy stock, copy demands)
  for course, demand in demands { _ = top_up(edit books, course, demand.students) }
  books
}
