// Shares a plan's copies out again, a term at a time. Kept copies stay with their students.
import ./allocation { Allocation, Demand }
import ./orders { Need }
import ./plan { Continuing, Plan, TermPlan }
import ./sharing
import ./substitutes

// Shares out each term's copies in turn, with no thought for the later terms.
pub fn first_plan(needs: [Need], take classes: List<Continuing>) -> Plan {
  var plan = Plan(needs, classes)
  for term in 0..needs.size {
    books = reopen(plan, term, _ => true)
    close(edit plan, term, sharing.share_out(books.stock, books.demands))
  }

  plan
}

// Has each term's copies that aren't kept serve as many students as possible, and gives its
// one-term classes the fewest substitutes. A continuing class's copies only change if more are then
// served, in that term or an earlier one.
pub fn refill(edit plan: Plan) {
  for term in 0..plan.terms.size {
    take_back_excess(edit plan, term)
    refill_one_term_classes(edit plan, term)
    var books = reopen(plan, term, _ => true)
    short = books.shortage()
    sharing.serve_most(edit books)
    if books.shortage() == short { continue }
    close(edit plan, term, books)
    refill_one_term_classes(edit plan, term)
  }
}

fn refill_one_term_classes(edit plan: Plan, term: Size) {
  var books = reopen(plan, term, course => plan.terms[term].classes[course] is none)
  sharing.serve_most(edit books)
  substitutes.minimize(edit books)
  close(edit plan, term, books)
}

// Spreads each term's shortage fairly again, and returns false if that changes nothing. In a term
// that isn't fair already, the courses that `fixed` pairs with it are left as they are.
pub fn respread(edit plan: Plan, fixed: Set<(Size, Size)>) -> Bool {
  before = copy plan
  for term in 0..plan.terms.size {
    take_back_excess(edit plan, term)
    has_fixed = fixed.any(pair => pair.0 == term)
    if has_fixed and fairer(plan, term, _ => true) is none { continue }
    if fairer(plan, term, course => not fixed.has((Size(term), course))) is some(books) {
      close(edit plan, term, books)
    }
  }

  plan != before
}

fn fairer(plan: Plan, term: Size, is_open: fn(Size) -> Bool) -> Allocation? {
  before = reopen(plan, term, is_open)
  if before.shortage() == 0 { return none }
  var books = copy before
  sharing.respread(edit books)
  if books.given == before.given { none } else { books }
}

// Each term's copies that aren't kept, shared as if no class had to keep them afterward.
pub fn open_terms(plan: Plan) -> List<TermPlan> {
  List.filled_by(plan.terms.size, term => {
    var books = reopen(plan, term, _ => true)
    substitutes.minimize(edit books)
    TermPlan { ..TermPlan(books.stock, books.demands), given: books.given }
  })
}

// Once a class is handed more in an earlier term, this one may hand out copies that the class
// doesn't need or the school doesn't have.
fn take_back_excess(edit plan: Plan, term: Size) {
  courses = List.filled_by(plan.terms[term].demands.size, course => course)
  one_term_first = courses.sorted_by(course => plan.terms[term].classes[course] is not none)
  for course in one_term_first {
    for edition in 0..plan.edition_count() {
      handed = plan.handed(term, course, edition)
      if handed == 0 { continue }
      excess = max(-plan.terms[term].without_book(course), -plan.terms[term].idle(edition))
      if excess > 0 { plan.hand(term, course, edition, -min(excess, handed)) }
    }
  }
}

// Returns what these courses are handed in a term, and its idle copies, to be shared again.
fn reopen(plan: Plan, term: Size, is_open: fn(Size) -> Bool) -> Allocation {
  now = plan.terms[term]
  var stock = List.filled_by(now.stock.size, edition => Size(now.idle(edition)))
  var demands = List<Demand>(), given = List<List<Int>>()
  for course, demand in now.demands {
    if not is_open(course) {
      demands.push(Demand { ..demand, students: 0 })
      given.push([])
      continue
    }

    handed = List.filled_by(stock.size, edition => plan.handed(term, course, edition))
    for edition, copies in handed { stock[edition] += copies }
    kept = u32(now.given[course].sum() - handed.sum())
    demands.push(Demand { ..demand, students: demand.students - kept, kept })
    given.push(handed)
  }

  Allocation.of(stock, demands, given)
}

// Takes in what became of an allocation from `reopen`.
fn close(edit plan: Plan, term: Size, books: Allocation) {
  for course, row in books.given {
    if books.demands[course].students == 0 { continue }
    for edition, copies in row {
      plan.hand(term, course, edition, copies - plan.handed(term, course, edition))
    }
  }
}
