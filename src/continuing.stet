// Plans a title that has continuing classes, both without an order and with one.
import ./allocation { Allocation }
import ./exchange
import ./orders { Need }
import ./plan { Continuing }
import ./search

pub data Outlook {
  unordered: List<Allocation>,           // by term, if nothing is ordered
  order: List<Size>,                     // by edition
  continuing_hand_out: List<List<Int>>,  // by class and then edition, counting the order
}

// `needs` has only the one-term classes' students, and `replaced_by` is by edition.
pub fn Outlook.of(needs: [Need], classes: [Continuing], replaced_by: [Size?]) -> Outlook {
  claim plan.are_kept(result.unordered, classes)
  claim result.unordered.size == needs.size
  claim every term, books in result.unordered { books.stock == needs[term].stock }

  var (unordered, ordered) = search.find_plans(needs, classes)
  books = unordered.allocations(needs)
  if not plan.are_kept(books, classes) { panic("a continuing student loses a copy") }

  exchange.minimize_replaced(edit ordered, replaced_by, orders.wanted_in(books))
  Outlook {
    unordered: books,
    order: ordered.order(),
    continuing_hand_out: classes.map(class => ordered.terms[class.first].given[class.course]),
  }
}
