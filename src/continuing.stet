// Plans a title that has continuing classes, both without an order and with one.
import ./allocation { Allocation }
import ./orders { Need }
import ./plan { Continuing, Plan }
import ./switches

pub data Outlook {
  unordered: List<Allocation>,  // by term, if nothing is ordered
  order: List<Size>,            // by edition
  hand_out: List<List<Int>>,    // by class and then edition, counting the order
}

// `needs` has only the one-term classes' students.
pub fn Outlook.of(needs: [Need], classes: [Continuing]) -> Outlook {
  claim plan.are_kept(result.unordered, classes)

  var unordered = Plan(needs, copy classes)
  switches.settle(edit unordered)
  var ordered = copy unordered
  ordered.buy_for_everyone()
  Outlook {
    unordered: unordered.allocations(),
    order: ordered.order(),
    hand_out: classes.map(class => ordered.terms[class.first].given[class.course]),
  }
}
