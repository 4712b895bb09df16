// Plans a title that has continuing classes, both without an order and with one.
import ./allocation { Allocation }
import ./buying
import ./exchange { Way }
import ./orders { Need }
import ./plan { Continuing, Plan }
import ./resharing
import ./switches
import ./trail { Trail }

pub data Outlook {
  unordered: List<Allocation>,           // by term, if nothing is ordered
  order: List<Size>,                     // by edition
  continuing_hand_out: List<List<Int>>,  // by class and then edition, counting the order
}

// `needs` has only the one-term classes' students, and `replaced_by` is by edition.
pub fn Outlook.of(needs: [Need], classes: [Continuing], replaced_by: [Size?]) -> Outlook {
  claim plan.are_kept(result.unordered, classes)
  claim result.unordered.size == needs.size
  claim every term, books in result.unordered { books.stock == needs[term].stock }

  var (unordered, ordered) = search(needs, classes)
  books = unordered.allocations(needs)
  if not plan.are_kept(books, classes) { panic("a continuing student loses a copy") }

  order_in_print(edit ordered, replaced_by, orders.wanted_in(books))
  Outlook {
    unordered: books,
    order: ordered.order(),
    continuing_hand_out: classes.map(class => ordered.terms[class.first].given[class.course]),
  }
}

// Returns a plan with no order, and one that serves everyone. It takes no edition as replaced.
pub fn search(needs: [Need], classes: [Continuing]) -> (Plan, Plan) {
  var unordered = resharing.first_plan(needs, copy classes)
  settle_fairly(edit unordered)
  var ordered = copy unordered
  buying.buy_for_everyone(edit ordered)
  buying.settle_order(edit ordered)

  // The spare copies can let classes swap editions, and so find a plan that needs no order after
  // all.
  if ordered.order().sum() == 0 { unordered = ordered }
  (unordered, ordered)
}

// Switching editions changes what's kept, and so the fair shares, which may call for more switches.
// The two needn't ever agree. So after some tries only the one-term classes' books are spread
// again, and after a few more, the rules on editions have the last word.
const full_respreads = 24
const max_respreads = 32

// A switch that takes a book from another student is the last resort. Its class is then left out
// when that term is spread again, or the switch would just be undone.
fn settle_fairly(edit plan: Plan) {
  var fixed = Set<(Size, Size)>(), trail = Trail()
  for round in 0..max_respreads {
    if round == full_respreads {
      for class in plan.classes {
        for term in class.first..=class.last { fixed.add((term, class.course)) }
      }

      trail = Trail()
    }

    _ = switches.settle(edit plan, may_displace: false)
    if resharing.respread(edit plan, fixed) {
      trail.leap(edit plan)
      continue
    }

    displacing = switches.settle(edit plan, may_displace: true)
    if displacing.is_empty() { return }
    fixed.add_all(displacing)
    trail = Trail()  // A leap mustn't displace more students than the rules call for.
  }

  _ = switches.settle(edit plan, may_displace: true)
}

// Settling an exchanged order may find a plan that the first search missed, and that needs no order
// at all. That way is then given up, since the title is shown as short and so has to be ordered.
fn order_in_print(edit plan: Plan, replaced_by: [Size?], wanted: [Size]) {
  var ways: List<Way> = Way.all, next = copy plan, trail = Trail()
  while ways.find_where(way => way.exchange(edit next, replaced_by, wanted)) is some(used) {
    trail.leap(edit next)
    buying.settle_order(edit next)
    if next.order().sum() > 0 {
      plan = copy next
    } else {
      _ = ways.remove(used)
      next = copy plan
      trail = Trail()
    }
  }
}
