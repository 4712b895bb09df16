// Buys copies for a plan until it serves everyone, and then cuts that order down.
import ./orders
import ./plan { Plan }
import ./resharing
import ./switches
import ./trail { Trail }

// Buys the required edition for whoever is short, from their class's first term.
pub fn buy_for_everyone(edit plan: Plan) {
  var bought = plan.terms[0].bought
  for term in 0..plan.terms.size {
    for course, demand in copy plan.terms[term].demands {
      if plan.terms[term].classes[course] is some(class) {
        plan.terms[term].given[course] = plan.terms[class.first].given[course]
      }

      plan.terms[term].given[course][demand.required] += plan.terms[term].without_book(course)
    }

    plan.terms[term].bought = bought
    for edition in 0..bought.size { bought[edition] += max(-plan.terms[term].idle(edition), 0) }
    plan.terms[term].bought = bought
  }
}

// Has all of an order arrive before the first term. It has to cover what continuing classes have.
pub fn restock_at_once(edit plan: Plan, order: List<Size>) {
  restock(edit plan, List.filled(plan.terms.size, order))
}

// `bought` has the copies that have come by each term.
fn restock(edit plan: Plan, bought: [List<Size>]) {
  for term, copies in bought { plan.terms[term].bought = copies }
  resharing.refill(edit plan)
}

// Goes on until no copy can be left off or come later, and no switch saves a substitute with the
// copies that have come by then. The order only shrinks, so it never names a new edition.
pub fn settle_order(edit plan: Plan) {
  var trail = Trail()
  loop {
    trail.leap(edit plan)
    restock(edit plan, needed_by_term(plan))
    before = copy plan
    if cut_by_switching(edit plan, plan.order()) { continue }

    plan = before
    _ = switches.settle(edit plan, may_displace: false)
    if plan == before { return }
  }
}

// Only leaves off all the copies that it can, with no thought for substitutes or for when the
// copies come. Returns false if there's none.
pub fn shrink_order(edit plan: Plan) -> Bool {
  before = plan.order()
  var trail = Trail()
  loop {
    trail.leap(edit plan)
    needed = needed_by_term(plan)[plan.terms.size - 1]
    if not cut_by_switching(edit plan, needed) { return plan.order() != before }
  }
}

// The ordered copies that have to come by each term, if no continuing student changes edition.
fn needed_by_term(plan: Plan) -> List<List<Size>> {
  var bought = orders.schedule_within(plan.order(), plan.pinned_needs(), plan.edition_count())
  bought.split_off(1)
}

// Returns false if no switch lets a copy be left off `order`, which the plan then has at once.
fn cut_by_switching(edit plan: Plan, order: List<Size>) -> Bool {
  restock_at_once(edit plan, order)
  switches.cut_order(edit plan)
}
