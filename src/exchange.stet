// Has a plan's order buy editions that are in print, in place of replaced ones.
import ./allocation { Demand }
import ./orders
import ./plan { Plan }
import ./switches
import ./trail { Trail }

// They're tried in this order.
pub type Way = change_hand_out | keep_hand_out

// Returns false if it takes no replaced copy off the order. The plan has to serve everyone, and it
// still does afterward, but perhaps with copies to spare.
pub fn Way.exchange(self, edit plan: Plan, replaced_by: [Size?], wanted: [Size]) -> Bool {
  if orders.replacements_for(plan.order(), replaced_by).is_empty() { return false }
  match self {
    :change_hand_out => for_replacements(edit plan, replaced_by)
    :keep_hand_out => for_wanted(edit plan, replaced_by, wanted)
  }
}

fn for_wanted(edit plan: Plan, replaced_by: [Size?], wanted: [Size]) -> Bool {
  exchanged = orders.fewest_replaced(plan.order(), replaced_by, wanted, plan.pinned_needs())
  if exchanged == plan.order() { return false }
  plan.restock(List.filled(plan.terms.size, exchanged))
  true
}

fn for_replacements(edit plan: Plan, replaced_by: [Size?]) -> Bool {
  order = plan.order()
  offered = orders.replacements_for(order, replaced_by)

  // Replaced copies are only needed for what the strict courses would lack with the stock to
  // themselves.
  var strict = plan.only_for(demand => first_permitted(demand, offered) is none)
  strict.count_as_owned(edition => replaced_by[edition] is none)
  if not shrink_order(edit strict) { return false }

  var supply = orders.with_plenty(order, offered, plan.pinned_needs())
  for edition, copies in strict.order() {
    if replaced_by[edition] is not none { supply[edition] = copies }
  }

  plan.follow(strict)
  for term in 0..plan.terms.size {
    for edition, newer in replaced_by {
      if offered.has(edition) { continue }
      own_first = offered.sorted_by(each => each != newer)
      make_room(edit plan, term, edition, own_first, supply)
    }
  }

  exchanged = orders.in_print(order, replaced_by, plan.pinned_needs())
  plan.restock(List.filled(plan.terms.size, exchanged))
  true
}

// Leaves off all the copies that it can, and returns false if there's none.
fn shrink_order(edit plan: Plan) -> Bool {
  before = plan.order()
  var trail = Trail()
  loop {
    trail.leap(edit plan)
    bought = orders.schedule_within(plan.order(), plan.pinned_needs(), plan.edition_count())
    plan.restock(List.filled(plan.terms.size, bought[plan.terms.size]))
    if not switches.cut_order(edit plan) { return plan.order() != before }
  }
}

// Moves continuing students from an edition to the first offered one that they may use, as far as
// that eases the term's shortage with `supply` bought. The latest classes go first, so that the
// earlier terms need as few replacements as possible.
fn make_room(edit plan: Plan, term: Size, edition: Size, offered: [Size], supply: [Size]) {
  now = plan.terms[term]
  movable = now.classes.filter_map(class => class).filter(class => {
    now.given[class.course][edition] > 0
      and first_permitted(now.demands[class.course], offered) is not none
  })

  if movable.is_empty() { return }
  var freed = copy supply
  freed[edition] += movable.sum(class => now.given[class.course][edition])
  var wanted = orders.extra_served(now.pinned_need(), supply, freed)
  for class in movable.sorted_by(class => -class.first) {
    copies = min(wanted, now.given[class.course][edition])
    takes = first_permitted(now.demands[class.course], offered) else panic("the class is movable")
    plan.hand(class.first, class.course, edition, -copies)
    plan.hand(class.first, class.course, takes, copies)
    wanted -= copies
  }
}

fn first_permitted(demand: Demand, editions: [Size]) -> Size? {
  editions.first_where(edition => demand.permits(edition))
}
