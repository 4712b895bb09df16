// Has a title with continuing classes order editions that are in print, in place of replaced ones.
//
// The plan is first made as if no edition were replaced, so that marking one can't change what's
// shown as short. replacements.stet can then exchange the order's copies, but it takes the
// continuing classes' editions as fixed. This module changes those, so that it can exchange more.
//
// `replaced_by` has each edition's replacement, and `wanted` has the editions that short courses
// require. A course is strict if it permits none of the replacements that are `offered`.
import ./allocation { Demand }
import ./buying
import ./orders { Need }
import ./plan { Plan }
import ./search
import ./trail { Trail }

// Each way saves replaced copies that the earlier ones miss, and is only tried when they've failed.
type Way =
  // Starts from the editions that the classes have. It's first because it's quick.
  | switch_editions
  // Starts afresh, which is slow. It's for when several strict classes have to change editions at
  // once, which no one switch leads to.
  | replan_strict_courses
  // Buys other editions in print. It's last because an edition's own replacement is preferred.
  | buy_wanted_editions

// Goes on until no way takes a replaced copy off the order. Settling an exchanged order may find a
// plan that the first search missed, and that needs no order at all. That way is then given up,
// since the title is shown as short and so has to be ordered.
pub fn minimize_replaced(edit plan: Plan, replaced_by: [Size?], wanted: [Size]) {
  var ways: List<Way> = Way.all, next = copy plan, trail = Trail()
  while ways.find_where(way => way.attempt(edit next, replaced_by, wanted)) is some(used) {
    trail.leap(edit next)
    buying.settle_order(edit next)
    if next.order().sum() > 0 {
      plan = copy next
    } else {
      _ = ways.remove(used)
      next = copy plan
      trail = Trail()
    }
  }
}

// Returns false if it takes no replaced copy off the order. The plan has to serve everyone, and it
// still does afterward, but perhaps with copies to spare.
fn Way.attempt(self, edit plan: Plan, replaced_by: [Size?], wanted: [Size]) -> Bool {
  offered = orders.replacements_for(plan.order(), replaced_by)
  if offered.is_empty() { return false }
  match self {
    :switch_editions => switch_editions(edit plan, offered, replaced_by)
    :replan_strict_courses =>
      offered.any(newer => replan_strict_courses(edit plan, newer, replaced_by, wanted))
    :buy_wanted_editions => buy_wanted_editions(edit plan, replaced_by, wanted)
  }
}

fn switch_editions(edit plan: Plan, offered: [Size], replaced_by: [Size?]) -> Bool {
  fit_around_strict(edit plan, strict_part(plan, offered), offered, replaced_by)
}

// Plans the courses that don't permit `newer` from the start, with the whole stock to themselves.
fn replan_strict_courses(
  edit plan: Plan,
  newer: Size,
  replaced_by: [Size?],
  wanted: [Size],
) -> Bool {
  order = plan.order()
  alone = strict_part(plan, [newer])

  // The search is slow, so it's skipped if no hand-out could do with fewer replaced copies.
  only_newer = replaced_by.map(each => if each == newer { each } else { none })
  if orders.with_replacements(order, only_newer, loose_needs(alone)) == order { return false }

  (_, fresh) = search.find_plans(loose_needs(alone), alone.classes)
  lacking = fresh.order()

  // What they lack may be an edition that isn't on the order. Adding it is the last resort, for
  // when the order has more copies of a replaced edition than they lack.
  var larger = copy order
  if any edition, copies in order { replaced_by[edition] == newer and copies > lacking.sum() } {
    for edition in wanted { larger[edition] = max(order[edition], lacking[edition]) }
  }

  for supply in [order, larger] {
    var strict = copy fresh, next = copy plan
    buying.restock_at_once(edit strict, supply)
    if strict.shortages().sum() == 0
        and fit_around_strict(edit next, strict, [newer], replaced_by)
        and replaced_copies(next.order(), replaced_by) < replaced_copies(order, replaced_by) {
      plan = next
      return true
    }
  }

  false
}

// The continuing classes keep their editions.
fn buy_wanted_editions(edit plan: Plan, replaced_by: [Size?], wanted: [Size]) -> Bool {
  exchanged = orders.fewest_replaced(plan.order(), replaced_by, wanted, plan.pinned_needs())
  if exchanged == plan.order() { return false }
  buying.restock_at_once(edit plan, exchanged)
  true
}

fn replaced_copies(order: [Size], replaced_by: [Size?]) -> Int {
  var total = 0
  for edition, copies in order {
    if replaced_by[edition] is not none { total += copies }
  }

  total
}

// Cuts the replaced copies to what the strict courses would lack with the stock to themselves, and
// gives the other courses what's left, or replacements. Returns false if none can be cut. `strict`
// has to serve all the strict courses, with at least the plan's order.
fn fit_around_strict(
  edit plan: Plan,
  take strict: Plan,
  offered: [Size],
  replaced_by: [Size?],
) -> Bool {
  order = strict.order()
  is_exchanged = replaced_by.map(each => each is some(newer) and offered.has(newer))
  count_as_owned(edit strict, edition => not is_exchanged[edition])
  if not buying.shrink_order(edit strict) { return false }

  var supply = orders.with_plenty(order, offered, plan.pinned_needs())
  for edition, copies in strict.order() {
    if is_exchanged[edition] { supply[edition] = copies }
  }

  follow(edit plan, strict)
  for term in 0..plan.terms.size {
    for edition, newer in replaced_by {
      if offered.has(edition) { continue }
      own_first = offered.sorted_by(each => each != newer)
      make_room(edit plan, term, edition, own_first, supply)
    }
  }

  exchanged = orders.with_replacements(order, replaced_by, plan.pinned_needs())
  buying.restock_at_once(edit plan, exchanged)
  true
}

// Moves continuing students from an edition to the first offered one that they may use, as far as
// that eases the term's shortage with `supply` bought. The latest classes go first, so that the
// earlier terms need as few replacements as possible.
fn make_room(edit plan: Plan, term: Size, edition: Size, offered: [Size], supply: [Size]) {
  now = plan.terms[term]
  movable = now.classes.filter_map(class => class).filter(class => {
    now.given[class.course][edition] > 0 and not is_strict(now.demands[class.course], offered)
  })

  if movable.is_empty() { return }
  var freed = copy supply
  freed[edition] += movable.sum(class => now.given[class.course][edition])
  var to_move = orders.extra_served(now.pinned_need(), supply, freed)
  for class in movable.sorted_by(class => -class.first) {
    copies = min(to_move, now.given[class.course][edition])
    takes = first_permitted(now.demands[class.course], offered) else panic("the class is movable")
    plan.hand(class.first, class.course, edition, -copies)
    plan.hand(class.first, class.course, takes, copies)
    to_move -= copies
  }
}

// The same plan, where the courses that permit an offered edition have no students.
fn strict_part(plan: Plan, offered: [Size]) -> Plan {
  var strict = copy plan
  strict.classes.retain(class => is_strict(plan.terms[class.first].demands[class.course], offered))
  for edit term in strict.terms {
    for course in 0..term.demands.size {
      if is_strict(term.demands[course], offered) { continue }
      term.demands[course].students = 0
      term.given[course] = List.filled(term.stock.size, 0)
    }
  }

  strict
}

// Takes in the editions that the strict courses have in a plan of their own.
fn follow(edit plan: Plan, strict: Plan) {
  for term, now in strict.terms {
    for course, row in now.given {
      if now.demands[course].students > 0 { plan.terms[term].given[course] = row }
    }
  }
}

// Moves these editions from the order to the stock, from the first term on.
fn count_as_owned(edit plan: Plan, is_moved: fn(Size) -> Bool) {
  order = copy plan.order()
  for edition, copies in order {
    if not is_moved(edition) { continue }
    for edit term in plan.terms {
      term.stock[edition] += copies
      term.bought[edition] = 0
    }
  }
}

// What each term needs, if continuing students could change editions from one to the next.
fn loose_needs(plan: Plan) -> List<Need> {
  plan.terms.map(term => Need { stock: term.stock, demands: term.demands })
}

fn is_strict(demand: Demand, offered: [Size]) -> Bool { first_permitted(demand, offered) is none }

fn first_permitted(demand: Demand, editions: [Size]) -> Size? {
  editions.first_where(edition => demand.permits(edition))
}
