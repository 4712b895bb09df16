// Improves a plan by giving continuing students other editions.
import ./chains { Switch }
import ./plan { Plan, TermPlan }
import ./replay { Step }
import ./resharing
import ./routes { Cost, Routes }
import ./trail { Trail }

// A continuing student's switch lasts from the term `first`, when the copy is handed out, until the
// class ends.
data LastingSwitch { switch: Switch, first: Size, last: Size }

// Goes on until each term serves as many as it can, and no one switch leaves fewer students short
// or saves a substitute. It ends because each change lowers some term's shortage and no earlier
// term's rises, or else leaves the shortages alone and lowers the number of substitutes.
//
// Unless `may_displace`, no switch costs another student a book in the term when it's made. It
// returns the term and the course of each switch that does.
pub fn settle(edit plan: Plan, may_displace: Bool) -> Set<(Size, Size)> {
  var displacing = Set<(Size, Size)>(), trail = Trail()
  loop {
    resharing.refill(edit plan)
    trail.leap(edit plan)
    if make_helpful_switches(edit plan, may_displace, edit displacing) { continue }
    if not spare_continuing_classes(edit plan) { return displacing }
  }
}

// Returns false if no switch helps.
fn make_helpful_switches(
  edit plan: Plan,
  may_displace: Bool,
  edit displacing: Set<(Size, Size)>,
) -> Bool {
  var has_switched = false
  for edition in 0..plan.edition_count() {
    var routes = routes_for(plan.terms, edition)
    for lasting in switches_from(plan, edition) {
      while lasting.helps(plan, routes) {
        if lasting.displaces(routes) {
          if not may_displace { break }
          displacing.add((lasting.first, lasting.switch.course))
        }

        replay.repeat(edit plan, lasting.steps(routes))
        for term in lasting.first..=lasting.last {
          routes[term] = Routes(plan.terms, term, edition)
        }

        has_switched = true
      }
    }
  }

  has_switched
}

// Routes only move the one-term classes' books, so they miss a copy that's freed for a continuing
// class. That class would keep it, so the plan is refilled to see what the later terms make of
// that.
fn spare_continuing_classes(edit plan: Plan) -> Bool {
  if plan.shortages().sum() == 0 { return false }
  var has_switched = false, open_terms = resharing.open_terms(plan)
  for edition in 0..plan.edition_count() {
    var routes = routes_for(plan.terms, edition), open_routes = routes_for(open_terms, edition)
    for lasting in switches_from(plan, edition) {
      is_promising = lasting.may_spare(open_routes) and lasting.is_possible(plan, routes)
      if not is_promising or lasting.displaces(routes) { continue }
      var trial = copy plan
      replay.apply(edit trial, lasting.steps(routes), 1)
      resharing.refill(edit trial)
      if not is_eased(plan.shortages(), trial.shortages()) { continue }

      replay.repeat_changes_since(edit trial, plan)
      plan = trial
      open_terms = resharing.open_terms(plan)
      routes = routes_for(plan.terms, edition)
      open_routes = routes_for(open_terms, edition)
      has_switched = true
    }
  }

  has_switched
}

fn is_eased(before: [Int], after: [Int]) -> Bool {
  after != before and every term, short in after { short <= before[term] }
}

// Makes the switches that let copies be left off the order, and returns false if there's none. The
// plan has to serve everyone, and have its whole order from the first term on.
pub fn cut_order(edit plan: Plan) -> Bool {
  var has_cut = false, spare = routes_for(plan.terms, none)
  for edition in 0..plan.edition_count() {
    var routes = routes_for(plan.terms, edition)
    for lasting in switches_from(plan, edition) {
      for ordered in 0..plan.edition_count() {
        while lasting.may_free(ordered, plan, routes, spare) {
          steps = lasting.steps_to_leave_off(ordered, edit plan, routes) else break
          replay.repeat(edit plan, steps)
          routes = routes_for(plan.terms, edition)
          spare = routes_for(plan.terms, none)
          has_cut = true
        }
      }
    }
  }

  has_cut
}

// A quick test that the switch can be made, and would free a copy of the ordered edition in each
// term that has none to spare. If there's no such term, the copy can be left off without a switch.
fn LastingSwitch.may_free(
  self,
  ordered: Size,
  plan: Plan,
  routes: [Routes],
  spare: [Routes],
) -> Bool {
  if plan.terms[0].bought[ordered] == 0 or not @has_student(plan) { return false }

  for term in 0..spare.size {
    is_switched = @first <= term <= @last
    if is_switched and not routes[term].can_free(@switch.takes) { return false }
    if spare[term].can_free(ordered) { continue }
    if not (is_switched
        and spare[term].can_free(@switch.takes)
        and routes[term].can_free(ordered)) {
      return false
    }
  }

  spare.any(term => not term.can_free(ordered))
}

// Tries the switch, and leaves the plan as it was.
fn LastingSwitch.steps_to_leave_off(
  self,
  ordered: Size,
  edit plan: Plan,
  routes: [Routes],
) -> List<Step>? {
  var steps = @steps(routes)
  replay.apply(edit plan, steps, 1)
  spare = routes_for(plan.terms, none)
  replay.apply(edit plan, steps, -1)
  for term, each in spare {
    if not each.can_free(ordered) { return none }
    steps.append(each.steps(ordered))
    steps.push(Step { term, course: none, edition: ordered, copies: -1 })
  }

  steps
}

fn routes_for(terms: [TermPlan], offered: Size?) -> List<Routes> {
  List.filled_by(terms.size, term => Routes(terms, term, offered))
}

fn switches_from(plan: Plan, gives_up: Size) -> List<LastingSwitch> {
  var switches = List<LastingSwitch>()
  for class in plan.classes {
    demand = plan.terms[class.first].demands[class.course]
    for first in class.first..=class.last {
      if plan.handed(first, class.course, gives_up) == 0 { continue }
      for takes in demand.permitted() {
        if takes == gives_up { continue }
        switch = Switch { course: class.course, gives_up, takes }
        switches.push(LastingSwitch { switch, first, last: class.last })
      }
    }
  }

  switches
}

// Some student is still handed the edition that's given up.
fn LastingSwitch.has_student(self, plan: Plan) -> Bool {
  plan.handed(@first, @switch.course, @switch.gives_up) > 0
}

fn LastingSwitch.is_possible(self, plan: Plan, routes: [Routes]) -> Bool {
  @has_student(plan) and routes[@first..@last + 1].all(term => term.cost(@switch.takes) is not none)
}

fn LastingSwitch.displaces(self, routes: [Routes]) -> Bool {
  not routes[@first].can_free(@switch.takes)
}

// A quick test that a later term could have fewer students short, and that none must have more.
fn LastingSwitch.may_spare(self, open_routes: [Routes]) -> Bool {
  var may_ease = false
  for term in @first..=@last {
    cost = open_routes[term].cost(@switch.takes) else return false
    if cost.short > 0 { return false }
    if cost.short < 0 and term > @first { may_ease = true }
  }

  may_ease
}

// No term has more students short. Some term has fewer, or else every course has as many books and
// there are fewer substitutes.
fn LastingSwitch.helps(self, plan: Plan, routes: [Routes]) -> Bool {
  if not @has_student(plan) { return false }
  demand = plan.terms[@first].demands[@switch.course]
  own = @switch.added_substitutes(demand)
  var total = Cost { substitutes: own * (@last - @first + 1) }
  for term in @first..=@last {
    cost = routes[term].cost(@switch.takes) else return false
    if cost.short > 0 { return false }
    total = total.plus(cost)
  }

  total < Cost {}
}

fn LastingSwitch.steps(self, routes: [Routes]) -> List<Step> {
  var steps = List<Step>()
  for term in @first..=@last {
    steps.push(Step { term, course: @switch.course, edition: @switch.gives_up, copies: -1 })
    steps.push(Step { term, course: @switch.course, edition: @switch.takes, copies: 1 })
    steps.append(routes[term].steps(@switch.takes))
  }

  steps
}
