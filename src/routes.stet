// Finds the cheapest ways for one term's one-term classes to free a copy of each edition.
import ./chains { Switch }
import ./plan { TermPlan }
import ./replay { Step }

// The fields are changes to the term's totals, and the earlier ones matter more.
pub data Cost {
  short: Int = 0,
  displaced: Int = 0,  // students who lose their book, even if another student gains one
  substitutes: Int = 0,
  links: Int = 0,  // Short routes go first, so that one copy isn't moved back and forth.
}

pub Cost is Ordered

pub fn Cost.plus(self, other: Cost) -> Cost {
  Cost {
    short: @short + other.short,
    displaced: @displaced + other.displaced,
    substitutes: @substitutes + other.substitutes,
    links: @links + other.links,
  }
}

// A switch, and what it does to the term's totals. So that gaining or losing a book is a switch
// too, "no book" counts as the edition after the last. The shelf counts as the course after the
// last, and gives up an idle copy or takes a spare one.
data Link { switch: Switch, cost: Cost }

// The lists are by edition, including "no book".
pub type Routes { term: Size, shelf: Size, costs: List<Cost?>, first_switches: List<Switch?> }

// The classes get a copy of `offered` in return, if there is one. This is the Bellman-Ford
// algorithm, so they must already have as many books as they can, with the fewest substitutes.
pub fn Routes.new(terms: [TermPlan], term: Size, offered: Size?) -> Routes {
  no_book = terms[term].stock.size
  var costs = List<Cost?>.filled(no_book + 1, none)
  var first_switches = List<Switch?>.filled(no_book + 1, none)
  costs[offered else no_book] = Cost {}
  shelf = terms[term].demands.size
  links = links_in(terms[term], no_book, shelf)
  for _ in 0..=no_book {
    var is_settled = true
    for link in links {
      rest = costs[link.switch.takes] else continue
      cost = rest.plus(link.cost)
      freed = link.switch.gives_up
      if costs[freed] is some(known) and known <= cost { continue }
      costs[freed] = cost
      first_switches[freed] = link.switch
      is_settled = false
    }

    if is_settled { return Routes { term, shelf, costs, first_switches } }
  }

  panic("the one-term classes' books could be handed out better")
}

fn links_in(term: TermPlan, no_book: Size, shelf: Size) -> List<Link> {
  var links = List<Link>()
  for edition in 0..no_book {
    cost = Cost { links: 1 }
    links.push(Link { switch: Switch { course: shelf, gives_up: no_book, takes: edition }, cost })
    if term.idle(edition) > 0 {
      links.push(Link { switch: Switch { course: shelf, gives_up: edition, takes: no_book }, cost })
    }
  }

  for course, row in term.given {
    if term.classes[course] is not none { continue }
    if term.without_book(course) > 0 {
      add_takes(edit links, term, course, no_book, Cost { short: -1, links: 1 })
    }

    for gives_up, copies in row {
      if copies == 0 { continue }
      cost = Cost { substitutes: -term.demands[course].substitutes_per_copy(gives_up), links: 1 }
      add_takes(edit links, term, course, gives_up, cost)
      links.push(Link {
        switch: Switch { course, gives_up, takes: no_book },
        cost: Cost { ..cost, short: 1, displaced: 1 },
      })
    }
  }

  links
}

fn add_takes(edit links: List<Link>, term: TermPlan, course: Size, gives_up: Size, cost: Cost) {
  demand = term.demands[course]
  for takes in demand.permitted() {
    added = Cost { substitutes: demand.substitutes_per_copy(takes) }
    links.push(Link { switch: Switch { course, gives_up, takes }, cost: cost.plus(added) })
  }
}

// Returns none if continuing classes have all the edition's copies.
pub fn Routes.cost(self, edition: Size) -> Cost? { @costs[edition] }

// A copy can be freed without anyone losing a book.
pub fn Routes.can_free(self, edition: Size) -> Bool { @costs[edition]?.displaced == 0 }

pub fn Routes.steps(self, edition: Size) -> List<Step> {
  no_book = @costs.size - 1
  var steps = List<Step>(), next = edition
  while @first_switches[next] is some(Switch { course, gives_up, takes }) {
    next = takes
    if course == @shelf { continue }
    if gives_up != no_book {
      steps.push(Step { term: @term, course, edition: gives_up, copies: -1 })
    }

    if takes != no_book {
      steps.push(Step { term: @term, course, edition: takes, copies: 1 })
    }
  }

  steps
}
