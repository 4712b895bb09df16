// Has courses switch editions in one term, each taking the copies that the next one gives up.
import ./allocation { Allocation, Demand }

// A student of the course gives up a copy of one edition, and takes one of another.
pub data Switch { course: Size, gives_up: Size, takes: Size }

// `demand` is the course's. The result is negative if the switch saves a substitute.
pub fn Switch.added_substitutes(self, demand: Demand) -> Int {
  demand.substitutes_per_copy(@takes) - demand.substitutes_per_copy(@gives_up)
}

// `taken_by` has the switch that takes each edition, if there is one. This follows them back from
// `edition`. If they run into a circle, it returns just that.
pub fn ending_at(edition: Size, taken_by: [Switch?]) -> List<Switch> {
  var chain = List<Switch>(), next = edition
  while taken_by[next] is some(switch) {
    if chain.find(switch) is some(start) { return chain.split_off(start) }
    chain.push(switch)
    next = switch.gives_up
  }

  chain
}

// Makes each switch as many times as all the courses have copies to give up, but at most `limit`.
// Returns how many times that is.
pub fn make(edit books: Allocation, chain: [Switch], limit: Int) -> Int {
  var copies = limit
  for switch in chain {
    copies = min(copies, books.given[switch.course][switch.gives_up])
  }

  for switch in chain { books.take_back(switch.course, switch.gives_up, copies) }

  // allow(slow-guard): it only adds up one course's copies and one edition's.
  for switch in chain { books.give(switch.course, switch.takes, copies) }
  copies
}
